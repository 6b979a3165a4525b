// The towns of the realm, and the trade roads between them.
import json { Json }

// `roads_from_mint` is the length of the shortest way from the capital.
pub table Town | title: Str    | roads_from_mint: Int {
  crownbridge  | "Crownbridge" | 0
  saltmouth    | "Saltmouth"   | 1
  barleywick   | "Barleywick"  | 1
  fleecing     | "Fleecing"    | 1
  nunsford     | "Nunsford"    | 2
  eelmarsh     | "Eelmarsh"    | 2
  tinhollow    | "Tinhollow"   | 2
  ravenscar    | "Ravenscar"   | 3
  high_cold    | "High Cold"   | 3
}

pub Town is Json

pub const capital = Town.crownbridge
pub const town_count = 9

// The prover doesn't think of looking for a town at its own place in `Town.all`. So a proof about a
// set or a map that's built from that list uses this to show that no town was left out.
pub proof fn towns_are_listed_in_order() {
  claim every town: Town { Town.all[Int(town)] == town }
}

// `traffic` is the percentage of a town's pennies that leave by such a road each year.
pub table Grade | traffic: Int {
  highway       | 24
  lane          | 16
  track         | 8
}

pub data Road { from: Town, to: Town, grade: Grade }

pub const roads: List<Road> = [
  Road { from: :crownbridge, to: :saltmouth, grade: :highway },
  Road { from: :crownbridge, to: :barleywick, grade: :highway },
  Road { from: :crownbridge, to: :fleecing, grade: :highway },
  Road { from: :saltmouth, to: :fleecing, grade: :lane },
  Road { from: :fleecing, to: :nunsford, grade: :lane },
  Road { from: :barleywick, to: :nunsford, grade: :lane },
  Road { from: :barleywick, to: :eelmarsh, grade: :lane },
  Road { from: :fleecing, to: :tinhollow, grade: :track },
  Road { from: :nunsford, to: :ravenscar, grade: :track },
  Road { from: :eelmarsh, to: :ravenscar, grade: :track },
  Road { from: :tinhollow, to: :high_cold, grade: :track },
  Road { from: :ravenscar, to: :high_cold, grade: :track },
]

pub fn Road.joins(self, a: Town, b: Town) -> Bool {
  (@from == a and @to == b) or (@from == b and @to == a)
}

pub fn are_neighbors(a: Town, b: Town) -> Bool {
  claim result == any road in roads {
    (road.from, road.to) == (a, b) or (road.to, road.from) == (a, b)
  }

  roads.any(road => road.joins(a, b))
}

// Together these say that `roads_from_mint` really is the shortest way.
pub proof fn distances_follow_the_roads(town: Town, other: Town) {
  claim (town.roads_from_mint == 0) == (town == capital)
  claim if are_neighbors(town, other) { town.roads_from_mint <= other.roads_from_mint + 1 }
  claim town == capital or any nearer: Town {
    are_neighbors(town, nearer) and nearer.roads_from_mint == town.roads_from_mint - 1
  }
}

// The fewest roads that lead from one town to another.
pub fn roads_between(from: Town, to: Town) -> Int { Int(distances_from(from)[Int(to)]) }

// These are in the order of `Town.all`.
table distances_from(town: Town) -> [u8; town_count] {
  :crownbridge => [0, 1, 1, 1, 2, 2, 2, 3, 3]
  :saltmouth   => [1, 0, 2, 1, 2, 3, 2, 3, 3]
  :barleywick  => [1, 2, 0, 2, 1, 1, 3, 2, 3]
  :fleecing    => [1, 1, 2, 0, 1, 3, 1, 2, 2]
  :nunsford    => [2, 2, 1, 1, 0, 2, 2, 1, 2]
  :eelmarsh    => [2, 3, 1, 3, 2, 0, 3, 1, 2]
  :tinhollow   => [2, 2, 3, 1, 2, 3, 0, 2, 1]
  :ravenscar   => [3, 3, 2, 2, 1, 1, 2, 0, 1]
  :high_cold   => [3, 3, 3, 2, 2, 2, 1, 1, 0]
}

// Likewise, these say that `roads_between` is the shortest way.
pub proof fn no_way_is_shorter(from: Town, town: Town, other: Town) {
  claim (roads_between(from, town) == 0) == (town == from)
  claim if are_neighbors(town, other) {
    roads_between(from, town) <= roads_between(from, other) + 1
  }

  claim town == from or any nearer: Town {
    are_neighbors(town, nearer) and roads_between(from, nearer) == roads_between(from, town) - 1
  }
}

expect Town.all.size == town_count
expect are_neighbors(:saltmouth, :crownbridge) and not are_neighbors(:crownbridge, :high_cold)
