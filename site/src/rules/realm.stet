// The towns of the realm, and the trade roads between them.
import json { Json }

// `roads_from_mint` is the length of the shortest way from the capital.
pub table Town | title: Str    | roads_from_mint: Int {
  crownbridge  | "Crownbridge" | 0
  saltmouth    | "Saltmouth"   | 1
  barleywick   | "Barleywick"  | 1
  fleecing     | "Fleecing"    | 1
  nunsford     | "Nunsford"    | 2
  eelmarsh     | "Eelmarsh"    | 2
  tinhollow    | "Tinhollow"   | 2
  ravenscar    | "Ravenscar"   | 3
  high_cold    | "High Cold"   | 3
}

pub Town is Json

pub const capital = Town.crownbridge
pub const town_count = 9

// `traffic` is the percentage of a town's pennies that leave by such a road each year.
pub table Grade | label: Str   | traffic: Int {
  highway       | "highway"    | 24
  lane          | "lane"       | 16
  track         | "hill track" | 8
}

pub data Road { from: Town, to: Town, grade: Grade }

pub const roads: List<Road> = [
  Road { from: :crownbridge, to: :saltmouth, grade: :highway },
  Road { from: :crownbridge, to: :barleywick, grade: :highway },
  Road { from: :crownbridge, to: :fleecing, grade: :highway },
  Road { from: :saltmouth, to: :fleecing, grade: :lane },
  Road { from: :fleecing, to: :nunsford, grade: :lane },
  Road { from: :barleywick, to: :nunsford, grade: :lane },
  Road { from: :barleywick, to: :eelmarsh, grade: :lane },
  Road { from: :fleecing, to: :tinhollow, grade: :track },
  Road { from: :nunsford, to: :ravenscar, grade: :track },
  Road { from: :eelmarsh, to: :ravenscar, grade: :track },
  Road { from: :tinhollow, to: :high_cold, grade: :track },
  Road { from: :ravenscar, to: :high_cold, grade: :track },
]

pub fn Road.joins(self, a: Town, b: Town) -> Bool {
  (@from == a and @to == b) or (@from == b and @to == a)
}

pub fn are_neighbors(a: Town, b: Town) -> Bool {
  claim result == any road in roads {
    (road.from, road.to) == (a, b) or (road.to, road.from) == (a, b)
  }

  roads.any(road => road.joins(a, b))
}

// Together these say that `roads_from_mint` really is the shortest way.
pub proof fn distances_follow_the_roads(town: Town, other: Town) {
  claim (town.roads_from_mint == 0) == (town == capital)
  claim if are_neighbors(town, other) { town.roads_from_mint <= other.roads_from_mint + 1 }
  claim town == capital or any nearer: Town {
    are_neighbors(town, nearer) and nearer.roads_from_mint == town.roads_from_mint - 1
  }
}

expect Town.all.size == town_count
expect are_neighbors(:saltmouth, :crownbridge) and not are_neighbors(:crownbridge, :high_cold)
