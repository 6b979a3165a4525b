// One of the queen's subjects, who faces left so as to look at her.
import random
import ../rules/face { Face }
import ../rules/purse { Habit }
import ../rules/realm { Town }
import ../tales/folk { Dress, person }
import ./portrait { Hair, Head }

const complexions: [Literal; 5] = ["#f0c9a4", "#dba679", "#b97f55", "#e8b896", "#9a6542"]

const dyes: [Literal; 7] = [
  "#56703f", "#8d4f2c", "#3f5878", "#76456a", "#a3822f", "#3c6b68", "#8a3b34",
]

pub view Subject(town: Town, habit: Habit) {
  live number = Int(town) * Habit.all.size + Int(habit)
  live face = features(@number, habit)
  live who = person(town, habit)

  <svg class="cameo subject" viewBox="-128 -134 256 256" role="img" aria-label="The {@who.trade}">
    <g
      class="portrait"
      transform="scale(-1 1)"
      style.--gray="{@face.hair * 5}%"
      style.--skin={complexions[@number % complexions.size]}
      style.--cloth={dyes[@number % dyes.size]}
    >
      <Head face={@face}/>
      <Hair wear={@face.hair}/>
      <path
        class="cloth"
        d="M -44 84 C -20 98 10 98 30 88 C 44 98 54 112 58 130 H -84 C -76 106 -62 92 -44 84 Z"
      />
      <Headgear dress={@who.dress}/>
    </g>
  </svg>
}

// Hoarders are the oldest, like their pennies.
fn features(number: Int, habit: Habit) -> Face {
  var rng = random.new(number)
  youngest = 2 + 4 * Int(habit)
  Face {
    hair: youngest + rng.below(10),
    eyes: youngest + rng.below(10),
    nose: rng.below(21),
    mouth: 10 + rng.below(8),
    chin: rng.below(21),
  }
}

view Headgear(dress: Dress) {
  match dress {
    :cap => {
      <path
        class="cloth"
        d="M 46 -58 C 44 -104 -20 -116 -62 -92 C -92 -76 -102 -44 -92 -22 C -82 -30 -76 -36 -68 -34 Z"
      />
      <path
        class="linen"
        d="M 48 -64 L 51 -50 C 10 -54 -34 -42 -68 -18 L -72 -32 C -36 -56 8 -68 48 -64 Z"
      />
    }
    :bearded => {
      <path
        class="hair"
        d="M -3 2 C 6 26 24 44 48 42 C 66 52 68 84 50 112 C 20 104 -14 66 -6 18 Z"
      />
      <path class="hair" d="M 54 19 C 62 26 60 34 56 35 C 46 30 38 38 28 42 C 30 28 42 19 54 19 Z"/>
      <path
        class="strand"
        d="M 8 44 C 12 62 22 80 36 92 M 28 54 C 32 70 40 84 48 94 M 48 54 C 54 64 54 76 53 84"
      />
    }
    :coif => {
      <path
        class="linen"
        d="M 34 -72 C 10 -100 -50 -96 -72 -54 C -92 -30 -84 22 -52 40 C -34 46 -16 40 -4 30 C -4 -14 4 -52 34 -72 Z"
      />
      <path class="strand" d="M 18 -84 C -12 -60 -22 -14 -20 38 M -70 -50 C -56 -26 -54 8 -60 32"/>
    }
    :wimple => {
      <path
        class="linen"
        d="M 44 -58 C 10 -56 2 -30 2 10 C 4 46 24 68 52 66 C 56 84 50 98 44 112 L -50 110 L -40 -70 L 30 -78 Z"
      />
      <path
        class="cloth"
        d="M 44 -70 C 20 -100 -44 -100 -68 -60 C -88 -20 -80 60 -98 124 H -24 C -14 70 -20 0 -10 -34 C -2 -58 18 -68 44 -70 Z"
      />
    }
    :brimmed => {
      <path class="cloth" d="M -58 -50 C -70 -116 22 -132 40 -66 Z"/>
      <path class="cloth" d="M -98 -30 C -60 -66 30 -82 86 -62 C 40 -48 -40 -40 -98 -30 Z"/>
      <path class="linen" d="M -30 -64 C -44 -92 -66 -104 -92 -98 C -76 -80 -56 -66 -30 -64 Z"/>
    }
  }
}
