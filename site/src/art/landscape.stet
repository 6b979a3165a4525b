// The map's land and roads. The towns are laid over it.
import ../rules/coinage { Issue }
import ../rules/realm { Road, Town, roads }

pub const width = 860.0
pub const height = 660.0

pub table position(town: Town) -> (F64, F64) {
  :crownbridge => (300.0, 470.0)
  :saltmouth   => (105.0, 385.0)
  :barleywick  => (510.0, 540.0)
  :fleecing    => (270.0, 255.0)
  :nunsford    => (490.0, 335.0)
  :eelmarsh    => (735.0, 500.0)
  :tinhollow   => (400.0, 95.0)
  :ravenscar   => (700.0, 280.0)
  :high_cold   => (690.0, 80.0)
}

const coast = "M 0 0 H 190 C 170 50 120 60 128 120 C 134 170 70 190 76 250 C 80 300 40 330 62 380 "
  + "C 80 420 30 470 70 520 C 100 560 170 550 200 600 C 220 636 300 630 340 660 H 0 Z"

const river = "M 590 150 C 560 220 600 260 540 300 C 470 350 440 400 380 420 "
  + "C 330 440 290 480 250 520 C 225 545 200 550 176 574"

const peaks = [
  (500, 70), (560, 58), (610, 44), (540, 165), (600, 172), (790, 70), (822, 122), (775, 165),
  (815, 215), (785, 275), (305, 62), (255, 100), (625, 240), (822, 330), (470, 195),
]

const trees = [
  (370, 215), (392, 232), (352, 345), (376, 356), (395, 338), (600, 400), (624, 415), (646, 396),
  (590, 432), (180, 190), (160, 215), (200, 165), (400, 590), (378, 575), (150, 500), (172, 486),
]

const reeds = [(660, 590), (700, 615), (790, 580), (815, 530), (800, 440), (760, 625), (620, 620)]
const waves = [(30, 60), (70, 110), (18, 190), (14, 300), (24, 570), (90, 600), (150, 635)]

pub view Landscape(newest: Issue) {
  <svg class="landscape" viewBox="0 0 {width} {height}" aria-hidden="true">
    <path
      class="highland"
      d="M 215 0 C 200 130 330 170 440 215 C 560 260 600 330 720 375 C 790 400 830 390 860 400 V 0 Z"
    />
    <path class="river" d={river}/>
    <path class="shallows" d={coast}/>
    <path class="sea" d={coast}/>
    for (x, y) in waves key y {
      <path class="wave" d="M {x} {y} q 6 -7 12 0 q 6 -7 12 0 q 6 -7 12 0"/>
    }
    for (x, y) in reeds key x {
      <path class="reed" d="M {x - 12} {y} h 24 m -12 0 v -14 m -4 14 l -4 -10 m 12 10 l 4 -10"/>
    }
    for (x, y) in trees key x {
      <path class="tree" d="M {x} {y} v -7 c -15 1 -10 -22 0 -22 c 10 0 15 23 0 22"/>
    }
    for (x, y) in peaks key (x, y) {
      <path class="peak" d="M {x - 30} {y + 12} l 19 -28 l 5 4 l 9 -17 l 28 41"/>
      <path class="shade" d="M {x + 3} {y - 29} l 28 41 h -17 l -8 -14 l 2 -9 Z"/>
    }
    for i, road in roads key i {
      <path class="road {road.grade.name}" d={course(road)}/>
      if newest.spread.at(road.from) > 0 {
        <path class="traffic {road.grade.name} issue-{newest.coin.number}" d={course(road)}/>
      }
    }
  </svg>
}

// A road wanders a little to each side of the straight line.
fn course(road: Road) -> Text {
  ((x, y), (end_x, end_y)) = (position(road.from), position(road.to))
  (dx, dy) = (end_x - x, end_y - y)
  "M {x} {y} q {dx / 4.0 - dy / 12.0} {dy / 4.0 + dx / 12.0} {dx / 2.0} {dy / 2.0} T {end_x} {end_y}"
}
