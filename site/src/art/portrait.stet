// A woman in profile, about 200 units high and centered on the origin. The same drawing serves for
// flesh and for metal, and the style sheet gives it the colors of either.
import ../rules/face { Face, Wear }
import ./curves { depth }

pub type Headwear = crown | hood | garland

pub view Portrait(face: Face, headwear: Headwear = :crown) {
  <g class="portrait wears-{headwear.name}" style.--gray="{face.hair * 5}%">
    if headwear != :hood { <Bun wear={face.hair}/> }
    <Head face={face}/>
    <Hair wear={face.hair}/>
    <path
      class="cloth"
      d="M -42 92 C -20 104 8 104 28 94 C 38 102 44 110 46 118 C 10 132 -36 130 -66 114 C -60 104 -52 97 -42 92 Z"
    />
    match headwear {
      :crown => <Regalia/>
      :hood => <Hood/>
      :garland => <Garland/>
    }
  </g>
}

pub view Head(face: Face) {
  <path class="head skin" d={curves.outline(face)}/>
  <ellipse
    class="blush"
    cx="24"
    cy="10"
    rx="15"
    ry="11"
    opacity={1.0 - depth(face.mouth, 6) * 0.6}
  />
  <path class="crease" d={curves.jawline(face.chin)}/>
  <path class="crease" d={curves.nostril(face.nose)}/>
  <path class="lips" d={curves.lips(face.mouth)}/>
  <path class="line" d={curves.smile(face.mouth)}/>
  <path class="white" d={curves.eye(face.eyes)}/>
  <path class="iris" d={curves.iris(face.eyes)}/>
  <path class="line bold" d={curves.lashes(face.eyes)}/>
  <path class="brow" d={curves.eyebrow(face.eyes)}/>
  <path class="skin" d="M -3 -6 C -8 -16 -21 -12 -20 0 C -19 10 -14 12 -12 18 C -8 22 -3 18 -4 12"/>
  <path class="crease" d="M -8 -4 C -14 -8 -17 0 -11 8"/>
  <Wrinkles face={face}/>
}

view Wrinkles(face: Face) {
  <g class="crease">
    <path opacity={depth(face.eyes, 3)} d="M 38 -7 C 33 -3 26 -5 22 -9"/>
    <path
      opacity={depth(face.eyes, 7)}
      d="M 16 -13 l -8 -2 M 16 -10 l -8 3 M 44 -44 C 38 -48 30 -47 22 -43"
    />
    <path
      opacity={depth(face.eyes, 12)}
      d="M 38 -1 C 31 5 22 2 17 -5 M 40 -53 C 35 -56 28 -55 22 -52"
    />
    <path opacity={depth(face.mouth, 4)} d="M 43 7 C 35 14 30 23 29 33"/>
    <path
      opacity={depth(face.mouth, 11)}
      d="M 33 45 C 31 50 31 55 33 60 M 47 25 l -1 4 M 42 26 l 0 4 M 18 18 C 15 28 16 38 20 46"
    />
    <path opacity={depth(face.chin, 6)} d="M 14 76 C 6 76 -4 71 -12 62"/>
    <path opacity={depth(face.chin, 12)} d="M 32 88 C 16 90 -6 84 -20 72"/>
  </g>
}

pub view Hair(wear: Wear) {
  <path class="hair" d={curves.hair(wear)}/>
  <path class="strand" d={curves.strands(wear)}/>
}

view Bun(wear: Wear) {
  <path class="hair" d={curves.tresses(wear)}/>
  <g transform="translate({-78.0 + F64(wear) * 0.6} -10) scale({1.0 - F64(wear) * 0.028})">
    <circle class="hair" r="27"/>
    <path class="strand" d="M 4 -19 C -22 -18 -24 18 0 19 M 2 -9 C -11 -8 -11 9 2 9"/>
  </g>
}

view Regalia() {
  <g transform="translate(-14 -74) rotate(-13)">
    <path
      class="gold"
      d="M -42 4 L -50 -32 L -32 -14 L -24 -38 L -11 -16 L 0 -42 L 11 -16 L 24 -38 L 32 -14 L 48 -32 L 40 4 C 14 -2 -16 -2 -42 4 Z"
    />
    <path class="gold" d="M -43 -3 C -16 -9 14 -9 41 -3 L 40 8 C 14 2 -16 2 -42 8 Z"/>
    for (x, y) in [(-50, -33), (-24, -39), (0, -43), (24, -39), (48, -33)] key x {
      <circle class="pearl" cx={x} cy={y} r="3.6"/>
    }
    for x in [-24, 0, 24] { <circle class="jewel" cx={x} cy="-1" r="2.8"/> }
  </g>
  <ellipse class="pearl" cx="-8" cy="26" rx="3.6" ry="5"/>
  <path class="pearls" d="M -38 97 C -18 108 8 108 28 99"/>
}

view Hood() {
  <path
    class="cloth"
    d="M 44 -66 C 30 -100 -30 -104 -62 -76 C -92 -46 -84 20 -66 62 C -70 82 -76 100 -76 114 C -36 132 14 132 50 118 C 46 104 38 94 28 90 C 4 86 -6 60 -2 24 C 0 -14 10 -56 44 -66 Z"
  />
  <path
    class="strand"
    d="M 30 -76 C -8 -60 -20 0 -14 44 C -10 74 2 94 24 100 M -56 66 C -44 84 -28 96 -6 104"
  />
}

view Garland() {
  for (x, y) in [(28, -72), (10, -72), (-9, -69), (-27, -63), (-44, -54), (-59, -42)] key x {
    <g transform="translate({x} {y}) rotate({x * 3})">
      <path
        class="pearl"
        d="M 0 -4 C 6 -14 12 -4 4 -1 C 15 2 8 12 3 4 C 2 15 -9 11 -3 3 C -14 6 -13 -6 -4 -2 C -11 -11 1 -15 0 -4 Z"
      />
      <circle class="gold" r="3"/>
    </g>
  }
}
