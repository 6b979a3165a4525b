// A penny, and a living face in a frame to set beside it.
import ../rules/coinage { Coin }
import ../rules/face { Face }
import ./portrait { Headwear, Portrait }

// Where the portrait sits on a penny that has a legend.
pub const placement = "translate(6 0) scale(1.02)"

pub fn name_of(coin: Coin) -> Text {
  if coin.number == 0 { "Your mother’s penny" } else { "The penny of {coin.year}" }
}

// The shapes that every drawing refers to. A page draws this once.
pub view SharedShapes() {
  <svg class="shared-shapes" aria-hidden="true">
    <defs>
      <linearGradient id="sheen" x1="0" y1="0" x2="1" y2="1">
        <stop offset="0" stop-color="#fff" stop-opacity="0.45"/>
        <stop offset="0.45" stop-color="#fff" stop-opacity="0"/>
        <stop offset="1" stop-color="#000" stop-opacity="0.3"/>
      </linearGradient>
      <radialGradient id="blush">
        <stop offset="0" stop-color="#e0605a" stop-opacity="0.5"/>
        <stop offset="1" stop-color="#e0605a" stop-opacity="0"/>
      </radialGradient>
      <path id="legend" d="M 0 122 A 122 122 0 0 1 0 -122 A 122 122 0 0 1 0 122"/>
    </defs>
  </svg>
}

pub view Penny(coin: Coin) {
  <svg class="penny" viewBox="-162 -162 324 324" role="img" aria-label={name_of(coin)}>
    <Disc coin={coin}/>
  </svg>
}

// A penny of radius 160. Each issue is of a different alloy, so they can be told apart at any size.
pub view Disc(coin: Coin, has_legend: Bool = true) {
  <g class="metal issue-{coin.number}">
    <circle class="blank" r="158"/>
    <circle class="beads" r="148"/>
    if has_legend {
      <text class="legend">
        <textPath href="#legend" startOffset="27%">
          if coin.number == 0 { "MAUD" } else { "ALDITH" }
        </textPath>
      </text>
      <text class="legend">
        <textPath href="#legend" startOffset="74%">"REGINA · {coin.year}"</textPath>
      </text>
    }
    <g class="relief" transform={if has_legend { placement } else { "translate(8 0) scale(1.08)" }}>
      <Portrait face={coin.portrait}/>
    </g>
    <circle r="158" fill="url(#sheen)"/>
  </g>
}

pub view Impostor(face: Face) {
  <Cameo face={face} label="Nan Simnel’s face" headwear={:garland}/>
}

pub view Cameo(face: Face, label: Str, headwear: Headwear = :crown) {
  <svg class="cameo" viewBox="-136 -140 256 256" role="img" aria-label={label}>
    <Portrait face={face} headwear={headwear}/>
  </svg>
}
