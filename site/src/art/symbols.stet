// The small pictures that stand for salt, sponges and the kinds of road. Each is drawn round the
// origin of the SVG that it's put in.
import ../rules/valley { Terrain }

pub table Wetness | color: Literal | swelling: F64 {
  dry             | "#f6c945"      | 1.0
  damp            | "#a9c98a"      | 1.15
  soaked          | "#4fa6d8"      | 1.3
}

pub view Salt() {
  <g class="inked">
    <path fill="#fff" d="M 0 -9 L 8 -4.5 V 4.5 L 0 9 L -8 4.5 V -4.5 Z"/>
    <path fill="#dfe3ee" stroke-width="0.8" d="M 0 0 L 8 -4.5 V 4.5 L 0 9 Z M 0 0 L -8 -4.5"/>
  </g>
}

pub view Sponge(wetness: Wetness = :dry) {
  <g class="inked sponge-{wetness.name}" transform="scale({wetness.swelling})">
    <path
      fill={wetness.color}
      d="M -7 -5 Q -4 -10 1 -7 Q 8 -9 8 -2 Q 11 5 4 7 Q 0 9 -4 7 Q -11 6 -8 0 Q -10 -3 -7 -5"
    />
    <path opacity="0.45" stroke-width="2.4" d="M -4 -2 h 0 M 3 -3 h 0 M -2 3 h 0 M 4 2 h 0"/>
  </g>
}

pub view Sign(terrain: Terrain) {
  match terrain {
    :lane => {}
    :sun => <Sun/>
    :ford(depth) => <FordSign depth={depth}/>
    :hill(limit) => <HillSign limit={limit}/>
  }
}

view Sun() {
  <circle fill="none" stroke="#ee9a25" stroke-width="8" stroke-dasharray="4 7" r="21"/>
  <circle fill="#ffd23e" stroke="#ee9a25" stroke-width="2" r="15"/>
  <path class="inked" fill="none" d="M -5 -4 v 2 M 5 -4 v 2 M -6 4 q 6 6 12 0"/>
}

view HillSign(limit: Int) {
  <circle fill="#fffdf6" stroke="#c8402f" stroke-width="4.5" r="17"/>
  <text class="limit" y="7.5">"{limit}"</text>
}

view FordSign(depth: Int) {
  <rect
    fill="#1f6796"
    stroke="#fffdf6"
    stroke-width="2"
    x="-29"
    y="-15"
    width="58"
    height="30"
    rx="9"
  />
  <text class="depth" x="-10" y="6.5">"−{depth}"</text>
  <g transform="translate(15 0)"><Salt/></g>
}
