// Milo stands on the origin and faces right. donkey.css moves his joints for each pose.
import ../rules/pack { Pack }
import ../rules/playback { Pose }
import ./symbols { Sponge, Wetness }

pub view Donkey(pose: Pose, load: Pack) {
  <g class="inked donkey-{pose.name}">
    <ellipse fill="#46321f" opacity="0.18" stroke="none" rx="32" ry="5"/>
    <g class="far">
      <g transform="translate(-11 -24)"><g class="leg hind"><Leg/></g></g>
      <g transform="translate(18 -24)"><g class="leg offbeat"><Leg/></g></g>
    </g>
    <g transform="translate(-18 -24)"><g class="leg hind offbeat"><Leg/></g></g>
    <g transform="translate(11 -24)"><g class="leg"><Leg/></g></g>
    <g class="torso">
      <path fill="none" stroke-width="2.5" d="M -25 -36 q -9 2 -9 13"/>
      <path class="mane" d="M -34 -26 q -7 7 -1 13 q 6 -5 1 -13"/>
      <rect x="-27" y="-46" width="52" height="29" rx="14"/>
      <path fill="#c8402f" d="M -16 -46 h 25 v 15 q 0 4 -4 4 h -17 q -4 0 -4 -4 z"/>
      <path stroke="#f6c945" stroke-width="2" stroke-dasharray="0 4.5" d="M -12.5 -31 h 19"/>
      <g transform="translate(-6 -44)"><Cargo load={load}/></g>
    </g>
    <Head is_sulking={pose == :sitting}/>
  </g>
}

view Leg() {
  <path d="M -5 -4 L -3.5 23 h 7 L 5 -4 Z"/>
  <path class="mane" d="M -3.5 20 h 7 l 1 4 h -8 z"/>
}

view Head(is_sulking: Bool) {
  <path class="mane" d="M 11 -44 l -1 -7 l 4 -1 v -6 l 4 0 l 1 -7 l 8 0 z"/>
  <path d="M 12 -42 L 23 -62 L 34 -50 L 24 -28"/>
  <g transform="translate(29 -57)">
    <g class="head">
      <path class="ear far" d="M 0 -7 C -5 -18 0 -28 4 -31 C 9 -24 8 -14 5 -7"/>
      <g class="ear">
        <path d="M -7 -5 C -14 -14 -13 -25 -10 -30 C -3 -25 -1 -15 -1 -7"/>
        <path stroke="#ecb5ad" stroke-width="2.6" d="M -5.5 -11 L -8.5 -22"/>
      </g>
      <path d="M -10 -1 C -10 -13 6 -14 12 -5 L 20 2 L 12 14 C 2 12 -10 9 -10 -1"/>
      <path fill="#f6ead8" d="M 15 -2.5 C 27 3 24 16 13 14.5 C 5 13 8 1 15 -2.5"/>
      <path class="mane" d="M -4 -10 q 6 -6 11 1 q -6 2 -11 -1"/>
      <path stroke-width="2.2" d="M 19 4 h 0"/>
      if is_sulking {
        <path fill="none" d="M 1 -2 q 3 3 6 0 M 12 11 q 3 -3 7 -1"/>
      } else {
        <path fill="none" d="M 11 8 q 3 4 7 3"/>
        <circle fill="#46321f" cx="4" cy="-2" r="1.8"/>
        <circle fill="#fff" stroke="none" cx="4.7" cy="-2.8" r="0.8"/>
      }
    </g>
  </g>
}

// The sack grows with the salt in it, and the sponges ride on top in rows of three.
view Cargo(load: Pack) {
  live sack_height = if load.salt == 0 { 0.0 } else { 7.0 + F64(load.salt) * 1.7 }
  live sponges = List.filled(load.soaked, Wetness.soaked)
    + List.filled(load.damp, Wetness.damp)
    + List.filled(load.dry, Wetness.dry)

  if load.salt > 0 {
    <path fill="#fff" d="M 0 {2.0 - @sack_height} l -5 -7 h 10 z"/>
    <rect
      class="sack"
      fill="#fff"
      x="-14"
      y={-@sack_height}
      width="28"
      height={@sack_height}
      rx="8"
    />
  }
  for i, wetness in @sponges key i {
    x = [0, -12, 12][i % 3] - 2
    y = -@sack_height - 6.0 - F64(i / 3) * 11.0
    <g transform="translate({x} {y}) scale(0.8)"><Sponge wetness={wetness}/></g>
  }
}
