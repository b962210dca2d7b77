// A picture for each kind of place. Each stands on the origin, and is about 70 wide and 55 tall.
import icons { Icon }
import ../rules/valley { Site }
import ./symbols { Sponge }

pub view Building(site: Site) {
  <g class="inked">
    match site {
      :stable => <Stable/>
      :salt_pans => <SaltPans/>
      :salt_mine => <SaltMine/>
      :diver => <Boat hull="#3f86b8" sail="#fffdf6"/>
      :harbor => <Boat hull="#c8573c" sail="#f9e2b4"/>
      :baker => <Stall awning="#dd8a2e" emblem={icons.croissant}/>
      :fishmonger => <Stall awning="#3f86b8" emblem={icons.fish}/>
      :bathhouse => <Stall awning="#3aa597" emblem={icons.bath}/>
      :potter => <Stall awning="#c8573c" emblem={icons.amphora}/>
      :inn => <Stall awning="#94599c" emblem={icons.soup}/>
      :well => <Well/>
      :olive_tree => <OliveTree/>
      :windmill => <Windmill/>
      :temple => <Temple/>
    }
  </g>
}

view Stall(awning: Literal, emblem: icons.Drawing) {
  <path fill="#fffdf6" d="M -26 0 V -38 H 26 V 0 Z"/>
  <path fill="#bb8b58" d="M -29 2 V -6 H 29 V 2 Z"/>
  <path fill="#fffdf6" d="M -19 -37 q 6 8 13 0 h 12 q 7 8 13 0 L 15 -52 H -15 Z"/>
  <path
    fill={awning}
    d="M -32 -37 q 6 8 13 0 L -15 -52 H -25 Z M 32 -37 q -6 8 -13 0 L 15 -52 H 25 Z"
  />
  <path fill={awning} d="M -6 -37 q 6 8 12 0 L 5 -52 H -5 Z"/>
  <Icon name={emblem} x="-11" y="-30" width="22" height="22"/>
}

view Stable() {
  <path fill="#d09a62" d="M -27 0 V -30 L 0 -47 L 27 -30 V 0 Z"/>
  <path fill="#b8432c" d="M -34 -29 L 0 -54 L 34 -29 L 30 -23 L 0 -44 L -30 -23 Z"/>
  <path fill="#6b4a2e" d="M -12 0 V -19 a 12 12 0 0 1 24 0 V 0 Z"/>
  <path fill="#efd070" d="M 17 1 q 11 -30 22 0 z"/>
}

view SaltPans() {
  <path fill="#f3cfd0" d="M -38 2 L -29 -18 H 29 L 38 2 Z"/>
  <path fill="#fff" d="M -22 -12 L -5 -44 q 3 -4 6 0 L 18 -12 q -20 5 -40 0"/>
  <path fill="#fff" d="M 4 -4 L 15 -25 q 2 -3 4 0 L 30 -4 q -13 4 -26 0"/>
  <path fill="#fff" d="M -30 -3 L -22 -19 q 2 -3 4 0 L -10 -3 q -10 3 -20 0"/>
  <path stroke="#fff" stroke-width="2" d="M 20 -46 v 10 m -5 -5 h 10 M -22 -40 v 6 m -3 -3 h 6"/>
}

view SaltMine() {
  <path fill="#aaa59e" d="M -36 0 L -28 -30 L -10 -50 L 12 -46 L 28 -28 L 35 0 Z"/>
  <path fill="#4a3d35" stroke="#bb8b58" stroke-width="4" d="M -17 -1 V -27 H 7 V -1"/>
  <path fill="#fff" d="M 6 2 L 20 -23 q 2 -3 4 0 L 38 2 z"/>
}

view Boat(hull: Literal, sail: Literal) {
  <ellipse fill="#7cc3dd" stroke="none" cy="-2" rx="40" ry="9"/>
  <path fill={sail} d="M -8 -14 V -54 Q -26 -42 -29 -21 H -8"/>
  <g transform="translate(3 -21)"><Sponge/></g>
  <g transform="translate(19 -21)"><Sponge/></g>
  <g transform="translate(11 -33)"><Sponge/></g>
  <path fill={hull} d="M -33 -16 H 34 Q 29 0 18 0 H -18 Q -29 0 -33 -16"/>
}

view Well() {
  <path stroke-width="3" d="M -15 -16 V -36 M 15 -16 V -36"/>
  <path
    fill="#c9c3b6"
    d="M -19 0 V -17 H 19 V 0 Z M -19 -8 H 19 M -6 -17 v 9 M 7 -17 v 9 M 0 -8 v 8"
  />
  <path fill="#bb8b58" d="M 0 -36 v 8 h 4 l -1 7 h -6 l -1 -7 h 4"/>
  <path fill="#c8573c" d="M -23 -35 L -13 -48 H 13 L 23 -35 Z"/>
}

view OliveTree() {
  <path fill="#96714c" d="M -9 0 Q -1 -10 -7 -26 H 7 Q 2 -10 9 0 Z"/>
  <path fill="#8fae78" d="M -18 -20 a 11 11 0 0 1 -2 -21 a 24 24 0 0 1 40 0 a 11 11 0 0 1 -2 21 z"/>
  <path stroke="#54405f" stroke-width="4" d="M -16 -30 v 1 M -4 -41 v 1 M 3 -29 v 1 M 15 -35 v 1"/>
}

view Windmill() {
  <path fill="#fffdf6" d="M -16 0 L -12 -36 H 12 L 16 0 Z"/>
  <path fill="#c8573c" d="M -15 -36 L 0 -51 L 15 -36 Z"/>
  <path fill="#3f86b8" d="M -5 0 V -8 a 5 5 0 0 1 10 0 V 0 Z"/>
  for quarter in 0..4 {
    <path
      fill="#f9e2b4"
      transform="translate(0 -35) rotate({quarter * 90 + 30})"
      d="M 0 0 H 28 L 23 11 Z"
    />
  }
}

view Temple() {
  <g fill="#fffdf6">
    for column in 0..4 { <rect x={column * 13 - 23} y="-32" width="7" height="28"/> }
    <path d="M -30 0 v -6 h 60 v 6 Z M -28 -30 v -5 L 0 -49 L 28 -35 v 5 Z M -28 -35 H 28"/>
  </g>
}
