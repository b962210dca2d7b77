// The map, with everything on it, from the ground up.
import ../game
import ./geometry { map_size }
import ./line { Line }
import ./places { Places, Tags }
import ./ribbon { Ribbon, Weights }
import ./roads { Roads, Signs }
import ./scenery { Scenery }
import ./tracing { Invitations, LooseEnd, Tracing }
import ./walker { SittingMark, Walker }

pub view Board() {
  <Tracing size={map_size}>
    <svg
      class="map"
      viewBox="0 0 {map_size.x} {map_size.y}"
      role="img"
      aria-label="Map of the valley"
    >
      <Scenery land={game.land} size={map_size}/>
      <Roads land={game.land}/>
      <Ribbon land={game.land} legs={game.plan.legs}/>
      <Line land={game.land} traced={game.line} plan={game.plan}/>
      <LooseEnd/>
      <Invitations/>
      <Places land={game.land}/>
      <Signs land={game.land}/>
      <Tags land={game.land} now={game.shown}/>
      <Weights land={game.land} legs={game.plan.legs}/>
      <SittingMark/>
      <Walker/>
    </svg>
  </Tracing>
}
