// The map, with everything on it, from the ground up.
import ../game
import ../milo
import ./layout
import ./line { Line }
import ./places { Names, Places, Tags }
import ./ribbon { Ribbon, Weights }
import ./roads { Roads, Signs }
import ./scenery { Scenery }
import ./tracing { Invitations, LooseEnd, Tracing }
import ./walker { SittingMark, SittingRing, Walker }

pub view Board() {
  <Tracing>
    <svg
      class="map"
      viewBox="0 0 {layout.size.x} {layout.size.y}"
      role="img"
      aria-label="Map of the valley"
    >
      <Scenery land={layout.land} size={layout.size}/>
      <Roads land={layout.land}/>
      <Ribbon land={layout.land} legs={game.plan.legs}/>
      <Line land={layout.land} legs={game.plan.legs}/>
      <LooseEnd/>
      <Invitations/>
      <Places land={layout.land}/>
      <SittingRing/>
      // He walks in front of the words and numbers, and stops behind them. They change places and
      // he doesn't, since drawing him afresh would skip his sitting down.
      if milo.is_walking { <Labels/> }
      <Walker/>
      if not milo.is_walking { <Labels/> }
    </svg>
  </Tracing>
}

view Labels() {
  live taken = places.patches(layout.land) + roads.patches(layout.land)

  <SittingMark taken={@taken}/>
  <Names land={layout.land}/>
  <Signs land={layout.land}/>
  <Tags land={layout.land} now={game.shown}/>
  <Weights land={layout.land} legs={game.plan.legs} taken={@taken + walker.patches(@taken)}/>
}
