// The workshop's map.
import ../rules/trip { Trip }
import ../rules/valley { Valley }
import ./layout
import ./places { Names, Places, Tags }
import ./roads { Roads, Signs }
import ./scenery { Scenery }

pub view DrawingBoard(wide: Valley) {
  live land = layout.fitted(wide)

  <div class="picking">
    <svg
      class="map"
      viewBox="0 0 {layout.size.x} {layout.size.y}"
      role="img"
      aria-label="Map of your valley"
    >
      <Scenery land={@land} size={layout.size}/>
      <Roads land={@land}/>
      <Places land={@land}/>
      <Names land={@land}/>
      <Signs land={@land}/>
      <Tags land={@land} now={Trip(@land)}/>
    </svg>
  </div>
}
