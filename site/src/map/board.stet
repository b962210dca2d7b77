// The map, with everything on it.
import ../rules/trip { Trip }
import ../rules/valley { Valley }
import ./geometry { map_size }
import ./places { Places, Tags }
import ./roads { Roads, Signs }
import ./scenery { Scenery }

pub view Board(land: Valley) {
  <svg
    class="map"
    viewBox="0 0 {map_size.x} {map_size.y}"
    role="group"
    aria-label="Map of the valley"
  >
    <Scenery land={land} size={map_size}/>
    <Roads land={land}/>
    <Signs land={land}/>
    <Places land={land}/>
    <Tags land={land} now={Trip(land)}/>
  </svg>
}
