// The workshop's map. Each road and place has a real button laid over it, by which it's picked.
import ../panels/editor
import ../rules/pack { Goods }
import ../rules/point { Point }
import ../rules/trip { Trip }
import ../rules/valley { Valley, home }
import ../words
import ../workshop { Part }
import ./geometry { Track, moved_to, path_through }
import ./layout
import ./places { Names, Places, Tags }
import ./roads { Roads, Signs }
import ./scenery { Scenery }

pub view DrawingBoard(wide: Valley) {
  live land = layout.fitted(wide)

  <div class="picking">
    <svg
      class="map"
      viewBox="0 0 {layout.size.x} {layout.size.y}"
      role="img"
      aria-label="Map of your valley"
    >
      <Scenery land={@land} size={layout.size}/>
      <Glow land={@land}/>
      <Roads land={@land}/>
      <Places land={@land}/>
      <Names land={@land}/>
      <Signs land={@land}/>
      <Tags land={@land} now={Trip(@land)}/>
      <Targets land={@land}/>
    </svg>
    for i, place in @land.places key i {
      if i == home { continue }
      <Handle part={:place(i)} land={@land} at={place.at} about={words.business(place, Goods {})}/>
    }
    for i, road in @land.roads key i {
      <Handle
        part={:road(i)}
        land={@land}
        at={Track(@land, road).middle()}
        about="It goes {words.terrain(road.terrain)}."
      />
    }
  </div>
}

// The shortest road has room for three of these, one in its middle and one on each end.
const handle_width = 112.0

view Handle(part: Part, land: Valley, at: Point, about: Str) {
  <button
    class="plain"
    aria-label={words.part(part, land)}
    aria-description={about}
    aria-pressed={workshop.picked == part}
    style.left="{at.x / layout.size.x * 100.0}%"
    style.top="{at.y / layout.size.y * 100.0}%"
    style.width="{handle_width / layout.size.x * 100.0}%"
    on.click={
      workshop.pick(part)
      if event.click_count == 0 { Window.focus(editor.first_control) }
    }
  ></button>
}

// A finger can also pick a road anywhere along it, and a place by its tag.
view Targets(land: Valley) {
  for i, road in land.roads key i {
    <path
      class="target"
      role="presentation"
      d={path_through(Track(land, road).points(0.2, 0.8))}
      on.click={workshop.pick(:road(i))}
    />
  }
  for i, place in land.places key i {
    if place.offers.plus(place.wants).is_empty() { continue }
    <rect
      class="target"
      role="presentation"
      transform={moved_to(place.at)}
      x="-70"
      y="-80"
      width="140"
      height="36"
      on.click={workshop.pick(:place(i))}
    />
  }
}

view Glow(land: Valley) {
  part = workshop.picked else return

  match part {
    :road(i) => <path class="glow" d={path_through(Track(land, land.roads[i]).points())}/>
    :place(i) => <ellipse
      class="glow"
      transform={moved_to(land.places[i].at)}
      cy="4"
      rx="48"
      ry="30"
    />
  }
}
