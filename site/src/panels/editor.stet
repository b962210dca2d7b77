// The controls that change the road or the place that has been picked.
import widgets/menus
import ../art/buildings { Building }
import ../rules/pack { Goods }
import ../rules/puzzle { Puzzle, deepest_ford, highest_limit, job_of }
import ../rules/valley { Site, Terrain }
import ../words
import ../workshop { Part }

// The first control has this id, so that the keyboard can go straight to it from the map.
pub const first_control = "editor-start"

pub view Editor(made: Puzzle) {
  if workshop.picked is some(part) {
    <div
      class="editor"
      role="group"
      aria-label="Change: {words.part(part, made.land())}"
      key={part}
      on.keydown.escape={Window.focus_match(".picking > [aria-pressed=true]", 0)}
    >
      match part {
        :road(road) => <RoadEditor road={road} terrain={made.terrains[road]}/>
        :place(place) => <PlaceEditor place={place} made={made}/>
      }
    </div>
  } else {
    <p class="editor blank">"Tap a road or a place to change it."</p>
  }
}

view RoadEditor(road: Int, terrain: Terrain) {
  fn lay(next: Terrain) { workshop.apply(:terrain(road, next)) }

  if terrain is :ford(depth) {
    <Figure
      id={first_control}
      label="Salt that this ford dissolves"
      count={depth}
      most={deepest_ford}
      on.choose={lay(:ford(value))}
    />
  } else {
    <div class="kinds">
      <button id={first_control} aria-pressed={terrain == :lane} on.click={lay(:lane)}>
        "Lane"
      </button>
      <button aria-pressed={terrain == :sun} on.click={lay(:sun)}>"Sunny"</button>
      <button
        aria-pressed={terrain is :hill(_)}
        on.click={if terrain is not :hill(_) { lay(:hill(6)) }}
      >
        "Hill"
      </button>
    </div>
    if terrain is :hill(limit) {
      <Figure label="Limit" count={limit} most={highest_limit} on.choose={lay(:hill(value))}/>
    }
  }
}

view PlaceEditor(place: Int, made: Puzzle) {
  live goods = made.spots[place].goods
  live job = job_of(made.spots[place].site)

  fn stock(next: Goods) { workshop.apply(:goods(place, next)) }

  <SiteChooser place={place} made={made}/>
  if @job.most_salt > 0 {
    <Figure
      label="Salt"
      count={@goods.salt}
      least={if @goods.sponges > 0 { 0 } else { 1 }}
      most={@job.most_salt}
      on.choose={stock(Goods { ..@goods, salt: value })}
    />
  }
  if @job.most_sponges > 0 {
    <Figure
      label="Sponges"
      count={@goods.sponges}
      least={if @goods.salt > 0 { 0 } else { 1 }}
      most={@job.most_sponges}
      on.choose={stock(Goods { ..@goods, sponges: value })}
    />
  }
}

// In a plain <select>, the arrow keys would swap this place with each one that they passed.
view SiteChooser(place: Int, made: Puzzle) {
  live current = made.spots[place].site

  <menus.Select id={first_control} class="site" aria-label="Place">
    view label() { <SiteLabel site={@current}/> }
    for site in Site.all if site != :stable {
      is_refused = made.after(:site(place, site)) is none
      <menus.Option
        selected={site == @current}
        disabled={is_refused}
        on.click={workshop.apply(:site(place, site))}
      >
        <SiteLabel site={site}/>
        if is_refused {
          <small>
            if job_of(site) == :buyer {
              " (four buyers at most)"
            } else {
              " (three sellers at most)"
            }
          </small>
        }
      </menus.Option>
    }
  </menus.Select>
}

view SiteLabel(site: Site) {
  <svg viewBox="-40 -58 80 70" aria-hidden="true"><Building site={site}/></svg>
  {site.title}
}

view Figure(label: Str, count: Int, least: Int = 1, most: Int, on.choose: Int, ...select) {
  <label class="boxed">
    <span>{label}</span>
    <select ... value={count} on.change={on.choose(value)}>
      for choice in least..=most { <option value="{choice}">"{choice}"</option> }
    </select>
  </label>
}
