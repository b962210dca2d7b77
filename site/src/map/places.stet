// The places on the map, with tags that say what each one has or wants.
import ../art/buildings { Building }
import ../art/symbols { Salt, Sponge }
import ../rules/pack { Goods }
import ../rules/trip { Trip }
import ../rules/valley { Valley }
import ./geometry { moved_to }

pub view Places(land: Valley) {
  for i, place in land.places key i {
    <g aria-hidden="true" transform={moved_to(place.at)}>
      <ellipse class="square" cy="4" rx="47" ry="29"/>
      <g transform="translate(0 8)"><Building site={place.site}/></g>
      <text class="name" y="48">{place.site.title}</text>
    </g>
  }
}

pub view Tags(land: Valley, now: Trip) {
  for i, place in land.places key i {
    sold = now.sold[i]
    <g aria-hidden="true" transform="{moved_to(place.at)} translate(0 -64)">
      if not place.offers.is_empty() {
        <g class="seller" class.emptied={now.loaded[i] == place.offers}>
          <Tag verb="loads" goods={place.offers}/>
        </g>
      } else if not sold.is_empty() {
        <g class="buyer" class.filled={sold == place.wants}>
          <Tag verb="gets" goods={place.wants} share={sold}/>
        </g>
      } else if not place.wants.is_empty() {
        <g class="buyer"><Tag verb="wants" goods={place.wants}/></g>
      }
    </g>
  }
}

// With a `share`, each amount is written as a part of the whole, such as 3/5.
view Tag(verb: Str, goods: Goods, share: Goods? = none) {
  live slot = if share is none { 42 } else { 56 }
  live verb_width = 12 + verb.size * 8
  live salt_width = if goods.salt > 0 { @slot } else { 0 }
  live width = @verb_width + @salt_width + (if goods.sponges > 0 { @slot } else { 0 }) + 6

  <path class="pointer" d="M -7 13 L 0 21 L 7 13"/>
  <g transform="translate({-@width / 2} 0)">
    <rect y="-14" width={@width} height="28" rx="14"/>
    <text class="verb" x="10" y="5">{verb}</text>
    if goods.salt > 0 {
      <Amount end={@verb_width + @slot} part={share?.salt} whole={goods.salt}><Salt/></Amount>
    }
    if goods.sponges > 0 {
      <Amount end={@verb_width + @salt_width + @slot} part={share?.sponges} whole={goods.sponges}>
        <Sponge/>
      </Amount>
    }
  </g>
}

view Amount(end: Int, part: Int?, whole: Int, children: view()) {
  <g transform="translate({end - 11} 0)">
    <text class="amount" x="-12" y="6">
      if part is some(count) { "{count}/{whole}" } else { "{whole}" }
    </text>
    children()
  </g>
}
