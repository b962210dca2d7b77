// The places on the map, with tags that say what each one has or wants.
import ../art/buildings { Building }
import ../art/symbols { Salt, Sponge }
import ../rules/pack { Goods }
import ../rules/point { Point }
import ../rules/trip { Trip }
import ../rules/valley { Valley }
import ./geometry { moved_to }
import ./spacing { Patch }

// What each place takes up: its building, its name, and its tag at the widest that it gets.
pub fn patches(land: Valley) -> List<Patch> {
  var taken = List<Patch>()
  for place in land.places {
    name_width = 11.0 * F64(place.site.title.size)
    taken.push(Patch { middle: place.at + Point(0, -14), size: Point(64, 56) })
    taken.push(Patch { middle: place.at + Point(0, 42), size: Point(name_width, 18) })

    goods = place.offers.plus(place.wants)
    if goods.is_empty() { continue }
    width = tag_width("wants", goods, is_shared: not place.wants.is_empty())
    taken.push(Patch { middle: place.at + Point(0, -64), size: Point(F64(width), 28) })
  }

  taken
}

pub view Places(land: Valley) {
  for i, place in land.places key i {
    <g aria-hidden="true" transform={moved_to(place.at)}>
      <ellipse class="square" cy="4" rx="47" ry="29"/>
      <g transform="translate(0 8)"><Building site={place.site}/></g>
    </g>
  }
}

pub view Names(land: Valley) {
  for i, place in land.places key i {
    <text class="name" transform={moved_to(place.at)} y="48">{place.site.title}</text>
  }
}

pub view Tags(land: Valley, now: Trip) {
  for i, place in land.places key i {
    sold = now.sold[i]
    <g aria-hidden="true" transform="{moved_to(place.at)} translate(0 -64)">
      if not place.offers.is_empty() {
        <g class="seller" class.emptied={now.loaded[i] == place.offers}>
          <Tag verb="loads" goods={place.offers}/>
        </g>
      } else if not sold.is_empty() {
        <g class="buyer" class.filled={sold == place.wants}>
          <Tag verb="gets" goods={place.wants} share={sold}/>
        </g>
      } else if not place.wants.is_empty() {
        <g class="buyer"><Tag verb="wants" goods={place.wants}/></g>
      }
    </g>
  }
}

fn verb_width(verb: Str) -> Int { 12 + verb.size * 8 }

fn slot_width(is_shared: Bool) -> Int {
  if is_shared { 56 } else { 42 }
}

fn tag_width(verb: Str, goods: Goods, is_shared: Bool = false) -> Int {
  verb_width(verb) + [goods.salt, goods.sponges].count(it => it > 0) * slot_width(is_shared) + 6
}

// With a `share`, each amount is written as a part of the whole, such as 3/5.
view Tag(verb: Str, goods: Goods, share: Goods? = none) {
  live width = tag_width(verb, goods, is_shared: share is not none)
  live salt_end = verb_width(verb) + slot_width(share is not none)

  <path class="pointer" d="M -7 13 L 0 21 L 7 13"/>
  <g transform="translate({-@width / 2} 0)">
    <rect y="-14" width={@width} height="28" rx="14"/>
    <text class="verb" x="10" y="5">{verb}</text>
    if goods.salt > 0 {
      <Amount end={@salt_end} part={share?.salt} whole={goods.salt}><Salt/></Amount>
    }
    if goods.sponges > 0 {
      <Amount end={@width - 6} part={share?.sponges} whole={goods.sponges}>
        <Sponge/>
      </Amount>
    }
  </g>
}

view Amount(end: Int, part: Int?, whole: Int, children: view()) {
  <g transform="translate({end - 11} 0)">
    <text class="amount" x="-12" y="6">
      if part is some(count) { "{count}/{whole}" } else { "{whole}" }
    </text>
    children()
  </g>
}
