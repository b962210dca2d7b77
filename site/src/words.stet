// The sentences that describe goods, roads and routes.
import unicode
import ./milo { Remark }
import ./rules/design { longest_name }
import ./rules/hint { Hint }
import ./rules/level { Carrot, Level }
import ./rules/pack { Goods }
import ./rules/playback { Scene }
import ./rules/preview { Preview }
import ./rules/route
import ./rules/trip { Leg }
import ./rules/valley { Place, Terrain, Valley }
import ./rules/verdict { Verdict }
import ./workshop { Part }

const days_limit = "{route.longest} roads is all I'll walk in a day. Undo a few!"
pub const no_room = "The shelf is full. Please remove one from Our valleys. This one will wait!"

pub table unsaved(is_shelf_full: Bool) -> Str {
  true  => "The shelf is full, so this valley isn't saved. We can still play it."
  false => "This valley isn't saved, but we can still play it."
}

// Why a name was refused.
pub fn name_fault(typed: Str) -> Text {
  count = unicode.grapheme_count(unicode.trim(typed))
  if count == 0 { return "It needs a name, of 1 to {longest_name} characters." }
  if count > longest_name {
    return "That's too long. A name has 1 to {longest_name} characters."
  }

  "That name is too big to save. Try plainer characters."
}

pub fn goods(amount: Goods) -> Text {
  var parts = List<Text>()
  if amount.salt > 0 { parts.push("{amount.salt} salt") }
  if amount.sponges > 0 { parts.push(amount.sponges.with_noun("sponge", "sponges")) }

  parts.join(" and ")
}

pub fn terrain(kind: Terrain) -> Text {
  match kind {
    :lane => "along a lane"
    :sun => "through the sunshine"
    :ford(depth) => "through a ford that dissolves {depth} salt"
    :hill(limit) => "over a hill with a limit of {limit}"
  }
}

pub fn part(picked: Part, land: Valley) -> Text {
  match picked {
    :place(place) => land.title_of(place)
    :road(i) =>
      "Road between {land.title_of(land.roads[i].from)} and {land.title_of(land.roads[i].to)}"
  }
}

pub fn business(place: Place, sold: Goods) -> Text {
  if not place.offers.is_empty() { return "Loads {goods(place.offers)}." }
  if not sold.is_empty() { return "Wants {goods(place.wants)}. Gets {goods(sold)}." }
  if not place.wants.is_empty() { return "Wants {goods(place.wants)}." }
  "A crossroads."
}

pub fn goal(carrot: Carrot, stage: Level) -> Text {
  match carrot {
    :delivered => "Fill every order"
    :quick => "Do it in just {stage.fewest_roads} roads"
    :thrifty if stage.least_dissolved == 0 => "Do it with no salt dissolved"
    :thrifty => "Do it with just {stage.least_dissolved} salt dissolved"
  }
}

pub fn remark(said: Remark, stage: Level, from: Int) -> Text {
  land = stage.land
  match said {
    :no_road(to) => "No road runs straight from {the(land, from)} to {the(land, to)}. "
      + "Pick a place with a white ring."
    :too_long => days_limit
    :past_mark =>
      "I'd sit down at the hill before {the(land, from)}. " + "Undo will let you find another way."
    :enough => "Every order is filled already, so I needn't go further. Let's set off!"
    :bad_link => "I couldn't use that link. Could you ask for it again? Let's play here for now."
    :advice(carrot, step) => "To {goal(carrot, stage).lower_ascii()}, {advice(step, land)}."
  }
}

fn advice(step: Hint, land: Valley) -> Text {
  match step {
    :go_to(place) => "try {the(land, place)} next"
    :undo(roads) => "you'll have to undo {roads.with_noun("road", "roads")}"
    :set_off => "all that's left is to set off"
    :out_of_reach => "you'd need wings, so never mind that carrot"
  }
}

// What the donkey thinks of a valley in the workshop.
pub fn verdict(found: Verdict, land: Valley) -> Text {
  match found {
    :possible(roads, dissolved) => {
      quickest = "It can be done! My quickest way takes {roads} roads"
      if not land.has_salt() { return "{quickest}." }
      amount = if dissolved == 0 { "no" } else { "{dissolved}" }
      "{quickest}, and my thriftiest has {amount} salt dissolved."
    }
    :no_buyer => "Nobody is buying, so I've nothing to deliver."
    :short_of_salt => "Too little salt is on offer. {shortfall(land, it => it.salt)}"
    :short_of_sponges => "Too few sponges are on offer. {shortfall(land, it => it.sponges)}"
    :no_route => "No route of {route.longest} roads or fewer fills every order."
  }
}

fn shortfall(land: Valley, amount: fn(Goods) -> Int) -> Text {
  "Buyers want {land.places.sum(it => amount(it.wants))}, "
    + "and sellers load {land.places.sum(it => amount(it.offers))}."
}

// What the donkey thinks of the route so far.
pub fn outlook(plan: Preview, land: Valley) -> Text {
  last = plan.legs.last()
    else return "I'm Milo! Tap a place with a white ring, or drag a line from me, to plan my way."
  (place, weight) = (the(land, last.road.to), last.after.load.weight())
  if last.is_refused and last.road.terrain is :hill(limit) {
    return "I'd be carrying {weight} at the hill before {place}, and its sign says {limit}. "
      + "I'll sit down there!"
  }

  if last.after.has_filled_orders(land) { return "That fills every order. Let's set off!" }
  if last.after.dissolved > land.spare_salt() {
    return "Oh dear. With {last.after.dissolved} salt dissolved, there won't be enough to go round."
  }

  if plan.legs.size == route.longest { return days_limit }
  "{crossing(last)}I'll leave {place} carrying {weight}. Where next?"
}

// What he says on the road, and when he stops.
pub fn commentary(plan: Preview, land: Valley, seen: Scene) -> Text {
  leg = plan.legs[seen.position.leg]
  if seen.pose != :standing { return on_the_road(leg) }
  buyer = seen.now.waiting_buyers(land).first() else return "All delivered! Is that a carrot?"
  missing = land.places[buyer].wants.minus(seen.now.sold[buyer])
  "That's the end of the line, but {the(land, buyer)} still wants {goods(missing)}."
}

fn on_the_road(leg: Leg) -> Text {
  weight = leg.before.load.weight()
  match leg.road.terrain {
    :hill(limit) if leg.is_refused => "Hee-haw! I'm carrying {weight}, and the sign says {limit}. "
      + "Not one step up that hill! Find me another way."
    :hill(limit) => "The sign says {limit}, and I'm carrying {weight}. Up we go!"
    :ford(_) => "Splash! {crossing(leg)}"
    :sun => "Ah, sunshine. {crossing(leg)}"
    :lane => "Clip-clop, clip-clop."
  }
}

fn crossing(leg: Leg) -> Text {
  (before, after) = (leg.before.load.weight(), leg.crossed.load.weight())
  if before == after { return "" }
  cause = if leg.road.terrain == :sun { "sun" } else { "ford" }
  "The {cause} turns my load from {before} to {after}. "
}

fn the(land: Valley, place: Int) -> Text { "the {land.title_of(place).lower_ascii()}" }
