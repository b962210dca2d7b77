// Plays random sessions on the page, and compares all of its figures with the plain model's.
import random { Rng }
import test_tabs { BrowserTab, css, open_tab, role }
import ./rules/choice { surprise_number }
import ./rules/levels
import ./rules/model { Model }
import ./rules/valley { Road, Valley }
import ./steps/playing { pick_valley, trace_by_keys, trace_through, walk }
import ./steps/reading { marks_on, place_names, roads_traced, tally, where_milo_is }

with test_tabs

// How a route ends for the model, and what its mark should say.
data Outcome { end: Model, marks: List<Text> = [] }

fn outcome_of(land: Valley, roads: [Road]) -> Outcome {
  var end = Model(land)
  for road in roads {
    if not end.cross(road) and road.terrain is :hill(limit) {
      return Outcome { end, marks: ["{end.weight()} > {limit}"] }
    }

    end.trade()
  }

  Outcome { end }
}

fn buyers_tags(land: Valley, end: Model) -> List<Text> {
  var texts = List<Text>()
  for i, place in land.places {
    (order, left) = (place.wants, end.wants[i])
    if order.is_empty() { continue }
    texts.push(if left == order { "wants" } else { "gets" })
    for (whole, rest) in [(order.salt, left.salt), (order.sponges, left.sponges)] {
      if whole > 0 {
        texts.push(if left == order { "{whole}" } else { "{whole - rest}/{whole}" })
      }
    }
  }

  texts
}

fn tally_figures(land: Valley, end: Model) -> List<Int> {
  offered = land.places.sum(it => it.offers.salt)
  if offered == 0 { return [] }
  loaded = offered - end.offers.sum(it => it.salt)
  sold = land.places.sum(it => it.wants.salt) - end.wants.sum(it => it.salt)
  [loaded, end.salt, sold, end.dissolved]
}

fn expect_shown(tab: BrowserTab, land: Valley, roads: [Road]) {
  Outcome { end, marks } = outcome_of(land, roads)
  expect roads_traced(tab) == roads.size
  expect marks_on(tab) == marks
  expect marks.is_empty() or tab.count(css(".invitation")) == 0
  expect tab.texts(css(".buyer text")) == buyers_tags(land, end)
  expect tally(tab) == tally_figures(land, end)

  // A screen reader is told each buyer's order, and then what they get of it.
  for i, place in land.places {
    (order, left) = (place.wants, end.wants[i])
    if order.is_empty() { continue }
    amounts = [order.salt, order.sponges, order.salt - left.salt, order.sponges - left.sponges]
    expect amounts_read_out(tab, place.site.title) == amounts.filter(it => it > 0)
  }
}

fn amounts_read_out(tab: BrowserTab, name: Str) -> List<Int>? {
  description = try tab.attribute(role(:button, name), "aria-description")
  description.cut_text("One road away").0.split(' ').list().filter_map(it => it.to_int())
}

// A road on from the end of a route, which only turns straight back at a dead end.
fn onward(land: Valley, roads: [Road], edit dice: Rng) -> Road {
  here = roads.last()?.to else 0
  var exits =
    List.filled_by(land.places.size, it => model.road_between(land, here, it)).filter_map(it => it)
  if exits.size > 1 { exits.retain(it => it.to != roads.last()?.from) }

  exits[dice.below(exits.size)]
}

test "the page agrees with the plain model after every tap, undo and change of valley" {
  set_time_limit(120s)
  tab = open_tab("/")
  var dice = random.new(1), routes = List.filled(levels.all.size, List<Road>()), marked = 0
  for visit in 0..2 * levels.all.size {
    current = visit * 4 % levels.all.size
    valley = levels.all[current].land
    edit roads = routes[current]
    pick_valley(tab, current + 1)
    expect_shown(tab, valley, roads)
    for _ in 0..7 {
      if dice.below(6) == 0 and roads.pop() is not none {
        tab.click("Undo")
      } else {
        road = onward(valley, roads, edit dice)
        trace_through(tab, [valley.title_of(road.to)])
        so_far = outcome_of(valley, roads)
        if not so_far.end.is_done() and so_far.marks.is_empty() { roads.push(road) }
      }

      expect_shown(tab, valley, roads)
      marked += tab.count(css(".sitting-mark"))
    }
  }

  // Routes with a mark and routes without one both came up often.
  expect 25 <= marked <= 100
}

test "in each valley, he sits on the mark with what the plain model has" {
  current = each(0..levels.all.size)
  valley = levels.all[current].land
  var dice = random.new(1), roads = List<Road>()
  while outcome_of(valley, roads).marks.is_empty() {
    if roads.size == 6 or outcome_of(valley, roads).end.is_done() { roads.clear() }
    roads.push(onward(valley, roads, edit dice))
  }

  tab = open_tab("/")
  pick_valley(tab, current + 1)
  for road in roads { trace_through(tab, [valley.title_of(road.to)]) }

  // A tap beyond the hill adds nothing.
  trace_through(tab, [valley.title_of(onward(valley, roads, edit dice).to)])

  mark = tab.attribute(css(".sitting-mark"), "transform")
  walk(tab)
  expect_shown(tab, valley, roads)
  expect where_milo_is(tab) == mark
  expect tab.attribute(css(".sitting-ring"), "transform") == mark
  expect tab.count(css(".milo .donkey-sitting")) == 1
}

// All that the page shows in each valley. Leaving a valley makes Milo forget his last remark.
fn tour(tab: BrowserTab) -> List<Text> {
  pick_valley(tab, surprise_number + 1)
  List.filled_by(surprise_number + 1, i => {
    pick_valley(tab, i + 1)
    tab.screen()
  })
}

test "whatever was done last, every valley looks the same after a reload" {
  set_time_limit(120s)
  tab = open_tab("/")
  buttons = ["Hint", "Undo", "Clear", "Shuffle again"]
  round = each(0..4)
  var dice = random.new(round)
  for current in 0..=surprise_number {
    pick_valley(tab, current + 1)
    names = place_names(tab)
    for _ in 0..12 { trace_by_keys(tab, [names[dice.below(names.size)]]) }

    last = buttons[(round + current) % buttons.size]
    if tab.is_visible(last) and tab.is_enabled(last) { tab.press_in(last, "enter") }
  }

  before = tour(tab)
  tab.reload()

  // Only the erasures are forgotten, so Undo is now off wherever the line is empty.
  expect tour(tab) == before.map(
    it => it.replace("[Undo] [Clear, disabled]", "[Undo, disabled] [Clear, disabled]")
  )
}
