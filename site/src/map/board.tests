import random
import test_tabs { BoundingBox, BrowserTab, css, open_tab }
import ../rules/levels
import ../rules/trip { Trip }
import ../rules/valley { Road }
import ../steps/playing { pick_valley, trace_through, walk }
import ../steps/reading { map_words }

with test_tabs

// A text's box has space above and below its letters, and a round thing doesn't fill its corners.
fn inked_part(box: BoundingBox) -> BoundingBox {
  margin = min(box.height * 0.15, 3.0)
  BoundingBox {
    x: box.x + margin,
    y: box.y + margin,
    width: box.width - 2.0 * margin,
    height: box.height - 2.0 * margin,
  }
}

// The words and numbers on the map that have something drawn over them.
fn covered(tab: BrowserTab) -> List<Text> {
  drawn = css(
    ".map text, .sign :is(circle, rect), :is(.buyer, .seller) rect, .weight circle, "
      + ".sitting-ring > circle, .sitting-mark > g > rect, .milo"
  )
  boxes = tab.bounding_boxes(drawn).map(inked_part)
  texts = tab.texts(drawn)
  expect texts.size == boxes.size

  var hidden = List<Text>()
  for i, text in texts {
    if text != "" and boxes[i + 1..].any(it => it.overlaps(boxes[i])) { hidden.push(text) }
  }

  hidden
}

test "the mark doesn't hide the tag of the place that he's leaving" {
  tab = open_tab("/")
  pick_valley(tab, 6)
  trace_through(tab, ["Salt mine", "Harbor", "Olive tree"])
  expect covered(tab) == []
}

test "the mark's label doesn't hide a ford's sign on a phone" {
  tab = open_tab("/")
  tab.resize(390, 900)
  pick_valley(tab, 8)
  trace_through(tab, ["Diver", "Olive tree", "Harbor", "Olive tree", "Harbor", "Salt pans"])
  expect covered(tab) == []
}

test "the ribbon's number doesn't hide a buyer's tag on a phone" {
  tab = open_tab("/")
  tab.resize(390, 900)
  pick_valley(tab, 5)
  trace_through(tab, ["Salt pans", "Fishmonger", "Salt mine"])
  expect covered(tab) == []
}

test "nothing on the map is hidden on a long ramble, or at any hill that he refuses on the way" {
  current = each(0..levels.all.size)
  land = levels.all[current].land
  tab = open_tab("/")
  (width, height) = each((1280, 900), (390, 900), (667, 375))
  tab.resize(width, height)
  pick_valley(tab, current + 1)

  var dice = random.new(current), now = Trip(land), tried = Set<(Road, Bool)>()
  for _ in 0..16 {
    var legs = land.roads_from(now.at).map(it => now.walk(land, it))
    for leg in legs.filter(it => it.is_refused and not tried.has((it.road, true))) {
      tried.add((leg.road, true))
      trace_through(tab, [land.title_of(leg.road.to)])
      expect tab.count(css(".sitting-mark")) == 1 and covered(tab) == []
      tab.click("Undo")
    }

    // He takes a new road if he can.
    dice.shuffle(edit legs)
    open = legs.filter(it => not it.is_refused and not it.after.has_filled_orders(land))
    next = open.min_by(it => tried.has((it.road, false))) else break
    tried.add((next.road, false))
    trace_through(tab, [land.title_of(next.road.to)])
    expect covered(tab) == []
    now = next.after
  }
}

test "once he has stopped, sitting or standing, Milo hides no word or number" {
  tab = open_tab("/")
  (width, height) = each((1280, 800), (375, 667), (667, 375))
  tab.resize(width, height)
  (number, stops, near_him) = each(
    (6, "Salt mine,Harbor,Olive tree", "12 > 7"),
    (7, "Salt mine,Diver,Well,Olive tree", "18 > 9"),
    (1, "Salt pans", "Salt pans"),
  )
  pick_valley(tab, number)
  trace_through(tab, stops.split(',').list())
  walk(tab)
  expect map_words(tab).has(near_him) and covered(tab) == []
  expect tab.count(css(".milo ~ text, .milo ~ * text")) == tab.count(css(".map text"))
}

test "while he walks, nothing is drawn over him" {
  tab = open_tab("/")
  trace_through(tab, ["Salt pans"])
  tab.click("Set off")
  expect tab.count(css(".map > .milo:last-child")) == 1
  expect tab.texts(css(".sign .limit")) == ["6", "5"]
}
