import test_tabs { BoundingBox, BrowserTab, css, open_tab }
import ../playing { pick_valley, trace_through }

with test_tabs

// A text's box has space above and below its letters, and a round thing doesn't fill its corners.
fn inked_part(box: BoundingBox) -> BoundingBox {
  margin = min(box.height * 0.15, 3.0)
  BoundingBox {
    x: box.x + margin,
    y: box.y + margin,
    width: box.width - 2.0 * margin,
    height: box.height - 2.0 * margin,
  }
}

// The words and numbers on the map that have something drawn over them.
fn covered(tab: BrowserTab) -> List<Text> {
  drawn = css(
    ".map text, .sign :is(circle, rect), :is(.buyer, .seller) rect, .weight circle, "
      + ".sitting-mark > circle, .sitting-mark > g > rect"
  )
  boxes = tab.bounding_boxes(drawn).map(inked_part)
  texts = tab.texts(drawn)
  expect texts.size == boxes.size

  var hidden = List<Text>()
  for i, text in texts {
    if text != "" and boxes[i + 1..].any(it => it.overlaps(boxes[i])) { hidden.push(text) }
  }

  hidden
}

test "the mark doesn't hide the tag of the place that he's leaving" {
  tab = open_tab("/")
  pick_valley(tab, 6)
  trace_through(tab, ["Salt mine", "Harbor", "Olive tree"])
  expect covered(tab) == []
}

test "the mark's label doesn't hide a ford's sign on a phone" {
  tab = open_tab("/")
  tab.resize(390, 900)
  pick_valley(tab, 8)
  trace_through(tab, ["Diver", "Olive tree", "Harbor", "Olive tree", "Harbor", "Salt pans"])
  expect covered(tab) == []
}

test "the ribbon's number doesn't hide a buyer's tag on a phone" {
  tab = open_tab("/")
  tab.resize(390, 900)
  pick_valley(tab, 5)
  trace_through(tab, ["Salt pans", "Fishmonger", "Salt mine"])
  expect covered(tab) == []
}
