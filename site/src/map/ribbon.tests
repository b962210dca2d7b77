import test_tabs { BrowserTab, css, open_tab }
import ../rules/levels
import ../rules/pack { Goods }
import ../rules/preview { Preview }
import ../rules/samples { made_from, route_through }
import ../steps/playing { pick_valley, trace_through }
import ../steps/shelving { link_to }
import ./places
import ./roads

with test_tabs

test "the ribbon gives the weight on each side of a ford, for the latest crossing each way" {
  tab = open_tab("/")
  trace_through(tab, ["Salt pans", "Olive tree"])
  expect tab.texts(css(".map .weight")) == ["8", "5"]
  expect tab.count(css(".map .band-salt")) == 1 and tab.count(css(".map .band")) == 1
  trace_through(tab, ["Salt pans", "Olive tree"])
  expect tab.texts(css(".map .weight")) == ["2", "0", "5", "2"]
}

fn read_point(pair: Str) -> Point? {
  (x, some(y)) = pair.cut(' ') else return none
  Point(try x.to_float(), try y.to_float())
}

// Measures the drawn band, three quarters of the way along its road.
fn drawn_width(tab: BrowserTab, selector: Str) -> F64? {
  path = try tab.attribute(css(selector), "d")
  points = path[2..path.size - 2].split_text(" L ").list().filter_map(it => read_point(it))
  points[24].distance_to(points[points.size - 25]).round()
}

test "a band is drawn as wide as it's heavy" {
  tab = open_tab("/")
  trace_through(tab, ["Salt pans", "Olive tree"])
  expect drawn_width(tab, ".map .band-salt") == 5.0 * 3.0
  pick_valley(tab, 2)
  trace_through(tab, ["Diver", "Well"])
  expect drawn_width(tab, ".map .band-sponges") == 3.0 * 3.0
  expect drawn_width(tab, ".map .band-water") == 6.0 * 3.0
}

test "numbers don't cover each other inside a sharp turn" {
  land = levels.all[6].land
  plan = Preview(land, route_through(land, [1, 4, 5, 6, 3, 6, 9, 8, 5]))
  labels = place_labels(land, plan.legs, places.patches(land) + roads.patches(land))
  expect labels.size == 13
  for i, label in labels {
    expect labels[..i].all(it => it.at.distance_to(label.at) > 25.0)
  }
}

test "the heaviest load that the workshop allows has its ribbon and numbers on the map" {
  made = made_from(9, [
    :site(6, :harbor), :goods(6, Goods { sponges: 6 }), :goods(3, Goods { sponges: 6 }),
    :goods(7, Goods { salt: 12 }), :terrain(0, :lane),
  ])
  tab = open_tab(link_to("Ours", made))
  trace_through(tab, ["Baker", "Harbor", "Diver", "Salt pans", "Diver", "Temple", "Windmill"])
  expect tab.texts(css(".map .weight")).last() == "46"
  top = tab.bounding_box(css(".map")).y
  expect tab.bounding_boxes(css(".map :is(.band, .weight)")).all(it => it.y >= top)
}
