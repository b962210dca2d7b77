import test_tabs { css, open_tab, wait }
import ../rules/pack { Goods }
import ../rules/samples { made_from }
import ../steps/playing { over_the_hill, pick_valley, through_the_ford, trace_through }
import ../steps/reading { tally }
import ../steps/shelving { link_to }

with test_tabs

test "the tally gives each figure under its own name, with that many blocks" {
  tab = open_tab("/")
  pick_valley(tab, 4)
  trace_through(tab, ["Salt pans", "Baker"])
  expect tab.texts(css(".tally small")) == ["loaded", "carried", "sold", "dissolved"]
  expect tally(tab) == [8, 1, 5, 2]
  expect tab.count(css(".sold i")) == 5 and tab.count(css(".tally i")) == 16
}

test "the tally follows his walk, and balances on every frame" {
  tab = open_tab("/")
  trace_through(tab, through_the_ford)
  tab.click("Set off")
  expect tally(tab) == [0, 0, 0, 0]
  always(() => tally(tab)[0] == tally(tab)[1..].sum(), () => wait(3s))
  expect tally(tab) == [8, 5, 0, 3]
}

test "the tally stops where he'll sit" {
  tab = open_tab("/")
  trace_through(tab, over_the_hill)
  expect tab.is_visible("The salt when he sits down") and tally(tab) == [8, 8, 0, 0]
}

test "the most salt that the workshop allows has a whole block for each measure" {
  made = made_from(1, [
    :site(2, :salt_mine),
    :goods(1, Goods { salt: 12 }),
    :goods(2, Goods { salt: 12 }),
    :terrain(3, :lane),
  ])
  tab = open_tab(link_to("Ours", made))
  trace_through(tab, ["Salt pans", "Salt mine"])
  expect tab.bounding_boxes(css(".loaded i")).map(it => it.height) == List.filled(24, 8.0)
}
