// "All delivered!" waits for the help, the shelf, a link, Rename and the questions.
import test_tabs { css, wait }
import ./steps/arriving { set_off_in_a, wait_for_arrival }
import ./steps/playing { click_each, press_each }
import ./steps/reading { boxes_open, carrots_won, is_celebrating, title }
import ./steps/shelving { start_renaming }

with test_tabs

test "All delivered! doesn't take the keyboard from Rename" {
  tab = set_off_in_a()
  start_renaming(tab, 1)
  tab.type("New name", "Big")
  wait_for_arrival(tab)
  press_each(tab, ["space", "s", "p", "l", "a", "s", "h", "enter"])
  expect tab.texts(css(".kept")) == ["Big splash", "B"] and not is_celebrating(tab)
  expect carrots_won(tab, within: "li:first-child > .kept") == 3
  tab.click("Close")
  expect is_celebrating(tab) and title(tab) == "Big splash" and tab.is_focused("Next valley")
  wait(1s)
  tab.click("Next valley")
  expect title(tab) == "B"
}

test "All delivered! waits for any box, which keeps the keyboard, and shows when the last closes" {
  openers: List<Str> = each(
    ["How to play"],
    ["Copy link"],
    ["Our valleys"],
    ["Our valleys", "Rename B"],
    ["Our valleys", "Remove A"],
  )
  tab = set_off_in_a()
  click_each(tab, openers)

  focus = tab.name_of(css(":focus"))
  wait_for_arrival(tab)
  expect tab.name_of(css(":focus")) == focus
  for _ in openers {
    expect not is_celebrating(tab)
    tab.press("escape")
  }

  expect is_celebrating(tab) and tab.is_focused("Next valley")
  tab.press("escape")
  click_each(tab, ["How to play", "Let's play"])
  expect boxes_open(tab) == 0
}

test "an All delivered! that's waiting is dropped only if the valley changes" {
  (buttons, open): (List<Str>, Str) = each(
    (["A"], "A"),
    (["Remove B", "Remove", "Close"], "A"),
    (["B"], "B"),
    (["Remove A", "Remove", "Close"], "The lucky slip"),
  )
  tab = set_off_in_a()
  tab.click("Our valleys")
  wait_for_arrival(tab)
  click_each(tab, buttons)
  expect title(tab) == open and is_celebrating(tab) == (open == "A")
}
