import test_tabs { BrowserTab, css }
import ./board { Board }
import ./player { figures, open_game, report }

with test_tabs

test "a ring that drifts out of the picture is still counted" {
  tab = open_game()
  board = Board(tab, :coupling_halt)
  board.puff(22)
  tab.click("Hop")
  board.puff(22)
  expect report(tab)[0] == "Not on course: 4 rings (1 out of sight) for 3 chimneys."
}

test "the right number of rings says how many of them are out of sight" {
  tab = open_game()
  board = Board(tab, :coupling_halt)
  board.puff(22)
  expect report(tab)[0] == "The right number of rings, but not on course."
  tab.click("Hop")
  expect report(tab)[0] == "The right number of rings (1 out of sight), but not on course."
}

// Whether whatever has the focus is within the window, and clear of the bar.
fn is_focus_in_sight(tab: BrowserTab) -> Bool {
  focus = tab.bounding_box(css(":focus"))
  focus.y >= 0.0 and focus.y + focus.height <= tab.bounding_box(css(".controls")).y
}

test "in windows of many sizes, the bar never covers what has the focus" {
  set_time_limit(120s)
  tab = open_game()
  tab.set_reduced_motion(true)
  tab.resize(each(360, 740, 1280), each(360, 460, 560, 660, 760))
  tab.focus("The Night Mail, 0 stars")
  for key in ["tab", "enter", "h", "h", "h", "h", "h"] { tab.press(key) }
  expect tab.is_focused("Next puzzle") and is_focus_in_sight(tab)
  tab.press("shift+tab")
  expect tab.is_focused("Tracks") and is_focus_in_sight(tab)
}

test "the bar's own buttons take the focus without scrolling the sky away" {
  tab = open_game()
  tab.resize(740, 360)
  sky = tab.bounding_box(css("#scene"))
  tab.focus("Hop")
  tab.press("shift+tab")
  expect tab.is_focused("Run") and tab.bounding_box(css("#scene")) == sky
}
