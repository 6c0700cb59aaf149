// The bar under the board: Run, the sentence, and the room that the bar takes.
import test_tabs { BrowserTab, css, wait }
import ./board { Board }
import ./player { open_game, report, rings, run_to_end }

with test_tabs

test "Run goes on until the trains arrive" {
  tab = open_game()
  board = Board(tab, :coupling_halt)
  board.puff(1)
  expect report(tab)[0] == "On course! The trains arrive on turn 5."
  tab.click("Run")
  wait(5s)
  expect rings(tab) == "16 to 18" and report(tab)[0] == "All trains arrived together!"
}

test "a run stops at Pause, at a puff, and at the last turn" {
  tab = open_game()
  board = Board(tab, :coupling_halt)
  tab.click("Run")
  tab.click("Pause")
  wait(2s)
  expect rings(tab) == "4 to 5"
  tab.click("Run")
  board.puff(22)
  wait(2s)
  expect rings(tab) == "6 to 7, 22"
  tab.click("Run")
  wait(4s)

  // The ring that left the picture is still in the row.
  expect rings(tab) == "12 to 13, 25" and report(tab)[0] == "That was the last turn."
  tab.click("Start over")
  expect rings(tab) == "2 to 3"
}

test "a run stops at each way of going back, so no ring hops unasked afterward" {
  set_time_limit(120s)
  (key, expected) =
    each(("ctrl+z", "4 to 5"), ("ctrl+shift+z", "6 to 7"), ("b", "4 to 5"), ("", "2 to 3"))
  tab = open_game()
  tab.click("Hop")
  tab.click("Run")
  if key.is_empty() { tab.click("Start over") } else { tab.press(key) }
  wait(2s)
  expect rings(tab) == expected and tab.is_visible("Run")
}

test "a game that runs out of turns says what to do next" {
  tab = open_game()
  tab.click("Little Uncoupling, 0 stars")
  run_to_end(tab)
  expect rings(tab) == "19 to 22"
  expect report(tab) == ["That was the last turn.", "Go back to an earlier one, or start over."]
}

test "a ring that drifts out of the picture is still counted" {
  tab = open_game()
  board = Board(tab, :coupling_halt)
  board.puff(22)
  tab.click("Hop")
  board.puff(22)
  expect report(tab)[0] == "Not on course: 4 rings (1 out of sight) for 3 chimneys."
}

test "the right number of rings says how many of them are out of sight" {
  tab = open_game()
  board = Board(tab, :coupling_halt)
  board.puff(22)
  expect report(tab)[0] == "The right number of rings, but not on course."
  tab.click("Hop")
  expect report(tab)[0] == "The right number of rings (1 out of sight), but not on course."
}

// Whether whatever has the focus is within the window, and clear of the bar.
fn is_focus_in_sight(tab: BrowserTab) -> Bool {
  focus = tab.bounding_box(css(":focus"))
  focus.y >= 0.0 and focus.y + focus.height <= tab.bounding_box(css(".controls")).y
}

test "in windows of many sizes, the bar never covers what has the focus" {
  set_time_limit(120s)
  tab = open_game()
  tab.set_reduced_motion(true)
  tab.resize(each(360, 740, 1280), each(360, 460, 560, 660, 760))
  tab.focus("The Night Mail, 0 stars")
  for key in ["tab", "enter", "h", "h", "h", "h", "h"] { tab.press(key) }
  expect tab.is_focused("Next puzzle") and is_focus_in_sight(tab)
  tab.press("shift+tab")
  expect tab.is_focused("Tracks") and is_focus_in_sight(tab)
}

test "the bar's own buttons take the focus without scrolling the sky away" {
  tab = open_game()
  tab.resize(740, 360)
  sky = tab.bounding_box(css("#scene"))
  tab.focus("Hop")
  tab.press("shift+tab")
  expect tab.is_focused("Run") and tab.bounding_box(css("#scene")) == sky
}
