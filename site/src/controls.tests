import test_tabs { BrowserTab, css }
import ./board { Board }
import ./player { figures, open_game, report }

with test_tabs

test "a hint says when, then where, and following it puts the trains on course" {
  tab = open_game()
  tab.click("Little Uncoupling, 0 stars")
  board = Board(tab, :little_uncoupling)
  board.puff(9)
  tab.click("Hint")
  expect report(tab)[1] == "Take this puff back. Look closely at turn 2. Ask again to learn where."
  board.puff(9)
  expect report(tab)[1] == "Add or disperse one ring, or just hop."
  for button in ["Hop", "Hop", "Hint", "Hint"] { tab.click(button) }
  expect report(tab)[1] == "On turn 2, click space 7."
  board.puff(7)
  tab.click("Hint")
  expect report(tab)
    == ["On course! The trains arrive on turn 5.", "Touch nothing more, and let them run."]
  tab.click("Hop")
  board.puff(1)
  tab.click("Hint")
  expect report(tab)[1] == "Take this puff back, and let them run."
}

test "a hint says so when it's too late" {
  tab = open_game()
  for _ in 0..4 { tab.click("Hop") }
  tab.click("Hint")
  expect report(tab)[1] == "No 3 puffs can save this. Go back a turn or two."
}

test "a hint admits when a puzzle is too long for it" {
  tab = open_game("/?puzzle=_0.1.1.10.2.20.3.30_4")
  tab.click("Hint")
  expect report(tab)[1] == "This takes over 3 puffs, which is further than a hint can see."
}

test "a hint doesn't send a player back who is making the setter's own moves" {
  tab = open_game("/?puzzle=_0.1.1.10.2.20.3.30.4.40_5")
  Board(tab, :five_turn_link).puff(1)
  for button in ["Hop", "Hint"] { tab.click(button) }
  expect report(tab)[1] == "This takes over 3 puffs, which is further than a hint can see."
}

// The setter's own first moves, with four still to find.
test "a hint that can't see far enough leaves the plan alone, and goes on from it once it can" {
  tab = open_game("/?puzzle=_0.1.1.5.2.9.3.13.4.17.5.21_7")
  board = Board(tab, :seven_turn_link)
  board.puff(1)
  board.click_diagram(1, 5)
  tab.click("Hint")
  expect report(tab)[1] == "This takes over 3 puffs, which is further than a hint can see."
  board.click_diagram(2, 9)
  for _ in 0..2 { tab.click("Hint") }
  expect report(tab)[1] == "On turn 3, click space 13."
}

test "a ring that drifts out of the picture is still counted" {
  tab = open_game()
  board = Board(tab, :coupling_halt)
  board.puff(22)
  tab.click("Hop")
  board.puff(22)
  expect report(tab)[0] == "Not on course: 4 rings (1 out of sight) for 3 chimneys."
}

test "the right number of rings says how many of them are out of sight" {
  tab = open_game()
  board = Board(tab, :coupling_halt)
  board.puff(22)
  expect report(tab)[0] == "The right number of rings, but not on course."
  tab.click("Hop")
  expect report(tab)[0] == "The right number of rings (1 out of sight), but not on course."
}

test "once a hint has been followed, the next goes on to the next puff" {
  tab = open_game()
  for button in ["Twopenny Bridge, 0 stars", "Hint", "Hint"] { tab.click(button) }
  expect report(tab)[1] == "On turn 0, click space 1."
  Board(tab, :twopenny_bridge).puff(1)
  tab.click("Hint")
  expect report(tab)[1] == "Look closely at turn 3. Ask again to learn where."
  tab.click("Hint")
  expect report(tab)[1] == "On turn 3, click space 5."
}

test "a hint goes on from a puff that's as good as its own" {
  tab = open_game()
  tab.click("Twopenny Bridge, 0 stars")

  // The planner would begin at 1, but this wins in two puffs as well.
  Board(tab, :twopenny_bridge).puff(4)
  for _ in 0..2 { tab.click("Hint") }
  expect report(tab)[1] == "On turn 2, click space 7."
}

// Whether whatever has the focus is within the window, and clear of the bar.
fn is_focus_in_sight(tab: BrowserTab) -> Bool {
  focus = tab.bounding_box(css(":focus"))
  focus.y >= 0.0 and focus.y + focus.height <= tab.bounding_box(css(".controls")).y
}

test "in windows of many sizes, the bar never covers what has the focus" {
  set_time_limit(120s)
  tab = open_game()
  tab.set_reduced_motion(true)
  tab.resize(each(360, 740, 1280), each(360, 460, 560, 660, 760))
  tab.focus("The Night Mail, 0 stars")
  for key in ["tab", "enter", "h", "h", "h", "h", "h"] { tab.press(key) }
  expect tab.is_focused("Next puzzle") and is_focus_in_sight(tab)
  tab.press("shift+tab")
  expect tab.is_focused("Tracks") and is_focus_in_sight(tab)
}

test "the bar's own buttons take the focus without scrolling the sky away" {
  tab = open_game()
  tab.resize(740, 360)
  sky = tab.bounding_box(css("#scene"))
  tab.focus("Hop")
  tab.press("shift+tab")
  expect tab.is_focused("Run") and tab.bounding_box(css("#scene")) == sky
}
