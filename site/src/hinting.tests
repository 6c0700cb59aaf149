// Asking for hints, from a player's side.
import test_tabs
import ./board { Board, open_station }
import ./player { open_game, report }

with test_tabs

test "a hint says when, then where, and following it puts the trains on course" {
  tab = open_game()
  tab.click("Little Uncoupling, 0 stars")
  board = Board(tab, :little_uncoupling)
  board.puff(9)
  tab.click("Hint")
  expect report(tab)[1] == "Take this puff back. Look closely at turn 2. Ask again to learn where."
  board.puff(9)
  expect report(tab)[1] == "Add or disperse one ring, or just hop."
  for button in ["Hop", "Hop", "Hint", "Hint"] { tab.click(button) }
  expect report(tab)[1] == "On turn 2, click space 7."
  board.puff(7)
  tab.click("Hint")
  expect report(tab)
    == ["On course! The trains arrive on turn 5.", "Touch nothing more, and let them run."]
  tab.click("Hop")
  board.puff(1)
  tab.click("Hint")
  expect report(tab)[1] == "Take this puff back, and let them run."
}

test "a hint says so when it's too late" {
  tab = open_game()
  for _ in 0..4 { tab.click("Hop") }
  tab.click("Hint")
  expect report(tab)[1] == "No 3 puffs can save this. Go back a turn or two."
}

test "a hint admits when a puzzle is too long for it" {
  tab = open_game("/?puzzle=_0.1.1.10.2.20.3.30_4")
  tab.click("Hint")
  expect report(tab)[1] == "This takes over 3 puffs, which is further than a hint can see."
}

test "a hint doesn't send a player back who is making the setter's own moves" {
  tab = open_game("/?puzzle=_0.1.1.10.2.20.3.30.4.40_5")
  Board(tab, :five_turn_link).puff(1)
  for button in ["Hop", "Hint"] { tab.click(button) }
  expect report(tab)[1] == "This takes over 3 puffs, which is further than a hint can see."
}

// The setter's own first moves, with four still to find.
test "a hint that can't see far enough leaves the plan alone, and goes on from it once it can" {
  tab = open_game("/?puzzle=_0.1.1.5.2.9.3.13.4.17.5.21_7")
  board = Board(tab, :seven_turn_link)
  board.puff(1)
  board.click_diagram(1, 5)
  tab.click("Hint")
  expect report(tab)[1] == "This takes over 3 puffs, which is further than a hint can see."
  board.click_diagram(2, 9)
  for _ in 0..2 { tab.click("Hint") }
  expect report(tab)[1] == "On turn 3, click space 13."
}

test "once a hint has been followed, the next goes on to the next puff" {
  tab = open_game()
  for button in ["Twopenny Bridge, 0 stars", "Hint", "Hint"] { tab.click(button) }
  expect report(tab)[1] == "On turn 0, click space 1."
  Board(tab, :twopenny_bridge).puff(1)
  tab.click("Hint")
  expect report(tab)[1] == "Look closely at turn 3. Ask again to learn where."
  tab.click("Hint")
  expect report(tab)[1] == "On turn 3, click space 5."
}

test "a hint goes on from a puff that's as good as its own" {
  tab = open_game()
  tab.click("Twopenny Bridge, 0 stars")

  // The solver would begin at 1, but this wins in two puffs as well.
  Board(tab, :twopenny_bridge).puff(4)
  for _ in 0..2 { tab.click("Hint") }
  expect report(tab)[1] == "On turn 2, click space 7."
}

test "a hint goes on from the bookings, or says to clear them" {
  board = open_station(:twopenny_bridge)
  tab = board.tab
  board.book([(1, 5)])
  tab.click("Hint")
  expect report(tab)[1] == "Look closely at turn 2. Ask again to learn where."
  tab.click("Hint")
  expect report(tab)[1] == "On turn 2, click space 9."
  board.book([(2, 9)])
  tab.click("Hint")
  expect report(tab)[1] == "Touch nothing more, and let them run."
  tab.click("Start over")
  board.book([(1, 20)])
  tab.click("Hint")
  expect report(tab)[1].starts_with("Clear the plan.")
}

test "a hint can say to clear the plan, and to take this puff back as well" {
  tab = open_game()
  board = Board(tab, :coupling_halt)
  board.puff(1)
  tab.click("Hop")
  board.puff(20)
  board.book([(3, 2)])
  tab.click("Hint")
  expect report(tab)[1] == "Clear the plan. Take this puff back, and let them run."
}

test "a hint that says where still says to take this puff back" {
  tab = open_game()
  tab.click("Little Uncoupling, 0 stars")
  Board(tab, :little_uncoupling).puff(9)
  for _ in 0..2 { tab.click("Hint") }
  expect report(tab)[1] == "Take this puff back. On turn 2, click space 7."
}

test "the key gives a hint, which goes at a move and comes back with Undo" {
  tab = open_game()
  when = "Look closely at turn 0. Ask again to learn where."
  tab.press("i")
  expect report(tab)[1] == when
  tab.click("Hop")
  expect report(tab)[1] == "Add or disperse one ring, or just hop."
  tab.click("Undo")
  expect report(tab)[1] == when
  tab.press("i")
  expect report(tab)[1] == "On turn 0, click space 1."
}
