// Planning puffs ahead on the diagram, from a player's side.
import test_tabs { css, wait }
import ./board { Board, open_empty_line, open_station }
import ./player { figures, forecast_for, open_game, report, rings, run_to_end }
import ./reader

with test_tabs

// Coupling Halt, in a window that's narrow enough to have the nudges.
fn narrow_halt(width: Int) -> Board {
  tab = open_game()
  tab.resize(width, 740)
  Board(tab, :coupling_halt)
}

fn on_course(turn: Int) -> Text { "On course! The trains arrive on turn {turn}." }

test "a whole plan can be laid out, and then run" {
  set_time_limit(120s)
  board = open_station(:night_mail)
  tab = board.tab
  board.book([(1, 10), (4, 8)])
  expect figures(tab) == ["0 of 7", "0", "2", "3"]
  expect report(tab)[0] == "Not on course: 8 rings for 9 chimneys."
  expect forecast_for(tab, 4) == "6 to 8, 11 to 12, 16 to 18"
  expect forecast_for(tab, 7) == "13 to 14, 19 to 21, 25 to 27"
  board.book([(5, 22)])
  expect report(tab)[0] == on_course(7) and reader.arrivals(board)[7] == "13-14 19-21 27-30"
  tab.click("Hop")
  expect rings(tab) == "-1 to 1, 4 to 5, 9 to 10" and figures(tab) == ["1 of 7", "1", "2", "3"]
  expect reader.bookings(board) == ["4/8+", "5/22+"]
  expect reader.marks(board).join("").replace(".", "") == "+"
    and reader.marks(board)[1].find('+') == 14
  run_to_end(tab)
  expect figures(tab) == ["7 of 7", "3", "0", "3"] and tab.count(css(".arrival .earned")) == 3
}

test "an earlier change can flip a booking's sign" {
  set_time_limit(120s)
  board = open_station(:twopenny_bridge)
  board.book([(2, 7)])
  expect reader.bookings(board) == ["2/7-"] and forecast_for(board.tab, 2) == "3 to 4"
  board.puff(4)
  expect reader.bookings(board) == ["2/7+"] and forecast_for(board.tab, 2) == "3 to 4, 7 to 9"
  expect report(board.tab)[0] == on_course(7)
  board.puff(7)
  expect reader.bookings(board) == ["2/7-"] and forecast_for(board.tab, 7) == "12, 15 to 16"
  board.book([(2, 8)])
  expect figures(board.tab)[2] == "1" and report(board.tab)[0] == on_course(7)
  board.tab.click("Undo")
  expect reader.bookings(board) == ["2/7-"]
}

test "a booking is idle while an earlier arrival leaves it no turn" {
  set_time_limit(120s)
  board = open_station(:shunters_end)
  tab = board.tab
  board.book([(6, 2), (3, 14), (5, 19)])
  planned: List<Text> = ["3/14+", "5/19-", "6/2+ idle"]
  expect report(tab)[0] == on_course(6) and forecast_for(tab, 6) == "14 to 15, 23 to 25"
  expect reader.bookings(board) == planned and figures(tab)[2] == "2"
  board.book([(6, 9), (7, 9)])
  expect reader.bookings(board) == planned and figures(tab) == ["0 of 7", "0", "2", "2"]
  board.book([(5, 19)])
  expect figures(tab)[2] == "2" and forecast_for(tab, 7) == "3, 16 to 17, 27 to 30"
  expect reader.bookings(board) == ["3/14+", "6/2+"]
  tab.click("Undo")
  run_to_end(tab)
  expect figures(tab) == ["6 of 7", "2", "0", "2"] and tab.count(css(".arrival .earned")) == 3

  // The sky is out of reach once the game is over, though the booking's turn has come.
  board.puff(2)
  expect reader.bookings(board) == ["6/2+ idle"]
  tab.press("b")
  tab.reload()
  expect reader.bookings(board) == ["6/2+ idle"] and figures(tab) == ["5 of 7", "2", "0", "2"]

  // A turn's number goes no further than the arrival.
  board.click_number(7)
  tab.click("Clear plan")
  expect reader.bookings(board).is_empty() and figures(tab) == ["6 of 7", "2", "0", "2"]
}

test "going back keeps the later puffs as bookings, until the plan is cleared" {
  set_time_limit(120s)
  board = open_station(:twopenny_bridge)
  tab = board.tab
  board.puff(6)
  board.click_number(3)
  board.puff(10)
  tab.click("Hop")
  board.click_diagram(0, 20)
  tab.reload()
  expect rings(tab) == "-1 to 0, 5 to 6" and figures(tab) == ["0 of 7", "1", "1", "2"]
  expect report(tab)[0] == on_course(7)
  tab.click("Clear plan")
  expect figures(tab) == ["0 of 7", "1", "0", "2"] and forecast_for(tab, 7) == "13 to 14, 19 to 20"
  expect report(tab)[0] == "Not on course: 4 rings for 5 chimneys."
  tab.click("Undo")
  expect reader.bookings(board) == ["3/10+"]
}

test "the keyboard books by going back, but Undo books nothing" {
  tab = open_game()
  tab.focus(css("#scene"))
  for key in ["h", "h", "enter"] { tab.press(key) }
  (keys, booked) = each((["b", "b"], "1"), (["up", "up"], "1"), (["ctrl+z", "ctrl+z"], "0"))
  for key in keys { tab.press_in(css("#diagram"), key) }
  expect figures(tab)[1..3] == ["0", booked]
}

test "the open line's plan is kept, and is no part of a puzzle that's made there" {
  set_time_limit(120s)
  board = open_empty_line()
  tab = board.tab
  board.puff(1)
  board.book([(1, 10), (4, 20)])
  for _ in 0..2 { tab.click("Hop") }
  tab.reload()
  expect rings(tab) == "3, 11" and figures(tab) == ["2 of 14", "2", "1"]
  expect forecast_for(tab, 4) == "5, 13, 20" and report(tab)[0] == "3 rings in 3 trains."
  tab.click("Make a puzzle")
  expect tab.value("Link").ends_with("/?puzzle=_0.1.1.10_2")
  tab.visit("/?puzzle=_0.1.1.10_2")
  expect tab.name_of(css("#scene")) == "Rings: none. Chimneys: 3, 11."
  expect figures(tab) == ["0 of 2", "0", "0", "2"]
}

test "Start over, a preset and Shuffle each remove the plan" {
  set_time_limit(120s)
  board = open_empty_line()
  board.book([(4, 20)])
  for button in ["Start over", "Empty", "Plaid", "Shuffle"] {
    board.tab.click(button)
    expect figures(board.tab) == ["0 of 14", "0", "0"]
    board.tab.click("Undo")
    expect figures(board.tab) == ["0 of 14", "0", "1"]
  }
}

test "a booking slides along its own row, short of the tunnel, and that's one step to undo" {
  set_time_limit(120s)
  board = open_station(:twopenny_bridge)
  board.slide_on_diagram([(2, 12), (2, 7), (4, 1), (0, -1)])
  expect reader.bookings(board) == ["2/1+"] and figures(board.tab) == ["0 of 7", "0", "1", "2"]

  // It can be picked up and put back, and a slide from the tunnel does nothing.
  board.slide_on_diagram([(2, 1), (2, 9), (2, 1)])
  board.slide_on_diagram([(2, 0), (2, 9)])
  expect reader.bookings(board) == ["2/1+"]

  // A hand that wavers within the space has only clicked.
  board.slide_on_diagram([(2, 1)])
  expect figures(board.tab)[2] == "0"
  for _ in 0..2 { board.tab.click("Undo") }
  expect figures(board.tab)[2] == "0" and board.tab.is_disabled("Undo")
}

test "an idle booking can't be slid, but a click removes it" {
  set_time_limit(120s)
  board = open_station(:shunters_end)
  board.book([(6, 2), (3, 14), (5, 19)])
  board.slide_on_diagram([(6, 2), (6, 9)])
  board.slide_on_diagram([(6, 9), (6, 2)])
  expect reader.bookings(board) == ["3/14+", "5/19-", "6/2+ idle"]
  board.book([(6, 2)])
  expect reader.bookings(board) == ["3/14+", "5/19-"]
}

test "a finger's slide shows as it goes, and changes nothing if it turns into a pinch" {
  set_time_limit(120s)
  board = open_station(:twopenny_bridge)
  tab = board.tab
  board.touch_diagram(2, 12)
  board.move_finger(2, 7)
  board.touch_diagram(4, 20, finger: 2)
  board.move_finger(4, 22, finger: 2)
  expect forecast_for(tab, 2) == "3 to 4" and figures(tab)[2] == "1"
  tab.cancel_touch()
  expect figures(tab)[2] == "0" and tab.is_disabled("Undo")
  board.touch_diagram(2, 7)
  tab.finger_up()
  expect forecast_for(tab, 2) == "3 to 4"
}

test "a run goes on through a scroll on the diagram, but stops at a booking" {
  board = open_station(:twopenny_bridge)
  board.tab.click("Run")
  board.touch_diagram(5, 12)
  board.tab.cancel_touch()
  expect board.tab.is_visible("Pause")
  board.book([(5, 12)])
  wait(5s)
  expect figures(board.tab) == ["1 of 7", "0", "1", "2"]
}

test "a hop in the middle of a booking's slide ends it" {
  board = open_station(:twopenny_bridge)
  board.touch_diagram(1, 12)
  board.move_finger(1, 14)
  board.tab.press("h")
  board.move_finger(1, 20)
  board.tab.finger_up()
  expect rings(board.tab) == "1 to 2, 6, 14" and figures(board.tab) == ["1 of 7", "1", "0", "2"]
}

test "on a phone, a booking that missed can be nudged" {
  board = narrow_halt(width: 360)
  tab = board.tab
  board.touch_diagram(1, 7)
  tab.finger_up()
  tab.click("Move the puff left")
  expect report(tab) == [on_course(5), "Booked: add a ring at 6 on turn 1."]
  tab.click("Hop")
  expect report(tab)[1] == "Added a ring at 6."
  board.puff(6)
  expect rings(tab) == "4 to 5" and figures(tab) == ["1 of 5", "0", "0", "1"]
  expect tab.is_disabled("Move the puff left")
}

test "the nudges and the line under the sentence follow the puff that was chosen last" {
  set_time_limit(120s)
  board = narrow_halt(width: 700)
  tab = board.tab
  board.book([(3, 1), (2, 8)])
  tab.click("Move the puff left")
  expect report(tab)[1] == "Booked: disperse the ring at 7 on turn 2."

  // Neither Undo, nor a click that changes nothing, nor a scroll chooses another.
  tab.click("Undo")
  board.book([(5, 9), (3, 0)])
  board.touch_sky(8)
  tab.cancel_touch()
  expect report(tab)[1] == "Booked: add a ring at 8 on turn 2."

  board.puff(20)
  tab.click("Move the puff right")
  expect report(tab)[1] == "Added a ring at 21."

  // A nudge stops at the tunnel, and a booking that's gone hands back to this turn's puff.
  board.book([(4, 1)])
  tab.click("Move the puff left")
  expect report(tab)[1] == "Booked: add a ring at 1 on turn 4."
  board.book([(4, 1)])
  tab.click("Move the puff left")
  expect report(tab)[1] == "Added a ring at 20."

  // Going back makes it a booking again, but once it has been passed, it's no longer chosen.
  board.book([(1, 12)])
  for key in ["h", "b"] { tab.press(key) }
  expect report(tab)[1] == "Booked: add a ring at 12 on turn 1."
  for key in ["h", "h", "b", "b"] { tab.press(key) }
  expect report(tab)[1] == "Added a ring at 20."

  // Nor does the choice carry over to another puzzle's plan.
  board.book([(2, 15)])
  for station in ["Little Uncoupling", "Coupling Halt"] { tab.click("{station}, 0 stars") }
  expect report(tab)[1] == "Added a ring at 20."
}
