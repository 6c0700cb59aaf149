// Planning puffs ahead on the diagram, from a player's side.
import test_tabs { css }
import ./player { figures, report, rings, run_to_end }
import ./reader { Board, open_board }

with test_tabs

fn twopenny_bridge() -> Board {
  open_board("Twopenny Bridge", first: -2, last: 26, last_turn: 7)
}

fn book(board: Board, puffs: [(Int, Int)]) {
  for (turn, space) in puffs { board.click_diagram(turn, space) }
}

// What the forecast's spoken text gives for a turn.
fn forecast(board: Board, turn: Int) -> Text? {
  (try board.tab.name_of(css("#diagram")).cut_text(" Turn {turn}: ").1).cut('.').0
}

fn on_course(turn: Int) -> Text { "On course! The trains arrive on turn {turn}." }

test "a whole plan can be laid out, and then run" {
  set_time_limit(120s)
  board = open_board("The Night Mail", first: -4, last: 32, last_turn: 7)
  tab = board.tab
  book(board, [(1, 10), (4, 8)])
  expect figures(tab) == ["0 of 7", "0", "2", "3"]
  expect report(tab)[0] == "Not on course: 8 rings for 9 chimneys."
  expect forecast(board, 4) == "6 to 8, 11 to 12, 16 to 18"
  expect forecast(board, 7) == "13 to 14, 19 to 21, 25 to 27"
  book(board, [(5, 22)])
  expect report(tab)[0] == on_course(7) and board.arrivals()[7] == "13-14 19-21 27-30"
  tab.click("Hop")
  expect rings(tab) == "-1 to 1, 4 to 5, 9 to 10" and figures(tab) == ["1 of 7", "1", "2", "3"]
  expect board.bookings() == ["4/8+", "5/22+"]
  expect board.marks().join("").replace(".", "") == "+" and board.marks()[1].find('+') == 14
  run_to_end(tab)
  expect figures(tab) == ["7 of 7", "3", "0", "3"] and tab.count(css(".arrival .earned")) == 3
}

test "an earlier change can flip a booking's sign" {
  set_time_limit(120s)
  board = twopenny_bridge()
  book(board, [(2, 7)])
  expect board.bookings() == ["2/7-"] and forecast(board, 2) == "3 to 4"
  board.puff(4)
  expect board.bookings() == ["2/7+"] and forecast(board, 2) == "3 to 4, 7 to 9"
  expect report(board.tab)[0] == on_course(7)
  board.puff(7)
  expect board.bookings() == ["2/7-"] and forecast(board, 7) == "12, 15 to 16"
  book(board, [(2, 8)])
  expect figures(board.tab)[2] == "1" and report(board.tab)[0] == on_course(7)
  board.tab.click("Undo")
  expect board.bookings() == ["2/7-"]
}

test "a booking is idle while an earlier arrival leaves it no turn" {
  set_time_limit(120s)
  board = open_board("Shunter's End", first: -2, last: 28, last_turn: 7)
  tab = board.tab
  book(board, [(6, 2), (3, 14), (5, 19)])
  planned: List<Text> = ["3/14+", "5/19-", "6/2+ idle"]
  expect report(tab)[0] == on_course(6) and forecast(board, 6) == "14 to 15, 23 to 25"
  expect board.bookings() == planned and figures(tab)[2] == "2"
  book(board, [(6, 9), (7, 9)])
  expect board.bookings() == planned and figures(tab) == ["0 of 7", "0", "2", "2"]
  book(board, [(5, 19)])
  expect figures(tab)[2] == "2" and forecast(board, 7) == "3, 16 to 17, 27 to 30"
  expect board.bookings() == ["3/14+", "6/2+"]
  tab.click("Undo")
  run_to_end(tab)
  expect figures(tab) == ["6 of 7", "2", "0", "2"] and tab.count(css(".arrival .earned")) == 3

  // The sky is out of reach once the game is over, though the booking's turn has come.
  board.puff(2)
  expect board.bookings() == ["6/2+ idle"]
}
