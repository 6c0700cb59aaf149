// Going from turn to turn on the diagram. What it draws is tested in sheet.tests, and planning on
// it in booking.tests.
import test_tabs { css }
import ./board { Board }
import ./player { open_game, rings }

with test_tabs

test "a click on a turn's number goes to that turn, and is one step to undo" {
  tab = open_game()
  board = Board(tab, :coupling_halt)
  board.click_number(3)
  board.puff(20)
  expect rings(tab) == "8 to 9, 20"
  board.click_number(1)
  expect rings(tab) == "4 to 5"
  tab.click("Undo")
  expect rings(tab) == "8 to 9, 20"
}

test "a click on the present row puffs, and the arrow keys move between turns" {
  tab = open_game()
  for key in ["down", "down", "up"] { tab.press_in(css("#diagram"), key) }
  Board(tab, :coupling_halt).click_diagram(1, 9)
  expect rings(tab) == "4 to 5, 9"
}
