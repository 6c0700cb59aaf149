import test_tabs { BrowserTab, TestColor, css, wait }
import ./player { open_game, pink, puff, rings, teal, x_of }

with test_tabs

// The first station's diagram has rows for turns 0 to 5, and its rings have a radius of 10 pixels.
fn y_of(tab: BrowserTab, turn: Int) -> F64 {
  20.0 + (tab.bounding_box(css("#diagram")).height - 20.0) * (F64(turn) + 0.5) / 6.0
}

// The spaces in a turn's row that have this color, `offset` pixels to the right of their middle.
fn painted(tab: BrowserTab, turn: Int, color: TestColor, offset: F64 = 8.0) -> List<Int> {
  y = y_of(tab, turn)
  spaces = List.filled_by(22, i => i + 1)
  spaces.filter(space => tab.color_at(css("#diagram"), x_of(tab, space) + offset, y) == color)
}

fn click_turn(tab: BrowserTab, turn: Int) {
  tab.point_at(css("#diagram"), 13.0, y_of(tab, turn))
  tab.pointer_down()
  tab.pointer_up()
}

test "each hollow row of the forecast is where the rings then land, and it fills in" {
  set_time_limit(120s)
  tab = open_game()
  puff(tab, 4)
  for turn in 1..=5 {
    expected = [2 + 3 * turn, 3 + 3 * turn, 4 + 3 * turn]
    wait(400ms)
    expect painted(tab, turn, pink) == expected
    expect painted(tab, turn, pink, offset: 0.0).is_empty()
    tab.click("Hop")
    wait(400ms)
    expect painted(tab, turn, pink, offset: 0.0) == expected
    expect rings(tab) == "{expected[0]} to {expected[2]}"
  }
}

test "a puff changes the forecast and not the past, and pointing changes neither" {
  tab = open_game()
  tab.click("Hop")
  tab.point_at(css("#scene"), x_of(tab, 6), 80.0)
  wait(400ms)
  expect painted(tab, 2, teal) == [6, 7]
  puff(tab, 8)
  wait(400ms)
  expect painted(tab, 0, teal) == [2, 3] and painted(tab, 5, teal) == [14, 15]
  expect tab.name_of(css("#diagram"))
    == "Diagram of every turn. Turn 2: 6 to 7, 9. Turn 3: 8, 10 to 11. Turn 4: 9, 12 to 13. Turn 5: 10, 14 to 15."
}

test "a click on a turn's number goes to that turn, and is one step to undo" {
  tab = open_game()
  click_turn(tab, 3)
  puff(tab, 20)
  expect rings(tab) == "8 to 9, 20"
  click_turn(tab, 1)
  expect rings(tab) == "4 to 5"
  tab.click("Undo")
  expect rings(tab) == "8 to 9, 20"
}

// Whether the top edge of a train's outline, dashed or solid, passes over a space.
fn is_outlined(tab: BrowserTab, turn: Int, space: Int) -> Bool {
  (x, y) = (x_of(tab, space), y_of(tab, turn) - 14.5)
  [-2.0, 0.0, 2.0].any(shift => tab.color_at(css("#diagram"), x + shift, y).a > 100)
}

test "the tracks lead back from the chimneys" {
  tab = open_game()
  wait(400ms)
  expect not is_outlined(tab, 4, 14)
  tab.click("Tracks")
  wait(400ms)
  expect [12, 13, 14, 15, 16].filter(space => is_outlined(tab, 4, space)) == [13, 14, 15]
}

test "a click on the present row puffs, and the arrow keys move between turns" {
  tab = open_game()
  for key in ["down", "down", "up"] { tab.press_in(css("#diagram"), key) }
  tab.point_at(css("#diagram"), x_of(tab, 9), y_of(tab, 1))
  tab.pointer_down()
  tab.pointer_up()
  expect rings(tab) == "4 to 5, 9"
}

test "a winning puff shows in its own row, and the row where the trains arrive is outlined" {
  tab = open_game()
  tab.click("Hop")
  puff(tab, 6)
  wait(400ms)
  expect painted(tab, 1, pink) == [4, 5, 6]
  expect [2, 3, 4, 5].filter(turn => is_outlined(tab, turn, 17)) == [5]
}

test "a puff that's made from the diagram leaves nothing in the sky once it has hopped" {
  tab = open_game()
  tab.set_reduced_motion(true)
  (x, y) = (x_of(tab, 9) + 4.0, tab.bounding_box(css("#scene")).height * 0.312 - 10.0)
  wait(400ms)
  clear_sky = tab.color_at(css("#scene"), x, y)
  tab.point_at(css("#diagram"), x_of(tab, 9), y_of(tab, 0))
  tab.pointer_down()
  tab.pointer_up()
  wait(400ms)
  expect tab.color_at(css("#scene"), x, y) != clear_sky
  tab.click("Hop")
  wait(400ms)
  expect tab.color_at(css("#scene"), x, y) == clear_sky
}
