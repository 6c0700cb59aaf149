// The sky: what a mouse, a finger and the keys do there, and then what it draws.
import test_tabs { BrowserTab, TestColor, css, wait }
import ./board { Board }
import ./player { figures, open_game, report, rings }
import ./reader { pink, teal }

with test_tabs

test "a click adds or disperses a ring, and only one a turn" {
  tab = open_game()
  board = Board(tab, :coupling_halt)
  board.puff(9)
  expect rings(tab) == "2 to 3, 9"
  expect report(tab) == ["The right number of rings, but not on course.", "Added a ring at 9."]
  board.puff(2)
  expect rings(tab) == "3"
  expect report(tab) == ["Not on course: 1 ring for 3 chimneys.", "Dispersed the ring at 2."]
  board.puff(2)
  board.puff(0)
  expect rings(tab) == "2 to 3"
}

test "a slide moves the puff, and is one step to undo" {
  tab = open_game()
  board = Board(tab, :coupling_halt)
  board.point_at_sky(9)
  tab.pointer_down()
  for space in [7, 1, -1] { board.point_at_sky(space) }
  tab.pointer_up()
  expect rings(tab) == "1 to 3"
  tab.click("Undo")
  expect rings(tab) == "2 to 3" and tab.is_disabled("Undo")
  tab.click("Redo")
  expect rings(tab) == "1 to 3"
}

test "a puff that's been placed can be picked up and slid" {
  tab = open_game()
  board = Board(tab, :coupling_halt)
  board.puff(9)
  tab.pointer_down()
  board.point_at_sky(12)
  tab.pointer_up()
  expect rings(tab) == "2 to 3, 12"
}

test "a touch that's interrupted changes nothing" {
  tab = open_game()
  board = Board(tab, :coupling_halt)
  board.touch_sky(9)
  expect rings(tab) == "2 to 3, 9"
  tab.cancel_touch()
  expect rings(tab) == "2 to 3" and tab.is_disabled("Undo")
}

test "a pinch leaves no puff behind" {
  tab = open_game()
  board = Board(tab, :coupling_halt)
  board.touch_sky(9)
  board.touch_sky(14, finger: 2)
  tab.cancel_touch()
  expect rings(tab) == "2 to 3"
}

test "a hop in the middle of a slide ends it" {
  tab = open_game()
  board = Board(tab, :coupling_halt)
  board.point_at_sky(9)
  tab.pointer_down()
  tab.press("space")
  board.point_at_sky(14)
  tab.pointer_up()
  expect rings(tab) == "4 to 5, 10"
}

test "the keyboard can play, and hurried hops each count once" {
  tab = open_game()
  tab.focus(css("#scene"))
  for key in ["left", "right", "right", "right", "enter", "space", "space"] { tab.press(key) }
  expect rings(tab) == "8 to 10"
}

test "Enter still acts once the mouse has crossed the sky and left" {
  tab = open_game()
  board = Board(tab, :coupling_halt)
  tab.focus(css("#scene"))
  for key in ["right", "enter"] { tab.press(key) }
  expect rings(tab) == "3"
  board.point_at_sky(9)
  tab.hover("Hop")
  tab.press("enter")
  expect rings(tab) == "2 to 3" and figures(tab) == ["0 of 5", "0", "0", "1"]
}

// What can happen to the sky without its losing the focus.
type Step = left | right | mouse_over | mouse_in_tunnel | mouse_across | tap | hop | undo

fn take_step(board: Board, step: Step) {
  tab = board.tab
  match step {
    :left => tab.press("left")
    :right => tab.press("right")
    :mouse_over => board.point_at_sky(15)
    :mouse_in_tunnel => board.point_at_sky(-1)
    :mouse_across => {
      take_step(board, :mouse_over)
      tab.hover("Hop")
    }
    :tap => {
      board.touch_sky(9)
      tab.finger_up()
    }
    :hop => tab.press("space")
    :undo => tab.press("ctrl+z")
  }
}

// The space of this turn's puff, from "Added a ring at 9." or "Dispersed the ring at 2."
fn this_turns_puff(tab: BrowserTab) -> Int? {
  (try report(tab)[1].cut_text(" at ").1).cut('.').0.to_int()
}

test "whatever the mouse, a finger and the keys have done, Enter acts on the sky's space" {
  set_time_limit(5m)
  first = Step.all[each(0..Step.all.size)]
  tab = open_game()
  board = Board(tab, :coupling_halt)
  for last in Step.all {
    tab.click("Start over")
    tab.focus(css("#scene"))
    for step in [first, last] { take_step(board, step) }
    before = this_turns_puff(tab)
    space = tab.attribute(css("#scene"), "aria-valuenow")?.to_int() else panic("no space")
    if last == :mouse_over { expect space == 15 }
    if last is :mouse_across | :mouse_in_tunnel { expect space == (before else 1) }
    tab.press("enter")
    expect this_turns_puff(tab) == (if before == space { none } else { space })
  }
}

// The spaces where the scene has the bottom of a ring in this color. The rings have to be still.
fn painted(board: Board, color: TestColor, level: F64 = 0.5) -> List<Int> {
  wait(400ms)
  y = board.tab.bounding_box(css("#scene")).height * level
  board.spaces().filter(space => board.tab.color_at(css("#scene"), board.x(space), y) == color)
}

test "the scene draws each ring in its train's color, and lights the chimneys under them" {
  tab = open_game()
  board = Board(tab, :coupling_halt)
  tab.set_reduced_motion(true)
  expect painted(board, teal) == [2, 3]
  board.puff(4)
  tab.click("Hop")
  board.puff(17)
  expect painted(board, pink) == [5, 6, 7]
  expect painted(board, TestColor { r: 208, g: 154, b: 74, a: 255 }, level: 0.575) == [16, 18]
}

test "the scene shows a puff before it has hopped" {
  tab = open_game()
  board = Board(tab, :coupling_halt)
  tab.set_reduced_motion(true)
  board.puff(4)
  expect painted(board, pink) == [2, 3, 4]
}

// The spaces where the sky, just beside the middle, is bright with steam.
fn steamy(board: Board) -> List<Int> {
  tab = board.tab
  y = tab.bounding_box(css("#scene")).height * 0.42
  [2, 3, 4, 5, 9, 10].filter(space => tab.color_at(css("#scene"), board.x(space) + 13.0, y).g > 180)
}

test "the rearmost ring is seen to leave first" {
  tab = open_game()
  board = Board(tab, :coupling_halt)
  tab.set_frame_rate(60)
  board.puff(9)
  tab.click("Hop")
  wait(200ms)
  early = steamy(board)
  expect not early.has(2) and early.has(9) and not early.has(10)
  wait(1s)
  expect steamy(board) == [4, 5, 10]
}

// The sign over a space in the sky: "+", "-" or nothing.
fn sign_over(board: Board, space: Int) -> Text {
  tab = board.tab
  wait(400ms)
  (x, y) = (board.x(space), tab.bounding_box(css("#scene")).height * 0.312 - 14.0)
  if tab.color_at(css("#scene"), x + 4.0, y + 4.0).r < 255 { return "" }
  if tab.color_at(css("#scene"), x, y + 3.0).r < 128 { "+" } else { "-" }
}

test "the sign over a puff says whether it adds a ring or disperses one" {
  tab = open_game()
  board = Board(tab, :coupling_halt)
  board.puff(9)
  tab.hover("Hop")
  expect [2, 9].map(space => sign_over(board, space)) == ["", "+"]
  board.puff(2)
  tab.hover("Hop")
  expect [2, 9].map(space => sign_over(board, space)) == ["-", ""]
}

type Way = mouse | finger | keyboard | diagram | nudge

// Adds a ring at 9, on the first turn.
fn puff_by(board: Board, way: Way) {
  tab = board.tab
  match way {
    :mouse => board.puff(9)
    :finger => {
      board.touch_sky(9)
      tab.finger_up()
    }
    :keyboard => {
      for _ in 1..9 { tab.press_in(css("#scene"), "right") }
      tab.press("enter")
    }
    :diagram => board.click_diagram(0, 9)
    :nudge => {
      board.puff(8)
      tab.click("Move the puff right")
    }
  }
}

// A column of pixels through the middle of each space, from the top of the sky to the chimneys.
fn sky_after_a_hop(way: Way) -> List<TestColor> {
  tab = open_game()
  tab.resize(700, 900)
  tab.set_reduced_motion(true)
  tab.click("Start over")
  board = Board(tab, :coupling_halt)
  puff_by(board, way)
  tab.click("Hop")
  wait(400ms)
  expect rings(tab) == "4 to 5, 10"
  xs = List.filled_by(22, i => board.x(i + 1))
  sky = xs.flat_map(x => List.filled_by(9, i => tab.color_at(css("#scene"), x, 10.0 * F64(i))))
  tab.close()
  sky
}

test "however a puff was made, the sky is the same once it has hopped" {
  set_time_limit(120s)
  usual = sky_after_a_hop(:mouse)
  expect Way.all.filter(way => sky_after_a_hop(way) != usual) == []
}

test "a puff that's made from the diagram leaves nothing in the sky once it has hopped" {
  tab = open_game()
  board = Board(tab, :coupling_halt)
  tab.set_reduced_motion(true)
  (x, y) = (board.x(9) + 4.0, tab.bounding_box(css("#scene")).height * 0.312 - 10.0)
  wait(400ms)
  clear_sky = tab.color_at(css("#scene"), x, y)
  board.click_diagram(0, 9)
  wait(400ms)
  expect tab.color_at(css("#scene"), x, y) != clear_sky
  tab.click("Hop")
  wait(400ms)
  expect tab.color_at(css("#scene"), x, y) == clear_sky
}
