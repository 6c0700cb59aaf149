// Starting the open line from its present turn, from a player's side.
import random
import test_tabs { css, wait }
import ./board { Board, open_empty_line, open_sorting }
import ./plain
import ./player { figures, forecast, forecast_for, open_game, report, rings, run_to_end }
import ./reader

with test_tabs

const start_here = "Start from here"

test "the present turn becomes turn 0, which Start over returns to" {
  tab = open_sorting().tab
  for button in ["Hop", "Hop", "Hop", start_here] { tab.click(button) }
  board = Board(tab, :open_line)
  expect figures(tab) == ["0 of 14", "0", "0"] and rings(tab) == "4 to 6, 10 to 11, 15, 18 to 21"
  expect report(tab)[0] == "10 rings in 4 trains."
  expect forecast_for(tab, 1) == "7 to 9, 12 to 13, 16, 22 to 25"
  expect reader.small_rings(board, 0)
    == reader.line_of(board, [4, 5, 6, 10, 11, 15, 18, 19, 20, 21], is_solid: true)
  expect reader.small_rings(board, 1)
    == reader.line_of(board, [7, 8, 9, 12, 13, 16, 22, 23, 24, 25], is_solid: false)
  for button in ["Hop", "Start over"] { tab.click(button) }
  expect figures(tab) == ["0 of 14", "0", "0"] and rings(tab) == "4 to 6, 10 to 11, 15, 18 to 21"
}

test "a start can be built a puff at a time, and a puzzle begins from it" {
  set_time_limit(120s)
  board = open_empty_line()
  tab = board.tab
  for space in [3, 4, 5, 9] {
    expect tab.is_disabled(start_here)
    board.puff(space)
    tab.click(start_here)
  }

  expect figures(tab) == ["0 of 14", "0", "0"] and rings(tab) == "3 to 5, 9"
  expect tab.is_disabled(start_here) and forecast_for(tab, 2) == "9, 11 to 13"

  tab.click("Hop")
  board.puff(11)
  for button in ["Hop", "Hop", "Hop", "Make a puzzle"] { tab.click(button) }
  expect tab.value("Link").ends_with("/?puzzle=3.4.5.9_1.11_4")
  tab.visit("/?puzzle=3.4.5.9_1.11_4")
  expect tab.name_of(css("#scene")) == "Rings: 3 to 5, 9. Chimneys: 11, 20 to 23."
  expect figures(tab) == ["0 of 4", "0", "0", "1"]
}

test "the bookings move up with their rows, and it's one step to undo" {
  set_time_limit(120s)
  board = open_empty_line()
  tab = board.tab
  board.puff(1)
  board.book([(2, 10), (5, 20)])
  for button in ["Hop", "Hop", start_here] { tab.click(button) }
  expect figures(tab) == ["0 of 14", "0", "1"] and rings(tab) == "3, 10"
  expect forecast_for(tab, 3) == "6, 13, 20" and tab.is_disabled(start_here)
  started = forecast(tab)

  // The button that had the focus is disabled now, and the keys still work.
  tab.press("ctrl+z")
  expect figures(tab) == ["2 of 14", "2", "1"] and forecast_for(tab, 5) == "6, 13, 20"
  expect reader.small_rings(board, 1) == reader.line_of(board, [2], is_solid: true)
  tab.click("Redo")
  expect figures(tab) == ["0 of 14", "0", "1"] and rings(tab) == "3, 10"
  expect forecast(tab) == started
  tab.click("Undo")
  board.click_number(0)
  expect report(tab)[1] == "Added a ring at 1." and figures(tab) == ["0 of 14", "1", "2"]
}

test "play can carry on past the last turn" {
  set_time_limit(120s)
  board = open_empty_line()
  tab = board.tab
  board.puff(1)
  run_to_end(tab)
  expect figures(tab)[0] == "14 of 14" and tab.is_disabled("Hop")
  tab.click(start_here)
  expect figures(tab) == ["0 of 14", "0", "0"] and rings(tab) == "15"
  expect forecast_for(tab, 14) == "29"
  tab.click("Hop")
  expect rings(tab) == "16"
}

test "rings in the tunnel or past the edge are part of the start, even after a reload" {
  set_time_limit(120s)
  (turn, start, sentence) = each(
    (1, "-2 to 0, 4 to 7, 10 to 11, 15", "10 rings in 4 trains."),
    (14, "22, 30 to 31, 43 to 45, 62 to 65", "10 rings (4 out of sight) in 4 trains."),
  )
  board = open_sorting()
  tab = board.tab
  board.click_number(turn)
  tab.click(start_here)
  tab.reload()
  expect figures(tab)[0] == "0 of 14" and rings(tab) == start and report(tab)[0] == sentence
}

test "it stops a run" {
  tab = open_game()
  for button in ["Open line", "Run", start_here] { tab.click(button) }
  wait(5s)
  expect figures(tab)[0] == "0 of 14" and rings(tab) == "-2 to 0, 4 to 7, 10 to 11, 15"
  expect tab.is_visible("Run")
}

test "the nudges go back to this turn's puff, and stay there if it's undone" {
  set_time_limit(120s)
  board = open_empty_line(width: 700)
  tab = board.tab
  unchosen = "Add or disperse one ring, or just hop."

  // There's a booking for turn 3 on both sides of the step, but not the same one.
  board.book([(5, 20), (3, 10)])
  for button in ["Hop", "Hop"] { tab.click(button) }
  expect report(tab)[1] == "Booked: add a ring at 10 on turn 3."
  tab.click(start_here)
  expect report(tab)[1] == unchosen and tab.is_disabled("Move the puff left")
  board.book([(3, 22)])
  tab.click("Undo")
  expect report(tab)[1] == "Booked: add a ring at 20 on turn 3."
  tab.click("Undo")
  expect report(tab)[1] == unchosen and tab.is_disabled("Move the puff left")

  // Picking a booking up and putting it back chooses it, and leaves Redo as it was.
  board.slide_on_diagram([(3, 10), (3, 12), (3, 10)])
  expect report(tab)[1] == "Booked: add a ring at 10 on turn 3."
  tab.click("Redo")
  expect figures(tab)[0] == "0 of 14" and report(tab)[1] == unchosen
}

test "only the open line has it" {
  tab = open_game(each("/", "/?puzzle=_0.1_2"))
  expect not tab.is_visible(start_here)
  tab.click("Specials")
  expect not tab.is_visible(start_here)
  tab.click("Open line")
  expect tab.is_visible(start_here)
}

// The open line as README.md words it. `puffs` has each turn's space, whether it's made or booked.
data Model { start: List<Int>, puffs: Map<Int, Int> = Map(), turn: Int = 0 }

fn Model.rings_on(self, turn: Int) -> List<Int> {
  landed = if turn == 0 { @start } else { plain.hop(@rings_on(turn - 1)) }
  if @puffs.get(turn) is some(space) { plain.puffed(landed, space) } else { landed }
}

fn Model.started_here(self) -> Model {
  var moved_up = Map<Int, Int>()
  for turn, space in @puffs {
    if turn > @turn { moved_up[turn - @turn] = space }
  }

  Model { start: @rings_on(@turn), puffs: moved_up }
}

fn expect_shown(board: Board, model: Model) {
  made = model.puffs.count((turn, _) => turn <= model.turn)
  expect figures(board.tab) == ["{model.turn} of 14", "{made}", "{model.puffs.size - made}"]
  expect rings(board.tab) == plain.in_words(model.rings_on(model.turn))
  expect board.tab.is_disabled(start_here) == (model.turn == 0 and made == 0)
  rows = List.filled_by(15, turn => model.rings_on(turn))
  expect forecast(board.tab) == plain.forecast(rows, model.turn)
}

test "the page agrees with a model as random games are started again, undone and reloaded" {
  set_time_limit(5m)
  var rng = random.new(each(0..2))
  board = open_empty_line()
  tab = board.tab
  var model = Model { start: [] }
  for _ in 0..5 {
    for _ in 0..5 {
      (turn, space) = (rng.below(14), 1 + rng.below(52))
      board.click_diagram(turn, space)
      if model.puffs.get(turn) == space {
        _ = model.puffs.swap_remove(turn)
      } else {
        model.puffs[turn] = space
      }
    }

    model.turn = 1 + rng.below(14)
    board.click_number(model.turn)
    tab.click(start_here)
    expect_shown(board, model.started_here())

    tab.click("Undo")
    expect_shown(board, model)
    tab.click("Redo")
    expect_shown(board, model.started_here())

    // Going back to turn 0 shows that Undo brings back every earlier turn too.
    tab.click("Undo")
    board.click_number(0)
    expect_shown(board, Model { ..model, turn: 0 })

    for button in ["Undo", start_here] { tab.click(button) }
    model = model.started_here()
    tab.reload()
    expect_shown(board, model)
  }
}
