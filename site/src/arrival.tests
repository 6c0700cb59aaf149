import test_tabs { BrowserTab, TestColor, css, open_blank_tab, wait }
import ./board { Board }
import ./game { Game }
import ./player { figures, open_game, rings, run_to_end, title }
import ./solver { best_solution }
import ./specials { special }
import ./stations { Level }

with test_tabs

test "a win at par earns three stars, which last, and leads to the next station" {
  tab = open_game()
  expect figures(tab) == ["0 of 5", "0", "0", "1"]
  Board(tab, :coupling_halt).puff(1)
  run_to_end(tab)
  expect figures(tab) == ["5 of 5", "1", "0", "1"] and tab.count(css(".arrival .earned")) == 3
  tab.click("Next puzzle")
  expect rings(tab) == "-1 to 2" and tab.is_disabled("Undo")
  tab.reload()
  expect title(tab) == "Little Uncoupling" and tab.is_visible("Coupling Halt, 3 stars")
}

test "a stray ring that comes and goes costs one star" {
  tab = open_game()
  board = Board(tab, :coupling_halt)

  // The pair is a train of three from turn 0, and the stray ring hops from 20 to 21.
  for space in [1, 20, 21] {
    board.puff(space)
    tab.click("Hop")
  }

  run_to_end(tab)
  expect tab.is_visible("3 puffs, for a par of 1.") and tab.count(css(".arrival .earned")) == 2
  expect tab.is_visible("Coupling Halt, 2 stars")
}

test "a win over par is safely in" {
  tab = open_game()
  board = Board(tab, :coupling_halt)
  for (space, button) in [(1, "Hop"), (20, "Hop"), (21, "Run")] {
    board.puff(space)
    tab.click(button)
  }

  wait(10s)
  expect tab.texts(css(".arrival h3")) == ["Safely in"]
}

test "a win under a friend's par earns three stars" {
  tab = open_game("/?puzzle=_0.1.1.5.2.9.3.13.4.40.5.41_7")
  expect tab.name_of(css("#scene")) == "Rings: none. Chimneys: 8, 11, 14, 17."
  expect figures(tab) == ["0 of 7", "0", "0", "6"]
  board = Board(tab, :seven_turn_link)
  board.puff(1)
  board.book([(1, 5), (2, 9), (3, 13)])
  run_to_end(tab)
  expect tab.count(css(".arrival .earned")) == 3
  expect tab.texts(css(".arrival :is(h3, p)")) == ["Not a puff wasted", "4 puffs, for a par of 6."]
}

test "a wasteful win earns one star, and doesn't replace a better one" {
  (saved, label) = each((0, "Coupling Halt, 1 star"), (2, "Coupling Halt, 2 stars"))
  tab = open_game()
  board = Board(tab, :coupling_halt)
  tab.store(:local, "progress", `{"stars":{"Coupling Halt":` + "{saved}}}")

  // This time the stray ring comes and goes twice.
  for space in [1, 20, 21, 20, 21] {
    board.puff(space)
    tab.click("Hop")
  }

  wait(2s)
  expect tab.is_visible("5 puffs, for a par of 1.") and tab.count(css(".arrival .earned")) == 1
  expect tab.is_visible(label)
}

test "a loss earns nothing" {
  tab = open_game()
  run_to_end(tab)
  expect tab.count(css(".arrival")) == 0 and tab.is_visible("Coupling Halt, 0 stars")
}

test "changing stations in the middle of a run leaves the new one untouched" {
  tab = open_game()
  tab.click("Run")
  tab.click("Twopenny Bridge, 0 stars")
  wait(2s)
  expect rings(tab) == "-1 to 0, 5" and figures(tab) == ["0 of 7", "0", "0", "2"]
}

test "progress that can't be read starts the line afresh" {
  tab = open_blank_tab()
  tab.store(:local, "progress", "not JSON")
  tab.visit("/")
  expect title(tab) == "Coupling Halt"
}

// Whether a carriage's side shows anywhere on the near half of the viaduct.
fn is_train_out(tab: BrowserTab) -> Bool {
  y = tab.bounding_box(css("#scene")).height * 0.62
  side = TestColor { r: 124, g: 47, b: 69, a: 255 }
  [200.0, 230.0, 400.0, 430.0].any(x => tab.color_at(css("#scene"), x, y) == side)
}

test "the night train sets off after a win, and is back in the tunnel after Undo" {
  tab = open_game()
  Board(tab, :coupling_halt).puff(1)
  for _ in 0..5 { tab.click("Hop") }
  wait(3s)
  expect is_train_out(tab)
  tab.click("Undo")
  wait(400ms)
  expect not is_train_out(tab)
}

fn win(board: Board, level: Level) {
  solution = best_solution(Game(level.puzzle)) else panic("{level.name} has no solution")
  for turn in 0..Game(level.puzzle).played_out(solution).turn() {
    for move in solution {
      if move.turn == turn { board.puff(move.space) }
    }

    board.tab.click("Hop")
  }

  wait(2s)
}

test "the last station leads to the specials, and each special to the next" {
  tab = open_game()
  tab.click("The Night Mail, 0 stars")
  win(Board(tab, :night_mail), stations[11])
  tab.click("Next puzzle")
  win(Board(tab, :first_special), special(1))
  tab.click("Next puzzle")
  expect title(tab) == "Special No. 2"
  tab.click("Main line")
  expect title(tab) == "Coupling Halt" and tab.is_visible("The Night Mail, 3 stars")
}
