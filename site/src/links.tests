import ./game { Puzzle }
import ./kept
import ./open_line { free_play }
import ./row { Row }
import ./setter { Unsuitable }

test "a code gives the puzzle that its game sets" {
  level = from_code("-1.0_2.5_5") else panic("the code was refused")
  expect level.puzzle
    == Puzzle { start: Row([-1, 0]), chimneys: Row([12, 13, 14]), length: 52, last_turn: 5 }
  expect level.par == 1
}

test "par leaves out the setter's wasted puffs, and is theirs if three won't do" {
  expect from_code("1_0.30.1.31.2.4_4")?.par == 1
  expect from_code("_0.1.1.10.2.20.3.30_4")?.par == 4
}

test "a damaged or pointless code is refused" {
  code = each(
    "",
    "__",
    "1_0.5",
    "1_0_3",
    "1_0.x_3",
    "1_0.5_0",
    "1_0.5_15",
    "-99_0.5_3",
    "1__3",
    "1_0.1_3",
    "1_0.52_3",
    "9223372036854775807_0.5_3",
  )
  expect from_code(code) is none
}

test "any game that makes a puzzle survives its link, and wins it" (puffs: List<u8>) {
  set_time_limit(120s)
  var game = Game(free_play(Row([-1, 0, 4])).puzzle)
  for puff in puffs[..min(puffs.size, 6)] {
    game.set_puff(Int(puff) % 24)
    game = game.hopped()
  }

  level = challenge(game) catch Unsuitable(_) {
    expect from_code(to_code(game)) is none
    return
  }

  expect from_code(to_code(game)) == level
  expect Game(level.puzzle).played_out(game.moves()).outcome() == :arrived
}

test "a puff that hasn't hopped yet is no part of the puzzle, or of its par" {
  var game = Game(free_play(Row([])).puzzle)
  for space in [1, 10, 20, 30] {
    game.set_puff(space)
    game = game.hopped()
  }

  game.set_puff(40)
  level = challenge(game)
  expect level.puzzle.chimneys == Row([5, 13, 22, 31]) and level.par == 4
  expect from_code(to_code(game)) == level

  // Links used to have that puff in them.
  expect from_code("_0.1.1.10.2.20.3.30.4.40_4") == level
}

test "a link has no booking in it, not even one that has just become this turn's puff" {
  var game = Game(free_play(Row([])).puzzle)
  for (turn, space) in [(0, 1), (1, 10), (2, 30), (4, 20)] { game.choose(turn, space) }
  game.go_to(2)
  whole_game = kept.open_line_to_text(game)
  expect whole_game == "_0.1.1.10.2.30.4.20_2" and to_code(game) == "_0.1.1.10_2"
  expect from_code("_0.1.1.10_2") == challenge(game) and from_code(whole_game) == challenge(game)
}
