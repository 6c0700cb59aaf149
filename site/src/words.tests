import ./game { Puzzle }
import ./stations { stations }

// Does the first thing that a full hint says. A click on this turn's puff takes it back.
fn obey(edit game: Game, par: Int) {
  advice = hint(game, par, is_full: true)
  if advice.starts_with("Take this puff back") {
    game.set_puff(none)
  } else if advice.strip_prefix("On turn {game.turn()}, click space ") is some(rest) {
    space = rest.cut('.').0.to_int() else panic("no space in: {advice}")
    game.set_puff(if game.now.puff == space { none } else { space })
  } else {
    game = game.hopped()
  }
}

test "a player who does just what the hints say wins at par, whatever puff they began with" {
  set_time_limit(120s)
  level = stations[each(0..stations.size)]
  var game = Game(level.puzzle)

  // Space 0 is out of reach, so it stands for no puff.
  game.set_puff(each(0..=level.puzzle.length))
  for _ in 0..20 {
    if not game.is_over() { obey(edit game, level.par) }
  }

  expect game.outcome() == :arrived and game.moves().size == level.par
}

test "a game isn't called lost if three puffs after the chosen one would win it" {
  var game =
    Game(Puzzle { start: Row([]), chimneys: Row([5, 13, 22, 31]), length: 32, last_turn: 5 })
  too_far = "This takes over 3 puffs, which is further than a hint can see."
  game = game.hopped()
  expect hint(game, par: 4, is_full: true) == too_far
  game.set_puff(1)
  expect hint(game, par: 4, is_full: true) == "On turn 2, click space 10."
  game.set_puff(32)
  expect hint(game, par: 4, is_full: true) == too_far
}

test "a player is sent back once a long puzzle's par, or its turns, have run short" {
  var game =
    Game(Puzzle { start: Row([]), chimneys: Row([5, 13, 22, 31]), length: 32, last_turn: 5 })
  if each(true, false) { game.set_puff(32) } else { game = game.hopped() }
  expect hint(game.hopped(), par: 4, is_full: true)
    == "No 3 puffs can save this. Go back a turn or two."
}

fn planned(puzzle: Puzzle, puffs: [(Int, Int)]) -> Game {
  var game = Game(puzzle)
  for (turn, space) in puffs { game.choose(turn, space) }
  game
}

test "the sentence describes the rings just after the last booking, and not before or later" {
  halt = stations[0].puzzle
  expect outlook(planned(halt, [(1, 22)])) == "The right number of rings, but not on course."
  expect outlook(planned(halt, [(1, 22), (3, 1)]))
    == "Not on course: 4 rings (1 out of sight) for 3 chimneys."
  expect outlook(planned(Puzzle { ..halt, chimneys: Row([6, 7, 12]) }, [(2, 12)]))
    == "They'll hop away. They have to land there."
  expect outlook(planned(Puzzle { ..halt, chimneys: Row([]) }, [(1, 9), (2, 11)]))
    == "4 rings in 2 trains."
}
