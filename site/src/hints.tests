// These go by the words that a player reads. The Hint button is tested in hinting.tests.
import ./game { Puzzle }
import ./row { Row }
import ./stations { stations }
import ./words { hint }

// Does the first thing that a full hint says. A click on this turn's puff takes it back.
fn obey(edit game: Game, par: Int) {
  advice = hint(game, par, is_full: true)
  if advice.starts_with("Take this puff back") {
    game.set_puff(none)
  } else if advice.strip_prefix("On turn {game.turn()}, click space ") is some(rest) {
    space = rest.cut('.').0.to_int() else panic("no space in: {advice}")
    game.set_puff(if game.now.puff == space { none } else { space })
  } else {
    game = game.hopped()
  }
}

test "a player who does just what the hints say wins at par, whatever puff they began with" {
  set_time_limit(120s)
  level = stations[each(0..stations.size)]
  var game = Game(level.puzzle)

  // Space 0 is out of reach, so it stands for no puff.
  game.set_puff(each(0..=level.puzzle.length))
  for _ in 0..20 {
    if not game.is_over() { obey(edit game, level.par) }
  }

  expect game.outcome() == :arrived and game.moves().size == level.par
}

test "a game isn't called lost if three puffs after the chosen one would win it" {
  var game =
    Game(Puzzle { start: Row([]), chimneys: Row([5, 13, 22, 31]), length: 32, last_turn: 5 })
  admission = "This takes over 3 puffs, which is further than a hint can see."
  game = game.hopped()
  expect hint(game, par: 4, is_full: true) == admission
  game.set_puff(1)
  expect hint(game, par: 4, is_full: true) == "On turn 2, click space 10."
  game.set_puff(32)
  expect hint(game, par: 4, is_full: true) == admission
}

test "a player is sent back once a long puzzle's par, or its turns, have run short" {
  var game =
    Game(Puzzle { start: Row([]), chimneys: Row([5, 13, 22, 31]), length: 32, last_turn: 5 })
  if each(true, false) { game.set_puff(32) } else { game = game.hopped() }
  expect hint(game.hopped(), par: 4, is_full: true)
    == "No 3 puffs can save this. Go back a turn or two."
}

fn planned(puzzle: Puzzle, puffs: [(Int, Int)]) -> Game {
  var game = Game(puzzle)
  for (turn, space) in puffs { game.choose(turn, space) }
  game
}

// Does all that a full hint says without a hop, so a later turn's puff is booked.
fn obey_by_booking(edit game: Game, par: Int) {
  advice = hint(game, par, is_full: true)
  if advice.starts_with("Clear the plan. ") { game = game.without_bookings() }
  if advice.contains("Take this puff back") { game.set_puff(none) }
  if advice.cut_text("On turn ").1 is some(rest) {
    [turn, space] = rest
        .replace(", click space", "")
        .replace(".", "")
        .words()
        .list()
        .filter_map(word => word.to_int())
      else panic("no puff in: {advice}")
    game.choose(turn, if game.choice(turn) == space { none } else { space })
  }
}

test "a player who books what the hints say is on course at par, whatever they booked first" {
  set_time_limit(120s)
  level = stations[each(0..stations.size)]
  turn = each(1..level.puzzle.last_turn)
  for space in 1 + turn % 4..=level.puzzle.length by 4 {
    var game = planned(level.puzzle, [(turn, space)])
    for _ in 0..level.par { obey_by_booking(edit game, level.par) }
    won = game.played_out([])
    expect won.outcome() == :arrived and won.moves().size == level.par
  }
}

test "a hint says to clear a plan that's in the way, and then what it would say without it" {
  (halt, bridge) = (stations[0].puzzle, stations[5].puzzle)
  expect hint(planned(halt, [(0, 1), (4, 2)]), par: 1, is_full: true)
    == "Clear the plan. Touch nothing more, and let them run."
  expect hint(planned(bridge, [(1, 20)]), par: 2, is_full: false)
    == "Clear the plan. Look closely at turn 0. Ask again to learn where."

  var late = planned(halt, [(4, 2)])
  late.go_to(3)
  expect hint(late, par: 1, is_full: true)
    == "Clear the plan. " + hint(late.without_bookings(), par: 1, is_full: true)

  // A plan that's on course is left alone, however wasteful it is.
  expect hint(planned(halt, [(0, 1), (1, 20), (2, 21)]), par: 1, is_full: true)
    == "Touch nothing more, and let them run."
}

test "bookings let a hint see the end of a long puzzle" {
  long = Puzzle { start: Row([]), chimneys: Row([6, 14, 23, 32, 41]), length: 42, last_turn: 5 }
  expect hint(planned(long, [(0, 1), (1, 10)]), par: 5, is_full: true)
    == "On turn 2, click space 20."
  expect hint(planned(long, [(1, 10)]), par: 5, is_full: true)
    == "This takes over 3 puffs, which is further than a hint can see."
}

test "on a long puzzle, a hint still says to clear the plan when it has something else to say" {
  long = Puzzle { start: Row([]), chimneys: Row([6, 14, 23, 32, 41]), length: 42, last_turn: 5 }
  expect hint(planned(long, [(0, 1), (1, 10), (4, 2)]).at(1), par: 5, is_full: true)
    == "Clear the plan. On turn 2, click space 20."
  expect hint(planned(long, [(4, 2)]).at(2), par: 5, is_full: true)
    == "Clear the plan. No 3 puffs can save this. Go back a turn or two."
}
