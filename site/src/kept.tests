import ./open_line { Pattern, free_play }
import ./row { Row }
import ./stations { stations }

// Players' browsers have games under these keys, so they mustn't change.
expect key(stations[0]) == `game["Coupling Halt",[2,3],[16,17,18],22,5]`

const twopenny_bridge = stations[5].puzzle

test "a kept game has every turn's puff, including this turn's" {
  game = resume(twopenny_bridge, `{"puffs":[4,10]}`)
  expect game.turn() == 1 and game.row() == Row([1, 2, 6, 7, 10])
  expect to_text(game) == `{"puffs":[4,10],"bookings":[null,null,null,null,null]}`
}

test "a kept game has its bookings, even an idle one" {
  var game = Game(stations[6].puzzle)
  for (turn, space) in [(6, 2), (3, 14), (5, 19)] { game.choose(turn, space) }
  game = game.hopped()
  expect game.bookings().size == 3 and game.puffs_to_come().size == 2
  expect to_text(game) == `{"puffs":[null,null],"bookings":[null,14,null,19,2]}`
  expect resume(game.puzzle, to_text(game)) == game
}

test "a game that ran out of turns comes back, and one that was won doesn't" {
  halt = stations[0].puzzle
  expect resume(halt, `{"puffs":[null,null,null,null,null,null]}`).outcome() == :out_of_turns
  expect resume(halt, `{"puffs":[1,null,null,null,null,null]}`) == Game(halt)
}

test "a text that isn't a game of this puzzle opens afresh, and not halfway" {
  text = each(
    "",
    "not JSON",
    `{"puffs":[]}`,
    `{"puffs":[4,"10"]}`,
    `{"puffs":[],"bookings":[4,null,null,null,null,null,null]}`,
    `{"puffs":[4],"bookings":[10]}`,
    `{"puffs":[4],"bookings":[10,27,null,null,null,null]}`,
    `{"puffs":[4],"bookings":[10,null,null,null,null,null,3]}`,
    `{"puffs":[4,0]}`,
    `{"puffs":[4,27]}`,
    `{"puffs":[4,9223372036854775807]}`,
    `{"puffs":[4,null,null,null,null,null,null,3]}`,
    `{"puffs":[4,null,null,null,null,null,null,null,null]}`,
  )
  expect resume(twopenny_bridge, text) == Game(twopenny_bridge)
}

test "any game on the open line comes back from its text" (
  pattern: Pattern,
  puffs: List<u8>,
  bookings: List<(u8, u8)>,
) {
  var game = Game(free_play(Row(pattern.rings)).puzzle)
  for index, puff in puffs {
    if index > 0 { game = game.hopped() }
    game.set_puff(Int(puff) % 64)
  }

  for (turn, space) in bookings { game.choose(Int(turn) % 16, Int(space) % 64) }
  expect open_line_from_text(open_line_to_text(game)) == game
}

test "a game comes back from its text, wherever and however often it was started again" (
  pattern: Pattern,
  rounds: List<(u8, u8, u8)>,
) {
  set_time_limit(120s)
  var game = Game(free_play(Row(pattern.rings)).puzzle)
  for (turn, space, stop) in rounds[..min(rounds.size, 8)] {
    game.choose(Int(turn) % 16, Int(space) % 64)
    game = game.at(Int(stop) % 16).started_here()
    expect open_line_from_text(open_line_to_text(game)) == game
  }
}
