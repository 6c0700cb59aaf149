// A single ring at 2 has to become the pair that covers 8 and 9.
fn pair_game() -> Game {
  Game(Puzzle { start: Row([2]), chimneys: Row([8, 9]), length: 12, last_turn: 5 })
}

test "a second puff in the same turn replaces the first" {
  var game = pair_game()
  game.set_puff(7)
  game.set_puff(2)
  expect game.row().rings.is_empty() and game.moves() == [Move { turn: 0, space: 2 }]
  game.set_puff(none)
  expect game == pair_game()
}

test "the tunnel, and the spaces past the end, are out of reach" {
  var game = pair_game()
  game.set_puff(each(-1, 0, 13))
  expect game == pair_game()
}

test "the forecast stops where the trains arrive" {
  var game = pair_game()
  expect game.arrival() is none and game.forecast().size == 5
  game.set_puff(3)
  expect game.forecast() == [Row([4, 5]), Row([6, 7]), Row([8, 9])]
  expect game.arrival() == 3
}

test "a ring left over spoils the arrival" {
  ending = pair_game().played_out([Move { turn: 0, space: 3 }, Move { turn: 2, space: 1 }])
  expect ending.past[3].landed == Row([2, 8, 9])
  expect ending.outcome() == :out_of_turns
}

test "a ring that's puffed straight onto a chimney hasn't arrived" {
  var game = Game(Puzzle { ..pair_game().puzzle, start: Row([7]) })
  game = game.hopped()
  game.set_puff(9)
  expect game.row() == game.puzzle.chimneys and game.outcome() == :under_way
}

test "an arrival on the last turn counts" {
  ending = pair_game().played_out([Move { turn: 4, space: 7 }])
  expect ending.turn() == 5 and ending.outcome() == :arrived
}

test "an empty row doesn't win where there are no chimneys" {
  game = Game(Puzzle { ..pair_game().puzzle, chimneys: Row([]) })
  expect game.played_out([Move { turn: 0, space: 2 }]).outcome() == :out_of_turns
}

test "a finished game takes no more moves, but can be rewound" {
  ending = pair_game().played_out([Move { turn: 0, space: 3 }])
  var game = copy ending
  game.set_puff(1)
  game = game.hopped()
  expect game == ending
  game.rewind(0)
  expect game.turn() == 0 and game.row() == Row([2, 3])
}

test "a booking is in the forecast, and becomes its turn's puff" {
  var game = pair_game()
  game.choose(2, 9)
  game.choose(2, 5)
  expect game.bookings() == [Move { turn: 2, space: 5 }] and game.moves().is_empty()
  expect game.forecast() == [Row([3]), Row([4, 5]), Row([6, 7]), Row([8, 9])]
  game = game.hopped().hopped()
  expect game.moves() == [Move { turn: 2, space: 5 }] and game.bookings().is_empty()
  game.set_puff(none)
  expect game == pair_game().hopped().hopped()
}

test "nothing is booked in the past, out of reach, or once the game will have ended" {
  before = pair_game().hopped()
  var game = copy before
  (turn, space) = each((0, 5), (3, 0), (3, 13), (5, 5), (6, 5))
  game.choose(turn, space)
  expect game == before
}

test "a booking that an arrival leaves idle is never made, but can wake or be removed" {
  var game = pair_game()
  turn = each(3, 4)
  idle = [Move { turn, space: 1 }]
  game.choose(turn, 1)
  game.set_puff(3)
  game.choose(turn, 2)
  expect game.bookings() == idle and game.puffs_to_come().is_empty() and game.arrival() == 3

  var won = game.played_out([])
  won.set_puff(none)
  expect won.row() == Row([8, 9]) and won.moves().size == 1 and won.bookings() == idle
  expect won.without_bookings().bookings().is_empty()
  won.choose(turn, none)
  expect won.bookings().is_empty()

  game.set_puff(none)
  expect game.puffs_to_come() == idle
}

type Step = touch(u8) | take_back | book(u8, u8) | hop | rewind(u8)

test "after any play, the puffs account for every ring, and can be played again" (
  steps: List<Step>,
) {
  var game = pair_game()
  for step in steps {
    match step {
      :touch(space) => game.set_puff(Int(space) % 16)
      :take_back => game.set_puff(none)
      :book(turn, space) => game.choose(Int(turn) % 7, Int(space) % 16)
      :hop => game = game.hopped()
      :rewind(turn) => game.rewind(Int(turn) % 6)
    }
  }

  turns = game.past + [game.now]
  added = game.moves().sum(move => if turns[move.turn].landed.has(move.space) { -1 } else { 1 })
  expect game.row().rings.size == 1 + added

  // Going back and then forward again changes nothing.
  for earlier in 0..game.turn() {
    var again = copy game
    again.go_to(earlier)
    again.go_to(game.turn())
    expect again == game
  }
}

test "starting here folds this turn's puff into the start, and moves the bookings up" {
  var game = Game(Puzzle { ..pair_game().puzzle, chimneys: Row([]) }, plan: [7, none, 4, 1, 12])
  game.go_to(2)
  started = game.started_here()
  expect started == Game(Puzzle { ..game.puzzle, start: Row([9]) }, plan: [none, 1, 12])
  expect game.can_start_here() and not started.can_start_here()
}
