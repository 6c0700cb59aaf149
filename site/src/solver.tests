fn game_of(start: [Int], chimneys: [Int]) -> Game {
  Game(Puzzle { start: Row(start), chimneys: Row(chimneys), length: 7, last_turn: 3 })
}

// Tries every way to play, and returns the fewest puffs of any that wins.
fn fewest_by_trying_all(game: Game) -> Int? {
  if game.outcome() == :arrived { return game.moves().size }
  if game.is_over() { return none }
  var counts = List<Int>()

  // Space 0 is out of reach, so it stands for a turn with no puff.
  for space in 0..=game.puzzle.length {
    var tried = copy game
    tried.set_puff(space)
    if fewest_by_trying_all(tried.hopped()) is some(count) { counts.push(count) }
  }

  counts.min()
}

expect best_solution(game_of([1], [3])) == []
expect best_solution(game_of([1], [])) is none
expect best_solution(game_of([1], [7, 8])) == [Move { turn: 0, space: 2 }]
expect best_solution(game_of([1], [3, 4, 5, 6, 7])) is none

test "a solution replaces the puff that's been chosen this turn" {
  var game = game_of([1], [7, 8])
  game.set_puff(6)
  expect best_solution(game) == [Move { turn: 0, space: 2 }]
}

test "a solution wins, and is as short as the best of all ways to play" (
  start: List<u8>,
  end: List<u8>,
) {
  set_time_limit(120s)
  game = game_of(
    start[..min(start.size, 3)].map(space => Int(space) % 7 - 2),
    end[..min(end.size, 3)].map(space => Int(space) % 6 + 3),
  )
  solution = best_solution(game)
  expect solution.map(moves => Int(moves.size)) == fewest_by_trying_all(game)
  if solution is some(moves) { expect game.played_out(moves).outcome() == :arrived }
}
