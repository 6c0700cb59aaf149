import ./game { Game }
import ./solver { best_solution }

test "every station can be won at par, and in no fewer puffs" {
  level = stations[each(0..stations.size)]
  game = Game(level.puzzle)
  solution = best_solution(game) else panic("{level.name} has no solution")
  expect solution.size == level.par
  expect game.played_out(solution).outcome() == :arrived
}

// Wins that follow the solver up to some turn, make any puff there, and then follow it again.
fn wins_after_one_whim(puzzle: Puzzle) -> List<Game> {
  solution = best_solution(Game(puzzle)) else panic("there's no solution")
  best = Game(puzzle).played_out(solution)
  var wins = List<Game>()
  for turn in 0..best.turn() {
    for space in 1..=puzzle.length {
      var game = copy best
      game.rewind(turn)
      game = game.without_bookings()
      game.set_puff(space)
      if best_solution(game.hopped()) is some(rest) { wins.push(game.played_out(rest)) }
    }
  }

  wins
}

test "at every station, the best win that misses par earns two stars" {
  set_time_limit(120s)
  level = stations[each(0..stations.size)]
  counts = wins_after_one_whim(level.puzzle).map(won => won.moves().size)
  nearest = counts.filter(puffs => puffs > level.par).min() else panic("no win missed par")
  expect level.stars(nearest) == 2
}

test "each pair of puffs over par costs a star, but a win always earns one" {
  level = Level { ..stations[0], par: 2 }
  expect [1, 2, 3, 4, 5, 6, 9].map(puffs => level.stars(puffs)) == [3, 3, 2, 2, 1, 1, 1]
}
