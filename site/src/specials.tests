import ./solver { best_solution }

test "a special can be won at its par" (number: u16) {
  level = special(number)
  game = Game(level.puzzle)
  solution = best_solution(game) else panic("{level.name} has no solution")
  expect solution.size == level.par and level.par is 2..=3
  expect game.played_out(solution).outcome() == :arrived
}

expect special_number(special_name(107)) == 107 and special_number("Coupling Halt") is none
expect special(1) == special(1) and special(1).puzzle != special(2).puzzle
