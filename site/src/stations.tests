import ./game { Game }
import ./planner { best_plan }

test "every station can be won at par, and in no fewer puffs" {
  level = stations[each(0..stations.size)]
  game = Game(level.puzzle)
  plan = best_plan(game) else panic("{level.name} has no plan")
  expect plan.size == level.par
  expect game.played_out(plan).outcome() == :arrived
}

test "each puff over par costs a star, but a win always earns one" {
  level = Level { ..stations[0], par: 2 }
  expect [1, 2, 3, 4, 9].map(puffs => level.stars(puffs)) == [3, 3, 2, 1, 1]
}
