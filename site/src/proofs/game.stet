// The lemmas behind the claims in game.stet.
part of game

proof fn one_more_hop(game: Game, hops: Int) {
  require hops >= 0
  claim identical(left_alone(game, hops + 1), left_alone(game, hops).hopped())
  decreases hops

  if hops > 0 { one_more_hop(game.hopped(), hops - 1) }
}

// Left alone, a game goes on a turn at a time for as long as its forecast, and then stays as it is.
proof fn stops_with_the_forecast(game: Game, hops: Size) {
  spec length = game.forecast().size
  claim left_alone(game, hops).turn() == game.turn() + min(hops, length)
    and identical(left_alone(game, hops).puzzle, game.puzzle)
    and identical(left_alone(game, hops).plan, game.plan)
    and if hops >= length { identical(left_alone(game, hops), left_alone(game, length)) }

  decreases hops

  if hops > 0 { stops_with_the_forecast(game.hopped(), hops - 1) }
}

proof fn ends_with_the_forecast(game: Game) {
  claim identical(game.played_out([]), left_alone(game, game.forecast().size))

  hops = game.played_out([]).turn() - game.turn()
  forecast_comes_true(game, hops)
  stops_with_the_forecast(game, hops)
}

pub proof fn same_puffs_same_rings(a: Game, b: Game, last: Int) {
  require a.puzzle == b.puzzle, 0 <= last <= min(a.turn(), b.turn())
  require every turn in 0..last { a.plan[turn] == b.plan[turn] }
  claim every turn in 0..=last { a.on_turn(turn).landed == b.on_turn(turn).landed }
  decreases last

  if last > 0 { same_puffs_same_rings(a, b, last - 1) }
}

proof fn only_the_end_arrives(game: Game) {
  claim every index, row in game.forecast() {
    if not row.rings.is_empty()
        and row == game.puzzle.chimneys
        and game.choice(game.turn() + index + 1) is none {
      left_alone(game, game.forecast().size).outcome() == :arrived
    }
  }

  decreases game.puzzle.last_turn - game.turn()

  if not game.is_over() { only_the_end_arrives(game.hopped()) }
}

proof fn puffs_account_for_the_rings(game: Game, turn: Int) {
  require 0 <= turn <= game.turn()

  spec gained = game.on_turn(turn).landed.rings.size - game.puzzle.start.rings.size
  claim (game.past[..turn].count(played => played.puff is not none) + gained) % 2 == 0

  decreases turn

  if turn > 0 { puffs_account_for_the_rings(game, turn - 1) }
}

proof fn runs_to_the_last_turn(game: Game) {
  require game.puzzle.chimneys.rings.is_empty()
  claim game.forecast().size == game.puzzle.last_turn - game.turn()
  decreases game.puzzle.last_turn - game.turn()

  if not game.is_over() { runs_to_the_last_turn(game.hopped()) }
}

proof fn same_rings_same_forecast(a: Game, b: Game, hops: Size) {
  require a.puzzle.chimneys.rings.is_empty(), b.puzzle.chimneys.rings.is_empty()
  require a.row() == b.row(), hops < a.forecast().size, hops < b.forecast().size
  require every turn in a.turn() + 1..=a.turn() + hops + 1 {
    a.choice(turn) == b.choice(turn - a.turn() + b.turn())
  }

  claim a.forecast()[hops] == b.forecast()[hops]
  decreases hops

  if hops > 0 { same_rings_same_forecast(a.hopped(), b.hopped(), hops - 1) }
}
