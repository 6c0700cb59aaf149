// A game in progress: what the player may do in a turn, when it ends, and its forecast.
import ./row { Row, same_spaces }

part proofs/game

// The player can reach spaces 1 to `length`. Those before them are in the tunnel. With no
// chimneys there's nothing to win, and the rings just run until the last turn.
pub data Puzzle { start: Row, chimneys: Row, length: Int, last_turn: Size }

// `landed` is the row as the turn began, and `puff` is the one space that the player changed.
pub data Turn { landed: Row, puff: Int? = none }

// The row with the player's change, which is the one that hops.
pub fn Turn.row(self) -> Row {
  if @puff is some(space) { @landed.toggled(space) } else { @landed }
}

pub data Move { turn: Int, space: Int }

pub type Outcome = under_way | arrived | out_of_turns

// The trains have arrived when a hop leaves a ring over every chimney, and none anywhere else.
fn Puzzle.outcome(self, turn: Int, landed: Row) -> Outcome {
  if turn > 0 and not @chimneys.rings.is_empty() and landed == @chimneys { return :arrived }
  if turn >= @last_turn { :out_of_turns } else { :under_way }
}

// `plan` has the one space, if any, that the player has chosen for each turn before the last. Those
// that play hasn't made yet are the bookings.
pub type Game {
  pub readonly puzzle: Puzzle,
  pub readonly plan: List<Int?>,
  pub readonly past: List<Turn>,
  pub readonly now: Turn,
}
  claim @past.size <= @puzzle.last_turn and @plan.size == @puzzle.last_turn

  // Play began from the puzzle's start, and each turn since began with the hop of the one before.
  claim turn_of(@past, @now, 0).landed == @puzzle.start
  claim every i, turn in @past { turn.row().hopped() == turn_of(@past, @now, i + 1).landed }

  // Those hops were really worked out, so a proof may use what's known of them.
  claim every turn in @past { turn.row() returns _ and turn.row().hopped() returns _ }

  // Nothing is played once a game is over, and no puff is ever out of reach.
  claim every i, turn in @past { @puzzle.outcome(i, turn.landed) == :under_way }
  claim every puff in @plan {
    if puff is some(space) { 1 <= space <= @puzzle.length }
  }

  // Each turn's puff is the one that was chosen for it, but none is made as the game ends.
  claim every i, turn in @past { turn.puff == @plan[i] }
  claim if @puzzle.outcome(@past.size, @now.landed) == :under_way {
    @now.puff == @plan[@past.size]
  } else {
    @now.puff is none
  }

spec fn turn_of(past: [Turn], now: Turn, number: Int) -> Turn { past.get(number) else now }

// `plan` has a puff or none for each turn from 0. One that could never be made is passed over.
pub fn Game.new(puzzle: Puzzle, plan: [Int?] = []) -> Game {
  claim identical(result.puzzle, puzzle) and result.turn() == 0
  claim every turn: Int {
    every space: Int {
      (result.choice(turn) == space)
        == (0 <= turn < min(plan.size, puzzle.last_turn)
          and plan[turn] == space
          and 1 <= space <= puzzle.length)
    }
  }

  in_reach = List.filled_by(puzzle.last_turn, turn => {
    if plan.get(turn) is some(some(space)) and 1 <= space <= puzzle.length {
      some(space)
    } else {
      none
    }
  })

  now = Turn { landed: puzzle.start, puff: in_reach.first() else none }
  Game { puzzle, plan: in_reach, past: [], now }
}

// Turns are numbered from 0, so this is also the number of hops so far.
pub fn Game.turn(self) -> Size { @past.size }

pub spec fn Game.on_turn(self, number: Int) -> Turn { turn_of(@past, @now, number) }

// The space that's been chosen for a turn, whether its puff is made, booked or idle.
pub fn Game.choice(self, turn: Int) -> Int? { try @plan.get(turn) }

pub fn Game.row(self) -> Row { @now.row() }

pub fn Game.outcome(self) -> Outcome {
  spec chimneys = @puzzle.chimneys
  spec is_matched = every space: Int { @now.landed.has(space) == chimneys.has(space) }
  claim (result == :arrived) == (@turn() > 0 and chimneys.rings.size > 0 and is_matched)
  claim (result == :out_of_turns) == (result != :arrived and @turn() == @puzzle.last_turn)

  // A win is never shown with a chimney bare or a ring astray, even by a puff.
  claim if result == :arrived { @row() == chimneys }

  proof same_spaces(@now.landed, @puzzle.chimneys)
  @puzzle.outcome(@turn(), @now.landed)
}

pub fn Game.is_over(self) -> Bool { @outcome() != :under_way }

pub fn Game.can_touch(self, space: Int) -> Bool { not @is_over() and 1 <= space <= @puzzle.length }

// Chooses the space to change this turn, in place of any earlier choice.
pub fn Game.set_puff(edit self, puff: Int?) {
  spec is_allowed = if puff is some(space) { (old self).can_touch(space) } else { true }
  claim @now.puff == (if is_allowed { puff } else { old @now.puff })
  claim every turn: Int {
    if turn != @turn() or @is_over() { @choice(turn) == (old self).choice(turn) }
  }

  claim @now.landed == old @now.landed and @past == old @past and @puzzle == old @puzzle

  // However often the player chooses again, just one space differs from how the turn began.
  claim every space: Int {
    (@row().has(space) != @now.landed.has(space)) == (@now.puff == space)
  }

  if @is_over() or (puff is some(space) and not @can_touch(space)) { return }
  @plan[@past.size] = puff
  @now.puff = puff
}

// The turn on which the game will end, if nothing more is touched.
pub fn Game.final_turn(self) -> Int { @turn() + @forecast().size }

pub fn Game.can_choose(self, turn: Int, space: Int) -> Bool {
  @turn() <= turn < @final_turn() and 1 <= space <= @puzzle.length
}

// Whether a turn has a puff that's neither passed nor idle.
pub fn Game.can_move(self, turn: Int) -> Bool {
  @choice(turn) is some(space) and @can_choose(turn, space)
}

// Chooses the puff of this turn or a later one, in place of any earlier choice for that turn. An
// idle booking can only be removed.
pub fn Game.choose(edit self, turn: Int, puff: Int?) {
  spec is_allowed = turn >= (old self).turn()
    and if puff is some(space) {
      turn < (old self).final_turn() and 1 <= space <= old @puzzle.length
    }

  claim @choice(turn) == (if is_allowed { puff } else { (old self).choice(turn) })
  claim every other: Int { other == turn or @choice(other) == (old self).choice(other) }
  claim @now.landed == old @now.landed and @past == old @past and @puzzle == old @puzzle

  if puff is some(space) and not @can_choose(turn, space) { return }
  if turn == @turn() and not @is_over() { return @set_puff(puff) }
  if @turn() <= turn < @plan.size { @plan[turn] = puff }
}

// A game that's over makes no puff on its final turn, so one that was chosen for it stays booked.
fn Game.first_to_book(self) -> Int {
  if @is_over() { @turn() } else { @turn() + 1 }
}

// Every booking, idle or not, in the order of their turns.
pub fn Game.bookings(self) -> List<Move> {
  claim every move: Move {
    result.has(move)
      == (@choice(move.turn) == move.space
        and (move.turn > @turn() or (move.turn == @turn() and @is_over())))
  }

  claim every later in 0..result.size {
    every earlier in 0..later { result[earlier].turn < result[later].turn }
  }

  var bookings = List<Move>()
  for turn in @first_to_book()..@plan.size {
    if @plan[turn] is some(space) { bookings.push(Move { turn, space }) }
  }

  bookings
}

// The bookings that will be made if nothing more is touched. The others are idle.
pub fn Game.puffs_to_come(self) -> List<Move> {
  claim every move: Move {
    result.has(move) == (@choice(move.turn) == move.space and @turn() < move.turn < @final_turn())
  }

  claim every later in 0..result.size {
    every earlier in 0..later { result[earlier].turn < result[later].turn }
  }

  final_turn = @final_turn()
  @bookings().filter(booking => booking.turn < final_turn)
}

// Whether a booking's space will be empty as its turn begins. No rings are left after the end.
pub fn Game.would_add(self, booking: Move) -> Bool {
  later = @at(booking.turn)
  later.turn() != booking.turn or not later.now.landed.has(booking.space)
}

// The rings just after the last puff that will be made, or as they are now if none is booked.
pub fn Game.planned_row(self) -> Row {
  last = @puffs_to_come().last() else return @row()
  @forecast()[last.turn - @turn() - 1]
}

pub spec fn Game.is_unbooked(self) -> Bool {
  every turn in @first_to_book()..@plan.size { @plan[turn] is none }
}

pub fn Game.without_bookings(take self) -> Game {
  claim result.is_unbooked()
  claim identical(result.now, old @now)
    and identical(result.past, old @past)
    and identical(result.puzzle, old @puzzle)

  first = @first_to_book()
  Game {
    ..self,
    plan: List.filled_by(@plan.size, turn => if turn < first { @plan[turn] } else { none }),
  }
}

// The game as this turn began, with nothing booked.
pub spec fn Game.unplanned(self) -> Game {
  var game = @without_bookings()
  game.set_puff(none)
  game
}

// The game in which this turn is turn 0. Its rings are the start, with this turn's puff in them,
// and each booking moves up with its row.
pub fn Game.started_here(self) -> Game {
  claim result.puzzle == (Puzzle { ..@puzzle, start: @row() })
  claim result.turn() == 0 and result.now.puff is none and result.row() == @row()
  claim every turn in 1..@puzzle.last_turn { result.choice(turn) == @choice(@turn() + turn) }
  claim (result != self) == @can_start_here()

  plan = List.filled_by(@plan.size, turn => if turn > 0 { @choice(@turn() + turn) } else { none })
  Game(Puzzle { ..@puzzle, start: @row() }, plan)
}

pub fn Game.can_start_here(self) -> Bool { @turn() > 0 or @now.puff is not none }

// The game after this turn has ended. A puff that was booked for the next is then made.
pub fn Game.hopped(self) -> Game {
  claim result.now.landed.rings.size == @row().rings.size
  claim identical(result.puzzle, @puzzle) and identical(result.plan, @plan)
  claim if @is_over() {
    identical(result, self)
  } else {
    identical(result.now.landed, @row().hopped()) and result.past == @past + [@now]
  }

  if @is_over() { return self }
  (turn, landed) = (@turn() + 1, @row().hopped())
  puff = if @puzzle.outcome(turn, landed) == :under_way { @plan[turn] } else { none }
  var later = copy self
  later.past.push(replace(edit later.now, Turn { landed, puff }))
  later
}

// Goes back to an earlier turn, as it was just before its rings hopped. The later puffs stay in the
// plan, as bookings.
pub fn Game.rewind(edit self, turn: Int) {
  claim identical(@plan, old @plan) and identical(@puzzle, old @puzzle)
  claim if 0 <= turn < old @past.size {
    @now == (old @past)[turn] and @past == (old @past)[..turn]
  } else {
    identical(self, old self)
  }

  @now = @past.get(turn) else return
  @past.truncate(turn)
}

// Goes back to an earlier turn, or hops on to a later one, or to the game's end if that's sooner.
pub fn Game.go_to(edit self, turn: Int) {
  claim identical(@plan, old @plan) and identical(@puzzle, old @puzzle)
  claim turn < 0 or @turn() == turn or (@turn() < turn and @is_over())

  @rewind(turn)
  while @turn() < turn and not @is_over() { self = @hopped() }
}

pub fn Game.at(self, turn: Int) -> Game {
  var game = copy self
  game.go_to(turn)
  game
}

// Going to any turn and then returning, with nothing else touched, gives the very same game.
pub proof fn there_and_back(game: Game, turn: Int) {
  claim game.at(turn).at(game.turn()) == game

  same_plan_same_game(game.at(turn).at(game.turn()), game)
}

// A game is settled by its puzzle, its plan and how far it has been played.
pub proof fn same_plan_same_game(shorter: Game, longer: Game) {
  require shorter.puzzle == longer.puzzle,
    shorter.plan == longer.plan,
    shorter.turn() <= longer.turn()
  claim if shorter.turn() == longer.turn() { shorter == longer } else { not shorter.is_over() }
  claim shorter.now == longer.on_turn(shorter.turn())

  same_puffs_same_rings(shorter, longer, shorter.turn())
}

// The row of each turn that's still to come, with its puff, if nothing more is touched.
pub fn Game.forecast(self) -> List<Row> {
  claim @turn() + result.size <= @puzzle.last_turn
  decreases @puzzle.last_turn - @turn()

  if @is_over() { return [] }
  later = @hopped()
  [later.row()] + later.forecast()
}

// The game after the player has pressed Hop this many times, and done nothing else.
spec fn left_alone(game: Game, hops: Int) -> Game {
  decreases hops

  if hops <= 0 { game } else { left_alone(game.hopped(), hops - 1) }
}

// The forecast has a row for just those hops that will happen, and each comes true.
pub proof fn forecast_comes_true(game: Game, hops: Size) {
  claim (hops < game.forecast().size) == not left_alone(game, hops).is_over()
  claim if hops < game.forecast().size { game.forecast()[hops] == left_alone(game, hops + 1).row() }
  decreases hops

  if hops > 0 { forecast_comes_true(game.hopped(), hops - 1) }
}

// With no chimneys, starting here spoils nothing that was to come. Each row of the forecast moves
// up as it was, and there's a whole game's turns to play.
pub proof fn starting_here_keeps_the_forecast(game: Game, hops: Size) {
  require game.puzzle.chimneys.rings.is_empty()
  require game.forecast() returns _,
    game.started_here() returns _,
    game.started_here().forecast() returns _

  spec started = game.started_here()
  claim started.forecast().size == game.puzzle.last_turn
  claim if hops < game.forecast().size { started.forecast()[hops] == game.forecast()[hops] }

  // Neither game can end early, so the new forecast is at least as long as the old.
  runs_to_the_last_turn(started)
  runs_to_the_last_turn(game)
  if hops < game.forecast().size { same_rings_same_forecast(game, started, hops) }
}

// The turn on which the trains arrive if nothing more is touched.
pub fn Game.arrival(self) -> Int? {
  ending = @played_out([])
  if ending.outcome() == :arrived { ending.turn() } else { none }
}

// The trains are on course just when the hops will bring them in, and on the very turn that's
// given.
pub proof fn arrival_comes_true(game: Game, hops: Size) {
  claim if game.forecast() returns _ {
    (left_alone(game, hops).outcome() == :arrived)
      == (game.arrival() is some(turn) and turn <= game.turn() + hops)
  }

  ends_with_the_forecast(game)
  forecast_comes_true(game, hops)
  stops_with_the_forecast(game, hops)
}

// The arrival's outline goes on the diagram's last row, whose rings are the chimneys. If there's no
// arrival, the forecast never shows them there, unless a booked puff has just put one in place.
pub proof fn arrival_ends_the_forecast(game: Game) {
  spec (forecast, chimneys) = (game.forecast(), game.puzzle.chimneys)
  claim if game.arrival() is some(turn) {
    turn == game.turn() + forecast.size and (forecast.last() else game.row()) == chimneys
  } else {
    chimneys.rings.is_empty() or every index, row in forecast {
      row != chimneys or game.choice(game.turn() + index + 1) is not none
    }
  }

  ends_with_the_forecast(game)
  stops_with_the_forecast(game, forecast.size)
  if forecast.size > 0 { forecast_comes_true(game, forecast.size - 1) }
  only_the_end_arrives(game)
}

// The puff that these moves make on a turn, or else the plan's. One that's out of reach is passed
// over.
pub spec fn Game.choice_with(self, turn: Int, moves: [Move]) -> Int? {
  if moves.first_where(move => move.turn == turn) is some(move)
      and 1 <= move.space <= @puzzle.length {
    return move.space
  }

  @choice(turn)
}

// The finished game that these moves lead to.
pub fn Game.played_out(self, moves: [Move]) -> Game {
  claim result.is_over() and result.turn() >= @turn() and identical(result.puzzle, @puzzle)
  claim if moves.is_empty() { identical(result.plan, @plan) }
  claim if moves.is_empty() { identical(result, left_alone(self, result.turn() - @turn())) }
  claim result.on_turn(@turn()).landed == @now.landed
  claim every turn in @turn()..result.turn() { result.past[turn].puff == @choice_with(turn, moves) }

  var game = copy self
  while not game.is_over() {
    invariant every turn in game.turn()..@plan.size { game.choice(turn) == @choice(turn) }

    proof one_more_hop(self, game.turn() - @turn())
    if moves.first_where(move => move.turn == game.turn()) is some(move) {
      game.set_puff(move.space)
    }

    game = game.hopped()
  }

  game
}

// Every puff so far, including this turn's.
pub fn Game.moves(self) -> List<Move> {
  spec turns = @past + [@now]
  claim result.size == turns.count(turn => turn.puff is not none)
  claim every move: Move {
    result.has(move) == (0 <= move.turn <= @turn() and turns[move.turn].puff == move.space)
  }

  puffs_in(@past + [@now])
}

// How many puffs have hopped, which leaves out this turn's.
pub fn Game.puffs_played(self) -> Int {
  claim result == @moves().size - (if @now.puff is none { 0 } else { 1 })

  @past.count(turn => turn.puff is not none)
}

pub fn puffs_in(turns: [Turn]) -> List<Move> {
  var moves = List<Move>()
  for turn, played in turns {
    if played.puff is some(space) { moves.push(Move { turn, space }) }
  }

  moves
}

// Left alone, a game ends on its final turn, and has by then made every booking that isn't idle,
// and no other puff.
pub proof fn bookings_come_true(game: Game) {
  spec ending = game.played_out([])
  claim ending.turn() == game.final_turn()
  claim every move: Move {
    ending.moves().has(move) == (game.moves().has(move) or game.puffs_to_come().has(move))
  }

  claim every move in game.puffs_to_come() { not game.moves().has(move) }

  ends_with_the_forecast(game)
  stops_with_the_forecast(game, game.forecast().size)
}

// What's said of a booking is what then happens: whether it adds a ring, and the rings that the
// last one leaves.
pub proof fn bookings_are_described(game: Game, index: Int) {
  require 0 <= index < game.puffs_to_come().size

  spec booking = game.puffs_to_come()[index]
  spec made = game.played_out([]).on_turn(booking.turn)
  claim game.would_add(booking) == made.row().has(booking.space)
  claim if index == game.puffs_to_come().size - 1 { game.planned_row() == made.row() }

  ending = game.played_out([])
  hops = booking.turn - game.turn()
  bookings_come_true(game)
  same_plan_same_game(game.at(booking.turn), ending)
  forecast_comes_true(game, hops - 1)
  stops_with_the_forecast(game, hops)
  same_plan_same_game(left_alone(game, hops), ending)
}

// No ring comes or goes from one turn to the next, except the one in the space that was chosen.
pub proof fn only_a_choice_changes_the_rings(game: Game, turn: Int) {
  require 0 <= turn < game.turn()

  spec (before, after) = (game.on_turn(turn).landed, game.on_turn(turn + 1).landed)
  claim after.rings.size - before.rings.size == match game.choice(turn) {
    none => 0
    some(space) => if before.has(space) { -1 } else { 1 }
  }
}

// Each puff changes the number of rings by one, and nothing else changes it. So a puff that's
// wasted takes another to mend, and no win misses par by just one.
pub proof fn puffs_are_wasted_in_pairs(a: Game, b: Game) {
  require a.puzzle == b.puzzle, a.outcome() == :arrived, b.outcome() == :arrived
  claim (a.moves().size - b.moves().size) % 2 == 0

  puffs_account_for_the_rings(a, a.turn())
  puffs_account_for_the_rings(b, b.turn())
}
