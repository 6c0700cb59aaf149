// Decides what a hint tells the player to do. Its wording is in words.stet.
import ./game { Game, Move }
import ./solver { best_solution, most_puffs, passes, puffs_from }

// What to do next. It's this turn's puff that's taken back.
pub type Step = let_run | take_back_and_let_run | puff(Move) | take_back_and_puff(Move) | go_back

// A hint that can't see far enough can't tell whether the plan is wrong, so it never clears it.
pub type Hint = next(Step) | clear_plan_then(Step) | too_far

pub fn hint_for(game: Game, par: Int) -> Hint {
  claim if game.arrival() is not none { result == :next(:let_run) }
  claim if result is :next(:go_back) | :clear_plan_then(:go_back) { not can_win_at_par(game, par) }

  if game.arrival() is not none { return :next(:let_run) }
  cleared = game.without_bookings()
  route = route_ahead(cleared)
  if puff_after_bookings(game, rival: route) is some(move) { return :next(:puff(move)) }
  step = next_step(cleared, route, par) else return :too_far
  if game.bookings().is_empty() { :next(step) } else { :clear_plan_then(step) }
}

// Whether any way to play on from the start of this turn wins in par, or under it.
pub spec fn can_win_at_par(game: Game, par: Int) -> Bool {
  not game.is_over() and any won: Game {
    won.outcome() == :arrived
      and passes(won, game.puzzle, game.now.landed, game.turn())
      and game.puffs_played() + puffs_from(won, game.turn()) <= par
  }
}

// The step for a game with nothing booked, or none if a win may be further off than a hint can see.
fn next_step(game: Game, found: Route?, par: Int) -> Step? {
  if game.arrival() is not none { return :let_run }
  route = found else return if is_too_far(game, par) { none } else { :go_back }
  move = route.moves.first() else return :take_back_and_let_run

  // A puff on this turn takes the place of the one that's there.
  if move.turn > game.turn() and game.now.puff is not none and not route.keeps_puff {
    :take_back_and_puff(move)
  } else {
    :puff(move)
  }
}

// A friend's puzzle may need more puffs than the solver looks for.
fn is_too_far(game: Game, par: Int) -> Bool {
  puffs_left = par - game.puffs_played()
  turns_left = game.puzzle.last_turn - game.turn()
  min(puffs_left, turns_left) > most_puffs
}

// A way to win from this turn. `moves` are those that the player has yet to make.
data Route { moves: List<Move>, keeps_puff: Bool }

// How many puffs a route wins in, from the start of this turn.
fn Route.puffs(self) -> Int {
  @moves.size + (if @keeps_puff { 1 } else { 0 })
}

fn route_ahead(game: Game) -> Route? {
  proved require game.is_unbooked()

  // A second click on this turn's puff would take it back, so a hint never asks for one.
  claim if result?.moves.first() is some(move) {
    move.turn > game.turn() or game.now.puff != move.space
  }

  // A hint never gives up while three puffs would win, or the one that's been chosen and three
  // more.
  claim if result is none { best_solution(game) is none }
  claim if result is none and game.now.puff is not none { best_solution(game.hopped()) is none }

  // The player is only asked to give up a puff if every win that keeps it takes more puffs.
  claim every won: Game {
    if result is some(route)
        and not route.keeps_puff
        and game.now.puff is not none
        and not game.hopped().is_over()
        and won.outcome() == :arrived
        and passes(won, game.puzzle, game.hopped().now.landed, game.turn() + 1) {
      1 + puffs_from(won, game.turn() + 1) > route.moves.size
    }
  }

  fresh = best_solution(game)
  space = game.now.puff else return Route { moves: try fresh, keeps_puff: false }
  if fresh is some(moves) and moves.first() == (Move { turn: game.turn(), space }) {
    return Route { moves: moves[1..], keeps_puff: true }
  }

  // The player's puff may be as good as the solver's, or lead further than it can see.
  if best_solution(game.hopped()) is some(moves)
      and moves.size < (fresh?.size else most_puffs + 1) {
    return Route { moves, keeps_puff: true }
  }

  Route { moves: try fresh, keeps_puff: false }
}

// For trains that aren't on course, the next puff after the last booking, if a few more would then
// win and `rival` is no shorter.
fn puff_after_bookings(game: Game, rival: Route?) -> Move? {
  // A click there is in reach, and moves or removes no puff that's been chosen.
  claim if result is some(move) {
    1 <= move.space <= game.puzzle.length
      and game.turn() < move.turn < game.puzzle.last_turn
      and every booking in game.puffs_to_come() { booking.turn < move.turn }
  }

  // The bookings are only given up if each win that goes on from them is too long, or is beaten.
  claim every won: Game {
    if result is none and game.puffs_to_come().last() is some(last) {
      next = game.at(last.turn + 1)
      if won.outcome() == :arrived
          and not next.is_over()
          and passes(won, game.puzzle, next.now.landed, next.turn()) {
        more = puffs_from(won, next.turn())
        more > most_puffs
          or (rival is some(route)
            and route.puffs()
              < (if game.now.puff is none { 0 } else { 1 }) + game.puffs_to_come().size + more)
      }
    }
  }

  booked = game.puffs_to_come()
  last = try booked.last()
  more = try best_solution(game.at(last.turn + 1))
  puffs = (if game.now.puff is none { 0 } else { 1 }) + booked.size + more.size
  if rival is some(route) and route.puffs() < puffs { return none }
  more.first() else panic("the trains are already on course")
}
