// Puts the state of a game into sentences.
import ./game { Game, Move }
import ./solver { best_solution, most_puffs, passes, puffs_from }
import ./row { Row }

// Lists a row by its trains, as in "2 to 4, 9".
pub fn spaces(row: Row) -> Text {
  if row.rings.is_empty() { return "none" }
  names = row.trains().map(train => {
    if train.length == 1 {
      "{train.rear}"
    } else {
      "{train.rear} to {train.rear + train.length - 1}"
    }
  })

  names.join(", ")
}

expect spaces(Row([-1, 0, 1, 9])) == "-1 to 1, 9" and spaces(Row([])) == "none"

pub fn scene(game: Game) -> Text {
  "Rings: {spaces(game.row())}. Chimneys: {spaces(game.puzzle.chimneys)}."
}

// Names the puff of this turn, or of a later one.
pub fn puff(game: Game, turn: Int) -> Text {
  space = game.choice(turn) else return "Add or disperse one ring, or just hop."
  is_added = game.would_add(Move { turn, space })
  if turn > game.turn() {
    return "Booked: {if is_added { "add a" } else { "disperse the" }} ring at {space} on turn {turn}."
  }

  if is_added { "Added a ring at {space}." } else { "Dispersed the ring at {space}." }
}

// What follows a count of the rings, if some have drifted past the edge.
fn out_of_sight(row: Row, length: Int) -> Text {
  gone = row.rings.count(space => space > length)
  if gone == 0 { "" } else { " ({gone} out of sight)" }
}

// Off course, this describes the rings just after the last puff that will be made.
pub fn outlook(game: Game) -> Text {
  claim if game.arrival() is some(turn) {
    result == "On course! The trains arrive on turn {turn}."
  } else {
    not result.starts_with("On course")
  }

  // A player whose rings are astray is always told how many have left the picture.
  spec gone = game.planned_row().rings.count(space => space > game.puzzle.length)
  claim if gone > 0 and game.arrival() is none and game.planned_row() != game.puzzle.chimneys {
    result.contains(" ({gone} out of sight)")
  }

  (row, chimneys) = (game.planned_row(), game.puzzle.chimneys)
  unseen = out_of_sight(row, game.puzzle.length)
  rings = row.rings.size.with_noun("ring", "rings") + unseen
  if chimneys.rings.is_empty() {
    return "{rings} in {row.trains().size.with_noun("train", "trains")}."
  }

  if game.arrival() is some(turn) { return "On course! The trains arrive on turn {turn}." }
  if row == chimneys { return "They'll hop away. They have to land there." }
  if row.rings.size == chimneys.rings.size {
    return "The right number of rings{unseen}, but not on course."
  }

  "Not on course: {rings} for {chimneys.rings.size.with_noun("chimney", "chimneys")}."
}

pub fn forecast(game: Game) -> Text {
  var text = "Diagram of every turn."
  for index, row in game.forecast() { text += " Turn {game.turn() + index + 1}: {spaces(row)}." }
  text
}

// A way to win from this turn. `moves` are those that the player has yet to make.
data Route { moves: List<Move>, keeps_puff: Bool }

// How many puffs a route wins in, from the start of this turn.
fn Route.puffs(self) -> Int {
  @moves.size + (if @keeps_puff { 1 } else { 0 })
}

fn route_ahead(game: Game) -> Route? {
  proved require game.is_unbooked()

  // A second click on this turn's puff would take it back, so a hint never asks for one.
  claim if result?.moves.first() is some(move) {
    move.turn > game.turn() or game.now.puff != move.space
  }

  // A hint never gives up while three puffs would win, or the one that's been chosen and three
  // more.
  claim if result is none { best_solution(game) is none }
  claim if result is none and game.now.puff is not none { best_solution(game.hopped()) is none }

  // The player is only asked to give up a puff if every win that keeps it takes more puffs.
  claim every won: Game {
    if result is some(route)
        and not route.keeps_puff
        and game.now.puff is not none
        and not game.hopped().is_over()
        and won.outcome() == :arrived
        and passes(won, game.puzzle, game.hopped().now.landed, game.turn() + 1) {
      1 + puffs_from(won, game.turn() + 1) > route.moves.size
    }
  }

  fresh = best_solution(game)
  space = game.now.puff else return Route { moves: try fresh, keeps_puff: false }
  if fresh is some(moves) and moves.first() == (Move { turn: game.turn(), space }) {
    return Route { moves: moves[1..], keeps_puff: true }
  }

  // The player's puff may be as good as the solver's, or lead further than it can see.
  if best_solution(game.hopped()) is some(moves)
      and moves.size < (fresh?.size else most_puffs + 1) {
    return Route { moves, keeps_puff: true }
  }

  Route { moves: try fresh, keeps_puff: false }
}

// For trains that aren't on course, the next puff after the last booking, if a few more would then
// win and `rival` is no shorter.
fn puff_after_bookings(game: Game, rival: Route?) -> Move? {
  // A click there is in reach, and moves or removes no puff that's been chosen.
  claim if result is some(move) {
    1 <= move.space <= game.puzzle.length
      and game.turn() < move.turn < game.puzzle.last_turn
      and every booking in game.puffs_to_come() { booking.turn < move.turn }
  }

  // The bookings are only given up if each win that goes on from them is too long, or is beaten.
  claim every won: Game {
    if result is none and game.puffs_to_come().last() is some(last) {
      next = game.at(last.turn + 1)
      if won.outcome() == :arrived
          and not next.is_over()
          and passes(won, game.puzzle, next.now.landed, next.turn()) {
        more = puffs_from(won, next.turn())
        more > most_puffs
          or (rival is some(route)
            and route.puffs()
              < (if game.now.puff is none { 0 } else { 1 }) + game.puffs_to_come().size + more)
      }
    }
  }

  booked = game.puffs_to_come()
  last = try booked.last()
  more = try best_solution(game.at(last.turn + 1))
  puffs = (if game.now.puff is none { 0 } else { 1 }) + booked.size + more.size
  if rival is some(route) and route.puffs() < puffs { return none }
  more.first() else panic("the trains are already on course")
}

const let_them_run = "Touch nothing more, and let them run."
const clear_first = "Clear the plan. "
const go_back = "No {most_puffs} puffs can save this. Go back a turn or two."
const too_far = "This takes over {most_puffs} puffs, which is further than a hint can see."

spec fn says_what_to_do(advice: Str) -> Bool {
  advice.starts_with("Touch nothing more")
    or advice.starts_with("Take this puff back")
    or advice.starts_with("Look closely at turn ")
    or advice.starts_with("On turn ")
    or advice.ends_with("Go back a turn or two.")
}

// A first hint only says when to puff. A full one says where, too.
pub fn hint(game: Game, par: Int, is_full: Bool) -> Text {
  claim if game.arrival() is not none { result == "Touch nothing more, and let them run." }

  // A player is never told to clear the plan, and then left with nothing in its place.
  claim if result.starts_with("Clear the plan") {
    result.strip_prefix("Clear the plan. ") is some(rest) and says_what_to_do(rest)
  }

  // A player who can still win at par is never sent back.
  claim every won: Game {
    if (result == go_back or result == clear_first + go_back)
        and not game.is_over()
        and won.outcome() == :arrived
        and passes(won, game.puzzle, game.now.landed, game.turn()) {
      game.past.count(turn => turn.puff is not none) + puffs_from(won, game.turn()) > par
    }
  }

  if game.arrival() is not none { return let_them_run }
  cleared = game.without_bookings()
  route = route_ahead(cleared)
  if puff_after_bookings(game, rival: route) is some(move) { return point_out(move, is_full) }
  advice = hint_from(cleared, route, par, is_full)

  // A hint that can't see far enough can't tell whether the plan is wrong.
  if game.bookings().is_empty() or advice == too_far { advice } else { clear_first + advice }
}

// The hint for a game with nothing booked.
fn hint_from(game: Game, found: Route?, par: Int, is_full: Bool) -> Text {
  claim not result.starts_with("Clear the plan")
  claim result == too_far or says_what_to_do(result)
  claim if result == go_back { found is none and dead_end(game, par) == go_back }

  if game.arrival() is not none { return let_them_run }
  route = found else return dead_end(game, par)
  move = route.moves.first() else return "Take this puff back, and let them run."
  before = if move.turn > game.turn() and game.now.puff is not none and not route.keeps_puff {
    "Take this puff back. "
  } else {
    ""
  }

  before + point_out(move, is_full)
}

fn point_out(move: Move, is_full: Bool) -> Text {
  if not is_full {
    return "Look closely at turn {move.turn}. Ask again to learn where."
  }

  "On turn {move.turn}, click space {move.space}."
}

// A friend's puzzle may need more puffs than the solver looks for.
fn dead_end(game: Game, par: Int) -> Text {
  puffs_left = par - game.past.count(turn => turn.puff is not none)
  turns_left = game.puzzle.last_turn - game.turn()
  if min(puffs_left, turns_left) > most_puffs { too_far } else { go_back }
}
