// Finds the fewest puffs that bring the trains in, for hints and for setting a puzzle's par.
import ./game { Game, Move, Puzzle }
import ./row { Row, is_hop, one_future, one_past, same_spaces }

part proofs/solver

// Each further puff makes the search about a hundred times longer.
pub const most_puffs = 3

// `approaches[i]` is the row that arrives by itself after i + 1 hops. A hop can be run backward,
// so there's only one such row, and the last puff of a solution can be read off without a search.
type Search { puzzle: Puzzle, approaches: List<Row> }
  claim not @puzzle.chimneys.rings.is_empty()
  claim @approaches.size == @puzzle.last_turn and leads_to(@approaches, @puzzle.chimneys)

// The shortest solution from the start of this turn, which may undo the puff that's been chosen in
// it, and takes no account of the bookings. Returns none if there's no solution within
// `most_puffs`.
pub fn best_solution(game: Game) -> List<Move>? {
  claim if result is some(moves) {
    moves.size <= most_puffs
      and is_playable(game.puzzle, game.turn(), moves)
      and game.unplanned().played_out(moves).outcome() == :arrived
  }

  // No way to win from here takes fewer puffs. With no solution, they all take too many.
  claim every won: Game {
    if won.outcome() == :arrived
        and not game.is_over()
        and passes(won, game.puzzle, game.now.landed, game.turn()) {
      puffs_from(won, game.turn()) >= (result?.size else most_puffs + 1)
    }
  }

  if game.is_over() or game.puzzle.chimneys.rings.is_empty() { return none }
  search = Search { puzzle: game.puzzle, approaches: approaches(game.puzzle) }
  if search.approaches_in_time(game.turn()).has(game.now.landed) {
    proof wins_untouched(search, game.now.landed, game.turn())
    proof plays_out(game, [])
    return []
  }

  proof needs_a_puff(search, game.now.landed, game.turn())
  for puffs in 1..=most_puffs {
    if search.solve(game.now.landed, game.turn(), puffs) is some(moves) {
      proof plays_out(game, moves)
      return moves
    }
  }

  none
}

// Whether `game` is a game of this puzzle, in which `row` landed on this turn.
pub spec fn passes(game: Game, puzzle: Puzzle, row: Row, turn: Int) -> Bool {
  game.puzzle == puzzle and 0 <= turn <= game.turn() and game.on_turn(turn).landed == row
}

pub spec fn puffs_from(game: Game, turn: Int) -> Int {
  game.past[turn.clamp(0, game.turn())..].count(played => played.puff is not none)
}

// The moves are in order, on different turns that are still to play, and within the player's reach.
pub spec fn is_playable(puzzle: Puzzle, turn: Int, moves: [Move]) -> Bool {
  (every move in moves {
    turn <= move.turn < puzzle.last_turn and 1 <= move.space <= puzzle.length
  }) and every i in 1..moves.size { moves[i - 1].turn < moves[i].turn }
}

// The rows that lead to the chimneys, going back in time from the last hop.
pub fn approaches(puzzle: Puzzle) -> List<Row> {
  claim result.size == puzzle.last_turn and leads_to(result, puzzle.chimneys)

  var rows = List<Row>()
  for _ in 0..puzzle.last_turn { rows.push((rows.last() else puzzle.chimneys).unhopped()) }
  rows
}

// Each row hops to the one before it in the list, and the first hops to `goal`.
pub spec fn leads_to(rows: [Row], goal: Row) -> Bool {
  every i, row in rows {
    is_hop(row.rings, (if i == 0 { goal } else { rows[i - 1] }).rings)
  }
}

// With nothing booked, rings arrive after so many hops just when they're on that row of the tracks.
pub proof fn tracks_are_the_only_way(game: Game, hops: Size) {
  require not game.is_over(), game.is_unbooked(), not game.puzzle.chimneys.rings.is_empty()
  require 1 <= hops <= game.puzzle.last_turn - game.turn()
  claim (game.arrival() == game.turn() + hops) == (game.row() == approaches(game.puzzle)[hops - 1])

  ending = game.played_out([])
  tracks = approaches(game.puzzle)
  if game.arrival() == game.turn() + hops { came_by_the_tracks(ending, tracks, game.turn()) }
  if game.row() == tracks[hops - 1] { goes_by_the_tracks(ending, tracks, game.turn(), hops) }
}

fn Search.approaches_in_time(self, turn: Int) -> [Row] { @approaches[..@puzzle.last_turn - turn] }

// A solution of exactly this many puffs, for a row that has just landed on this turn.
fn Search.solve(self, row: Row, turn: Int, puffs: Int) -> List<Move>? {
  proved require turn >= 0 and puffs >= 1
  claim if result is some(moves) { moves.size == puffs and wins(@puzzle, row, turn, moves) }
  claim if result is none { cannot_win(@puzzle, row, turn, puffs) }

  proof only_if_it_might_arrive(self, row, turn, puffs)
  if turn >= @puzzle.last_turn or not @might_arrive(row, puffs) { return none }
  if @solve_puffing_now(row, turn, puffs) is some(moves) { return moves }
  next = row.hopped()
  proof cannot_win_either_way(@puzzle, row, next, turn, puffs)
  @solve(next, turn + 1, puffs)
}

fn Search.solve_puffing_now(self, row: Row, turn: Int, puffs: Int) -> List<Move>? {
  proved require 0 <= turn < @puzzle.last_turn and puffs >= 1
  claim if result is some(moves) { moves.size == puffs and wins(@puzzle, row, turn, moves) }
  claim if result is none {
    every space in 1..=@puzzle.length { cannot_win_by(@puzzle, row, Move { turn, space }, puffs) }
  }

  if puffs == 1 { return [Move { turn, space: try @last_puff(row, turn) }] }
  for space in 1..=@puzzle.length {
    next = row.toggled(space).hopped()
    if @solve(next, turn + 1, puffs - 1) is some(later) {
      proof wins_after_puffing(@puzzle, row, next, Move { turn, space }, later)
      return [Move { turn, space }] + later
    }

    proof cannot_win_after_puffing(@puzzle, row, next, Move { turn, space }, puffs)
  }

  none
}

// The space to change so that the row needs no more help.
fn Search.last_puff(self, row: Row, turn: Int) -> Int? {
  proved require 0 <= turn < @puzzle.last_turn
  claim if result is some(space) { wins(@puzzle, row, turn, [Move { turn, space }]) }
  claim if result is none {
    every space in 1..=@puzzle.length { cannot_win_by(@puzzle, row, Move { turn, space }, 1) }
  }

  for index, approach in @approaches_in_time(turn) {
    if only_difference(row, approach) is some(space) and 1 <= space <= @puzzle.length {
      proof wins_by_joining(self, row, Move { turn, space }, index)
      return space
    }
  }

  prove every space in 1..=@puzzle.length {
    cannot_win_by(@puzzle, row, Move { turn, space }, 1)
  } by {
    cannot_win_off_the_tracks(self, row, Move { turn, space })
  }

  none
}

// The puffs have to leave one ring for each chimney, and disperse any that are past them all.
fn Search.might_arrive(self, row: Row, puffs: Int) -> Bool {
  chimneys = @puzzle.chimneys.rings
  surplus = row.rings.size - chimneys.size
  if surplus.abs() > puffs or (puffs + surplus) % 2 != 0 { return false }
  row.rings.count(ring => ring >= chimneys[chimneys.size - 1]) <= (puffs + surplus) / 2
}

// If one row is the other with one more ring in it, returns that ring's space.
fn only_difference(a: Row, b: Row) -> Int? {
  claim if result is some(space) { differ_at(a, b, space) }
  claim every space: Int {
    if differ_at(a, b, space) { result == space }
  }

  if a.rings.size < b.rings.size { return only_difference(b, a) }
  (longer, shorter) = (a.rings, b.rings)
  prove every space: Int {
    if differ_at(a, b, space) { is_cut_from(shorter, longer, space) }
  } by {
    one_ring_apart(a, b, space)
  }

  if longer.size != shorter.size + 1 { return none }
  var same = 0
  while same < shorter.size and longer[same] == shorter[same] { same += 1 }
  if longer[same + 1..] == shorter[same..] { longer[same] } else { none }
}
