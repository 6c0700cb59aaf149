// The lemmas behind the claims in solver.stet. They speak of any finished Game, since that type's
// claims make each one a record of lawful play.
part of solver

spec fn is_untouched_after(game: Game, turn: Int) -> Bool {
  every later in turn + 1..game.turn() { game.past[later].puff is none }
}

// After its last puff, a game that was won kept to the tracks.
proof fn came_by_the_tracks(won: Game, tracks: [Row], turn: Int) {
  require won.outcome() == :arrived, 0 <= turn < won.turn(), is_untouched_after(won, turn)
  require tracks.size == won.puzzle.last_turn, leads_to(tracks, won.puzzle.chimneys)
  claim won.past[turn].row() == tracks[won.turn() - turn - 1]
  decreases won.turn() - turn

  if turn + 1 < won.turn() { came_by_the_tracks(won, tracks, turn + 1) }
  one_past(won.past[turn].row(), tracks[won.turn() - turn - 1], won.on_turn(turn + 1).landed)
}

// A game that joins the tracks, and is then left alone, is won when they end.
proof fn goes_by_the_tracks(ending: Game, tracks: [Row], turn: Int, hops: Int) {
  require ending.is_over(), 0 <= turn < ending.turn(), is_untouched_after(ending, turn)
  require tracks.size == ending.puzzle.last_turn, leads_to(tracks, ending.puzzle.chimneys)
  require not ending.puzzle.chimneys.rings.is_empty()
  require 1 <= hops <= ending.puzzle.last_turn - turn, ending.past[turn].row() == tracks[hops - 1]
  claim ending.outcome() == :arrived and ending.turn() == turn + hops
  decreases hops

  next = if hops == 1 { ending.puzzle.chimneys } else { tracks[hops - 2] }
  one_future(tracks[hops - 1], next, ending.on_turn(turn + 1).landed)
  if hops > 1 {
    falls_short(tracks, ending.puzzle.chimneys, hops - 2)
    goes_by_the_tracks(ending, tracks, turn + 1, hops - 1)
  }
}

// The rearmost ring only goes forward, so the tracks don't reach the chimneys before their end.
proof fn falls_short(tracks: [Row], goal: Row, index: Int) {
  require leads_to(tracks, goal), not goal.rings.is_empty(), 0 <= index < tracks.size
  claim tracks[index].rings.size == goal.rings.size and tracks[index].rings[0] < goal.rings[0]
  decreases index

  if index > 0 { falls_short(tracks, goal, index - 1) }
}

spec fn differ_at(a: Row, b: Row, space: Int) -> Bool {
  every other: Int { (a.has(other) != b.has(other)) == (other == space) }
}

spec fn follows(game: Game, turn: Int, moves: [Move]) -> Bool {
  every later in turn..game.turn() {
    game.past[later].puff == moves.first_where(move => move.turn == later)?.space
  }
}

spec fn ends_well(ending: Game, puzzle: Puzzle, row: Row, turn: Int, moves: [Move]) -> Bool {
  if ending.is_over() and passes(ending, puzzle, row, turn) and follows(ending, turn, moves) {
    ending.outcome() == :arrived
  }
}

// The moves can be played, and every game that plays them from here is won.
spec fn wins(puzzle: Puzzle, row: Row, turn: Int, moves: [Move]) -> Bool {
  opaque

  is_playable(puzzle, turn, moves)
    and every ending: Game { ends_well(ending, puzzle, row, turn, moves) }
}

proof fn plays_out(game: Game, moves: [Move]) {
  require wins(game.puzzle, game.now.landed, game.turn(), moves)
  claim is_playable(game.puzzle, game.turn(), moves)
  claim if game.unplanned().played_out(moves) returns ending { ending.outcome() == :arrived }

  if game.unplanned().played_out(moves) returns ending {
    prove ends_well(ending, game.puzzle, game.now.landed, game.turn(), moves)
  }
}

proof fn wins_untouched(search: Search, row: Row, turn: Int) {
  require 0 <= turn < search.puzzle.last_turn
  require search.approaches[..search.puzzle.last_turn - turn].has(row)
  claim wins(search.puzzle, row, turn, [])

  index = search.approaches[..search.puzzle.last_turn - turn].find(row) else 0
  prove every ending: Game { ends_well(ending, search.puzzle, row, turn, []) } by {
    if ending.is_over()
        and passes(ending, search.puzzle, row, turn)
        and follows(ending, turn, [])
        and turn < ending.turn() {
      goes_by_the_tracks(ending, search.approaches, turn, index + 1)
    }
  }
}

proof fn wins_by_joining(search: Search, row: Row, move: Move, index: Int) {
  require move.turn >= 0, 1 <= move.space <= search.puzzle.length
  require 0 <= index < search.puzzle.last_turn - move.turn
  require differ_at(row, search.approaches[index], move.space)
  claim wins(search.puzzle, row, move.turn, [move])

  prove every ending: Game { ends_well(ending, search.puzzle, row, move.turn, [move]) } by {
    if ending.is_over()
        and passes(ending, search.puzzle, row, move.turn)
        and follows(ending, move.turn, [move])
        and move.turn < ending.turn() {
      same_spaces(ending.past[move.turn].row(), search.approaches[index])
      goes_by_the_tracks(ending, search.approaches, move.turn, index + 1)
    }
  }
}

proof fn wins_after_puffing(puzzle: Puzzle, row: Row, next: Row, move: Move, later: [Move]) {
  require 0 <= move.turn < puzzle.last_turn, 1 <= move.space <= puzzle.length
  require is_hop(row.toggled(move.space).rings, next.rings),
    wins(puzzle, next, move.turn + 1, later)
  claim wins(puzzle, row, move.turn, [move] + later)

  moves = [move] + later
  prove every ending: Game { ends_well(ending, puzzle, row, move.turn, moves) } by {
    if ending.is_over()
        and passes(ending, puzzle, row, move.turn)
        and follows(ending, move.turn, moves)
        and move.turn < ending.turn() {
      one_future(row.toggled(move.space), next, ending.on_turn(move.turn + 1).landed)
      prove follows(ending, move.turn + 1, later)
    }
  }
}

// `shorter` is `longer` with this space left out.
spec fn is_cut_from(shorter: [Int], longer: [Int], space: Int) -> Bool {
  index = longer.find(space) else return false
  shorter == longer[..index] + longer[index + 1..]
}

proof fn one_ring_apart(a: Row, b: Row, space: Int) {
  require differ_at(a, b, space)
  claim is_cut_from(b.rings, a.rings, space) or is_cut_from(a.rings, b.rings, space)

  if a.has(space) { one_ring_more(a, b, space) } else { one_ring_more(b, a, space) }
}

proof fn one_ring_more(a: Row, b: Row, space: Int) {
  require differ_at(a, b, space), a.has(space)
  claim is_cut_from(b.rings, a.rings, space)

  index = a.rings.find(space) else 0
  rest = a.rings[..index] + a.rings[index + 1..]
  same_members_sorted(rest, b.rings, (x, y) => x < y)
}

// Whether `won` is won with exactly this many puffs, after `row` landed on this turn.
spec fn is_win(won: Game, puzzle: Puzzle, row: Row, turn: Int, puffs: Int) -> Bool {
  won.outcome() == :arrived
    and passes(won, puzzle, row, turn)
    and turn < won.turn()
    and puffs_from(won, turn) == puffs
}

spec fn cannot_win(puzzle: Puzzle, row: Row, turn: Int, puffs: Int) -> Bool {
  opaque

  every won: Game { not is_win(won, puzzle, row, turn, puffs) }
}

// The same, for the games that make this move on its turn.
spec fn cannot_win_by(puzzle: Puzzle, row: Row, move: Move, puffs: Int) -> Bool {
  opaque

  every won: Game {
    not (is_win(won, puzzle, row, move.turn, puffs) and won.past[move.turn].puff == move.space)
  }
}

spec fn needs_at_least(puzzle: Puzzle, row: Row, turn: Int, puffs: Int) -> Bool {
  every won: Game {
    if won.outcome() == :arrived and passes(won, puzzle, row, turn) and turn < won.turn() {
      puffs_from(won, turn) >= puffs
    }
  }
}

proof fn counts_one_turn(game: Game, turn: Int) {
  require 0 <= turn < game.turn()
  claim puffs_from(game, turn)
    == puffs_from(game, turn + 1) + (if game.past[turn].puff is none { 0 } else { 1 })
  claim if puffs_from(game, turn + 1) == 0 {
    is_untouched_after(game, turn)
  } else {
    turn + 1 < game.turn()
  }
}

proof fn needs_a_puff(search: Search, row: Row, turn: Int) {
  require 0 <= turn < search.puzzle.last_turn
  require not search.approaches[..search.puzzle.last_turn - turn].has(row)
  claim needs_at_least(search.puzzle, row, turn, 1)

  prove every won: Game { not is_win(won, search.puzzle, row, turn, 0) } by {
    if is_win(won, search.puzzle, row, turn, 0) { came_by_the_tracks(won, search.approaches, turn) }
  }
}

proof fn cannot_win_off_the_tracks(search: Search, row: Row, move: Move) {
  require move.turn >= 0
  require every index in 0..search.puzzle.last_turn - move.turn {
    not differ_at(row, search.approaches[index], move.space)
  }

  claim cannot_win_by(search.puzzle, row, move, 1)

  prove every won: Game {
    not (is_win(won, search.puzzle, row, move.turn, 1) and won.past[move.turn].puff == move.space)
  } by {
    if is_win(won, search.puzzle, row, move.turn, 1) and won.past[move.turn].puff == move.space {
      came_by_the_tracks(won, search.approaches, move.turn)
    }
  }
}

proof fn cannot_win_after_puffing(puzzle: Puzzle, row: Row, next: Row, move: Move, puffs: Int) {
  require puffs >= 2, is_hop(row.toggled(move.space).rings, next.rings)
  require cannot_win(puzzle, next, move.turn + 1, puffs - 1)
  claim cannot_win_by(puzzle, row, move, puffs)

  prove every won: Game {
    not (is_win(won, puzzle, row, move.turn, puffs) and won.past[move.turn].puff == move.space)
  } by {
    if is_win(won, puzzle, row, move.turn, puffs) and won.past[move.turn].puff == move.space {
      one_future(row.toggled(move.space), next, won.on_turn(move.turn + 1).landed)
    }
  }
}

proof fn cannot_win_either_way(puzzle: Puzzle, row: Row, next: Row, turn: Int, puffs: Int) {
  require puffs >= 1, is_hop(row.rings, next.rings)
  require every space in 1..=puzzle.length {
    cannot_win_by(puzzle, row, Move { turn, space }, puffs)
  }

  claim if cannot_win(puzzle, next, turn + 1, puffs) { cannot_win(puzzle, row, turn, puffs) }

  if not cannot_win(puzzle, next, turn + 1, puffs) { return }
  prove every won: Game { not is_win(won, puzzle, row, turn, puffs) } by {
    if is_win(won, puzzle, row, turn, puffs) {
      if won.past[turn].puff is some(space) {
        prove cannot_win_by(puzzle, row, Move { turn, space }, puffs)
      } else {
        one_future(row, next, won.on_turn(turn + 1).landed)
      }
    }
  }
}

spec fn count_from(rings: [Int], space: Int) -> Int { rings.count(ring => ring >= space) }

proof fn a_hop_carries_them_past(before: [Int], after: [Int], space: Int) {
  require before.size == after.size, every i, ring in before { ring < after[i] }
  claim count_from(before, space) <= count_from(after, space + 1)
  decreases before.size

  if before.size > 0 { a_hop_carries_them_past(before[1..], after[1..], space) }
}

// Of the puffs that are left, enough disperse a ring to be rid of those from `limit` on.
spec fn adds_up(rings: [Int], chimneys: [Int], puffs: Int, limit: Int) -> Bool {
  surplus = rings.size - chimneys.size
  surplus <= puffs
    and (puffs + surplus) % 2 == 0
    and 2 * count_from(rings, limit) <= puffs + surplus
}

proof fn a_puff_adds_up(
  landed: Row,
  row: Row,
  space: Int,
  chimneys: [Int],
  puffs: Int,
  limit: Int,
) {
  require differ_at(landed, row, space), adds_up(row.rings, chimneys, puffs, limit)
  claim adds_up(landed.rings, chimneys, puffs + 1, limit)

  one_ring_apart(landed, row, space)
}

// Working back from the win, the rings on each turn pass the test that prunes the search.
proof fn a_win_adds_up(won: Game, turn: Int, front: Int) {
  require won.outcome() == :arrived,
    0 <= turn < won.turn(),
    won.puzzle.chimneys.rings.last() == front
  claim adds_up(
    won.past[turn].landed.rings,
    won.puzzle.chimneys.rings,
    puffs_from(won, turn),
    front,
  )
  decreases won.turn() - turn

  (chimneys, played, next) =
    (won.puzzle.chimneys.rings, won.past[turn], won.on_turn(turn + 1).landed)
  puffs = puffs_from(won, turn + 1)
  counts_one_turn(won, turn)
  if turn + 1 < won.turn() {
    a_win_adds_up(won, turn + 1, front)
    prove count_from(next.rings, front + 1) <= count_from(next.rings, front)
  } else {
    prove count_from(next.rings, front + 1) == 0
  }

  a_hop_carries_them_past(played.row().rings, next.rings, front)
  prove adds_up(played.row().rings, chimneys, puffs, front)
  if played.puff is some(space) {
    a_puff_adds_up(played.landed, played.row(), space, chimneys, puffs, front)
  }
}

proof fn only_if_it_might_arrive(search: Search, row: Row, turn: Int, puffs: Int) {
  spec chimneys = search.puzzle.chimneys.rings
  spec front = chimneys[chimneys.size - 1]
  claim cannot_win(search.puzzle, row, turn, puffs)
    or (turn < search.puzzle.last_turn and adds_up(row.rings, chimneys, puffs, front))

  if turn < search.puzzle.last_turn and adds_up(row.rings, chimneys, puffs, front) { return }
  prove every won: Game { not is_win(won, search.puzzle, row, turn, puffs) } by {
    if is_win(won, search.puzzle, row, turn, puffs) { a_win_adds_up(won, turn, front) }
  }
}
