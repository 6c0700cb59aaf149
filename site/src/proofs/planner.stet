// The lemmas behind the claims in planner.stet.
part of planner

spec fn is_untouched_after(game: Game, turn: Int) -> Bool {
  every later in turn + 1..game.turn() { game.past[later].puff is none }
}

proof fn came_by_the_tracks(won: Game, tracks: [Row], turn: Int) {
  require won.outcome() == :arrived, 0 <= turn < won.turn(), is_untouched_after(won, turn)
  require tracks.size == won.puzzle.last_turn, leads_to(tracks, won.puzzle.chimneys)
  claim won.past[turn].row() == tracks[won.turn() - turn - 1]
  decreases won.turn() - turn

  if turn + 1 < won.turn() { came_by_the_tracks(won, tracks, turn + 1) }
  one_past(won.past[turn].row(), tracks[won.turn() - turn - 1], won.on_turn(turn + 1).landed)
}

proof fn goes_by_the_tracks(ending: Game, tracks: [Row], turn: Int, hops: Int) {
  require ending.is_over(), 0 <= turn < ending.turn(), is_untouched_after(ending, turn)
  require tracks.size == ending.puzzle.last_turn, leads_to(tracks, ending.puzzle.chimneys)
  require not ending.puzzle.chimneys.rings.is_empty()
  require 1 <= hops <= ending.puzzle.last_turn - turn, ending.past[turn].row() == tracks[hops - 1]
  claim ending.outcome() == :arrived and ending.turn() == turn + hops
  decreases hops

  next = if hops == 1 { ending.puzzle.chimneys } else { tracks[hops - 2] }
  one_future(tracks[hops - 1], next, ending.on_turn(turn + 1).landed)
  if hops > 1 {
    falls_short(tracks, ending.puzzle.chimneys, hops - 2)
    goes_by_the_tracks(ending, tracks, turn + 1, hops - 1)
  }
}

// The rearmost ring only goes forward, so the tracks don't reach the chimneys before their end.
proof fn falls_short(tracks: [Row], goal: Row, index: Int) {
  require leads_to(tracks, goal), not goal.rings.is_empty(), 0 <= index < tracks.size
  claim tracks[index].rings.size == goal.rings.size and tracks[index].rings[0] < goal.rings[0]
  decreases index

  if index > 0 { falls_short(tracks, goal, index - 1) }
}

spec fn differ_at(a: Row, b: Row, space: Int) -> Bool {
  every other: Int { (a.has(other) != b.has(other)) == (other == space) }
}

// Whether `game` is a game of this puzzle, in which `row` landed on this turn.
spec fn passes(game: Game, puzzle: Puzzle, row: Row, turn: Int) -> Bool {
  game.puzzle == puzzle and 0 <= turn <= game.turn() and game.on_turn(turn).landed == row
}

spec fn follows(game: Game, turn: Int, moves: [Move]) -> Bool {
  every later in turn..game.turn() {
    game.past[later].puff == moves.first_where(move => move.turn == later)?.space
  }
}

spec fn ends_well(ending: Game, puzzle: Puzzle, row: Row, turn: Int, moves: [Move]) -> Bool {
  if ending.is_over() and passes(ending, puzzle, row, turn) and follows(ending, turn, moves) {
    ending.outcome() == :arrived
  }
}

// The moves can be played, and every game that plays them from here is won.
spec fn wins(puzzle: Puzzle, row: Row, turn: Int, moves: [Move]) -> Bool {
  opaque

  is_playable(puzzle, turn, moves)
    and every ending: Game { ends_well(ending, puzzle, row, turn, moves) }
}

proof fn plays_out(game: Game, moves: [Move]) {
  require wins(game.puzzle, game.now.landed, game.turn(), moves)
  claim is_playable(game.puzzle, game.turn(), moves)
  claim if game.without_puff().played_out(moves) returns ending { ending.outcome() == :arrived }

  if game.without_puff().played_out(moves) returns ending {
    prove ends_well(ending, game.puzzle, game.now.landed, game.turn(), moves)
    prove follows(ending, game.turn(), moves)
  }
}

proof fn wins_untouched(search: Search, row: Row, turn: Int) {
  require 0 <= turn < search.puzzle.last_turn
  require search.approaches[..search.puzzle.last_turn - turn].has(row)
  claim wins(search.puzzle, row, turn, [])

  index = search.approaches[..search.puzzle.last_turn - turn].find(row) else 0
  prove every ending: Game { ends_well(ending, search.puzzle, row, turn, []) } by {
    if ending.is_over()
        and passes(ending, search.puzzle, row, turn)
        and follows(ending, turn, [])
        and turn < ending.turn() {
      goes_by_the_tracks(ending, search.approaches, turn, index + 1)
    }
  }
}

proof fn wins_by_joining(search: Search, row: Row, move: Move, index: Int) {
  require move.turn >= 0, 1 <= move.space <= search.puzzle.length
  require 0 <= index < search.puzzle.last_turn - move.turn
  require differ_at(row, search.approaches[index], move.space)
  claim wins(search.puzzle, row, move.turn, [move])

  prove every ending: Game { ends_well(ending, search.puzzle, row, move.turn, [move]) } by {
    if ending.is_over()
        and passes(ending, search.puzzle, row, move.turn)
        and follows(ending, move.turn, [move])
        and move.turn < ending.turn() {
      prove ending.past[move.turn].puff == move.space
      same_spaces(ending.past[move.turn].row(), search.approaches[index])
      goes_by_the_tracks(ending, search.approaches, move.turn, index + 1)
    }
  }
}

proof fn wins_after_waiting(puzzle: Puzzle, row: Row, next: Row, turn: Int, later: [Move]) {
  require 0 <= turn < puzzle.last_turn,
    is_hop(row.rings, next.rings),
    wins(puzzle, next, turn + 1, later)
  claim wins(puzzle, row, turn, later)

  prove is_playable(puzzle, turn + 1, later)
  prove every ending: Game { ends_well(ending, puzzle, row, turn, later) } by {
    if ending.is_over()
        and passes(ending, puzzle, row, turn)
        and follows(ending, turn, later)
        and turn < ending.turn() {
      prove ending.past[turn].puff is none
      one_future(row, next, ending.on_turn(turn + 1).landed)
      prove ends_well(ending, puzzle, next, turn + 1, later)
    }
  }
}

proof fn wins_after_puffing(puzzle: Puzzle, row: Row, next: Row, move: Move, later: [Move]) {
  require 0 <= move.turn < puzzle.last_turn, 1 <= move.space <= puzzle.length
  require is_hop(row.toggled(move.space).rings, next.rings),
    wins(puzzle, next, move.turn + 1, later)
  claim wins(puzzle, row, move.turn, [move] + later)

  moves = [move] + later
  prove is_playable(puzzle, move.turn + 1, later)
  prove is_playable(puzzle, move.turn, moves)
  prove every ending: Game { ends_well(ending, puzzle, row, move.turn, moves) } by {
    if ending.is_over()
        and passes(ending, puzzle, row, move.turn)
        and follows(ending, move.turn, moves)
        and move.turn < ending.turn() {
      prove ending.past[move.turn].puff == move.space
      one_future(row.toggled(move.space), next, ending.on_turn(move.turn + 1).landed)
      prove follows(ending, move.turn + 1, later)
      prove ends_well(ending, puzzle, next, move.turn + 1, later)
    }
  }
}
