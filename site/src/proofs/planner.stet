// The lemmas behind the claims in planner.stet.
part of planner

spec fn is_untouched_after(game: Game, turn: Int) -> Bool {
  every later in turn + 1..game.turn() { game.past[later].puff is none }
}

proof fn came_by_the_tracks(won: Game, tracks: [Row], turn: Int) {
  require won.outcome() == :arrived, 0 <= turn < won.turn(), is_untouched_after(won, turn)
  require tracks.size == won.puzzle.last_turn, leads_to(tracks, won.puzzle.chimneys)
  claim won.past[turn].row() == tracks[won.turn() - turn - 1]
  decreases won.turn() - turn

  if turn + 1 < won.turn() { came_by_the_tracks(won, tracks, turn + 1) }
  one_past(won.past[turn].row(), tracks[won.turn() - turn - 1], won.on_turn(turn + 1).landed)
}

proof fn goes_by_the_tracks(ending: Game, tracks: [Row], turn: Int, hops: Int) {
  require ending.is_over(), 0 <= turn < ending.turn(), is_untouched_after(ending, turn)
  require tracks.size == ending.puzzle.last_turn, leads_to(tracks, ending.puzzle.chimneys)
  require not ending.puzzle.chimneys.rings.is_empty()
  require 1 <= hops <= ending.puzzle.last_turn - turn, ending.past[turn].row() == tracks[hops - 1]
  claim ending.outcome() == :arrived and ending.turn() == turn + hops
  decreases hops

  next = if hops == 1 { ending.puzzle.chimneys } else { tracks[hops - 2] }
  one_future(tracks[hops - 1], next, ending.on_turn(turn + 1).landed)
  if hops > 1 {
    falls_short(tracks, ending.puzzle.chimneys, hops - 2)
    goes_by_the_tracks(ending, tracks, turn + 1, hops - 1)
  }
}

// The rearmost ring only goes forward, so the tracks don't reach the chimneys before their end.
proof fn falls_short(tracks: [Row], goal: Row, index: Int) {
  require leads_to(tracks, goal), not goal.rings.is_empty(), 0 <= index < tracks.size
  claim tracks[index].rings.size == goal.rings.size and tracks[index].rings[0] < goal.rings[0]
  decreases index

  if index > 0 { falls_short(tracks, goal, index - 1) }
}
