// Sets a puzzle by putting chimneys under the rings of a game that has been played. The moves of
// that game solve it, so every such puzzle can be won.
import ./game { Game, Puzzle }
import ./solver { best_solution }
import ./stations { Level }

pub table Unsuitable | reason: Str {
  starts_past_edge   | "This start has a ring past the edge, so it can't make a puzzle. Undo if you can, or choose a preset or Shuffle."
  too_easy           | "Puff a ring and hop first. A puzzle shouldn't solve itself."
  no_rings           | "There are no rings to put chimneys under."
  out_of_sight       | "Pick a turn when every ring is out of the tunnel, and still in sight."
}

// The chimneys go where the rings last landed.
pub fn set_level(played: Game, name: Str, brief: Str) -> Level {
  // Any other reason would send the player on with a start that no play can mend.
  spec is_hopeless = any ring in played.puzzle.start.rings { ring > played.puzzle.length }
  claim is_hopeless
    == (fails Unsuitable(why) and why.reason.starts_with("This start has a ring past the edge"))

  if played.puzzle.start.rings.any(ring => ring > played.puzzle.length) {
    fail Unsuitable.starts_past_edge
  }

  chimneys = played.now.landed
  if played.turn() == 0 { fail Unsuitable.too_easy }
  if chimneys.rings.is_empty() { fail Unsuitable.no_rings }
  if chimneys.rings.any(space => not 1 <= space <= played.puzzle.length) {
    fail Unsuitable.out_of_sight
  }

  puzzle = Puzzle { ..played.puzzle, chimneys, last_turn: played.turn() }
  par = best_solution(Game(puzzle))?.size else played.puffs_played()
  if par == 0 { fail Unsuitable.too_easy }
  Level { name, brief, par, puzzle, line: none }
}

// A start that's given up on really can't make a puzzle: whatever is played, every turn has a ring
// past the edge.
pub proof fn no_way_back_into_sight(game: Game, turn: Size) {
  require turn <= game.turn()
  require any ring in game.puzzle.start.rings { ring > game.puzzle.length }
  claim any ring in game.on_turn(turn).landed.rings { ring > game.puzzle.length }
  decreases turn

  if turn > 0 { no_way_back_into_sight(game, turn - 1) }
}
