// Turns a game on the open line into a puzzle for a friend, and into the code that its link holds.
import ./game { Game, puffs_in }
import ./open_line { Transcript }
import ./setter { set_level }
import ./stations { Level }

pub fn challenge(game: Game) -> Level {
  set_level(
    game,
    "A private charter",
    "Someone set this one by hand. Can you land the rings where they did?",
  )
}

// A link holds the turns that set a puzzle, and not its chimneys, so it can't describe one that
// has no answer.
pub fn to_code(game: Game) -> Text {
  start = game.puzzle.start.rings
  Transcript { start, puffs: puffs_in(game.past), turn: game.turn() }.to_text()
}

pub fn from_code(code: Str) -> Level? {
  transcript = try Transcript.from_text(code)

  // A ring that starts past the edge can never be over a chimney, so such a link isn't played.
  if transcript.start.any(ring => ring > open_line.length) { return none }
  challenge(transcript.played()) catch _ { return none }
}

// Games that have played the same turns have the same link, so it says nothing of what's planned.
pub proof fn link_hides_the_plan(a: Game, b: Game) {
  require a.puzzle == b.puzzle, a.past == b.past
  claim to_code(a) == to_code(b)
}
