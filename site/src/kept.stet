// A puzzle's game as the browser keeps it. Only the puffs are written, and they're played again on
// the way back, so no text can bring back a game that couldn't have been played.
import json { Json }
import ./game { Game, Puzzle }
import ./stations { Level }

// The name isn't enough, since friends' puzzles all have the same one.
type Identity = (Text, List<Int>, List<Int>, Int, Int)

fn identity(level: Level) -> Identity {
  puzzle = level.puzzle
  (level.name, puzzle.start.rings, puzzle.chimneys.rings, puzzle.length, puzzle.last_turn)
}

// What a level's game is kept under.
pub fn key(level: Level) -> Text { "game" + json.encode(identity(level)) }

// Play in one puzzle is never written over another's game.
pub proof fn keys_differ(a: Level, b: Level) {
  claim if key(a) == key(b) { a.name == b.name and a.puzzle == b.puzzle }

  prove json.try_decode<Identity>(json.encode(identity(a))) == identity(a)
  prove json.try_decode<Identity>(json.encode(identity(b))) == identity(b)
}

// The puff of each turn so far, with this turn's last.
data Kept { puffs: List<Int?> }
Kept is Json { is_saved = true }

fn puffs_of(game: Game) -> List<Int?> { (game.past + [game.now]).map(turn => turn.puff) }

pub fn to_text(game: Game) -> Text { json.encode(Kept { puffs: puffs_of(game) }) }

// The game to go on with. One that was won, or can't be read, opens afresh.
pub fn resume(puzzle: Puzzle, text: Str) -> Game {
  claim result.puzzle == puzzle and result.outcome() != :arrived

  kept = json.try_decode<Kept>(text) else return Game(puzzle)
  game = played(puzzle, kept.puffs)
  if puffs_of(game) == kept.puffs and game.outcome() != :arrived { game } else { Game(puzzle) }
}

// An unwon game comes back just as it was left, with every turn and puff.
pub proof fn comes_back(left: Game) {
  claim resume(left.puzzle, to_text(left))
    == (if left.outcome() == :arrived { Game(left.puzzle) } else { left })
}

// A puff that's out of reach, or a turn after the end, is passed over.
fn played(puzzle: Puzzle, puffs: [Int?]) -> Game {
  claim result.puzzle == puzzle
  claim every left: Game {
    if left.puzzle == puzzle and puffs_of(left) == puffs { result == left }
  }

  var game = Game(puzzle)
  for turn, puff in puffs {
    invariant if turn == 0 { game == Game(puzzle) }
    invariant every left: Game {
      if turn > 0 and left.puzzle == puzzle and puffs_of(left) == puffs {
        game.past == left.past[..turn - 1] and game.now == left.on_turn(turn - 1)
      }
    }

    if turn > 0 { game = game.hopped() }
    game.set_puff(puff)
  }

  game
}
