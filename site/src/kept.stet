// A game as the browser keeps it. Its puffs are written and not its rows, and they're played again
// on the way back, so no text can bring back a game that couldn't have been played.
import json { Json }
import ./game { Game, Puzzle, same_plan_same_game, same_puffs_same_rings }
import ./open_line { Transcript }
import ./stations { Level }

// The name isn't enough, since friends' puzzles all have the same one.
type Identity = (Text, List<Int>, List<Int>, Int, Int)

fn identity(level: Level) -> Identity {
  puzzle = level.puzzle
  (level.name, puzzle.start.rings, puzzle.chimneys.rings, puzzle.length, puzzle.last_turn)
}

// What a level's game is kept under.
pub fn key(level: Level) -> Text { "game" + json.encode(identity(level)) }

// Play in one puzzle is never written over another's game.
pub proof fn keys_differ(a: Level, b: Level) {
  claim if key(a) == key(b) { a.name == b.name and a.puzzle == b.puzzle }

  prove json.try_decode<Identity>(json.encode(identity(a))) == identity(a)
  prove json.try_decode<Identity>(json.encode(identity(b))) == identity(b)
}

// The puff of each turn so far, with this turn's last, and then the booking of each later turn. A
// game that was kept before puffs could be booked has no list of those.
data Kept { puffs: List<Int?>, bookings: List<Int?> = [] }
Kept is Json { is_saved = true }

fn puffs_of(game: Game) -> List<Int?> { (game.past + [game.now]).map(turn => turn.puff) }

fn bookings_of(game: Game) -> [Int?] { game.plan[min(game.turn() + 1, game.plan.size)..] }

pub fn to_text(game: Game) -> Text {
  json.encode(Kept { puffs: puffs_of(game), bookings: bookings_of(game) })
}

// The game to go on with. One that was won, or can't be read, opens afresh.
pub fn resume(puzzle: Puzzle, text: Str) -> Game {
  claim result.puzzle == puzzle and result.outcome() != :arrived

  kept = json.try_decode<Kept>(text) else return Game(puzzle)
  game = Game(puzzle, plan: kept.puffs + kept.bookings).at(kept.puffs.size - 1)
  is_whole = puffs_of(game) == kept.puffs
    and (kept.bookings.is_empty() or bookings_of(game) == kept.bookings)
  if is_whole and game.outcome() != :arrived { game } else { Game(puzzle) }
}

// An unwon game comes back just as it was left, with every turn, puff and booking.
pub proof fn comes_back(left: Game) {
  claim resume(left.puzzle, to_text(left))
    == (if left.outcome() == :arrived { Game(left.puzzle) } else { left })

  kept = Kept { puffs: puffs_of(left), bookings: bookings_of(left) }
  fresh = Game(left.puzzle, plan: kept.puffs + kept.bookings)
  prove json.try_decode<Kept>(to_text(left)) == kept
  again = fresh.at(left.turn())

  // A won game's text leaves out an idle booking on its final turn.
  if left.outcome() == :arrived {
    same_puffs_same_rings(again, left, again.turn())
  } else {
    prove fresh.plan == left.plan
    same_plan_same_game(again, left)
  }
}

// The player chooses the open line's start, so its text has to hold that as well as the puffs.
pub fn open_line_to_text(game: Game) -> Text {
  start = game.puzzle.start.rings
  Transcript { start, puffs: game.moves() + game.bookings(), turn: game.turn() }.to_text()
}

pub fn open_line_from_text(text: Str) -> Game? { (try Transcript.from_text(text)).played() }
