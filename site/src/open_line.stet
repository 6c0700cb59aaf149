// The open line has no chimneys. It's for making patterns, and puzzles to send to a friend.
import ./game { Game, Move, Puzzle, puffs_in }
import ./row { Row }
import ./setter { set_level }
import ./stations { Level }

const deepest_space = -6
const length = 52
const last_turn = 14

// Starting from a later turn can leave the start's rings ever further past the edge. No play gets
// as far as this, and no game that starts here overflows.
const farthest_space = 1 << 62

pub table Pattern | title: Str | rings: List<Int> {
  sorting         | "Sorting"  | [-6, -5, -4, -3, 1, 2, 3, 8, 9, 14]
  express         | "Express"  | [-6, -5, -4, 4, 8, 12, 16, 20, 24, 28]
  plaid           | "Plaid"    | [-6, -5, 0, 1, 6, 7, 12, 13, 17, 21, 25, 29]
  empty           | "Empty"    | []
}

pub fn free_play(start: Row) -> Level {
  Level {
    name: "The open line",
    brief: "Puff as you please. When you like where the rings have landed, make it a puzzle for a friend.",
    par: 0,
    puzzle: Puzzle { start, chimneys: Row([]), length, last_turn },
    line: :open_line,
  }
}

// "-1.0_2.7_5" starts with rings at -1 and 0, puffs on turn 2 at 7, and has got to turn 5.
fn code_of(start: Row, puffs: [Move], turn: Int) -> Text {
  rings = start.rings.map(ring => "{ring}").join(".")
  moves = puffs.map(move => "{move.turn}.{move.space}").join(".")
  "{rings}_{moves}_{turn}"
}

// The whole game, as the browser keeps it.
pub fn to_code(game: Game) -> Text {
  code_of(game.puzzle.start, game.moves() + game.bookings(), game.turn())
}

// A link holds the turns that set a puzzle, and not its chimneys, so it can't describe one that
// has no answer.
pub fn link_code(game: Game) -> Text {
  code_of(game.puzzle.start, puffs_in(game.past), game.turn())
}

// Games that have played the same turns have the same link, so it says nothing of what's planned.
pub proof fn link_hides_the_plan(a: Game, b: Game) {
  require a.puzzle == b.puzzle, a.past == b.past
  claim link_code(a) == link_code(b)
}

pub fn challenge(game: Game) -> Level {
  set_level(
    game,
    "A private charter",
    "Someone set this one by hand. Can you land the rings where they did?",
  )
}

// A ring that starts past the edge can never be over a chimney, so no link has one.
pub fn from_code(code: Str) -> Level? {
  challenge(try replay(code, farthest: length)) catch _ { return none }
}

// The game on the open line that has this code.
pub fn replay(code: Str, farthest: Int = farthest_space) -> Game? {
  [some(rings), some(puffs), some([turns])] = code.split('_').list().map(numbers) else return none
  if rings.any(ring => not deepest_space <= ring <= farthest) { return none }
  if puffs.size % 2 != 0 or not 0 <= turns <= last_turn { return none }

  moves = List.filled_by(puffs.size / 2, i => Move { turn: puffs[2 * i], space: puffs[2 * i + 1] })
  plan = List.filled_by(last_turn, turn => moves.first_where(move => move.turn == turn)?.space)
  Game(free_play(Row(rings)).puzzle, plan).at(turns)
}

fn numbers(text: Str) -> List<Int>? {
  var found = List<Int>()
  if text.is_empty() { return found }
  for part in text.split('.') { found.push(try part.to_int()) }
  found
}
