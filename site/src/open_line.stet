// The open line has no chimneys. It's for making patterns, and puzzles to send to a friend.
import ./game { Game, Move, Puzzle }
import ./row { Row }
import ./stations { Level }

const deepest_space = -6
pub const length = 52
const last_turn = 14

// Starting from a later turn can leave the start's rings ever further past the edge. No play gets
// as far as this, and no game that starts here overflows.
const farthest_space = 1 << 62

pub table Pattern | title: Str | rings: List<Int> {
  sorting         | "Sorting"  | [-6, -5, -4, -3, 1, 2, 3, 8, 9, 14]
  express         | "Express"  | [-6, -5, -4, 4, 8, 12, 16, 20, 24, 28]
  plaid           | "Plaid"    | [-6, -5, 0, 1, 6, 7, 12, 13, 17, 21, 25, 29]
  empty           | "Empty"    | []
}

pub fn free_play(start: Row) -> Level {
  Level {
    name: "The open line",
    brief: "Puff as you please. When you like where the rings have landed, make it a puzzle for a friend.",
    par: 0,
    puzzle: Puzzle { start, chimneys: Row([]), length, last_turn },
    line: :open_line,
  }
}

// What it takes to play a game on the open line again. A link and the kept game are both written as
// one, each with its own choice of puffs.
pub data Transcript { start: List<Int>, puffs: List<Move>, turn: Int }

// "-1.0_2.7_5" starts with rings at -1 and 0, puffs on turn 2 at 7, and has got to turn 5.
pub fn Transcript.to_text(self) -> Text {
  rings = @start.map(ring => "{ring}").join(".")
  moves = @puffs.map(move => "{move.turn}.{move.space}").join(".")
  "{rings}_{moves}_{@turn}"
}

pub fn Transcript.from_text(text: Str) -> Transcript? {
  [some(start), some(pairs), some([turn])] = text.split('_').list().map(numbers) else return none
  if start.any(ring => not deepest_space <= ring <= farthest_space) { return none }
  if pairs.size % 2 != 0 or not 0 <= turn <= last_turn { return none }

  puffs = List.filled_by(pairs.size / 2, i => Move { turn: pairs[2 * i], space: pairs[2 * i + 1] })
  Transcript { start, puffs, turn }
}

// Of two puffs for one turn the first is made, and one that's out of reach is passed over.
pub fn Transcript.played(self) -> Game {
  plan = List.filled_by(last_turn, turn => @puffs.first_where(move => move.turn == turn)?.space)
  Game(free_play(Row(@start)).puzzle, plan).at(@turn)
}

fn numbers(text: Str) -> List<Int>? {
  var found = List<Int>()
  if text.is_empty() { return found }
  for part in text.split('.') { found.push(try part.to_int()) }
  found
}
