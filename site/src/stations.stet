// The puzzles of the main line, in the order that they teach the game.
import ./game { Puzzle }
import ./row { Row }

pub table Line | title: Str {
  main_line    | "Main line"
  specials     | "Specials"
  open_line    | "Open line"
}

// `par` is the number of puffs that earns three stars. A friend's puzzle is on no line.
pub data Level { name: Text, brief: Text, par: Int, puzzle: Puzzle, line: Line? = :main_line }

// A wasted puff takes another to mend, so the nearest miss is two over par.
pub fn Level.stars(self, puffs: Int) -> Int {
  if puffs <= @par { 3 } else if puffs <= @par + 2 { 2 } else { 1 }
}

fn puzzle(start: [Int], chimneys: [Int], length: Int, last_turn: Size) -> Puzzle {
  Puzzle { start: Row(start), chimneys: Row(chimneys), length, last_turn }
}

pub const stations: List<Level> = [
  Level {
    name: "Coupling Halt",
    brief: "Land a ring over every chimney at once. Click a dot in the sky to add one, and watch the forecast below.",
    par: 1,
    puzzle: puzzle([2, 3], [16, 17, 18], length: 22, last_turn: 5),
  },
  Level {
    name: "Little Uncoupling",
    brief: "Click a ring to disperse it. A shorter train is slower, so it may pay to hop a few times first.",
    par: 1,
    puzzle: puzzle([-1, 0, 1, 2], [17, 18, 19], length: 22, last_turn: 5),
  },
  Level {
    name: "Overtaking Cross",
    brief: "A long train passes right through a short one. It's thrown forward, and the short one is held back.",
    par: 1,
    puzzle: puzzle([-2, -1, 0], [14, 21, 22, 23], length: 24, last_turn: 7),
  },
  Level {
    name: "Parting Ways",
    brief: "Take a ring from inside a train, and two trains leave.",
    par: 1,
    puzzle: puzzle([-3, -2, -1, 0, 1], [12, 21, 22, 23], length: 24, last_turn: 6),
  },
  Level {
    name: "Muddle Junction",
    brief: "Turn on Tracks to see where the rings should be on each turn. Look for a turn when you're one ring off.",
    par: 1,
    puzzle: puzzle([-2, -1, 0, 4, 5, 11], [14, 15, 18, 19, 25, 26, 27], length: 28, last_turn: 7),
  },
  Level {
    name: "Twopenny Bridge",
    brief: "You get one puff a turn, and this takes two. Settle the faster train first.",
    par: 2,
    puzzle: puzzle([-1, 0, 5], [13, 14, 22, 23, 24], length: 26, last_turn: 7),
  },
  Level {
    name: "Shunter's End",
    brief: "These are the right trains, in the wrong places. Change a speed for a while, and then change it back.",
    par: 2,
    puzzle: puzzle([-2, -1, 0, 6, 7], [14, 15, 23, 24, 25], length: 28, last_turn: 7),
  },
  Level {
    name: "Hot Pursuit",
    brief: "The long train has to arrive just behind the short one, with no time left to pass it.",
    par: 2,
    puzzle: puzzle([-3, -2, -1, 0, 9], [23, 24, 25, 27, 28], length: 30, last_turn: 6),
  },
  Level {
    name: "Sorting Yard",
    brief: "Left alone, trains sort themselves by length. These three need a nudge to stop at their own platforms.",
    par: 2,
    puzzle: puzzle(
      [-4, -3, -2, -1, 4, 5, 9],
      [14, 16, 17, 30, 31, 32, 33],
      length: 34,
      last_turn: 7,
    ),
  },
  Level {
    name: "Three Sisters",
    brief: "Trains of the same length never meet. Make three pairs, evenly spaced.",
    par: 2,
    puzzle: puzzle([-4, -3, -2, -1, 4, 5], [16, 17, 20, 21, 24, 25], length: 28, last_turn: 8),
  },
  Level {
    name: "Picket Fence",
    brief: "Break an express and a local into four dawdlers.",
    par: 3,
    puzzle: puzzle([-3, -2, -1, 0, 1, 5, 6], [12, 17, 19, 21], length: 26, last_turn: 8),
  },
  Level {
    name: "The Night Mail",
    brief: "Every train gains a ring, and every collision moves the others. Bring in the mail.",
    par: 3,
    puzzle: puzzle(
      [-4, -3, -2, 2, 3, 8],
      [13, 14, 19, 20, 21, 27, 28, 29, 30],
      length: 32,
      last_turn: 7,
    ),
  },
]
