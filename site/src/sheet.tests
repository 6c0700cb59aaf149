import test_tabs { wait }
import ./plain
import ./reader { Board, open_board, symbol }

with test_tabs

// Three hops into Muddle Junction, whose trains of 3, 2 and 1 start with the longest in the tunnel.
// A ring was added at 23 on turn 0, and the one at 6 was dispersed on turn 1.
fn muddle() -> Board {
  board = open_board("Muddle Junction", first: -2, last: 28, last_turn: 7)
  board.puff(23)
  board.tab.click("Hop")
  board.puff(6)
  board.tab.click("Hop")
  board.tab.click("Hop")
  board
}

test "every ring of a collision is drawn, from the tunnel to the last space" {
  board = muddle()
  expect board.rings() == [
    "333...22.....1...........1.....",
    "...333...1....1...........1....",
    "......333.1....1...........1...",
    ".........1.333..1...........1..",
    "..........a...bb.bb..........a.",
    "...........a....a..ccc........a",
    "............a....a....ccc......",
    ".............a....a......ccc...",
  ]
}

test "a train that's partly out of sight keeps its color, and the longest trains share one" {
  board = open_board("Picket Fence", first: -3, last: 26, last_turn: 8)
  board.puff(2)
  expect board.rings()[..5] == [
    "666666..22....................",
    "......bb..ffffff..............",
    "........bb......ffffff........",
    "..........bb..........ffffff..",
    "............bb..............ff",
  ]
}

test "each puff is marked on its own turn, as added or as dispersed" {
  board = muddle()
  board.puff(11)
  expect board.marks() == [
    ".........................+.....",
    "........-......................",
    "...............................",
    ".............-.................",
    "...............................",
    "...............................",
    "...............................",
    "...............................",
  ]
}

// What `Board.ribbons_at` should see, when a row's rings are this many thirds through their hop. A
// ribbon is a little narrower than a space, so it covers three characters.
fn ribbons_of(board: Board, rings: [Int], thirds: Int, is_past: Bool) -> Text {
  landings = plain.hop(rings)
  var line = ""
  for third in 3 * board.first..=3 * board.last {
    var length = 0
    for index, ring in rings {
      middle = 3 * ring + thirds * (landings[index] - ring)
      if (third - middle).abs() <= 1 { length = plain.length_at(rings, ring) }
    }

    line += symbol(length, is_solid: is_past)
  }

  line
}

test "each ribbon leads from a ring to its own landing, in its train's color" {
  board = muddle()
  wait(400ms)
  rows: List<List<Int>> = [
    [-2, -1, 0, 4, 5, 11, 23],
    [1, 2, 3, 7, 12, 24],
    [4, 5, 6, 8, 13, 25],
    [7, 9, 10, 11, 14, 26],
    [8, 12, 13, 15, 16, 27],
    [9, 14, 17, 18, 19, 28],
    [10, 15, 20, 21, 22, 29],
  ]

  for turn, rings in rows {
    // The present turn's row is tinted, so its ribbons are read further down.
    thirds = if turn == 3 { 2 } else { 1 }
    expect board.ribbons_at(F64(turn) + F64(thirds) / 3.0)
      == ribbons_of(board, rings, thirds, is_past: turn < 3)
  }
}
