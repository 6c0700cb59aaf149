import test_tabs { css, wait }
import ./board { Board, open_sorting, open_station }
import ./plain
import ./player { forecast, open_game, report }
import ./reader { symbol }

with test_tabs

test "each hollow row of the forecast is where the rings then land, and it fills in" {
  set_time_limit(120s)
  board = Board(open_game(), :coupling_halt)
  board.puff(4)
  for turn in 1..=5 {
    expected = [2 + 3 * turn, 3 + 3 * turn, 4 + 3 * turn]
    expect reader.rings_on(board, turn) == reader.line_of(board, expected, is_solid: false)
    board.tab.click("Hop")
    expect reader.rings_on(board, turn) == reader.line_of(board, expected, is_solid: true)
    expect player.rings(board.tab) == "{expected[0]} to {expected[2]}"
  }
}

test "a puff changes the forecast and not the past, and pointing changes neither" {
  board = Board(open_game(), :coupling_halt)
  board.tab.click("Hop")
  board.point_at_sky(6)
  expect reader.rings_on(board, 2) == "........bb..............."
  board.puff(8)
  expect reader.rings_on(board, 0) == "....22..................."
  expect reader.rings_on(board, 5) == "............a...bb......."
  expect forecast(board.tab)
    == "Diagram of every turn. Turn 2: 6 to 7, 9. Turn 3: 8, 10 to 11. Turn 4: 9, 12 to 13. Turn 5: 10, 14 to 15."
}

test "a winning puff shows in its own row, and the row where the trains arrive is outlined" {
  board = Board(open_game(), :coupling_halt)
  board.tab.click("Hop")
  board.puff(6)
  expect reader.rings_on(board, 1) == "......333................"
  expect reader.arrivals(board) == ["", "", "", "", "", "16-18"]
}

// Three hops into Muddle Junction, whose trains of 3, 2 and 1 start with the longest in the tunnel.
// A ring was added at 23 on turn 0, and the one at 6 was dispersed on turn 1.
fn muddle() -> Board {
  board = open_station(:muddle_junction)
  board.puff(23)
  board.tab.click("Hop")
  board.puff(6)
  board.tab.click("Hop")
  board.tab.click("Hop")
  board
}

test "every ring of a collision is drawn, from the tunnel to the last space" {
  set_time_limit(120s)
  board = muddle()
  expect reader.rings(board) == [
    "333...22.....1...........1.....",
    "...333...1....1...........1....",
    "......333.1....1...........1...",
    ".........1.333..1...........1..",
    "..........a...bb.bb..........a.",
    "...........a....a..ccc........a",
    "............a....a....ccc......",
    ".............a....a......ccc...",
  ]
}

test "a train that's partly out of sight keeps its color, and the longest trains share one" {
  set_time_limit(120s)
  board = open_station(:picket_fence)
  board.puff(2)
  expect reader.rings(board)[..5] == [
    "666666..22....................",
    "......bb..ffffff..............",
    "........bb......ffffff........",
    "..........bb..........ffffff..",
    "............bb..............ff",
  ]
}

test "each puff is marked on its own turn, as added or as dispersed" {
  set_time_limit(120s)
  board = muddle()
  board.puff(11)
  expect reader.marks(board) == [
    ".........................+.....",
    "........-......................",
    "...............................",
    ".............-.................",
    "...............................",
    "...............................",
    "...............................",
    "...............................",
  ]
}

// What `reader.ribbons_at` should see, when a row's rings are this many thirds through their hop. A
// ribbon is a little narrower than a space, so it covers three characters.
fn ribbons_of(board: Board, rings: [Int], thirds: Int, is_past: Bool) -> Text {
  landings = plain.hop(rings)
  var line = ""
  for third in 3 * board.layout.first..=3 * board.layout.last {
    var length = 0
    for index, ring in rings {
      middle = 3 * ring + thirds * (landings[index] - ring)
      if (third - middle).abs() <= 1 { length = plain.length_at(rings, ring) }
    }

    line += symbol(length, is_solid: is_past)
  }

  line
}

test "each ribbon leads from a ring to its own landing, in its train's color" {
  set_time_limit(120s)
  board = muddle()
  wait(400ms)
  rows: List<List<Int>> = [
    [-2, -1, 0, 4, 5, 11, 23],
    [1, 2, 3, 7, 12, 24],
    [4, 5, 6, 8, 13, 25],
    [7, 9, 10, 11, 14, 26],
    [8, 12, 13, 15, 16, 27],
    [9, 14, 17, 18, 19, 28],
    [10, 15, 20, 21, 22, 29],
  ]

  for turn, rings in rows {
    // The present turn's row is tinted, so its ribbons are read further down.
    thirds = if turn == 3 { 2 } else { 1 }
    expect reader.ribbons_at(board, F64(turn) + F64(thirds) / 3.0)
      == ribbons_of(board, rings, thirds, is_past: turn < 3)
  }
}

test "the tracks lead back through a collision and into the tunnel, whatever has been played" {
  set_time_limit(120s)
  board = muddle()
  expect reader.tracks(board) == List.filled(8, "")
  board.tab.click("Tracks")

  // On turn 0, two rings of the longest train would be deeper in the tunnel than is drawn.
  expect reader.tracks(board) == [
    "-2--2 4-5 8-9",
    "-1-1 6-7 10-11",
    "2-4 8-9 12-13",
    "5-7 10-11 14-15",
    "8-9 12-13 16-18",
    "10-11 14-15 19-21",
    "12-13 16-17 22-24",
    "14-15 18-19 25-27",
  ]
}

test "an early arrival is announced and outlined on its own turn, and then happens on it" {
  set_time_limit(120s)
  board = open_station(:shunters_end)
  board.puff(1)
  board.tab.click("Hop")
  board.tab.click("Hop")
  expect reader.arrivals(board) == List.filled(8, "") and board.tab.count(css(".report.good")) == 0

  board.puff(10)
  expect reader.rings(board)[2..] == [
    "........22...333...............",
    "..........bb....ccc............",
    "............bb.....ccc.........",
    "..............bb......ccc......",
    "................bb.......ccc...",
    "...............................",
  ]

  for _ in 2..6 {
    expect report(board.tab)[0] == "On course! The trains arrive on turn 6."
    expect board.tab.count(css(".report.good")) == 1
    expect reader.arrivals(board) == ["", "", "", "", "", "", "14-15 23-25", ""]
    board.tab.click("Hop")
  }

  expect report(board.tab) == ["All trains arrived together!"] and board.tab.is_disabled("Hop")
}

test "the scene shows each row of a collision as the forecast drew it" {
  set_time_limit(120s)
  board = open_station(:muddle_junction)
  board.puff(21)
  drawn = reader.rings(board)
  var rings: List<Int> = [-2, -1, 0, 4, 5, 11, 21]
  for turn in 0..=7 {
    expect drawn[turn] == reader.line_of(board, rings, is_solid: turn == 0)
    expect reader.sky(board) == reader.line_of(board, rings, is_solid: true)
    board.tab.press("h")
    rings = plain.hop(rings)
  }
}

test "the chimneys' columns are gold" {
  set_time_limit(120s)
  expect reader.gold_columns(muddle()) == [14, 15, 18, 19, 25, 26, 27]
}

test "in a collision, the rings are seen to land one at a time, from the rear" {
  set_time_limit(120s)
  board = muddle()
  board.tab.set_reduced_motion(false)
  board.tab.set_frame_rate(30)
  board.tab.click("Hop")

  // They leave 7, 9, 10, 11, 14 and 26.
  var landed = List<Int>()
  for _ in 0..30 {
    wait(33ms)
    fresh = [8, 12, 13, 15, 16, 27].filter(
      space => not landed.has(space) and reader.has_ring_at(board, space)
    )
    expect fresh.size <= 1
    landed += fresh
  }

  expect landed == [8, 12, 13, 15, 16, 27]
}

test "the open line is drawn to its last turn, on a desktop and on a phone" {
  set_time_limit(120s)
  board = open_sorting(width: each(1280, 360))
  for _ in 0..2 { board.tab.click("Hop") }
  var rings: List<Int> = [-6, -5, -4, -3, 1, 2, 3, 8, 9, 14]
  for turn in 0..=14 {
    expect reader.small_rings(board, turn) == reader.line_of(board, rings, is_solid: turn <= 2)
    rings = plain.hop(rings)
  }
}

test "the margins' numbers gain their second digit at space 10 and at turn 10" {
  set_time_limit(120s)
  wide = open_station(:coupling_halt)
  wait(400ms)
  expect [0, 1, 9, 10, 22].map(space => reader.digits_over(wide, space)) == [0, 1, 1, 2, 2]
  wide.tab.close()

  // Where the spaces are narrow, every fifth has a number.
  narrow = open_sorting()
  wait(400ms)
  expect [4, 5, 9, 10, 11, 50].map(space => reader.digits_over(narrow, space)) == [0, 1, 0, 2, 0, 2]
  expect [0, 9, 10, 14].map(turn => reader.digits_beside(narrow, turn)) == [1, 1, 2, 2]
}
