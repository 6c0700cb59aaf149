// Reads the canvases back from their pixels, mostly as a line of text for each turn and a character
// for each space. A solid ring is the digit of its color in the key, and a hollow one is a letter,
// with "a" for 1.
import test_tabs { TestColor, css, wait }
import ./board { Board, margin_x }
import ./plain

pub const teal = TestColor { r: 94, g: 226, b: 208, a: 255 }
pub const pink = TestColor { r: 255, g: 138, b: 160, a: 255 }

// The colors of trains of 1, 2 and so on, up to those of 6 or more.
const key_colors: List<TestColor> = [
  TestColor { r: 226, g: 232, b: 250, a: 255 },
  teal,
  pink,
  TestColor { r: 120, g: 178, b: 255, a: 255 },
  TestColor { r: 190, g: 234, b: 110, a: 255 },
  TestColor { r: 208, g: 150, b: 255, a: 255 },
]

pub fn symbol(length: Int, is_solid: Bool) -> Text {
  symbols = if is_solid { ".123456" } else { ".abcdef" }
  "{Char(symbols[min(length, 6)])}"
}

// The pixel that's this far to the right of a space's middle, and this far below it.
fn pixel(board: Board, turn: Int, space: Int, right: F64, down: F64) -> TestColor {
  board.tab.color_at(css("#diagram"), board.x(space) + right, board.y(turn) + down)
}

fn each_line(board: Board, describe: fn(Int, Int) -> Text) -> List<Text> {
  wait(400ms)
  var lines = List<Text>()
  for turn in 0..=board.layout.last_turn {
    var line = ""
    for space in board.spaces() { line += describe(turn, space) }
    lines.push(line)
  }

  lines
}

// The line that these rings should be read as.
pub fn line_of(board: Board, rings: [Int], is_solid: Bool) -> Text {
  var line = ""
  for space in board.spaces() { line += symbol(plain.length_at(rings, space), is_solid) }
  line
}

fn ring(board: Board, turn: Int, space: Int) -> Text {
  rim = pixel(board, turn, space, 8.0, 0.0)
  index = key_colors.find(rim) else return "."
  symbol(index + 1, is_solid: pixel(board, turn, space, 3.5, 3.5) == rim)
}

pub fn rings(board: Board) -> List<Text> {
  each_line(board, (turn, space) => ring(board, turn, space))
}

// One line of `rings`, which is quicker to read.
pub fn rings_on(board: Board, turn: Int) -> Text {
  wait(400ms)
  board.spaces().map(space => ring(board, turn, space)).join("")
}

// One turn's rings, where they're too small for their colors to be exact.
pub fn small_rings(board: Board, turn: Int) -> Text {
  wait(400ms)
  radius = min(board.space_width() * 0.33, board.row_height() * 0.3)
  var line = ""
  for space in board.spaces() {
    rim = light(pixel(board, turn, space, radius * 0.8, 0.0))
    index = key_colors.find_where(color => distance(rim, light(color)) < 80.0) else -1
    is_solid = distance(light(pixel(board, turn, space, 0.0, 0.0)), rim) < 80.0
    line += symbol(index + 1, is_solid)
  }

  line
}

// How many digits the margin has above a space, or beside a turn, going by their width.
pub fn digits_over(board: Board, space: Int) -> Int { digits_at(board, board.x(space), 9.0) }
pub fn digits_beside(board: Board, turn: Int) -> Int { digits_at(board, margin_x, board.y(turn)) }

fn digits_at(board: Board, x: F64, y: F64) -> Int {
  inked = List.filled_by(17, i => i - 8).filter(right => {
    [-3.0, 0.0, 3.0].any(
      down => light(board.tab.color_at(css("#diagram"), x + F64(right), y + down))[1] > 60.0
    )
  })

  [leftmost, ..] = inked else return 0
  if inked[inked.size - 1] - leftmost < 8 { 1 } else { 2 }
}

// An added ring has a dark "+" on it, and a dispersed one leaves a white "-". Any other mark is
// "?".
pub fn marks(board: Board) -> List<Text> {
  (dark, white) =
    (TestColor { r: 20, g: 21, b: 46, a: 255 }, TestColor { r: 255, g: 255, b: 255, a: 255 })
  each_line(board, (turn, space) => {
    across = pixel(board, turn, space, 4.0, 0.0)
    if across != dark and across != white { return "." }
    is_cross = pixel(board, turn, space, 0.0, 4.0) == across
    if across == dark and is_cross { return "+" }
    if across == white and not is_cross { "-" } else { "?" }
  })
}

// Each booking's orange box, as in "4/8+", or "4/8+ idle" if it's faint.
pub fn bookings(board: Board) -> List<Text> {
  wait(400ms)
  var found = List<Text>()
  for turn in 0..=board.layout.last_turn {
    for space in board.spaces() {
      corner = pixel(board, turn, space, -12.0, -12.0)
      if not is_orange(corner) or not is_orange(pixel(board, turn, space, 3.5, 0.0)) { continue }
      sign = if is_orange(pixel(board, turn, space, 0.0, 3.5)) { "+" } else { "-" }
      found.push("{turn}/{space}{sign}" + (if corner.a < 160 { " idle" } else { "" }))
    }
  }

  found
}

// Pink has more blue in it than green, and a gold column is too faint.
fn is_orange(color: TestColor) -> Bool {
  seen = light(color)
  seen[0] - seen[2] > 45.0 and seen[1] > seen[2] and seen[0] - seen[1] > 25.0
}

// The trains that the gold outline of an arrival goes around, on each turn, as in "4-6 9-9".
pub fn arrivals(board: Board) -> List<Text> {
  gold = TestColor { r: 255, g: 200, b: 92, a: 255 }
  outlines(board, (x, y) => board.tab.color_at(css("#diagram"), x, y) == gold)
}

// The same for the tracks, which are thin and dashed, and blend with what's behind them. Gold has
// far more green than blue, which the ribbons of trains up to 4 long don't.
pub fn tracks(board: Board) -> List<Text> {
  outlines(board, (x, y) => [-2.0, -1.0, 0.0, 1.0, 2.0].any(shift => {
    seen = light(board.tab.color_at(css("#diagram"), x + shift, y))
    seen[1] - seen[2] > 28.0
  }))
}

// Follows the top edge of each row, where one outline carries on between a train's rings.
fn outlines(board: Board, is_edge: fn(F64, F64) -> Bool) -> List<Text> {
  wait(400ms)
  var lines = List<Text>()
  for turn in 0..=board.layout.last_turn {
    y = board.y(turn) - 14.5
    var trains = List<(Int, Int)>()
    for space in board.spaces() {
      if not is_edge(board.x(space), y) { continue }
      if is_edge(board.x(space, plus: -0.5), y) {
        trains[trains.size - 1].1 = space
      } else {
        trains.push((space, space))
      }
    }

    lines.push(trains.map(((rear, front)) => "{rear}-{front}").join(" "))
  }

  lines
}

// The columns that are tinted gold, for their chimneys.
pub fn gold_columns(board: Board) -> List<Int> {
  wait(400ms)
  board.spaces().filter(space => {
    tint = board.tab.color_at(css("#diagram"), board.x(space), 19.0)
    tint.r > tint.b + 100
  })
}

// Whether the scene has a ring at rest in this space right now, even in the glow of one in flight.
pub fn has_ring_at(board: Board, space: Int) -> Bool {
  y = board.tab.bounding_box(css("#scene")).height * 0.42
  [-0.33, 0.33].all(side => {
    seen = light(board.tab.color_at(css("#scene"), board.x(space, plus: side), y))
    key_colors.any(color => distance(seen, light(color)) < 80.0)
  })
}

// The rings in the scene, written as a solid row of the diagram is. Each is read at its left side.
pub fn sky(board: Board) -> Text {
  wait(400ms)
  y = board.tab.bounding_box(css("#scene")).height * 0.42
  var line = ""
  for space in board.spaces() {
    index = key_colors.find(board.tab.color_at(css("#scene"), board.x(space, plus: -0.33), y))
    line += symbol((index else -1) + 1, is_solid: true)
  }

  line
}

// The ribbons that cross a level between two rows, with a character for each third of a space. A
// past hop's is a digit, and the forecast's fainter one is a letter.
pub fn ribbons_at(board: Board, level: F64) -> Text {
  var line = ""
  for third in 3 * board.layout.first..=3 * board.layout.last {
    x = board.x(0, plus: F64(third) / 3.0)
    seen = light(board.tab.color_at(css("#diagram"), x, board.y(0, plus: level)))

    // The columns' tints go up into the margin, where no ribbon does.
    backdrop = light(board.tab.color_at(css("#diagram"), x, 19.0))
    var guesses: List<(Text, F64)> = [(".", distance(seen, backdrop))]
    for index, color in key_colors {
      for (is_solid, opacity) in [(true, 0.3), (false, 0.11)] {
        blend = List.filled_by(4, i => light(color)[i] * opacity + backdrop[i] * (1.0 - opacity))
        guesses.push((symbol(index + 1, is_solid), distance(seen, blend)))
      }
    }

    line += guesses.min_by(guess => guess.1)?.0 else "?"
  }

  line
}

// What a pixel adds to the picture behind it, and its opacity.
fn light(color: TestColor) -> List<F64> {
  [color.r, color.g, color.b, 255].map(channel => F64(channel * color.a) / 255.0)
}

fn distance(a: [F64], b: [F64]) -> F64 { List.filled_by(4, i => (a[i] - b[i]).abs()).sum() }
