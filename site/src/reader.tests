// Reads a station's whole diagram back from its pixels, as a line of text for each turn and a
// character for each space. A solid ring is the digit of its color in the key, and a hollow one is
// a letter, with "a" for 1.
import test_tabs { BrowserTab, TestColor, css, wait }
import ./plain
import ./player { open_game, pink, teal }

// The colors of trains of 1, 2 and so on, up to those of 6 or more.
const key_colors: List<TestColor> = [
  TestColor { r: 226, g: 232, b: 250, a: 255 },
  teal,
  pink,
  TestColor { r: 120, g: 178, b: 255, a: 255 },
  TestColor { r: 190, g: 234, b: 110, a: 255 },
  TestColor { r: 208, g: 150, b: 255, a: 255 },
]

pub fn symbol(length: Int, is_solid: Bool) -> Text {
  symbols = if is_solid { ".123456" } else { ".abcdef" }
  "{Char(symbols[min(length, 6)])}"
}

// `first` and `last` are the spaces that show.
pub data Board { tab: BrowserTab, first: Int, last: Int, last_turn: Int, width: F64, height: F64 }

// The window is large enough for each ring of the diagram to have its full radius of 10 pixels.
pub fn open_board(station: Str, first: Int, last: Int, last_turn: Int) -> Board {
  tab = open_game()
  tab.resize(1280, 1100)
  tab.set_reduced_motion(true)
  tab.click("{station}, 0 stars")
  box = tab.bounding_box(css("#diagram"))
  Board { tab, first, last, last_turn, width: box.width, height: box.height }
}

// The open line in a window of this width. The screen is dense, so a phone's thin rings can be
// read.
pub fn open_line_board(pattern: Str, width: Int) -> Board {
  tab = open_game()
  tab.resize(width, 1100, pixel_ratio: if width < 500 { 4.0 } else { 1.0 })
  tab.set_reduced_motion(true)
  for button in ["Open line", pattern] { tab.click(button) }
  box = tab.bounding_box(css("#diagram"))
  Board { tab, first: -6, last: 52, last_turn: 14, width: box.width, height: box.height }
}

fn Board.x(self, space: F64) -> F64 {
  26.0 + (@width - 32.0) * (space - F64(@first) + 0.5) / F64(@last - @first + 1)
}

fn Board.y(self, turn: F64) -> F64 { 20.0 + (@height - 20.0) * (turn + 0.5) / F64(@last_turn + 1) }

pub fn Board.puff(self, space: Int) { player.puff(@tab, space, @first, @last) }

// Presses on the path's first space, and lets go on its last. The hand wavers at each of them.
pub fn Board.slide(self, path: [Int]) {
  for index, space in path {
    @tab.point_at(css("#scene"), @x(F64(space)), 80.0)
    if index == 0 { @tab.pointer_down() }
    @tab.point_at(css("#scene"), @x(F64(space) + 0.1), 82.0)
  }

  @tab.pointer_up()
}

pub fn Board.click_diagram(self, turn: Int, space: Int) {
  @tab.point_at(css("#diagram"), @x(F64(space)), @y(F64(turn)))
  @tab.pointer_down()
  @tab.pointer_up()
}

// Presses on the first of these turns and spaces, and lets go on the last.
pub fn Board.slide_on_diagram(self, path: [(Int, Int)]) {
  for index, (turn, space) in path {
    @tab.point_at(css("#diagram"), @x(F64(space)), @y(F64(turn)))
    if index == 0 { @tab.pointer_down() }
    @tab.point_at(css("#diagram"), @x(F64(space) + 0.1), @y(F64(turn) + 0.1))
  }

  @tab.pointer_up()
}

pub fn Board.finger_down(self, turn: Int, space: Int, finger: Int = 1) {
  @tab.finger_down(css("#diagram"), @x(F64(space)), @y(F64(turn)), finger: finger)
}

pub fn Board.finger_move(self, turn: Int, space: Int, finger: Int = 1) {
  @tab.finger_move(css("#diagram"), @x(F64(space)), @y(F64(turn)), finger: finger)
}

pub fn Board.click_number(self, turn: Int) {
  @tab.point_at(css("#diagram"), 13.0, @y(F64(turn)))
  @tab.pointer_down()
  @tab.pointer_up()
}

// The pixel that's this far to the right of a space's middle, and this far below it.
fn Board.pixel(self, turn: Int, space: Int, right: F64, down: F64) -> TestColor {
  @tab.color_at(css("#diagram"), @x(F64(space)) + right, @y(F64(turn)) + down)
}

fn Board.lines(self, describe: fn(Int, Int) -> Text) -> List<Text> {
  wait(400ms)
  var lines = List<Text>()
  for turn in 0..=@last_turn {
    var line = ""
    for space in @first..=@last { line += describe(turn, space) }
    lines.push(line)
  }

  lines
}

// The line that these rings should be read as.
pub fn Board.line_of(self, rings: [Int], is_solid: Bool) -> Text {
  var line = ""
  for space in @first..=@last { line += symbol(plain.length_at(rings, space), is_solid) }
  line
}

pub fn Board.rings(self) -> List<Text> {
  @lines((turn, space) => {
    rim = @pixel(turn, space, 8.0, 0.0)
    index = key_colors.find(rim) else return "."
    symbol(index + 1, is_solid: @pixel(turn, space, 3.5, 3.5) == rim)
  })
}

// One turn's rings, where they're too small for their colors to be exact.
pub fn Board.small_rings(self, turn: Int) -> Text {
  wait(400ms)
  radius = min((@x(1.0) - @x(0.0)) * 0.33, (@y(1.0) - @y(0.0)) * 0.3)
  var line = ""
  for space in @first..=@last {
    rim = light(@pixel(turn, space, radius * 0.8, 0.0))
    index = key_colors.find_where(color => distance(rim, light(color)) < 80.0) else -1
    is_solid = distance(light(@pixel(turn, space, 0.0, 0.0)), rim) < 80.0
    line += symbol(index + 1, is_solid)
  }

  line
}

// How many digits the margin has above a space, or beside a turn, going by their width.
pub fn Board.digits_over(self, space: Int) -> Int { @digits_at(@x(F64(space)), 9.0) }
pub fn Board.digits_beside(self, turn: Int) -> Int { @digits_at(13.0, @y(F64(turn))) }

fn Board.digits_at(self, x: F64, y: F64) -> Int {
  inked = List.filled_by(17, i => i - 8).filter(right => {
    [-3.0, 0.0, 3.0].any(
      down => light(@tab.color_at(css("#diagram"), x + F64(right), y + down))[1] > 60.0
    )
  })

  [leftmost, ..] = inked else return 0
  if inked[inked.size - 1] - leftmost < 8 { 1 } else { 2 }
}

// An added ring has a dark "+" on it, and a dispersed one leaves a white "-". Any other mark is
// "?".
pub fn Board.marks(self) -> List<Text> {
  (dark, white) =
    (TestColor { r: 20, g: 21, b: 46, a: 255 }, TestColor { r: 255, g: 255, b: 255, a: 255 })
  @lines((turn, space) => {
    across = @pixel(turn, space, 4.0, 0.0)
    if across != dark and across != white { return "." }
    is_cross = @pixel(turn, space, 0.0, 4.0) == across
    if across == dark and is_cross { return "+" }
    if across == white and not is_cross { "-" } else { "?" }
  })
}

// Each booking's orange box, as in "4/8+", or "4/8+ idle" if it's faint.
pub fn Board.bookings(self) -> List<Text> {
  wait(400ms)
  var found = List<Text>()
  for turn in 0..=@last_turn {
    for space in @first..=@last {
      corner = @pixel(turn, space, -12.0, -12.0)
      if not is_orange(corner) or not is_orange(@pixel(turn, space, 3.5, 0.0)) { continue }
      sign = if is_orange(@pixel(turn, space, 0.0, 3.5)) { "+" } else { "-" }
      found.push("{turn}/{space}{sign}" + (if corner.a < 160 { " idle" } else { "" }))
    }
  }

  found
}

// Pink has more blue in it than green, and a gold column is too faint.
fn is_orange(color: TestColor) -> Bool {
  seen = light(color)
  seen[0] - seen[2] > 45.0 and seen[1] > seen[2] and seen[0] - seen[1] > 25.0
}

// The trains that the gold outline of an arrival goes around, on each turn, as in "4-6 9-9".
pub fn Board.arrivals(self) -> List<Text> {
  @outlines(
    (x, y) => @tab.color_at(css("#diagram"), x, y) == TestColor { r: 255, g: 200, b: 92, a: 255 }
  )
}

// The same for the tracks, which are thin and dashed, and blend with what's behind them. Gold has
// far more green than blue, which the ribbons of trains up to 4 long don't.
pub fn Board.tracks(self) -> List<Text> {
  @outlines((x, y) => [-2.0, -1.0, 0.0, 1.0, 2.0].any(shift => {
    seen = light(@tab.color_at(css("#diagram"), x + shift, y))
    seen[1] - seen[2] > 28.0
  }))
}

// Follows the top edge of each row, where one outline carries on between a train's rings.
fn Board.outlines(self, is_edge: fn(F64, F64) -> Bool) -> List<Text> {
  wait(400ms)
  var lines = List<Text>()
  for turn in 0..=@last_turn {
    y = @y(F64(turn)) - 14.5
    var trains = List<(Int, Int)>()
    for space in @first..=@last {
      if not is_edge(@x(F64(space)), y) { continue }
      if is_edge(@x(F64(space) - 0.5), y) {
        trains[trains.size - 1].1 = space
      } else {
        trains.push((space, space))
      }
    }

    lines.push(trains.map(((rear, front)) => "{rear}-{front}").join(" "))
  }

  lines
}

// The columns that are tinted gold, for their chimneys.
pub fn Board.gold_columns(self) -> List<Int> {
  wait(400ms)
  List.filled_by(@last - @first + 1, i => @first + i).filter(space => {
    tint = @tab.color_at(css("#diagram"), @x(F64(space)), 19.0)
    tint.r > tint.b + 100
  })
}

// Whether the scene has a ring at rest in this space right now, even in the glow of one in flight.
pub fn Board.has_ring_at(self, space: Int) -> Bool {
  y = @tab.bounding_box(css("#scene")).height * 0.42
  [-0.33, 0.33].all(side => {
    seen = light(@tab.color_at(css("#scene"), @x(F64(space) + side), y))
    key_colors.any(color => distance(seen, light(color)) < 80.0)
  })
}

// The rings in the scene, written as a solid row of the diagram is. Each is read at its left side.
pub fn Board.sky(self) -> Text {
  wait(400ms)
  y = @tab.bounding_box(css("#scene")).height * 0.42
  var line = ""
  for space in @first..=@last {
    index = key_colors.find(@tab.color_at(css("#scene"), @x(F64(space) - 0.33), y))
    line += symbol((index else -1) + 1, is_solid: true)
  }

  line
}

// The ribbons that cross a level between two rows, with a character for each third of a space. A
// past hop's is a digit, and the forecast's fainter one is a letter.
pub fn Board.ribbons_at(self, level: F64) -> Text {
  var line = ""
  for third in 3 * @first..=3 * @last {
    x = @x(F64(third) / 3.0)
    seen = light(@tab.color_at(css("#diagram"), x, @y(level)))

    // The columns' tints go up into the margin, where no ribbon does.
    backdrop = light(@tab.color_at(css("#diagram"), x, 19.0))
    var guesses: List<(Text, F64)> = [(".", distance(seen, backdrop))]
    for index, color in key_colors {
      for (is_solid, opacity) in [(true, 0.3), (false, 0.11)] {
        blend = List.filled_by(4, i => light(color)[i] * opacity + backdrop[i] * (1.0 - opacity))
        guesses.push((symbol(index + 1, is_solid), distance(seen, blend)))
      }
    }

    line += guesses.min_by(guess => guess.1)?.0 else "?"
  }

  line
}

// What a pixel adds to the picture behind it, and its opacity.
fn light(color: TestColor) -> List<F64> {
  [color.r, color.g, color.b, 255].map(channel => F64(channel * color.a) / 255.0)
}

fn distance(a: [F64], b: [F64]) -> F64 { List.filled_by(4, i => (a[i] - b[i]).abs()).sum() }
