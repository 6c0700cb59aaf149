// Where the spaces and the turns are on the two canvases, and what a mouse or a finger does there.
import test_tabs { BrowserTab, css }
import ./player { open_game, title }

// `first` and `last` are the spaces that show. They're written out here, and not asked of the game,
// so that a test notices if the page puts them anywhere else. On the open line, Sorting starts deep
// in the tunnel, and `open_line` is for any start that doesn't.
pub table Layout    | title: Str          | first: Int | last: Int | last_turn: Int {
  coupling_halt     | "Coupling Halt"     | -2         | 22        | 5
  little_uncoupling | "Little Uncoupling" | -2         | 22        | 5
  overtaking_cross  | "Overtaking Cross"  | -2         | 24        | 7
  muddle_junction   | "Muddle Junction"   | -2         | 28        | 7
  twopenny_bridge   | "Twopenny Bridge"   | -2         | 26        | 7
  shunters_end      | "Shunter's End"     | -2         | 28        | 7
  picket_fence      | "Picket Fence"      | -3         | 26        | 8
  night_mail        | "The Night Mail"    | -4         | 32        | 7
  first_special     | "Special No. 1"     | -3         | 30        | 7
  sorting           | "The open line"     | -6         | 52        | 14
  open_line         | "The open line"     | -2         | 52        | 14
  two_turn_link     | "A private charter" | -2         | 52        | 2
  five_turn_link    | "A private charter" | -2         | 52        | 5
  seven_turn_link   | "A private charter" | -2         | 52        | 7
}

pub type Board {
  pub readonly tab: BrowserTab,
  pub readonly layout: Layout,
  width: F64,
  height: F64,
}

// Measures the board that a tab is showing. Another level, or another size of window, needs a new
// one.
pub fn Board.new(tab: BrowserTab, layout: Layout) -> Board {
  expect title(tab) == layout.title
  box = tab.bounding_box(css("#diagram"))
  Board { tab, layout, width: box.width, height: box.height }
}

// Opens the page for its pixels to be read, so the scenery keeps still. A wide window gives a
// station's rings their full radius of 10 pixels, and a phone's screen is dense, for its thin ones.
fn open_still(buttons: [Text], width: Int) -> BrowserTab {
  tab = open_game()
  tab.resize(width, 1100, pixel_ratio: if width < 500 { 4.0 } else { 1.0 })
  tab.set_reduced_motion(true)
  for button in buttons { tab.click(button) }
  tab
}

pub fn open_station(station: Layout) -> Board {
  Board(open_still(["{station.title}, 0 stars"], width: 1280), station)
}

pub fn open_sorting(width: Int = 1280) -> Board {
  Board(open_still(["Open line", "Sorting"], width), :sorting)
}

pub fn open_empty_line(width: Int = 1280) -> Board {
  Board(open_still(["Open line", "Empty"], width), :open_line)
}

// Every space that shows, from the tunnel on.
pub fn Board.spaces(self) -> List<Int> {
  List.filled_by(@layout.last - @layout.first + 1, i => @layout.first + i)
}

pub fn Board.space_width(self) -> F64 { (@width - 32.0) / F64(@layout.last - @layout.first + 1) }

pub fn Board.row_height(self) -> F64 { (@height - 20.0) / F64(@layout.last_turn + 1) }

// The middle of a space, across either canvas, `plus` a share of a space's width.
pub fn Board.x(self, space: Int, plus: F64 = 0.0) -> F64 {
  26.0 + @space_width() * (F64(space - @layout.first) + plus + 0.5)
}

// The middle of a turn's row, down the diagram, `plus` a share of a row's height.
pub fn Board.y(self, turn: Int, plus: F64 = 0.0) -> F64 {
  20.0 + @row_height() * (F64(turn) + plus + 0.5)
}

// The middle of the diagram's left margin, which has the turns' numbers.
pub const margin_x = 13.0

// A level that's within the sky in a window of any size.
const sky_y = 80.0

fn Board.click(self, canvas: Str, x: F64, y: F64) {
  @tab.point_at(css(canvas), x, y)
  @tab.pointer_down()
  @tab.pointer_up()
}

// Presses on the first point, and lets go on the last. The hand wavers at each of them.
fn Board.slide(self, canvas: Str, points: [(F64, F64)]) {
  for index, (x, y) in points {
    @tab.point_at(css(canvas), x, y)
    if index == 0 { @tab.pointer_down() }
    @tab.point_at(css(canvas), x + 0.1 * @space_width(), y + 0.1 * @row_height())
  }

  @tab.pointer_up()
}

// Clicks a space in the sky.
pub fn Board.puff(self, space: Int) { @click("#scene", @x(space), sky_y) }

pub fn Board.point_at_sky(self, space: Int) { @tab.point_at(css("#scene"), @x(space), sky_y) }

pub fn Board.touch_sky(self, space: Int, finger: Int = 1) {
  @tab.finger_down(css("#scene"), @x(space), sky_y, finger: finger)
}

pub fn Board.slide_in_sky(self, path: [Int]) {
  @slide("#scene", path.map(space => (@x(space), sky_y)))
}

pub fn Board.click_diagram(self, turn: Int, space: Int) { @click("#diagram", @x(space), @y(turn)) }

// Clicks each of these turns and spaces on the diagram.
pub fn Board.book(self, puffs: [(Int, Int)]) {
  for (turn, space) in puffs { @click_diagram(turn, space) }
}

pub fn Board.click_number(self, turn: Int) { @click("#diagram", margin_x, @y(turn)) }

pub fn Board.slide_on_diagram(self, path: [(Int, Int)]) {
  @slide("#diagram", path.map(((turn, space)) => (@x(space), @y(turn))))
}

pub fn Board.touch_diagram(self, turn: Int, space: Int, finger: Int = 1) {
  @tab.finger_down(css("#diagram"), @x(space), @y(turn), finger: finger)
}

pub fn Board.move_finger(self, turn: Int, space: Int, finger: Int = 1) {
  @tab.finger_move(css("#diagram"), @x(space), @y(turn), finger: finger)
}
