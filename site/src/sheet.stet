// Draws the diagram. Time runs down it, a row to a turn. The turns so far are solid, and the
// forecast is hollow.
import browser
import ./columns { Columns, left_margin }
import ./game { Game, Move }
import ./paint {
  Color, Pen, Surface, begin_frame, block, disc, eased, gold, orange, oval, polygon, set_stroke,
  sign, train_color, white,
}
import ./row { Row }
import ./solver { approaches }

// The spaces' numbers go in this margin.
const top_margin = 20.0

// All that the diagram depends on, so it's only drawn again when this changes.
pub data Sheet {
  game: Game,
  surface: Surface,
  flight: F64?,
  cursor: Int?,
  hovered_turn: Int?,
  shows_tracks: Bool,
}

fn row_height(height: F64, last_turn: Int) -> F64 {
  max(height - top_margin, 1.0) / F64(last_turn + 1)
}

// The turn whose row is at `y`, in a diagram of this height.
pub fn turn_at(y: F64, height: F64, last_turn: Int) -> Int? {
  if y < top_margin { return none }
  ((y - top_margin) / row_height(height, last_turn)).floor().to_int_clamped(0, last_turn)
}

fn Sheet.columns(self) -> Columns { Columns(@game.puzzle, @surface.width) }
fn Sheet.pitch(self) -> F64 { row_height(@surface.height, @game.puzzle.last_turn) }
fn Sheet.x(self, space: Int) -> F64 { @columns().middle(space) }
fn Sheet.y(self, turn: Int) -> F64 { top_margin + (F64(turn) + 0.5) * @pitch() }
fn Sheet.radius(self) -> F64 { min(@columns().cell * 0.33, min(@pitch() * 0.3, 10.0)) }

pub fn Sheet.draw(self, pen: Pen) {
  played = (@game.past + [@game.now]).map(turn => turn.row())
  rows = played + @game.forecast()
  begin_frame(pen, @surface)
  @draw_highlights(pen)
  @draw_grid(pen)
  if @shows_tracks { @draw_tracks(pen) }
  for turn, row in rows[..rows.size - 1] { @draw_hops(pen, turn, row) }
  for turn, row in rows { @draw_rings(pen, turn, row) }
  for move in @game.moves() {
    @draw_puff(pen, move.turn, move.space, is_added: rows[move.turn].has(move.space))
  }

  if @game.arrival() is some(turn) { @draw_arrival(pen, turn) }
  to_come = @game.puffs_to_come()
  for booking in @game.bookings() {
    @draw_booking(pen, booking, is_idle: not to_come.has(booking))
  }
}

fn Sheet.draw_highlights(self, pen: Pen) {
  for space in @game.puzzle.chimneys.rings { @tint_column(pen, space, gold.css(0.11)) }
  if @cursor is some(space) and @game.can_touch(space) { @tint_column(pen, space, white.css(0.06)) }
  if @hovered_turn is some(turn) { @tint_row(pen, @y(turn), white.css(0.05)) }
  block(pen, 0.0, 0.0, @columns().left(1), @surface.height, "rgb(0 0 0 / 0.25)")
  @tint_row(pen, @y(@game.turn()) - @pitch() * (1.0 - eased(@flight else 1.0)), white.css(0.11))
}

fn Sheet.tint_column(self, pen: Pen, space: Int, color: Str) {
  block(pen, @columns().left(space) + 1.0, 0.0, @columns().cell - 2.0, @surface.height, color)
}

fn Sheet.tint_row(self, pen: Pen, middle: F64, color: Str) {
  block(pen, 0.0, middle - @pitch() / 2.0, @surface.width, @pitch(), color)
}

fn Sheet.draw_grid(self, pen: Pen) {
  pen.font = "11px system-ui, sans-serif"
  pen.text_align = :center
  pen.text_baseline = :middle
  for space in 1..=@game.puzzle.length {
    pen.fill_style = if @game.puzzle.chimneys.has(space) { gold.css() } else { white.css(0.5) }
    if @columns().cell >= 24.0 or space % 5 == 0 { pen.fill_text("{space}", @x(space), 9) }
  }

  for turn in 0..=@game.puzzle.last_turn {
    pen.fill_style = white.css(if turn == @game.turn() { 1.0 } else { 0.5 })
    pen.fill_text("{turn}", left_margin / 2.0, @y(turn))
    for space in 1..=@game.puzzle.length { disc(pen, @x(space), @y(turn), 1.0, white.css(0.2)) }
  }
}

// The tracks are where the rings have to be on each turn, to arrive by themselves on the last.
fn Sheet.draw_tracks(self, pen: Pen) {
  puzzle = @game.puzzle
  pen.set_line_dash([3, 3])
  set_stroke(pen, gold.css(0.8), 1.25)
  for hops_left, row in [puzzle.chimneys] + approaches(puzzle) {
    @outline_trains(pen, puzzle.last_turn - hops_left, row)
  }

  pen.set_line_dash([])
}

fn Sheet.draw_arrival(self, pen: Pen, turn: Int) {
  set_stroke(pen, gold.css(), 2.5)
  @outline_trains(pen, turn, @game.puzzle.chimneys)
}

fn Sheet.outline_trains(self, pen: Pen, turn: Int, row: Row) {
  reach = @radius() * 1.45
  for train in Row(row.rings.filter(space => space >= @columns().first)).trains() {
    width = @columns().cell * F64(train.length - 1) + reach * 2.0
    pen.begin_path()
    pen.round_rect(@x(train.rear) - reach, @y(turn) - reach, width, reach * 2.0, [reach])
    pen.stroke()
  }
}

// Each ring leaves a ribbon to where it lands, so a train's slope is its speed.
fn Sheet.draw_hops(self, pen: Pen, turn: Int, row: Row) {
  landings = row.hopped().rings
  (top, bottom, half) = (@y(turn), @y(turn + 1), @columns().cell * 0.44)
  opacity = if turn < @game.turn() { 0.3 } else { 0.11 }
  for index, length in row.train_lengths() {
    (from, to) = (@x(row.rings[index]), @x(landings[index]))
    corners = [(from - half, top), (from + half, top), (to + half, bottom), (to - half, bottom)]
    polygon(pen, corners, train_color(length).css(opacity))
  }
}

fn Sheet.draw_rings(self, pen: Pen, turn: Int, row: Row) {
  for index, length in row.train_lengths() {
    space = row.rings[index]
    if space <= @game.puzzle.length { @draw_ring(pen, turn, space, train_color(length)) }
  }
}

fn Sheet.draw_ring(self, pen: Pen, turn: Int, space: Int, color: Color) {
  if turn <= @game.turn() {
    disc(pen, @x(space), @y(turn), @radius(), color.css())
  } else {
    set_stroke(pen, color.css(), @radius() * 0.3)
    oval(pen, @x(space), @y(turn), @radius() * 0.8, @radius() * 0.8)
  }
}

fn Sheet.draw_puff(self, pen: Pen, turn: Int, space: Int, is_added: Bool) {
  set_stroke(pen, if is_added { "#14152e" } else { "white" }, 2.0)
  sign(pen, @x(space), @y(turn), @radius() * 0.6, is_added)
}

// A booking's sign is in a box, which stays large enough to see on a phone.
fn Sheet.draw_booking(self, pen: Pen, booking: Move, is_idle: Bool) {
  (x, y, reach) = (@x(booking.space), @y(booking.turn), max(@radius() * 1.2, 6.0))
  set_stroke(pen, orange.css(if is_idle { 0.35 } else { 1.0 }), min(reach / 5.0, 2.0))
  pen.stroke_rect(x - reach, y - reach, reach * 2.0, reach * 2.0)
  sign(pen, x, y, max(@radius() * 0.5, 4.0), is_added: @game.would_add(booking))
}
