// Where each space is across a canvas. The scene and the diagram share this, so they line up.
import ./game { Puzzle }

// The diagram's turn numbers go in this margin.
pub const left_margin = 26.0
const right_margin = 6.0

// `first` and `last` are the spaces that show, and `cell` is the width of one, in pixels.
pub data Columns { first: Int, last: Int, cell: F64 }

// The tunnel is drawn deep enough to show every ring that starts in it.
pub fn Columns.new(puzzle: Puzzle, width: F64) -> Columns {
  first = min(puzzle.start.rings.first() else 0, -2)
  cell = max(width - left_margin - right_margin, 1.0) / F64(puzzle.length - first + 1)
  Columns { first, last: puzzle.length, cell }
}

pub fn Columns.left(self, space: Int) -> F64 { left_margin + F64(space - @first) * @cell }

pub fn Columns.middle(self, space: Int) -> F64 { @left(space) + @cell / 2.0 }

// The visible space that's nearest to `x`.
pub fn Columns.space_at(self, x: F64) -> Int {
  @first + ((x - left_margin) / @cell).floor().to_int_clamped(0, @last - @first)
}

test "a point is in the space that's drawn there, or else in the nearest" {
  columns = Columns { first: -2, last: 7, cell: 10.0 }
  expect columns.middle(1) == 61.0
  expect [-50.0, 55.9, 56.0, 65.9, 900.0].map(x => columns.space_at(x)) == [-2, 0, 1, 1, 7]
}
