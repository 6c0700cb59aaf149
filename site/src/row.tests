fn lengths(row: Row) -> List<Int> { row.trains().map(train => train.length) }

fn after(start: Row, turns: Int) -> Row {
  var row = start
  for _ in 0..turns { row = row.hopped() }
  row
}

// Another way to state the rule: a porter walks along the row, picks up every ring, and puts one
// down in each empty space for as long as any are left.
fn carried(row: Row) -> List<Int> {
  var landings = List<Int>(), load = 0
  for space in 0..100 {
    if row.has(space) {
      load += 1
    } else if load > 0 {
      load -= 1
      landings.push(space)
    }
  }

  landings
}

fn crowded(spaces: [u8]) -> Row { Row(spaces.map(space => Int(space) % 32)) }

expect Row([3, -1, 3, 2]).rings == [-1, 2, 3]
expect Row([]).hopped().rings.is_empty()
expect Row([1, 2, 4]).hopped().rings == [3, 5, 6]
expect Row([1, 2, 4]).toggled(3).rings == [1, 2, 3, 4]
expect Row([1, 2, 4]).toggled(2).rings == [1, 4]
expect Row([-1, 0, 4]).trains() == [Train { rear: -1, length: 2 }, Train { rear: 4, length: 1 }]
expect Row([1, 2, 4]).train_lengths() == [2, 2, 1]

test "a train on its own moves as many spaces as it has rings" {
  length = each(1..8)
  row = Row(List.filled_by(length, i => i))
  expect row.hopped().trains() == [Train { rear: length, length }]
}

test "a long train passes through a short one, and both are displaced" {
  // Alone, they would have reached 18 and 12.
  expect after(Row([0, 1, 2, 6]), 6).trains()
    == [Train { rear: 10, length: 1 }, Train { rear: 20, length: 3 }]
}

test "three trains come out of their collisions intact" {
  expect lengths(after(Row([0, 1, 2, 3, 9, 10, 14]), 12)) == [1, 2, 4]
}

test "hopping agrees with the porter's rule" (spaces: List<u8>) {
  row = crowded(spaces)
  expect row.hopped().rings == carried(row)
}

test "a hop can be run backward" (spaces: List<u8>) {
  row = crowded(spaces)
  expect row.hopped().unhopped() == row and row.unhopped().hopped() == row
}
