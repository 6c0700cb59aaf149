// The rules as SPEC.md words them, on bare lists. The page tests compare the canvases with this, so
// it shares no code with the game.

// Each ring in turn, from the rear, moves to the nearest empty space ahead.
pub fn hop(rings: [Int]) -> List<Int> {
  var row = rings.sorted()
  for index in 0..row.size {
    var space = row[index] + 1
    while row.has(space) { space += 1 }
    row[index] = space
  }

  row
}

// A puff disperses the ring in its space, or adds one if that's empty.
pub fn puffed(rings: [Int], space: Int) -> List<Int> {
  if rings.has(space) { rings.filter(ring => ring != space) } else { (rings + [space]).sorted() }
}

// The length of the train that covers a space, or 0 if it's empty.
pub fn length_at(rings: [Int], space: Int) -> Int {
  if not rings.has(space) { return 0 }
  var rear = space, front = space
  while rings.has(rear - 1) { rear -= 1 }
  while rings.has(front + 1) { front += 1 }
  front - rear + 1
}

// Sorted rings as the page names them, such as "2 to 4, 9".
pub fn in_words(rings: [Int]) -> Text {
  names = rings.filter(ring => not rings.has(ring - 1)).map(rear => {
    front = rear + length_at(rings, rear) - 1
    if front == rear { "{rear}" } else { "{rear} to {front}" }
  })

  if names.is_empty() { "none" } else { names.join(", ") }
}

// The forecast's text on a turn, given the rings of every turn from 0 to the game's end.
pub fn forecast(rows: [List<Int>], turn: Int) -> Text {
  var text = "Diagram of every turn."
  for later in turn + 1..rows.size { text += " Turn {later}: {in_words(rows[later])}." }
  text
}

expect hop([1, 2, 4]) == [3, 5, 6]
expect puffed([1, 4], 2) == [1, 2, 4] and puffed([1, 4], 4) == [1]
expect [0, 1, 2, 3, 4].map(space => length_at([1, 2, 4], space)) == [0, 2, 2, 0, 1]
