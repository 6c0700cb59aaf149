// The row of spaces, and how its rings hop. The row has no ends, so a ring that's still in the
// tunnel, or has drifted out of sight, is as much a part of it as any other.
part proofs/row

// Spaces are numbered in the direction of travel. `rings` has each ring's space, rearmost first.
pub type Row { pub readonly rings: List<Int> }
  // No space holds two rings.
  claim every ahead in 0..@rings.size {
    every behind in 0..ahead { @rings[behind] < @rings[ahead] }
  }

// A group of rings in neighboring spaces, with an empty space at each end.
pub data Train { rear: Int, length: Int }

// Makes a row with a ring in each of these spaces, which may come in any order.
pub fn Row.new(spaces: [Int]) -> Row {
  claim every space: Int { result.has(space) == spaces.has(space) }

  var row = Row { rings: [] }
  for space in spaces {
    if not row.has(space) { row = row.toggled(space) }
  }

  row
}

pub fn Row.has(self, space: Int) -> Bool { @rings.has(space) }

// Rows are equal just when they have rings in the same spaces.
pub proof fn same_spaces(a: Row, b: Row) {
  claim (a == b) == every space: Int { a.has(space) == b.has(space) }

  if every space: Int { a.has(space) == b.has(space) } {
    same_members_sorted(a.rings, b.rings, (x, y) => x < y)
  }
}

// Disperses the ring in this space, or adds one if it's empty.
pub fn Row.toggled(self, space: Int) -> Row {
  claim result.has(space) != @has(space)
  claim every other: Int { other == space or result.has(other) == @has(other) }
  claim result.rings.size == @rings.size + (if @has(space) { -1 } else { 1 })

  var rings = copy @rings
  index = rings.find_where(ring => ring >= space) else rings.size
  if rings.get(index) == space { _ = rings.remove(index) } else { rings.insert(index, space) }
  Row { rings }
}

// Whether a space is taken at the moment when ring number `index` hops. The rings behind it have
// landed by then, and those ahead of it have yet to leave.
spec fn is_taken(before: [Int], after: [Int], index: Int, space: Int) -> Bool {
  (any behind in 0..index { after[behind] == space })
    or (any ahead in index + 1..before.size { before[ahead] == space })
}

// A hop, described in a way that reads the same backward: no ring lands where one started, and
// each passes only spaces that a ring leaves or lands in.
pub spec fn is_hop(before: [Int], after: [Int]) -> Bool {
  before.size == after.size
    and (every i, ring in before { ring < after[i] })
    and (every ring in before { not after.has(ring) })
    and (every i, ring in before {
      every space in ring + 1..after[i] { before.has(space) or after.has(space) }
    })
}

// Plays one turn. The ring in `rings[i]` lands in `result.rings[i]`.
pub fn Row.hopped(self) -> Row {
  claim result.rings.size == @rings.size

  // Every ring moves ahead, to a space that's empty, and passes no empty space on the way.
  claim every i, ring in @rings { result.rings[i] > ring }
  claim every i in 0..@rings.size { not is_taken(@rings, result.rings, i, result.rings[i]) }
  claim every i, ring in @rings {
    every space in ring + 1..result.rings[i] { is_taken(@rings, result.rings, i, space) }
  }

  claim is_hop(@rings, result.rings)

  var landings = List<Int>()
  for ring in @rings {
    // The ring before this one found no gap short of where it landed.
    var space = max(ring, landings.last() else ring) + 1
    while @has(space) { space += 1 }
    landings.push(space)
  }

  Row { rings: landings }
}

// The row that hops to this one. Running the rule in a mirror runs it backward in time.
pub fn Row.unhopped(self) -> Row {
  claim is_hop(result.rings, @rings)

  reflection = @mirrored()
  landings = reflection.hopped()
  earlier = landings.mirrored()
  proof hop_in_a_mirror(reflection.rings, landings.rings, earlier.rings, @rings)
  earlier
}

spec fn is_mirror(image: [Int], rings: [Int]) -> Bool {
  image.size == rings.size and every i, ring in image { ring == -rings[rings.size - 1 - i] }
}

fn Row.mirrored(self) -> Row {
  claim is_mirror(result.rings, @rings)

  Row { rings: @rings.reversed().map(ring => -ring) }
}

// Just one row hops to any given row, and `unhopped` finds it.
pub proof fn hop_runs_backward(earlier: Row, later: Row) {
  claim (earlier.hopped() == later) == (later.unhopped() == earlier)

  one_future(earlier, earlier.hopped(), later)
  one_past(earlier, later.unhopped(), later)
}

// Whether the spaces from `rear` on hold a whole train of this length.
pub spec fn Row.has_train(self, rear: Int, length: Int) -> Bool {
  length > 0
    and (every space in rear..rear + length { @rings.has(space) })
    and not @rings.has(rear - 1)
    and not @rings.has(rear + length)
}

pub spec fn spaces_of(train: Train) -> [Int] { range_list(train.rear, train.rear + train.length) }

// The row's trains, rearmost first.
pub fn Row.trains(self) -> List<Train> {
  claim every train in result { @has_train(train.rear, train.length) }
  claim result.flat_map(spaces_of) == @rings

  var trains = List<Train>()
  for index, ring in @rings {
    invariant trains.flat_map(spaces_of) == @rings[..index]
    invariant (trains.size == 0) == (index == 0)
    invariant if trains.last() is some(last) { last.rear + last.length - 1 == @rings[index - 1] }
    invariant every train in trains { train.length > 0 and not @rings.has(train.rear - 1) }
    invariant every train in trains {
      every space in train.rear..train.rear + train.length { @rings.has(space) }
    }

    invariant every i in 0..trains.size - 1 { not @rings.has(trains[i].rear + trains[i].length) }

    if @has(ring - 1) {
      trains[trains.size - 1].length += 1
    } else {
      trains.push(Train { rear: ring, length: 1 })
    }
  }

  trains
}

// For each ring, the length of the train that it's in.
pub fn Row.train_lengths(self) -> List<Int> {
  claim result.size == @rings.size
  claim every i, ring in @rings {
    any train in @trains() {
      train.rear <= ring < train.rear + train.length and result[i] == train.length
    }
  }

  trains = @trains()
  var lengths = List<Int>()
  for index, train in trains {
    invariant lengths.size == trains[..index].flat_map(spaces_of).size

    lengths.grow_by(train.length, train.length)
  }

  lengths
}
