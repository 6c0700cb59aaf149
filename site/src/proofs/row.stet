// The lemmas behind the claims in row.stet.
part of row

proof fn mirror_has(image: [Int], rings: [Int], space: Int) {
  require is_mirror(image, rings)
  claim image.has(space) == rings.has(-space)
}

proof fn hop_in_a_mirror(
  before: [Int],
  after: [Int],
  image_of_after: [Int],
  image_of_before: [Int],
) {
  require is_hop(before, after),
    is_mirror(before, image_of_before),
    is_mirror(image_of_after, after)
  claim is_hop(image_of_after, image_of_before)

  prove every i, ring in image_of_after {
    ring == -after[after.size - 1 - i] and image_of_before[i] == -before[after.size - 1 - i]
  }

  prove every ring in image_of_after { not image_of_before.has(ring) } by {
    mirror_has(before, image_of_before, -ring)
  }
}

// `is_hop` leaves no choice of where the rings land, or below, of where they came from.
pub proof fn one_future(before: Row, a: Row, b: Row) {
  claim if is_hop(before.rings, a.rings) and is_hop(before.rings, b.rings) { a == b }

  if is_hop(before.rings, a.rings) and is_hop(before.rings, b.rings) {
    same_landings(before, a, b, before.rings.size)
  }
}

proof fn same_landings(before: Row, a: Row, b: Row, count: Int) {
  require is_hop(before.rings, a.rings), is_hop(before.rings, b.rings)
  require 0 <= count <= before.rings.size
  claim every i in 0..count { a.rings[i] == b.rings[i] }
  decreases count

  if count > 0 {
    same_landings(before, a, b, count - 1)
    (x, y) = (a.rings[count - 1], b.rings[count - 1])

    // To go further, a ring would have to pass a space that an earlier ring had landed in. But the
    // earlier rings land alike in both rows, and the other row leaves that space for this one.
    prove if x < y { b.rings.has(x) }
  }
}

pub proof fn one_past(a: Row, b: Row, after: Row) {
  claim if is_hop(a.rings, after.rings) and is_hop(b.rings, after.rings) { a == b }

  if is_hop(a.rings, after.rings) and is_hop(b.rings, after.rings) { same_starts(a, b, after, 0) }
}

proof fn same_starts(a: Row, b: Row, after: Row, from: Int) {
  require is_hop(a.rings, after.rings), is_hop(b.rings, after.rings)
  require 0 <= from <= after.rings.size
  claim every i in from..after.rings.size { a.rings[i] == b.rings[i] }
  decreases after.rings.size - from

  if from < after.rings.size { same_starts(a, b, after, from + 1) }
}
