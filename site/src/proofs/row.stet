// The lemmas behind the claims in row.stet.
part of row

proof fn mirror_has(image: [Int], rings: [Int], space: Int) {
  require is_mirror(image, rings)
  claim image.has(space) == rings.has(-space)

  if rings.find(-space) is some(i) { prove image[rings.size - 1 - i] == space }
}

proof fn hop_in_a_mirror(
  before: [Int],
  after: [Int],
  image_of_after: [Int],
  image_of_before: [Int],
) {
  require is_hop(before, after),
    is_mirror(before, image_of_before),
    is_mirror(image_of_after, after)
  claim is_hop(image_of_after, image_of_before)

  prove every i, ring in image_of_after {
    ring == -after[after.size - 1 - i] and image_of_before[i] == -before[after.size - 1 - i]
  }

  prove every ring in image_of_after { not image_of_before.has(ring) } by {
    mirror_has(before, image_of_before, -ring)
    mirror_has(image_of_after, after, ring)
  }

  prove every i, ring in image_of_after {
    every space in ring + 1..image_of_before[i] {
      image_of_after.has(space) or image_of_before.has(space)
    }
  } by {
    prove before[after.size - 1 - i] < -space < after[after.size - 1 - i]
    prove before.has(-space) or after.has(-space)
    mirror_has(before, image_of_before, -space)
    mirror_has(image_of_after, after, space)
  }
}

pub proof fn one_future(before: Row, a: Row, b: Row) {
  claim if is_hop(before.rings, a.rings) and is_hop(before.rings, b.rings) { a == b }

  if is_hop(before.rings, a.rings) and is_hop(before.rings, b.rings) {
    same_landings(before, a, b, before.rings.size)
  }
}

proof fn same_landings(before: Row, a: Row, b: Row, count: Int) {
  require is_hop(before.rings, a.rings), is_hop(before.rings, b.rings)
  require 0 <= count <= before.rings.size
  claim every i in 0..count { a.rings[i] == b.rings[i] }
  decreases count

  if count > 0 {
    same_landings(before, a, b, count - 1)
    (x, y) = (a.rings[count - 1], b.rings[count - 1])
    prove not before.rings.has(x) and not before.rings.has(y)
    prove if x < y { b.rings.has(x) }
    prove if y < x { a.rings.has(y) }
    prove x == y
  }
}

pub proof fn one_past(a: Row, b: Row, after: Row) {
  claim if is_hop(a.rings, after.rings) and is_hop(b.rings, after.rings) { a == b }

  if is_hop(a.rings, after.rings) and is_hop(b.rings, after.rings) { same_starts(a, b, after, 0) }
}

proof fn same_starts(a: Row, b: Row, after: Row, from: Int) {
  require is_hop(a.rings, after.rings), is_hop(b.rings, after.rings)
  require 0 <= from <= after.rings.size
  claim every i in from..after.rings.size { a.rings[i] == b.rings[i] }
  decreases after.rings.size - from

  if from < after.rings.size {
    same_starts(a, b, after, from + 1)
    (x, y) = (a.rings[from], b.rings[from])
    prove not after.rings.has(x) and not after.rings.has(y)
    prove if x < y { a.rings.has(y) }
    prove if y < x { b.rings.has(x) }
    prove x == y
  }
}
