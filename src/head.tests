import math { pi }
import random
import ../tests/figures { touching_pairs }
import ../tests/helpers { equal_seeds }

test "equal seeds follow Vogel's formula" {
  for n, seed in equal_seeds(200, 2.0).placed {
    angle = (137.50776405003785 * F64(n)).to_radians()
    distance = 2.0 * (F64(n) + 0.5).sqrt()
    expect seed.item == n and seed.center.z == 0.0
    expect seed.center.x.is_near(distance * angle.cos(), 1e-9)
    expect seed.center.y.is_near(distance * angle.sin(), 1e-9)
  }
}

test "a larger item takes up a wider ring" {
  var head = Head<Text>.new(1.0, -pi / 2.0)
  expect head.add("large", 4.0) == 0 and head.add("small", 2.0) == 1
  expect head.pattern.placed[0].center.x.is_near(8.0.sqrt(), 1e-12)
  expect head.pattern.placed[1].center.y.is_near(-(18.0.sqrt()), 1e-12)
}

test "equal seeds that are set apart never touch" {
  expect equal_seeds(1000, apart).neighbors.all(neighbors => neighbors.is_empty())
}

test "they have spirals at a tolerance that spans their gaps" {
  loose = equal_seeds(300, apart, tolerance: 0.6)
  expect loose.counts() == Counts { left: 34, right: 55 } and loose.neighbors[299] == [244, 265]
  expect touching_pairs(loose) == 507

  tight = equal_seeds(300, apart, tolerance: 0.3)
  expect tight.counts() == Counts { left: 34, right: 0 } and tight.neighbors[299] == [265]
  expect touching_pairs(tight) == 281
}

test "neighbors are the disks that touch in the plane" (sizes: List<u8>, is_loose: Bool) {
  // No two of these disks are within rounding of the tolerance.
  tolerance = if is_loose { 7.3 } else { 0.0 }
  var head = Head<u8>.new(pressed, tolerance: tolerance)
  for size in sizes { _ = head.add(size, F64(size) + 1.0) }
  check_neighbors(head)
}

// A long tail of small items is all at nearly one rise, so these are searched by angle.
test "they still are in a head whose largest items come first" {
  (angle, unit) = (each(golden_angle, -1e-3, 0.8 * pi, 1.0), each(1e-40, 1.0, 1e40))
  var head = Head<u8>.new(pressed, angle, each(0.0, 0.0073) * unit)
  for rank in 1..=300 { _ = head.add(0, unit / F64(rank)) }
  check_neighbors(head)
}

fn check_neighbors(head: Head<u8>) {
  (placed, tolerance) = (head.pattern.placed, head.pattern.tolerance)
  for index, a in placed {
    var expected = List<Size>()
    for other, b in placed {
      distance = (a.center.x - b.center.x).hypot(a.center.y - b.center.y)
      if other != index and distance <= a.disk.radius + b.disk.radius + tolerance {
        expected.push(other)
      }
    }

    expect head.pattern.neighbors[index] == expected
  }
}

// Of the older disks that one touches on a side (1 if it's counterclockwise from them, and -1 if
// it's clockwise), the one with the least gap. This goes by their centers in the plane.
fn Head.closest_in_plane(self, index: Size, side: F64) -> Size? {
  newer = @pattern.placed[index]
  var closest: Size? = none, least = @pattern.tolerance
  for at, older in @pattern.placed[..index] {
    (a, b) = (older.center, newer.center)
    sine = (a.x * b.y - a.y * b.x) / (a.x.hypot(a.y) * b.x.hypot(b.y))
    gap = (a.x - b.x).hypot(a.y - b.y) - older.disk.radius - newer.disk.radius
    if side * sine > 1e-6 and gap < least { (closest, least) = (at, gap) }
  }

  closest
}

// One side's count, and how many items in a row have had no contact there.
type Tally { count: Int = 0, missed: Int = 0 }

fn Tally.after(self, index: Size, closest: Size?) -> Tally {
  if closest is some(older) { return Tally { count: index - older } }
  if @missed < @count { Tally { count: @count, missed: @missed + 1 } } else { Tally {} }
}

fn check_closest_contacts(sizes: [u8], angle: F64, tolerance: F64) {
  var head = Head<u8>.new(pressed, angle, tolerance), on_left = Tally {}, on_right = Tally {}
  for size in sizes {
    index = head.add(size, F64(size) + 1.0)
    (left, right) = (head.closest_in_plane(index, -1.0), head.closest_in_plane(index, 1.0))
    expect head.pattern.placed[index].parents == Parents { left, right }
    (on_left, on_right) = (on_left.after(index, left), on_right.after(index, right))
    expect head.pattern.counts() == Counts { left: on_left.count, right: on_right.count }
  }
}

// Some of these angles make straight spokes, and some of those have spirals between them.
const angles = [golden_angle, -golden_angle, 1.0, 0.0, pi, pi / 2.0, 0.8 * pi]

type Sizes = List<u8> where it.size <= 40

test "parents and counts come from the closest contact on each side" (sizes: Sizes) {
  check_closest_contacts(sizes, angles[each(0..angles.size)], each(0.0, 7.3))
}

test "they still do in a large head of mixed sizes" {
  var rng = random.new(1)
  sizes = List.filled_by(300, _ => u8(rng.below(30)))
  check_closest_contacts(sizes, angles[each(0..angles.size)], each(0.0, 7.3))
}

test "once a pressed sunflower has three seeds, it always has spirals of both hands" {
  seeds = equal_seeds(2000, pressed, each(golden_angle, -golden_angle)).placed
  expect seeds[2..].all(seed => seed.counts.left > 0 and seed.counts.right > 0)
}

test "a spoke that's only slightly bent is a spiral" {
  expect equal_seeds(300, pressed, pi / 2.0 + 1e-7).counts() == Counts { left: 0, right: 4 }
  expect equal_seeds(300, pressed, pi / 2.0 - 1e-7).counts() == Counts { left: 4, right: 0 }
}

test "bad numbers are refused" {
  bad = each(-1.0, 1e60, F64.infinity(), F64.nan())
  expect Head<Int>.new(bad) fails :bad_spacing
  expect Head<Int>.new(0.0) fails :bad_spacing
  expect Head<Int>.new(1.0, F64.nan()) fails :bad_angle
  expect Head<Int>.new(1.0, tolerance: bad) fails :bad_tolerance

  var head = Head<Int>.new(1.0)
  expect head.add(0, bad) fails :bad_radius
  expect head.add(0, 0.0) fails :bad_radius
  expect head.pattern.placed.is_empty()
}
