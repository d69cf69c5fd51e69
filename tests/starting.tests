import math { tau }
import random
import ../sunflower { Counts, Parents, Stack, Surface, Transition, Zone }
import ./figures { is_at }
import ./helpers { band, disks_of, fill, numbers, started }
import ./samples { right_count_for }

const no_spirals = Counts { left: 0, right: 0 }

test "a ring's items are ordinary ones, and its last makes the first transition" {
  stack = started(band(), 8, 13, 2.0)
  pattern = stack.pattern
  expect pattern.placed.map(placed => placed.item) == numbers(21)
  expect is_at(disks_of(stack)[0], 0.0, 2.0) and is_at(disks_of(stack)[20], 130.6541, 7.08183)
  expect pattern.neighbors[0] == [8, 13]
  expect pattern.placed[20].parents == Parents { left: 12, right: 7 }
  expect pattern.placed[..20].all(placed => placed.counts == no_spirals)

  (rise, after) = (pattern.placed[20].disk.rise, Counts { left: 8, right: 13 })
  expect pattern.transitions() == [Transition { index: 20, rise, before: no_spirals, after }]
}

test "a ring with two items on each level" {
  pattern = started(Surface.cylinder(2.5, 20.0), 4, 6, 1.0).pattern
  expect pattern.neighbors[0] == [5, 6] and pattern.counts() == Counts { left: 4, right: 6 }
}

test "a started band keeps its counts until it's full" {
  var stack = started(band(), 8, 13, 2.0)
  fill(edit stack, 2.0)
  pattern = stack.pattern
  expect is_at(disks_of(stack)[21], 353.1868, 7.33593) and pattern.neighbors[21][..2] == [8, 13]
  expect pattern.placed.size == 221 and pattern.transitions().size == 1
  expect pattern.zones() == [Zone { first: 20, last: 220, counts: Counts { left: 8, right: 13 } }]
  expect pattern.spirals(:left).size == 8 and pattern.spirals(:right).size == 13
}

// Item 55 could also perch on items 21 and 42, at a smaller angle and less than 0.01 higher.
test "a band keeps its counts where a perch is tied with a notch" {
  var stack = started(Surface.cylinder(19.0, 100.0), 21, 34, 2.0, 0.01)
  fill(edit stack, 2.0)
  pattern = stack.pattern
  expect is_at(disks_of(stack)[55], 352.1473, 8.40669)
  expect pattern.placed[55].parents == Parents { left: 34, right: 21 }
  expect pattern.placed.size == 825
  expect pattern.zones() == [Zone { first: 54, last: 824, counts: Counts { left: 21, right: 34 } }]
  expect pattern.spirals(:left).size == 21 and pattern.spirals(:right).size == 34
}

test "so does a band of smaller items" {
  set_time_limit(120s)
  var stack = started(Surface.cylinder(25.0, 100.0), 55, 89, 1.0, 0.01)
  fill(edit stack, 1.0)
  counts = Counts { left: 55, right: 89 }
  expect is_at(disks_of(stack)[144], 357.0474, 4.20066) and stack.pattern.placed.size == 4410
  expect stack.pattern.zones() == [Zone { first: 143, last: 4409, counts }]
}

test "with no start, the band is still a honeycomb" {
  var stack = Stack<Int>.new(band())
  fill(edit stack, 2.0)
  expect stack.pattern.placed.size == 255
  expect stack.pattern.counts() == Counts { left: 15, right: 15 }
}

test "a small item doesn't go under the ring" {
  var stack = started(band(), 8, 13, 2.0)
  expect stack.add(21, 0.5) == 21
  expect is_at(disks_of(stack)[21], 354.4983, 4.30824) and stack.pattern.neighbors[21] == [0, 8]
  expect stack.pattern.counts() == Counts { left: 9, right: 13 }
}

test "a flat ring that's started takes mixed sizes, and can be trimmed" {
  flat = Surface.cone(5.0, 20.0, 0.0)
  expect suitable(flat, 1.0) == Counts { left: 13, right: 21 }

  var stack = started(flat, 13, 21, 1.0)
  for radius in [1.0, 2.0, 0.5] { _ = stack.add(0, radius) }
  expect is_at(disks_of(stack)[34], 354.6611, 3.66314)
    and is_at(disks_of(stack)[35], 131.1699, 4.97961)
  expect is_at(disks_of(stack)[36], 270.4664, 2.87131) and stack.pattern.neighbors[36] == [15, 23]
  expect stack.pattern.placed[36].parents == Parents { left: none, right: 15 }
  expect stack.pattern.counts() == Counts { left: 14, right: 20 }

  stack.trim()
  expect stack.pattern.surface.top_radius.is_near(11.97961, 5e-6)
}

test "a pine cone that's started at its base goes down through the Fibonacci numbers" {
  var stack = started(Surface.cone(20.0, 0.0, 120.0), 21, 34, 2.0)
  fill(edit stack, 2.0)
  families = stack.pattern.zones().map(zone => (zone.counts.left, zone.counts.right))
  expect families[..3] == [(21, 13), (8, 13), (8, 5)]
}

test "a start that's refused leaves the stack empty, and only one can succeed" {
  var stack = Stack<Int>.new(band())
  expect stack.start(5, 8, 2.0, numbers(13)) fails :does_not_fit
  expect stack.start(13, 21, 2.0, numbers(34)) fails :does_not_fit
  expect stack.start(0, 1, 2.0, numbers(1)) fails :bad_counts
  expect stack.start(6, 13, 2.0, numbers(19)) fails :bad_counts
  expect stack.start(8, 13, 2.0, numbers(each(20, 22))) fails :wrong_number
  expect stack.pattern.placed.is_empty()

  stack.start(8, 13, 2.0, numbers(21))
  expect stack.start(8, 13, 2.0, numbers(21)) fails :not_empty
  expect stack.pattern.placed.size == 21
}

test "the first failure that applies is the one that's given" {
  var stack = Stack<Int>.new(band(), 0.1)
  expect stack.start(13, 6, -1.0, []) fails :bad_counts
  expect stack.start(12, 6, -1.0, []) fails :wrong_number
  expect stack.start(12, 6, each(-1.0, F64.nan(), 1e51), numbers(18)) fails :bad_radius
  expect stack.start(12, 6, 0.99, numbers(18)) fails :too_small(_)
  expect stack.start(12, 6, 1.0, numbers(18)) fails :does_not_fit

  _ = stack.add(0, 1.0)
  expect stack.start(13, 6, -1.0, []) fails :not_empty
}

test "counts at the ends of Int's range are refused like any others" {
  var stack = Stack<Int>.new(band())
  (least, most) = (Int.min_value(), Int.max_value())
  expect stack.start(each(least, -1, 1), each(least, -1, most), 2.0, []) fails :bad_counts
  expect stack.start(most, most, 2.0, []) fails :wrong_number
}

fn suitable(surface: Surface, radius: F64) -> Counts? {
  Stack<Int>.new(surface).suitable_counts(radius)
}

test "the counts that suit are the Fibonacci pair that fits" {
  expect suitable(band(each(60.0, 9.2)), 2.0) == Counts { left: 8, right: 13 }
  expect suitable(Surface.cone(20.0, 0.0, 120.0), 2.0) == Counts { left: 21, right: 34 }
  expect suitable(Surface.cylinder(1.0, 20.0), 2.0) == Counts { left: 1, right: 1 }
}

// This is 18.9 diameters around, which is past the limit that 8/13 would have on a cylinder.
test "of two pairs that fit, the larger suits" {
  cone = Surface.cone(12.0, 12.1, 60.0)
  expect started(cone, 8, 13, 2.0) succeeds
  expect suitable(cone, 2.0) == Counts { left: 13, right: 21 }
}

test "no counts suit a band that's too short, or a slender cone's tip" {
  expect started(band(9.0), 8, 13, 2.0) fails :does_not_fit
  expect suitable(band(9.0), 2.0) is none
  expect suitable(Surface.cone(0.0, 11.0, 75.0), 1.0) is none
}

test "a ring can go around the tip of a very wide cone, or a flat disk's center" {
  expect suitable(Surface.cone(0.0, 8.0, each(0.0, 5.0)), 1.0) == Counts { left: 2, right: 3 }
}

test "no counts suit a radius that a start would refuse, or a stack that isn't empty" {
  expect suitable(band(), each(0.0, -2.0, F64.nan(), F64.infinity(), 1e-300, 1e50)) is none
  expect Stack<Int>.new(band(), 0.19).suitable_counts(2.0) is not none
  expect Stack<Int>.new(band(), 0.21).suitable_counts(2.0) is none
  expect started(band(), 8, 13, 2.0).suitable_counts(2.0) is none
}

// This is 5e11 diameters around, and a Fibonacci pair fits from 0.87 to 1.41 times its right count.
test "counts are chosen even for the smallest radius that any tolerance allows" {
  surface = Surface.cone(1.0, each(0.0, 1.0), 1.0)
  stack = Stack<Int>.new(surface, 1e-13 * tau)
  expected = Counts { left: 225_851_433_717, right: 365_435_296_162 }
  expect stack.suitable_counts(1e-12 * tau) == expected
}

// Starts a cylinder that's some way through the range for its counts, and fills it.
fn check_counts_are_kept(left: Size, right: Size, radius: F64, way: F64, diameters_tall: F64) {
  least = 1.001 * F64(left * left + right * right - left * right).sqrt()
  most = 0.999 * F64(left * left + right * right + left * right).sqrt()
  around = least + way * (most - least)
  surface = Surface.cylinder(2.0 * radius * around / tau, 2.0 * radius * diameters_tall)
  var stack = started(surface, left, right, radius)
  fill(edit stack, radius)

  pattern = stack.pattern
  expect pattern.transitions().size == 1 and pattern.counts() == Counts { left, right }
  expect pattern.placed[pattern.placed.size - 1].disk.rise > surface.length - 3.0 * radius
}

test "a cylinder keeps its counts to the top, up to a thousandth from either end of their range" {
  set_time_limit(120s)
  (left, right) = (each(1..=16), each(1..=16))
  if left > 2 * right or right > 2 * left { return }
  check_counts_are_kept(left, right, 2.54, each(0.0, 0.5, 1.0), 12.0)
}

type Count = u8 where 1 <= it <= 30

test "it does for any counts and any size" (left: Count, seed: u32) {
  set_time_limit(120s)
  var rng = random.new(seed)
  right = right_count_for(left, edit rng)
  check_counts_are_kept(left, right, 0.1 + rng.float(), rng.float(), 12.0)
}

// Whatever counts suit can be started, and can be built on.
fn check_suitable(take stack: Stack<Int>, radius: F64) {
  counts = stack.suitable_counts(radius) else return
  if counts.right > 200 { return }

  var grown = stack
  grown.start(counts.left, counts.right, radius, numbers(counts.left + counts.right))
  expect grown.pattern.counts() == counts
  for scale in [1.0, 0.5, 2.0] {
    _ = grown.add(0, scale * radius) catch _ { continue }
  }
}

// Round measures often put a ring exactly on a limit, or against a tip.
test "counts that suit can be started, on every small surface with round measures" {
  set_time_limit(120s)
  (bottom, top, height) = (each(0..=8), each(0..=8), each(0, 1, 2, 3, 4, 8))
  surface = Surface.cone(F64(bottom), F64(top), F64(height)) catch _ { return }
  for tolerance in [1e-11, 0.1] { check_suitable(Stack<Int>.new(surface, tolerance), 1.0) }
}

test "any numbers at all are started or refused, and never cause a panic" (
  measures: [F64; 3],
  tolerance: F64?,
  left: Count,
  right: Count,
  size: F64?,
) {
  set_time_limit(120s)
  surface = Surface.cone(measures[0].abs(), measures[1].abs(), measures[2].abs()) catch _ { return }
  var stack = Stack<Int>.new(surface, tolerance) catch _ { return }

  // A ring hardly ever fits by chance, so the radius is often one that's about right.
  radius = size?.abs() else (0.7 * tau * surface.radius_at(0.0) / F64(left + right))
  check_suitable(stack, radius)
  stack.start(left, right, radius, numbers(left + right)) catch _ {
    expect stack.pattern.placed.is_empty()
    return
  }

  expect stack.pattern.counts() == Counts { left, right }
}
