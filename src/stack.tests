import math { pi, tau }
import ../tests/figures { is_at }
import ../tests/helpers { disks_of, stacked }

// A stack on a cylinder that's 10 around.
fn on_tube(radii: [F64], height: F64 = 100.0, tolerance: F64? = none) -> Stack<Int> {
  stacked(Surface.cylinder(10.0 / tau, height), radii, tolerance)
}

// The angle in degrees for some distance around that cylinder.
fn around(distance: F64) -> F64 { 36.0 * distance }

// The leeway for figures that aren't rounded.
const exact = 1e-9

test "the first row fills the rim from angle 0, and the next sits in its notches" {
  stack = on_tube([1.0; 7])
  disks = disks_of(stack)
  for index in 0..5 {
    expect is_at(disks[index], around(2.0 * F64(index)), 1.0, exact)
  }

  expect is_at(disks[5], around(1.0), 1.0 + 3.0.sqrt(), exact)
  expect is_at(disks[6], around(3.0), 1.0 + 3.0.sqrt(), exact)
  expect stack.pattern.neighbors[0] == [1, 4, 5] and stack.pattern.neighbors[6] == [1, 2, 5]
}

test "a disk takes the widest notch, since that's the lowest" {
  stack = on_tube([1.5; 4])
  expect is_at(disks_of(stack)[3], around(8.0), 1.5 + 5.0.sqrt(), exact)
}

test "a small disk takes a pocket that's open, but not a hole that's closed" {
  // The only bare rim that's still open is between 6 and 10.
  stack = on_tube([1.5, 1.5, 1.5, 0.1])
  expect is_at(disks_of(stack)[3], around(6.0 + 0.6.sqrt()), 0.1, exact)
  expect on_tube([1.5, 1.5, 1.5, 1.5, 0.1]).pattern.placed[4].disk.rise > 1.5
}

test "a disk as wide as the cylinder sits on the one below" {
  stack = on_tube([5.0; 3])
  expect is_at(disks_of(stack)[1], around(5.0), 5.0 + 75.0.sqrt(), exact)
  expect stack.pattern.neighbors[1] == [0, 2]
}

test "a row that's too long by less than the tolerance still fits" {
  expect on_tube([1.0005; 5], tolerance: 0.01).pattern.placed[4].disk.rise == 1.0005
  expect on_tube([1.0005; 5], tolerance: 0.001).pattern.placed[4].disk.rise > 1.0015
}

test "a notch that's higher by less than the tolerance wins if its angle is smaller" {
  // The row of four ends 0.08 short, which makes its last notch 0.024 lower than the others.
  (tied, untied) = (on_tube([1.24; 5], tolerance: 0.025), on_tube([1.24; 5], tolerance: 0.023))
  expect is_at(disks_of(tied)[4], around(1.24), 1.24 + 1.24 * 3.0.sqrt(), exact)
  expect is_at(disks_of(untied)[4], around(8.72), 1.24 + 4.512.sqrt(), exact)
}

test "a row that's too short by less than the tolerance goes all the way around" {
  (closed, open) = (on_tube([1.24; 4], tolerance: 0.081), on_tube([1.24; 4], tolerance: 0.079))
  expect closed.pattern.counts().left == 4 and closed.pattern.counts().right == 4
  expect open.pattern.counts().left == 0 and open.pattern.counts().right == 0
}

test "an item that doesn't fit is refused, and a smaller one may follow" {
  var stack = on_tube([1.5; 3], height: 3.0)
  expect stack.add(3, 1.5) fails :no_room
  expect stack.add(3, 0.5) == 3
  expect on_tube([5.1]) fails :no_room
}

test "a stack can start from a cone's tip" {
  // This unrolls to 60 degrees. The larger disk only fits around it well above the first.
  var stack = Stack<Text>.new(Surface.cone(0.0, 10.0, 3500.0.sqrt()))
  _ = stack.add("small", 1.0)
  _ = stack.add("large", 10.0)
  _ = stack.add("small", 1.0)
  rises = stack.pattern.placed.map(placed => placed.disk.rise)
  expect rises[0].is_near(2.0, 1e-9) and rises[1].is_near(20.0, 1e-9) and rises[2] > 17.0
  expect stack.pattern.placed[2].disk.angle.is_near(pi, 1e-6)
}

test "two disks that meet at a flat surface's center are opposite, and their notches tie" {
  unit = each(1.0, 25.4)
  var stack = Stack<Int>.new(Surface.cone(0.0, 2.0 * unit, 0.0))
  for radius in [0.5, 0.25, 0.5] { _ = stack.add(0, radius * unit) }
  expect stack.pattern.placed[2].disk.angle < pi
  expect stack.pattern.placed[1].disk.angle.is_near(pi, 1e-12)
}

test "two disks that meet at the center of a flat disk close off both sides" {
  var stack = stacked(Surface.cone(10.0, 0.0, 0.0), [5.0, 5.0])
  disks = disks_of(stack)
  expect is_at(disks[0], 0.0, 5.0, 1e-13) and is_at(disks[1], 180.0, 5.0, 1e-13)
  expect stack.add(2, 1.0) fails :no_room
}

test "a disk that moves up a cone to just clear another is at angle 0" {
  // This unrolls to 60 degrees, so the first disk reaches up to 1.5, and the second down to 1.5.
  unit = each(1.0, 25.4)
  var stack = Stack<Int>.new(Surface.cone(0.0, 3.5 * unit, 20.706279240848655 * unit))
  for radius in [0.5, 1.5] { _ = stack.add(0, radius * unit) }
  expect stack.pattern.placed[1].disk.angle == 0.0
}

test "a disk rests on the stack if it fits around the cone there to within the tolerance" {
  // The cone is from 10 to 10.2 around. One disk fits exactly at a rise of 80, and the other never.
  radius = each(5.08, 5.1)
  var stack = Stack<Int>.new(Surface.cone(10.0 / tau, 10.2 / tau, 100.0), 0.1)
  for index in 0..6 { _ = stack.add(index, 5.0) }
  expect stack.add(6, radius) == 6
  expect stack.pattern.neighbors[6] == [5] and stack.pattern.placed[6].disk.rise < 60.0
}

test "the default tolerance is a billionth of the widest radius, or the finest that's allowed" {
  cone = each(Surface.cone(2.0, 7.0, 12.0), Surface.cone(7.0, 2.0, 12.0))
  expect Stack<Int>.new(cone).pattern.tolerance.is_near(7e-9, 1e-18)
  expect Stack<Int>.new(Surface.cylinder(1.0, 1e6)).pattern.tolerance.is_near(1e-7, 1e-16)
}

test "the finest tolerance is 1e-13 of the length or the widest circumference" {
  (surface, finest) =
    each((Surface.cylinder(1.0, 100.0), 1e-11), (Surface.cone(0.0, 100.0 / tau, 1.0), 1e-11))
  expect Stack<Int>.new(surface, 1.01 * finest) succeeds
  expect Stack<Int>.new(surface, 0.99 * finest) fails BadTolerance { .. }
}

test "a radius of exactly ten times the tolerance is enough" {
  expect on_tube([0.7], tolerance: 0.07) succeeds
}

// Dividing gives the same floats as writing out the decimals would.
test "each limit on the tolerance allows the decimal that's on it, and nothing much beyond" {
  digits = F64(each(1..300))
  expect on_tube([digits / 100.0], tolerance: digits / 1e3) succeeds
  expect on_tube([0.999999 * digits / 100.0], tolerance: digits / 1e3) fails :too_small(_)

  long = Surface.cylinder(0.1, digits)
  expect Stack<Int>.new(long, digits / 1e13) succeeds
  expect Stack<Int>.new(long, 0.999999 * digits / 1e13) fails BadTolerance { .. }
}

test "bad numbers are refused" {
  bad = each(-1.0, 0.0, F64.infinity(), F64.nan())
  expect on_tube([bad]) fails :bad_radius
  expect on_tube([], tolerance: bad) fails BadTolerance { .. }
  expect on_tube([], tolerance: 1e-14) fails BadTolerance { .. }
  expect on_tube([2.4], tolerance: 0.25) fails :too_small(_)
  expect on_tube([2.5], tolerance: 0.25) succeeds
}
