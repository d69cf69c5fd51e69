import math { tau }
import ../sunflower { Counts, Stack, Surface, Zone }
import ./figures { is_at }
import ./helpers { band, disks_of, fill, numbers, stacked, started }

fn band_of(count: Size) -> Stack<Int> {
  var stack = started(band(60.0), 8, 13, 2.0)
  for item in 21..count { _ = stack.add(item, 2.0) }
  stack
}

fn has_rim(stack: Stack<Int>, height: F64, top_radius: F64) -> Bool {
  surface = stack.pattern.surface
  surface.height.is_near(height, 5e-6) and surface.top_radius.is_near(top_radius, 5e-6)
}

fn has_same_items(a: Stack<Int>, b: Stack<Int>) -> Bool {
  a.pattern.placed == b.pattern.placed and a.pattern.neighbors == b.pattern.neighbors
}

test "a full band that's raised carries on like one that was made that tall" {
  var stack = started(band(20.0), 8, 13, 2.0), tall = started(band(30.0), 8, 13, 2.0)
  fill(edit stack, 2.0)
  expect stack.pattern.placed.size == 63

  stack.move_rim(30.0)
  fill(edit stack, 2.0)
  fill(edit tall, 2.0)
  counts = Counts { left: 8, right: 13 }
  expect is_at(disks_of(stack)[63], 339.5603, 18.00778) and stack.pattern.placed.size == 103
  expect stack.pattern.zones() == [Zone { first: 20, last: 102, counts }]
  expect has_same_items(stack, tall)
}

test "a band that's lowered keeps its items, and is full sooner" {
  var stack = band_of(40)
  stack.move_rim(20.0)
  expect has_rim(stack, 20.0, 10.0) and has_same_items(stack, band_of(40))
  fill(edit stack, 2.0)
  expect stack.pattern.placed.size == 63
}

test "a narrowing cone can be raised as far as its tip" {
  var stack = Stack<Int>.new(Surface.cone(20.0, 10.0, 60.0))
  stack.move_rim(90.0)
  expect has_rim(stack, 90.0, 5.0)
  stack.move_rim(120.0)
  expect stack.move_rim(121.0) fails :past_tip(_)
  expect stack.move_rim(each(0.0, -1.0, F64.infinity(), F64.nan())) fails :bad_height
  expect stack.pattern.surface.height == 120.0 and stack.pattern.surface.top_radius == 0.0
}

// The height of the tip that a stack gives when it refuses a height.
fn refused_at(take stack: Stack<Int>, height: F64) -> F64? {
  var moved = stack
  moved.move_rim(height) catch :past_tip(tip) { return tip }
  none
}

test "a pointed cone returns to its own height" {
  var stack = Stack<Int>.new(Surface.cone(1.0, 0.0, 12.0))
  if each(false, true) {
    _ = stack.add(0, 0.3)
    stack.trim()
  } else {
    stack.move_rim(6.0)
  }

  stack.move_rim(12.0)
  expect stack.pattern.surface.height == 12.0 and stack.pattern.surface.top_radius == 0.0
  expect refused_at(stack, 13.0) == 12.0
}

// Dividing gives the same floats as writing out the decimals would.
test "a height from a tip to one tolerance past it means the tip, however they round" {
  (bottom, tenths) = (F64(each(2..=12)), F64(each(1..=30)))
  var stack = Stack<Int>.new(Surface.cone(bottom, bottom - 1.0, tenths / 10.0), 0.1)
  tip = bottom * tenths / 10.0
  for height in [tip, (bottom * tenths + 1.0) / 10.0] {
    stack.move_rim(height)
    surface = stack.pattern.surface
    expect surface.top_radius == 0.0 and surface.height.is_near(tip, 1e-13)
    expect surface.length.is_near(bottom.hypot(tip), 1e-13)
  }

  expect stack.move_rim(tip + 0.100001) fails :past_tip(_)
  stack.move_rim(tip - 1e-9)
  expect stack.pattern.surface.top_radius > 0.0
}

test "choosing counts and starting go by the new rim" {
  var stack = Stack<Int>.new(band(9.0))
  expect stack.suitable_counts(2.0) is none
  stack.move_rim(9.2)
  expect stack.suitable_counts(2.0) == Counts { left: 8, right: 13 }
  expect stack.start(8, 13, 2.0, numbers(21)) succeeds
  expect stack.move_rim(50_000.0) succeeds
  expect stack.move_rim(1_000_000.0) fails :tolerance_too_fine(_)
  expect has_rim(stack, 50_000.0, 10.0) and stack.pattern.tolerance == 1e-8

  var lowered = Stack<Int>.new(band(60.0))
  lowered.move_rim(9.0)
  expect lowered.suitable_counts(2.0) is none
  expect lowered.start(8, 13, 2.0, numbers(21)) fails :does_not_fit
}

test "the tolerance limits the new length, and the new circumference" {
  var tube = Stack<Int>.new(band()), funnel = Stack<Int>.new(Surface.cone(0.0, 1.0, 1.0), 1e-8)
  expect tube.move_rim(1e5) succeeds
  expect tube.move_rim(1.000001e5) fails :tolerance_too_fine(_)
  expect funnel.move_rim(1e5 / tau) succeeds
  expect funnel.move_rim(1.000001e5 / tau) fails :tolerance_too_fine(_)
}

test "a rim can go back to where it was, even at the finest tolerance" {
  height = 1e5 * F64(each(1..=100)) / 0.7
  var stack = Stack<Int>.new(Surface.cone(3.0, each(0.0, 1.0, 3.0, 7.0), height))
  stack.move_rim(1.0)
  expect stack.move_rim(height) succeeds
}

test "a move to the same height changes nothing" {
  surface = Surface.cone(3.3, F64(each(0..=9)), F64(each(1..=9)))
  var stack = Stack<Int>.new(surface)
  stack.move_rim(surface.height)
  expect stack == Stack<Int>.new(surface)
}

test "a rim can't cut into any item by more than the tolerance" {
  // The older item is the one that reaches up to 4.
  var stack = stacked(band(), [2.0, 1.0], 0.1)
  expect stack.move_rim(each(0.1, 2.0, 3.89)) fails :cuts_items
  expect stack == stacked(band(), [2.0, 1.0], 0.1)
  expect stack.move_rim(3.9) succeeds
}

test "the first refusal that applies is the one that's given" {
  var flat = stacked(Surface.cone(20.0, 5.0, 0.0), [1.0])
  expect flat.move_rim(each(0.0, 0.99e-50, 1.01e50)) fails :bad_height
  expect flat.move_rim(each(1e-50, 1e50)) fails :flat

  // This one's tip is at a height of a million.
  var spire = stacked(Surface.cone(10.0, 9.999, 100.0), [1.0])
  expect spire.move_rim(1.01e50) fails :bad_height
  expect spire.move_rim(2e6) fails :past_tip(_)
  expect spire.move_rim(5e5) fails :tolerance_too_fine(_)
  expect spire.move_rim(1e-50) fails :cuts_items
}

test "a trimmed band has no room, until it's raised again" {
  var stack = band_of(40)
  stack.trim()
  expect has_rim(stack, 13.90958, 10.0) and has_same_items(stack, band_of(40))
  expect stack.add(40, 2.0) fails :no_room

  trimmed = stack
  stack.trim()
  expect stack == trimmed

  stack.move_rim(20.0)
  expect stack.add(40, 2.0) == 40
  expect is_at(disks_of(stack)[40], 261.3081, 12.16367)
}

test "a cone's top radius follows its rim, and its tolerance doesn't" {
  var stack = stacked(Surface.cone(0.0, 11.0, 75.0), [1.0; 50])
  tolerance = stack.pattern.tolerance
  stack.trim()
  expect has_rim(stack, 21.08147, 3.09195)

  stack.move_rim(150.0)
  expect has_rim(stack, 150.0, 22.0)
  expect stack.pattern.tolerance == tolerance and tolerance.is_near(1.1e-8, 1e-20)
  expect stack.add(50, 1.0) == 50
  expect is_at(disks_of(stack)[50], 194.6704, 20.37851)
}

test "an empty stack can't be trimmed" {
  cone = Surface.cone(20.0, 10.0, 60.0)
  var stack = Stack<Int>.new(cone)
  expect stack.trim() fails :empty
  expect stack == Stack<Int>.new(cone)
}

test "a flat ring can be trimmed, but not moved to a height" {
  var stack = stacked(Surface.cone(5.0, 20.0, 0.0), [1.0; 3])
  expect stack.move_rim(1.0) fails :flat
  stack.trim()
  expect stack.pattern.surface.height == 0.0 and stack.pattern.surface.top_radius == 7.0
  fill(edit stack, 1.0)
  expect stack.pattern.placed.size == 18
}

test "trimming a flat surface that's filled inward widens its hole" {
  var stack = stacked(Surface.cone(20.0, each(0.0, 5.0), 0.0), [1.0; 3])
  stack.trim()
  expect stack.pattern.surface.height == 0.0 and stack.pattern.surface.top_radius == 18.0
}

test "a trim doesn't raise the rim to an item that hangs over it" {
  var stack = stacked(band(3.95), [2.0], 0.1)
  stack.trim()
  expect stack == stacked(band(3.95), [2.0], 0.1)
}

test "a trim stops at an older item only if it would cut in by more than the tolerance" {
  (last, height) = each((0.5, 4.0), (1.94, 4.0), (1.96, 3.92))
  var stack = stacked(band(), [1.0, 2.0, last], min(0.1, last / 10.0))
  stack.trim()
  expect stack.pattern.surface.height == height
}

test "trimming and raising before every item gives the same stack as leaving the rim alone" {
  (bottom, top, height) =
    each((2.0, 2.0, 60.0), (0.0, 11.0, 75.0), (0.0, 9.0, 5.0), (4.0, 0.0, 30.0), (6.0, 0.0, 8.0))
  sizes = each([1.0, 1.0, 1.0], [1.5, 0.25, 0.7])
  var still = stacked(Surface.cone(bottom, top, height), [1.0]), moved = copy still
  for item in 1..60 {
    moved.trim()
    moved.move_rim(height)
    radius = sizes[item % 3]
    _ = still.add(item, radius) catch :no_room {
      expect moved.add(item, radius) fails :no_room
      continue
    }

    _ = moved.add(item, radius)
  }

  expect has_same_items(moved, still)
}

// A height or a radius is often a multiple of the surface's own, or it would hardly ever be
// accepted.
type Step = move_to(F64) | scale(u8) | trim | add(u8)

fn take_step(edit stack: Stack<Int>, step: Step) {
  surface = stack.pattern.surface
  span = min(surface.length, max(surface.radius_at(0.0), surface.top_radius))
  match step {
    :move_to(height) => stack.move_rim(height)
    :scale(tenths) => stack.move_rim(surface.height * F64(tenths) / 10.0)
    :trim => stack.trim()
    :add(parts) => _ = stack.add(0, span / F64(parts))
  }
}

test "any moves at all leave every item on the surface, and never cause a panic" (
  measures: [F64; 3],
  tolerance: F64?,
  steps: List<Step>,
) {
  first = Surface.cone(measures[0].abs(), measures[1].abs(), measures[2].abs()) catch _ { return }
  var stack = Stack<Int>.new(first, tolerance) catch _ { return }
  for step in steps {
    before = stack
    take_step(edit stack, step) catch _ { expect stack == before }

    (pattern, surface) = (stack.pattern, stack.pattern.surface)
    expect pattern.placed[..before.pattern.placed.size] == before.pattern.placed
    expect surface.top_radius >= 0.0 and (surface.height == 0.0) == (first.height == 0.0)
    expect step is not :trim or surface.height <= before.pattern.surface.height
    expect Stack<Int>.new(surface, pattern.tolerance) succeeds
    for placed in pattern.placed {
      expect placed.disk.rise + placed.disk.radius <= surface.length + pattern.tolerance
    }
  }
}

test "a cone that's made with a tip keeps exactly that height for it, after any moves" (
  bottom: u8,
  tenths: u8,
  steps: List<Step>,
) {
  height = (F64(tenths) + 1.0) / 10.0
  var stack = Stack<Int>.new(Surface.cone(F64(bottom) + 1.0, 0.0, height))
  for step in steps {
    take_step(edit stack, step) catch _ {}
    expect refused_at(stack, 2.0 * height) == height

    for past in [0.0, stack.pattern.tolerance / 2.0] {
      var raised = copy stack
      raised.move_rim(height + past)
      expect raised.pattern.surface.height == height and raised.pattern.surface.top_radius == 0.0
    }
  }
}

test "so does one that's trimmed to an item which reaches its tip but for rounding" {
  (bottom, height) = (F64(each(10..=20)), F64(each(1..=10)))
  cone = Surface.cone(bottom, 0.0, height)
  var stack = stacked(cone, [cone.length / 2.0 * (1.0 - F64.epsilon())])
  stack.trim()
  expect stack.pattern.surface.height == height and stack.pattern.surface.top_radius == 0.0
}
