// Compares adds, starts and moves of the rim with the slow model.

import math { pi, tau }
import random
import ../sunflower { Counts, Stack }
import ./checks { check_stack }
import ./helpers { disks_of, stack_on, try_add }
import ./model { Shape }
import ./samples {
  Fit, Form, Mix, ModeledForm, modeled_forms, radii, right_count_for, tolerance_for,
}

// Stacks some sizes, and compares each one from `first` on with the model.
fn compare_on(shape: Shape, sizes: [F64], first: Size = 0) {
  var stack = stack_on(shape)
  for radius in sizes[..first] { _ = try_add(edit stack, radius) }
  compare_adding(shape, edit stack, sizes[first..])
}

fn compare_with_model(form: Form, sizes: [F64], fit: Fit, first: Size = 0) {
  compare_on(form.shape(tolerance_for(fit, sizes)), sizes, first)
}

fn compare_adding(shape: Shape, edit stack: Stack<Int>, sizes: [F64]) {
  for radius in sizes {
    expected = shape.next_place(disks_of(stack), radius)
    actual = try_add(edit stack, radius)
    expect (actual is none) == (expected is none)
    if actual is some(disk) and expected is some(place) {
      expect disk.radius == radius and disk.rise.is_near(place.rise, 1e-8)
      expect (disk.angle - place.angle + pi).floor_mod(tau).is_near(pi, 1e-6)

      parents = stack.pattern.placed[stack.pattern.placed.size - 1].parents
      expect parents.left == shape.parent(disks_of(stack), 1.0)
      expect parents.right == shape.parent(disks_of(stack), -1.0)
    }

    counts = stack.pattern.counts()
    expect (counts.left, counts.right) == shape.count_spirals(disks_of(stack))
  }
}

test "places, parents and counts agree with the model, for every form, mix and tolerance" {
  set_time_limit(120s)
  compare_with_model(each(modeled_forms), radii(each(Mix.all), 1, 30), each(Fit.all))
}

test "places, parents and counts agree with the model, for any sizes" (
  form: ModeledForm,
  mix: Mix,
  seed: u32,
  fit: Fit,
) {
  set_time_limit(120s)
  compare_with_model(form, radii(mix, seed, 30), fit)
}

// Here the tolerance decides where an item fits around the surface, and whether it does at all.
test "they agree for items about as wide as a slender cone" (seed: u32, is_widening: Bool) {
  var rng = random.new(seed)
  (narrow, wide) = (1.0 / pi, (1.01 + 0.1 * rng.float()) / pi)
  (bottom, top) = if is_widening { (narrow, wide) } else { (wide, narrow) }
  sizes = List.filled_by(20, _ => 0.95 + 0.2 * rng.float())
  compare_on(Shape { bottom, top, height: 30.0, tolerance: 0.09 }, sizes)
}

// Small items make a long front, of which the search looks at only a part for each place.
test "they still agree after hundreds of small items" {
  set_time_limit(120s)
  sizes = radii(each(Mix.equal, :two_sizes, :similar, :wild), 1, 303).map(radius => radius / 6.0)
  compare_with_model(each(modeled_forms), sizes, each(Fit.exact, :coarse), first: 300)
}

// Compares a start with the model, and then some items that are added to it. It returns the stack
// if the ring fit.
fn compare_start(shape: Shape, left: Size, right: Size, radius: F64, sizes: [F64]) -> Stack<Int>? {
  var stack = stack_on(shape)
  expected = shape.starting_ring(left, right, radius)
  stack.start(left, right, radius, List.filled(left + right, 0)) catch :does_not_fit {
    expect expected is none and stack.pattern.placed.is_empty()
    return none
  }

  places = expected else panic("the model has no ring")
  for index, placed in stack.pattern.placed {
    expect placed.disk.radius == radius and placed.disk.rise.is_near(places[index].rise, 1e-8)
    expect placed.disk.angle.is_near(places[index].angle, 1e-8)
    expect placed.parents.left == shape.parent(places[..=index], 1.0)
    expect placed.parents.right == shape.parent(places[..=index], -1.0)
  }

  compare_adding(shape, edit stack, sizes)
  stack
}

// A surface for a ring of unit disks. It's often steep or short, and its bottom is near the size
// that the ring closes around.
fn shape_for_ring(edit rng: random.Rng, disks: Size, tolerance: F64) -> Shape {
  flares = [0.0, 1.0, -1.0, 2.0 * rng.float() - 1.0, -rng.float(), 0.4 * rng.float() - 0.2]
  flare = flares[rng.below(flares.size)]
  bottom = max(F64(disks) * (0.5 + 0.6 * rng.float()) / pi - 2.0 * rng.float() * flare, 0.01)
  length = min(2.0 + 15.0 * rng.float(), if flare < 0.0 { -bottom / flare } else { 20.0 })
  height = length * (1.0 - flare * flare).sqrt()
  top = if length * flare + bottom < 1e-9 { 0.0 } else { length * flare + bottom }
  Shape { bottom, top, height, tolerance }
}

type Count = u8 where 1 <= it <= 10

test "a start, and the items after it, agree with the model and do no harm" (
  left: Count,
  seed: u32,
  mix: Mix,
  fit: Fit,
) {
  set_time_limit(120s)
  var rng = random.new(seed)
  right = right_count_for(left, edit rng)
  sizes = radii(mix, seed, 12)
  for _ in 0..3 {
    shape = shape_for_ring(edit rng, left + right, tolerance_for(fit, sizes + [1.0]))
    stack = compare_start(shape, left, right, 1.0, sizes) else continue
    check_stack(shape, stack, ring_size: left + right)
  }
}

// Equal items on a started band have many places at nearly the same rise, and a coarse tolerance
// ties them. Wherever the item goes, a disk on each side has to keep it from rolling off.
test "on a started band, no item is left where it could roll lower" (left: Count, seed: u32) {
  set_time_limit(120s)
  var rng = random.new(seed)
  right = right_count_for(left, edit rng)
  (l, r) = (F64(left), F64(right))
  for _ in 0..10 {
    radius = (l * l + r * r + (2.0 * rng.float() - 1.0) * l * r).sqrt() / pi
    shape = Shape { bottom: radius, top: radius, height: 60.0, tolerance: 0.1 * rng.float() + 1e-9 }
    stack = compare_start(shape, left, right, 1.0, [1.0; 4]) else continue
    disks = disks_of(stack)
    for index in left + right..disks.size {
      sides = stack.pattern.neighbors[index]
        .filter(other => other < index)
        .map(other => (disks[other].angle - disks[index].angle).sin())
      expect sides.any(side => side < 1e-9) and sides.any(side => side > -1e-9)
    }
  }
}

test "the counts that suit are the largest Fibonacci pair that the model can start" (
  size: Count,
  seed: u32,
  fit: Fit,
) {
  set_time_limit(120s)
  var rng = random.new(seed)
  shape = shape_for_ring(edit rng, 2 * Int(size), tolerance_for(fit, [1.0]))
  pairs = [(1, 1), (1, 2), (2, 3), (3, 5), (5, 8), (8, 13), (13, 21), (21, 34)]
  expected = pairs.last_where(((left, right)) => shape.starting_ring(left, right, 1.0) is not none)
  expect stack_on(shape).suitable_counts(1.0)
    == expected.map(((left, right)) => Counts { left, right })
}

// Trims a stack, or moves its rim to a height that's often near its last item, and compares that
// with the model. It returns the model's shape afterward.
fn compare_move(shape: Shape, edit stack: Stack<Int>, edit rng: random.Rng) -> Shape {
  before = stack
  disks = disks_of(before)
  near = (before.pattern.placed.last()?.center.z else 0.0) + 4.0 * rng.float() - 1.0
  height = if rng.below(3) == 0 { 1e6.pow(rng.float().powi(2)) } else { near }
  is_trim = rng.below(3) == 0
  expected = if is_trim { shape.trimmed(disks) } else { shape.moved(disks, height) }
  (if is_trim { stack.trim() } else { stack.move_rim(height) }) catch _ {
    expect expected is none and stack == before
    return shape
  }

  moved = expected else panic("the model refuses this move")
  (pattern, surface) = (stack.pattern, stack.pattern.surface)
  expect surface.height.is_near(moved.height, 1e-8) and surface.top_radius >= 0.0
  expect surface.top_radius.is_near(moved.top, 1e-8 * max(moved.top, 1.0))
  expect surface.length.is_near(moved.length(), 1e-8 * moved.length())
  expect pattern.placed == before.pattern.placed and pattern.neighbors == before.pattern.neighbors
  expect pattern.tolerance == shape.tolerance
  moved
}

test "moves of the rim, and the items between them, agree with the model and do no harm" (
  form: ModeledForm,
  mix: Mix,
  seed: u32,
  fit: Fit,
) {
  set_time_limit(120s)
  sizes = radii(mix, seed, 30)
  var shape = form.shape(tolerance_for(fit, sizes))
  var stack = stack_on(shape), rng = random.new(seed)
  for batch in sizes.chunks(3) {
    shape = compare_move(shape, edit stack, edit rng)
    compare_adding(shape, edit stack, batch)
    if not stack.pattern.placed.is_empty() { check_stack(shape, stack) }
  }
}
