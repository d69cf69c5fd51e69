import math { pi, tau }
import random
import ../sunflower { Counts, Disk, Stack, Surface }
import ./model { Shape }

table Form      | bottom: F64 | top: F64   | height: F64 {
  thin_cylinder | 0.4         | 0.4        | 60.0
  cylinder      | 1.5         | 1.5        | 60.0
  five_around   | 10.0 / tau  | 10.0 / tau | 60.0
  short_band    | 3.0         | 3.0        | 3.0
  spire         | 1.5         | 0.0        | 12.0
  roof          | 4.0         | 0.0        | 2.0
  horn          | 0.0         | 4.0        | 30.0
  trumpet       | 0.0         | 9.0        | 18.0
  funnel        | 0.0         | 8.0        | 5.0
  bowl          | 1.0         | 8.0        | 8.0
  flat_outward  | 0.5         | 8.0        | 0.0
  flat_inward   | 4.0         | 0.5        | 0.0
  flat_filled   | 4.0         | 0.0        | 0.0
}

type Mix = equal | two_sizes | similar | shrinking | growing | wild

fn radii(mix: Mix, seed: u32, count: Size) -> List<F64> {
  var rng = random.new(seed)
  scale = 0.5 + rng.float()
  List.filled_by(count, index => match mix {
    :equal => 1.0
    :two_sizes => if rng.below(2) == 0 { 1.0 } else { 0.25 }
    :similar => scale * (0.8 + 0.4 * rng.float())
    :shrinking => 2.0 * scale * 0.93.powi(index)
    :growing => 0.3 * scale * 1.05.powi(index)
    :wild => 2.0 * 0.02.pow(rng.float())
  })
}

fn disks_of(stack: Stack<Int>) -> List<Disk> { stack.pattern.placed.map(placed => placed.disk) }

// Returns the disk, or none if there was no room.
fn try_add(edit stack: Stack<Int>, radius: F64) -> Disk? {
  index = stack.add(0, radius) catch :no_room { return none }
  stack.pattern.placed[index].disk
}

// A coarse tolerance is nearly the most that the smallest item allows.
type Fit = exact | close | coarse

fn tolerance_for(fit: Fit, sizes: [F64]) -> F64 {
  smallest = sizes.min() else 1.0
  match fit {
    :exact => 1e-9
    :close => smallest / 101.0
    :coarse => smallest / 10.1
  }
}

// Stacks some sizes, and compares each one from `first` on with the model.
fn compare_with_model(form: Form, sizes: [F64], fit: Fit, first: Size = 0) {
  tolerance = tolerance_for(fit, sizes)
  compare_on(
    Shape { bottom: form.bottom, top: form.top, height: form.height, tolerance },
    sizes,
    first,
  )
}

fn compare_on(shape: Shape, sizes: [F64], first: Size = 0) {
  var stack = Stack<Int>.new(Surface.cone(shape.bottom, shape.top, shape.height), shape.tolerance)
  for radius in sizes[..first] { _ = try_add(edit stack, radius) }
  compare_adding(shape, edit stack, sizes[first..])
}

fn compare_adding(shape: Shape, edit stack: Stack<Int>, sizes: [F64]) {
  for radius in sizes {
    expected = shape.next_place(disks_of(stack), radius)
    actual = try_add(edit stack, radius)
    expect (actual is none) == (expected is none)
    if actual is some(disk) and expected is some(place) {
      expect disk.radius == radius and disk.rise.is_near(place.rise, 1e-8)
      expect (disk.angle - place.angle + pi).floor_mod(tau).is_near(pi, 1e-6)

      parents = stack.pattern.placed[stack.pattern.placed.size - 1].parents
      expect parents.left == shape.parent(disks_of(stack), 1.0)
      expect parents.right == shape.parent(disks_of(stack), -1.0)
    }

    counts = stack.pattern.counts()
    expect (counts.left, counts.right) == shape.count_spirals(disks_of(stack))
  }
}

test "places, parents and counts agree with the model, for every form, mix and tolerance" {
  set_time_limit(120s)
  compare_with_model(each(Form.all), radii(each(Mix.all), 1, 30), each(Fit.all))
}

test "places, parents and counts agree with the model, for any sizes" (
  form: Form,
  mix: Mix,
  seed: u32,
  fit: Fit,
) {
  set_time_limit(120s)
  compare_with_model(form, radii(mix, seed, 30), fit)
}

// Here the tolerance decides where an item fits around the surface, and whether it does at all.
test "they agree for items about as wide as a slender cone" (seed: u32, is_widening: Bool) {
  var rng = random.new(seed)
  (narrow, wide) = (1.0 / pi, (1.01 + 0.1 * rng.float()) / pi)
  (bottom, top) = if is_widening { (narrow, wide) } else { (wide, narrow) }
  sizes = List.filled_by(20, _ => 0.95 + 0.2 * rng.float())
  compare_on(Shape { bottom, top, height: 30.0, tolerance: 0.09 }, sizes)
}

// Small items make a long front, of which the search looks at only a part for each place.
test "they still agree after hundreds of small items" {
  set_time_limit(120s)
  sizes = radii(each(Mix.equal, :two_sizes, :similar, :wild), 1, 303).map(radius => radius / 6.0)
  compare_with_model(each(Form.all), sizes, each(Fit.exact, :coarse), first: 300)
}

// Compares a start with the model, and then some items that are added to it. It returns the stack
// if the ring fit.
fn compare_start(shape: Shape, left: Size, right: Size, radius: F64, sizes: [F64]) -> Stack<Int>? {
  var stack = Stack<Int>.new(Surface.cone(shape.bottom, shape.top, shape.height), shape.tolerance)
  expected = shape.starting_ring(left, right, radius)
  stack.start(left, right, radius, List.filled(left + right, 0)) catch :does_not_fit {
    expect expected is none and stack.pattern.placed.is_empty()
    return none
  }

  places = expected else panic("the model has no ring")
  for index, placed in stack.pattern.placed {
    expect placed.disk.radius == radius and placed.disk.rise.is_near(places[index].rise, 1e-8)
    expect placed.disk.angle.is_near(places[index].angle, 1e-8)
    expect placed.parents.left == shape.parent(places[..=index], 1.0)
    expect placed.parents.right == shape.parent(places[..=index], -1.0)
  }

  compare_adding(shape, edit stack, sizes)
  stack
}

// A surface for a ring of unit disks. It's often steep or short, and its bottom is near the size
// that the ring closes around.
fn shape_for_ring(edit rng: random.Rng, disks: Size, tolerance: F64) -> Shape {
  flares = [0.0, 1.0, -1.0, 2.0 * rng.float() - 1.0, -rng.float(), 0.4 * rng.float() - 0.2]
  flare = flares[rng.below(flares.size)]
  bottom = max(F64(disks) * (0.5 + 0.6 * rng.float()) / pi - 2.0 * rng.float() * flare, 0.01)
  length = min(2.0 + 15.0 * rng.float(), if flare < 0.0 { -bottom / flare } else { 20.0 })
  height = length * (1.0 - flare * flare).sqrt()
  top = if length * flare + bottom < 1e-9 { 0.0 } else { length * flare + bottom }
  Shape { bottom, top, height, tolerance }
}

type Count = u8 where 1 <= it <= 10

test "a start, and the items after it, agree with the model and do no harm" (
  left: Count,
  seed: u32,
  mix: Mix,
  fit: Fit,
) {
  set_time_limit(120s)
  var rng = random.new(seed)
  least = Int(left).ceil_div(2)
  right = least + rng.below(2 * Int(left) - least + 1)
  sizes = radii(mix, seed, 12)
  for _ in 0..3 {
    shape = shape_for_ring(edit rng, left + right, tolerance_for(fit, sizes + [1.0]))
    stack = compare_start(shape, left, right, 1.0, sizes) else continue
    check_stack(shape, stack, ring_size: left + right)
  }
}

// Equal items on a started band have many places at nearly the same rise, and a coarse tolerance
// ties them. Wherever the item goes, a disk on each side has to keep it from rolling off.
test "on a started band, no item is left where it could roll lower" (left: Count, seed: u32) {
  set_time_limit(120s)
  var rng = random.new(seed)
  least = Int(left).ceil_div(2)
  right = least + rng.below(2 * Int(left) - least + 1)
  (l, r) = (F64(left), F64(right))
  for _ in 0..10 {
    radius = (l * l + r * r + (2.0 * rng.float() - 1.0) * l * r).sqrt() / pi
    shape = Shape { bottom: radius, top: radius, height: 60.0, tolerance: 0.1 * rng.float() + 1e-9 }
    stack = compare_start(shape, left, right, 1.0, [1.0; 4]) else continue
    disks = disks_of(stack)
    for index in left + right..disks.size {
      sides = stack.pattern.neighbors[index]
        .filter(other => other < index)
        .map(other => (disks[other].angle - disks[index].angle).sin())
      expect sides.any(side => side < 1e-9) and sides.any(side => side > -1e-9)
    }
  }
}

test "the counts that suit are the largest Fibonacci pair that the model can start" (
  size: Count,
  seed: u32,
  fit: Fit,
) {
  set_time_limit(120s)
  var rng = random.new(seed)
  shape = shape_for_ring(edit rng, 2 * Int(size), tolerance_for(fit, [1.0]))
  stack = Stack<Int>.new(Surface.cone(shape.bottom, shape.top, shape.height), shape.tolerance)
  pairs = [(1, 1), (1, 2), (2, 3), (3, 5), (5, 8), (8, 13), (13, 21), (21, 34)]
  expected = pairs.last_where(((left, right)) => shape.starting_ring(left, right, 1.0) is not none)
  expect stack.suitable_counts(1.0) == expected.map(((left, right)) => Counts { left, right })
}

// Trims a stack, or moves its rim to a height that's often near its last item, and compares that
// with the model. It returns the model's shape afterward.
fn compare_move(shape: Shape, edit stack: Stack<Int>, edit rng: random.Rng) -> Shape {
  before = stack
  disks = disks_of(before)
  near = (before.pattern.placed.last()?.center.z else 0.0) + 4.0 * rng.float() - 1.0
  height = if rng.below(3) == 0 { 1e6.pow(rng.float().powi(2)) } else { near }
  is_trim = rng.below(3) == 0
  expected = if is_trim { shape.trimmed(disks) } else { shape.moved(disks, height) }
  (if is_trim { stack.trim() } else { stack.move_rim(height) }) catch _ {
    expect expected is none and stack == before
    return shape
  }

  moved = expected else panic("the model refuses this move")
  (pattern, surface) = (stack.pattern, stack.pattern.surface)
  expect surface.height.is_near(moved.height, 1e-8) and surface.top_radius >= 0.0
  expect surface.top_radius.is_near(moved.top, 1e-8 * max(moved.top, 1.0))
  expect surface.length.is_near(moved.length(), 1e-8 * moved.length())
  expect pattern.placed == before.pattern.placed and pattern.neighbors == before.pattern.neighbors
  expect pattern.tolerance == shape.tolerance
  moved
}

test "moves of the rim, and the items between them, agree with the model and do no harm" (
  form: Form,
  mix: Mix,
  seed: u32,
  fit: Fit,
) {
  set_time_limit(120s)
  sizes = radii(mix, seed, 30)
  tolerance = tolerance_for(fit, sizes)
  var shape = Shape { bottom: form.bottom, top: form.top, height: form.height, tolerance }
  var stack = Stack<Int>.new(Surface.cone(form.bottom, form.top, form.height), tolerance)
  var rng = random.new(seed)
  for batch in sizes.chunks(3) {
    shape = compare_move(shape, edit stack, edit rng)
    compare_adding(shape, edit stack, batch)
    if not stack.pattern.placed.is_empty() { check_stack(shape, stack) }
  }
}

// The rest of these look for harm, on shapes and tolerances that are too awkward for the model.

table Edge             | bottom: F64 | top: F64          | height: F64 {
  cylinder             | 10.0 / tau  | 10.0 / tau        | 60.0
  nearly_cylinder      | 10.0 / tau  | 10.0 / tau + 1e-3 | 60.0
  half_circle_from_tip | 0.0         | 6.0               | 108.0.sqrt()
  half_circle_to_tip   | 6.0         | 0.0               | 108.0.sqrt()
  sixth_of_a_circle    | 0.0         | 10.0              | 3500.0.sqrt()
  needle               | 0.0         | 2.0               | 200.0
  flat_from_center     | 0.0         | 8.0               | 0.0
  flat_to_center       | 4.0         | 0.0               | 0.0
  nearly_flat          | 0.0         | 8.0               | 1e-4
  pinhole              | 1e-9        | 8.0               | 0.0
}

type Fineness = fine | coarse

fn grow(edge: Edge, mix: Mix, seed: u32, fineness: Fineness, count: Size) -> Stack<Int> {
  sizes = radii(mix, seed, count)
  tolerance = if fineness is :fine { 1e-8 } else { (sizes.min() else 1.0) / 10.1 }
  var stack = Stack<Int>.new(Surface.cone(edge.bottom, edge.top, edge.height), tolerance)
  for radius in sizes { _ = try_add(edit stack, radius) }
  stack
}

fn check_for_harm(edge: Edge, mix: Mix, seed: u32, fineness: Fineness) {
  stack = grow(edge, mix, seed, fineness, 60)
  tolerance = stack.pattern.tolerance
  check_stack(Shape { bottom: edge.bottom, top: edge.top, height: edge.height, tolerance }, stack)
}

fn check_stack(shape: Shape, stack: Stack<Int>, ring_size: Size = 0) {
  (disks, tolerance) = (disks_of(stack), shape.tolerance)
  expect not disks.is_empty()
  for index, disk in disks {
    expect shape.holds(disk, tolerance) and 0.0 <= disk.angle < tau
    for other in 0..index {
      gap = shape.gap(disks[other], disk)
      expect gap >= -tolerance
      if not gap.is_near(tolerance, 1e-10) {
        expect stack.pattern.neighbors[index].has(other) == (gap < tolerance)
      }
    }

    parents = stack.pattern.placed[index].parents
    for parent in [parents.left, parents.right] {
      older = parent else continue
      expect older < index and disks[older].rise < disk.rise - tolerance
      expect shape.gap(disks[older], disk) <= tolerance + 1e-10
    }

    // Nothing that's lowered straight down gets further than this disk did.
    if index < ring_size { continue }
    lower = disk.rise - tolerance - 1e-6
    for tenth in 0..10 {
      probe = Disk { angle: F64(tenth) * tau / 10.0, rise: lower, radius: disk.radius }
      expect not shape.holds(probe, 0.0) or is_blocked(shape, disks[..index], probe)
    }
  }
}

// Whether a disk overlaps another where it is, or somewhere on its way down to there.
fn is_blocked(shape: Shape, disks: [Disk], probe: Disk) -> Bool {
  disks.find_last_where(disk => {
    closest = Disk { ..probe, rise: max(probe.rise, shape.closest_rise(disk, probe.angle)) }
    shape.gap(disk, closest) < 1e-9
  }) is not none
}

test "no disk overlaps or passes up a lower place, on every awkward shape" {
  set_time_limit(120s)
  check_for_harm(each(Edge.all), each(Mix.all), 1, each(Fineness.all))
}

test "no disk overlaps or passes up a lower place, for any sizes" (
  edge: Edge,
  mix: Mix,
  seed: u32,
  fineness: Fineness,
) {
  set_time_limit(120s)
  check_for_harm(edge, mix, seed, fineness)
}

test "nor does one that's added to a starting ring, on every awkward shape that takes one" {
  set_time_limit(120s)
  (edge, sizes) = (each(Edge.all), radii(each(Mix.all), 1, 30))
  shape = Shape { bottom: edge.bottom, top: edge.top, height: edge.height, tolerance: 1e-8 }
  var stack = Stack<Int>.new(Surface.cone(edge.bottom, edge.top, edge.height), shape.tolerance)
  counts = stack.suitable_counts(1.0) else return
  stack.start(counts.left, counts.right, 1.0, List.filled(counts.left + counts.right, 0))
  for radius in sizes { _ = try_add(edit stack, radius) }
  check_stack(shape, stack, ring_size: counts.left + counts.right)
}

// A change of units changes all the rounding, so this fails if rounding settles a tie.
fn compare_units(bottom: F64, top: F64, height: F64, sizes: [F64], unit: F64) {
  var plain = Stack<Int>.new(Surface.cone(bottom, top, height))
  var scaled = Stack<Int>.new(Surface.cone(bottom * unit, top * unit, height * unit))
  for radius in sizes {
    (a, b) = (try_add(edit plain, radius), try_add(edit scaled, radius * unit))
    expect (a is none) == (b is none)
    if a is some(disk) and b is some(same) { expect disk.rise.is_near(same.rise / unit, 1e-9) }
  }

  expect plain.pattern.neighbors == scaled.pattern.neighbors
  for index, placed in plain.pattern.placed {
    same = scaled.pattern.placed[index]
    expect placed.parents == same.parents and placed.counts == same.counts
    expect (placed.disk.angle - same.disk.angle + pi).floor_mod(tau).is_near(pi, 1e-9)
  }
}

test "the unit of length doesn't change the arrangement" {
  (form, mix, unit) = (each(Form.all), each(Mix.equal, :two_sizes), each(25.4, 1e-40, 1e40))
  compare_units(form.bottom, form.top, form.height, radii(mix, 1, 60), unit)
}

// Round sizes on these shapes often only just touch, where a small error in a length makes a much
// larger one in an angle.
test "nor does it on awkward shapes, for any two round sizes" {
  round = [0.25, 0.5, 0.7, 1.5, 2.0]
  (edge, a, b) = (each(Edge.all), round[each(0..round.size)], round[each(0..round.size)])
  for unit in [25.4, 0.1, 3.0] {
    compare_units(edge.bottom, edge.top, edge.height, [a, b, a, b, b, a, a, b], unit)
  }
}

test "any numbers at all are placed or refused, and never cause a panic" (
  measures: [F64; 3],
  tolerance: F64?,
  sizes: List<F64>,
) {
  surface = Surface.cone(measures[0].abs(), measures[1].abs(), measures[2].abs()) catch _ { return }
  var stack = Stack<Int>.new(surface, tolerance) catch _ { return }
  for radius in sizes {
    before = disks_of(stack)
    index = stack.add(0, radius.abs()) catch _ {
      expect disks_of(stack) == before
      continue
    }

    expect index == before.size and disks_of(stack)[..index] == before
  }
}

// With measures in tenths, as a jeweler might give, a gap is often exactly the tolerance. Rounding
// then decides whether it's a contact, and each part of the package has to cope with either answer.
type Tenths = u8 where 10 <= it <= 30
type Beads = List<Tenths> where 1 <= it.size <= 4

test "gaps of exactly the tolerance do no harm" (around: u8, beads: Beads, is_fine: Bool) {
  radius = (6.0 + F64(around) / 10.0) / tau
  tolerance = if is_fine { 0.05 } else { 0.1 }
  var stack = Stack<Int>.new(Surface.cylinder(radius, 300.0), tolerance)
  for index in 0..40 { _ = stack.add(index, F64(beads[index % beads.size]) / 10.0) }
  check_stack(Shape { bottom: radius, top: radius, height: 300.0, tolerance }, stack)
}

// A row may be too long or too short by this much of the tolerance.
type Percent = i8 where -90 <= it <= 90
type Around = u8 where 2 <= it <= 12
type Digits = u8 where 2 <= it <= 8

// In a honeycomb, the last disk of a row touches four others, and any two of them give nearly the
// same place. If the choice among those magnifies an error, the rows above will show it.
test "a small misfit stays small, however many rows are stacked on it" (
  around: Around,
  bead: Tenths,
  digits: Digits,
  misfit: Percent,
) {
  radius = F64(bead) / 10.0
  tolerance = 0.1.powi(digits)
  spare = tolerance * F64(misfit) / 100.0
  surface = Surface.cylinder((2.0 * radius * F64(around) + spare) / tau, 300.0)
  var stack = Stack<Int>.new(surface, tolerance)
  for row in 0..40 {
    // The one notch in each row that's too wide or too narrow moves its disk by less than this.
    leeway = F64(row) * spare.abs() + 1e-11
    for _ in 0..around {
      placed = stack.pattern.placed[stack.add(0, radius)]
      expect placed.disk.rise.is_near(radius + F64(row) * radius * 3.0.sqrt(), leeway)
      expect row == 0 or (placed.counts.left == around and placed.counts.right == around)
    }
  }
}
