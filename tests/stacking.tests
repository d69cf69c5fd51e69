import math { pi, tau }
import random
import ../sunflower { Counts, Disk, Stack, Surface }
import ./model { Shape }

// A modeled form is compared with the model. On an awkward one, round sizes often only just touch,
// and most of those are too much for the model.
table Form             | bottom: F64 | top: F64          | height: F64   | is_modeled: Bool | is_awkward: Bool {
  thin_cylinder        | 0.4         | 0.4               | 60.0          | true             | false
  cylinder             | 1.5         | 1.5               | 60.0          | true             | false
  short_band           | 3.0         | 3.0               | 3.0           | true             | false
  spire                | 1.5         | 0.0               | 12.0          | true             | false
  roof                 | 4.0         | 0.0               | 2.0           | true             | false
  horn                 | 0.0         | 4.0               | 30.0          | true             | false
  trumpet              | 0.0         | 9.0               | 18.0          | true             | false
  funnel               | 0.0         | 8.0               | 5.0           | true             | false
  bowl                 | 1.0         | 8.0               | 8.0           | true             | false
  flat_outward         | 0.5         | 8.0               | 0.0           | true             | false
  flat_inward          | 4.0         | 0.5               | 0.0           | true             | false
  five_around          | 10.0 / tau  | 10.0 / tau        | 60.0          | true             | true
  flat_to_center       | 4.0         | 0.0               | 0.0           | true             | true
  nearly_cylinder      | 10.0 / tau  | 10.0 / tau + 1e-3 | 60.0          | false            | true
  half_circle_from_tip | 0.0         | 6.0               | 108.0.sqrt()  | false            | true
  half_circle_to_tip   | 6.0         | 0.0               | 108.0.sqrt()  | false            | true
  sixth_of_a_circle    | 0.0         | 10.0              | 3500.0.sqrt() | false            | true
  needle               | 0.0         | 2.0               | 200.0         | false            | true
  flat_from_center     | 0.0         | 8.0               | 0.0           | false            | true
  nearly_flat          | 0.0         | 8.0               | 1e-4          | false            | true
  pinhole              | 1e-9        | 8.0               | 0.0           | false            | true
}

type ModeledForm = Form where it.is_modeled
type AwkwardForm = Form where it.is_awkward

const modeled_forms: List<Form> = Form.all.filter(form => form.is_modeled)
const awkward_forms: List<Form> = Form.all.filter(form => form.is_awkward)

fn Form.shape(self, tolerance: F64) -> Shape {
  Shape { bottom: @bottom, top: @top, height: @height, tolerance }
}

fn Form.surface(self, unit: F64) -> Surface {
  Surface.cone(@bottom * unit, @top * unit, @height * unit)
}

// An empty stack with the surface and the tolerance that the model has.
fn stack_on(shape: Shape) -> Stack<Int> {
  Stack<Int>.new(Surface.cone(shape.bottom, shape.top, shape.height), shape.tolerance)
}

type Mix = equal | two_sizes | similar | shrinking | growing | wild

fn radii(mix: Mix, seed: u32, count: Size) -> List<F64> {
  var rng = random.new(seed)
  scale = 0.5 + rng.float()
  List.filled_by(count, index => match mix {
    :equal => 1.0
    :two_sizes => if rng.below(2) == 0 { 1.0 } else { 0.25 }
    :similar => scale * (0.8 + 0.4 * rng.float())
    :shrinking => 2.0 * scale * 0.93.powi(index)
    :growing => 0.3 * scale * 1.05.powi(index)
    :wild => 2.0 * 0.02.pow(rng.float())
  })
}

fn disks_of(stack: Stack<Int>) -> List<Disk> { stack.pattern.placed.map(placed => placed.disk) }

// Returns the disk, or none if there was no room.
fn try_add(edit stack: Stack<Int>, radius: F64) -> Disk? {
  index = stack.add(0, radius) catch :no_room { return none }
  stack.pattern.placed[index].disk
}

// A coarse tolerance is nearly the most that the smallest item allows.
type Fit = exact | close | coarse

fn tolerance_for(fit: Fit, sizes: [F64]) -> F64 {
  smallest = sizes.min() else 1.0
  match fit {
    :exact => 1e-9
    :close => smallest / 101.0
    :coarse => smallest / 10.1
  }
}

// Stacks some sizes, and compares each one from `first` on with the model.
fn compare_on(shape: Shape, sizes: [F64], first: Size = 0) {
  var stack = stack_on(shape)
  for radius in sizes[..first] { _ = try_add(edit stack, radius) }
  compare_adding(shape, edit stack, sizes[first..])
}

fn compare_with_model(form: Form, sizes: [F64], fit: Fit, first: Size = 0) {
  compare_on(form.shape(tolerance_for(fit, sizes)), sizes, first)
}

fn compare_adding(shape: Shape, edit stack: Stack<Int>, sizes: [F64]) {
  for radius in sizes {
    expected = shape.next_place(disks_of(stack), radius)
    actual = try_add(edit stack, radius)
    expect (actual is none) == (expected is none)
    if actual is some(disk) and expected is some(place) {
      expect disk.radius == radius and disk.rise.is_near(place.rise, 1e-8)
      expect (disk.angle - place.angle + pi).floor_mod(tau).is_near(pi, 1e-6)

      parents = stack.pattern.placed[stack.pattern.placed.size - 1].parents
      expect parents.left == shape.parent(disks_of(stack), 1.0)
      expect parents.right == shape.parent(disks_of(stack), -1.0)
    }

    counts = stack.pattern.counts()
    expect (counts.left, counts.right) == shape.count_spirals(disks_of(stack))
  }
}

test "places, parents and counts agree with the model, for every form, mix and tolerance" {
  set_time_limit(120s)
  compare_with_model(each(modeled_forms), radii(each(Mix.all), 1, 30), each(Fit.all))
}

test "places, parents and counts agree with the model, for any sizes" (
  form: ModeledForm,
  mix: Mix,
  seed: u32,
  fit: Fit,
) {
  set_time_limit(120s)
  compare_with_model(form, radii(mix, seed, 30), fit)
}

// Here the tolerance decides where an item fits around the surface, and whether it does at all.
test "they agree for items about as wide as a slender cone" (seed: u32, is_widening: Bool) {
  var rng = random.new(seed)
  (narrow, wide) = (1.0 / pi, (1.01 + 0.1 * rng.float()) / pi)
  (bottom, top) = if is_widening { (narrow, wide) } else { (wide, narrow) }
  sizes = List.filled_by(20, _ => 0.95 + 0.2 * rng.float())
  compare_on(Shape { bottom, top, height: 30.0, tolerance: 0.09 }, sizes)
}

// Small items make a long front, of which the search looks at only a part for each place.
test "they still agree after hundreds of small items" {
  set_time_limit(120s)
  sizes = radii(each(Mix.equal, :two_sizes, :similar, :wild), 1, 303).map(radius => radius / 6.0)
  compare_with_model(each(modeled_forms), sizes, each(Fit.exact, :coarse), first: 300)
}

// Compares a start with the model, and then some items that are added to it. It returns the stack
// if the ring fit.
fn compare_start(shape: Shape, left: Size, right: Size, radius: F64, sizes: [F64]) -> Stack<Int>? {
  var stack = stack_on(shape)
  expected = shape.starting_ring(left, right, radius)
  stack.start(left, right, radius, List.filled(left + right, 0)) catch :does_not_fit {
    expect expected is none and stack.pattern.placed.is_empty()
    return none
  }

  places = expected else panic("the model has no ring")
  for index, placed in stack.pattern.placed {
    expect placed.disk.radius == radius and placed.disk.rise.is_near(places[index].rise, 1e-8)
    expect placed.disk.angle.is_near(places[index].angle, 1e-8)
    expect placed.parents.left == shape.parent(places[..=index], 1.0)
    expect placed.parents.right == shape.parent(places[..=index], -1.0)
  }

  compare_adding(shape, edit stack, sizes)
  stack
}

// A surface for a ring of unit disks. It's often steep or short, and its bottom is near the size
// that the ring closes around.
fn shape_for_ring(edit rng: random.Rng, disks: Size, tolerance: F64) -> Shape {
  flares = [0.0, 1.0, -1.0, 2.0 * rng.float() - 1.0, -rng.float(), 0.4 * rng.float() - 0.2]
  flare = flares[rng.below(flares.size)]
  bottom = max(F64(disks) * (0.5 + 0.6 * rng.float()) / pi - 2.0 * rng.float() * flare, 0.01)
  length = min(2.0 + 15.0 * rng.float(), if flare < 0.0 { -bottom / flare } else { 20.0 })
  height = length * (1.0 - flare * flare).sqrt()
  top = if length * flare + bottom < 1e-9 { 0.0 } else { length * flare + bottom }
  Shape { bottom, top, height, tolerance }
}

type Count = u8 where 1 <= it <= 10

test "a start, and the items after it, agree with the model and do no harm" (
  left: Count,
  seed: u32,
  mix: Mix,
  fit: Fit,
) {
  set_time_limit(120s)
  var rng = random.new(seed)
  least = Int(left).ceil_div(2)
  right = least + rng.below(2 * Int(left) - least + 1)
  sizes = radii(mix, seed, 12)
  for _ in 0..3 {
    shape = shape_for_ring(edit rng, left + right, tolerance_for(fit, sizes + [1.0]))
    stack = compare_start(shape, left, right, 1.0, sizes) else continue
    check_stack(shape, stack, ring_size: left + right)
  }
}

// Equal items on a started band have many places at nearly the same rise, and a coarse tolerance
// ties them. Wherever the item goes, a disk on each side has to keep it from rolling off.
test "on a started band, no item is left where it could roll lower" (left: Count, seed: u32) {
  set_time_limit(120s)
  var rng = random.new(seed)
  least = Int(left).ceil_div(2)
  right = least + rng.below(2 * Int(left) - least + 1)
  (l, r) = (F64(left), F64(right))
  for _ in 0..10 {
    radius = (l * l + r * r + (2.0 * rng.float() - 1.0) * l * r).sqrt() / pi
    shape = Shape { bottom: radius, top: radius, height: 60.0, tolerance: 0.1 * rng.float() + 1e-9 }
    stack = compare_start(shape, left, right, 1.0, [1.0; 4]) else continue
    disks = disks_of(stack)
    for index in left + right..disks.size {
      sides = stack.pattern.neighbors[index]
        .filter(other => other < index)
        .map(other => (disks[other].angle - disks[index].angle).sin())
      expect sides.any(side => side < 1e-9) and sides.any(side => side > -1e-9)
    }
  }
}

test "the counts that suit are the largest Fibonacci pair that the model can start" (
  size: Count,
  seed: u32,
  fit: Fit,
) {
  set_time_limit(120s)
  var rng = random.new(seed)
  shape = shape_for_ring(edit rng, 2 * Int(size), tolerance_for(fit, [1.0]))
  pairs = [(1, 1), (1, 2), (2, 3), (3, 5), (5, 8), (8, 13), (13, 21), (21, 34)]
  expected = pairs.last_where(((left, right)) => shape.starting_ring(left, right, 1.0) is not none)
  expect stack_on(shape).suitable_counts(1.0)
    == expected.map(((left, right)) => Counts { left, right })
}

// Trims a stack, or moves its rim to a height that's often near its last item, and compares that
// with the model. It returns the model's shape afterward.
fn compare_move(shape: Shape, edit stack: Stack<Int>, edit rng: random.Rng) -> Shape {
  before = stack
  disks = disks_of(before)
  near = (before.pattern.placed.last()?.center.z else 0.0) + 4.0 * rng.float() - 1.0
  height = if rng.below(3) == 0 { 1e6.pow(rng.float().powi(2)) } else { near }
  is_trim = rng.below(3) == 0
  expected = if is_trim { shape.trimmed(disks) } else { shape.moved(disks, height) }
  (if is_trim { stack.trim() } else { stack.move_rim(height) }) catch _ {
    expect expected is none and stack == before
    return shape
  }

  moved = expected else panic("the model refuses this move")
  (pattern, surface) = (stack.pattern, stack.pattern.surface)
  expect surface.height.is_near(moved.height, 1e-8) and surface.top_radius >= 0.0
  expect surface.top_radius.is_near(moved.top, 1e-8 * max(moved.top, 1.0))
  expect surface.length.is_near(moved.length(), 1e-8 * moved.length())
  expect pattern.placed == before.pattern.placed and pattern.neighbors == before.pattern.neighbors
  expect pattern.tolerance == shape.tolerance
  moved
}

test "moves of the rim, and the items between them, agree with the model and do no harm" (
  form: ModeledForm,
  mix: Mix,
  seed: u32,
  fit: Fit,
) {
  set_time_limit(120s)
  sizes = radii(mix, seed, 30)
  var shape = form.shape(tolerance_for(fit, sizes))
  var stack = stack_on(shape), rng = random.new(seed)
  for batch in sizes.chunks(3) {
    shape = compare_move(shape, edit stack, edit rng)
    compare_adding(shape, edit stack, batch)
    if not stack.pattern.placed.is_empty() { check_stack(shape, stack) }
  }
}

// The rest of these look for harm, on shapes and tolerances that are too awkward for the model.

fn check_for_harm(form: Form, sizes: [F64], fit: Fit) {
  shape = form.shape(tolerance_for(fit, sizes))
  var stack = stack_on(shape)
  for radius in sizes { _ = try_add(edit stack, radius) }
  check_stack(shape, stack)
}

fn check_stack(shape: Shape, stack: Stack<Int>, ring_size: Size = 0) {
  (disks, tolerance) = (disks_of(stack), shape.tolerance)
  expect not disks.is_empty()
  for index, disk in disks {
    expect shape.holds(disk, tolerance) and 0.0 <= disk.angle < tau
    for other in 0..index {
      gap = shape.gap(disks[other], disk)
      expect gap >= -tolerance
      if not gap.is_near(tolerance, 1e-10) {
        expect stack.pattern.neighbors[index].has(other) == (gap < tolerance)
      }
    }

    parents = stack.pattern.placed[index].parents
    for parent in [parents.left, parents.right] {
      older = parent else continue
      expect older < index and disks[older].rise < disk.rise - tolerance
      expect shape.gap(disks[older], disk) <= tolerance + 1e-10
    }

    // Nothing that's lowered straight down gets further than this disk did.
    if index < ring_size { continue }
    lower = disk.rise - tolerance - 1e-6
    for tenth in 0..10 {
      probe = Disk { angle: F64(tenth) * tau / 10.0, rise: lower, radius: disk.radius }
      expect not shape.holds(probe, 0.0) or is_blocked(shape, disks[..index], probe)
    }
  }
}

// Whether a disk overlaps another where it is, or somewhere on its way down to there.
fn is_blocked(shape: Shape, disks: [Disk], probe: Disk) -> Bool {
  disks.find_last_where(disk => {
    closest = Disk { ..probe, rise: max(probe.rise, shape.closest_rise(disk, probe.angle)) }
    shape.gap(disk, closest) < 1e-9
  }) is not none
}

test "no disk overlaps or passes up a lower place, on every awkward shape" {
  set_time_limit(120s)
  check_for_harm(each(awkward_forms), radii(each(Mix.all), 1, 60), each(Fit.all))
}

test "no disk overlaps or passes up a lower place, for any sizes" (
  form: AwkwardForm,
  mix: Mix,
  seed: u32,
  fit: Fit,
) {
  set_time_limit(120s)
  check_for_harm(form, radii(mix, seed, 60), fit)
}

test "nor does one that's added to a starting ring, on every awkward shape that takes one" {
  set_time_limit(120s)
  (shape, sizes) = (each(awkward_forms).shape(1e-8), radii(each(Mix.all), 1, 30))
  var stack = stack_on(shape)
  counts = stack.suitable_counts(1.0) else return
  stack.start(counts.left, counts.right, 1.0, List.filled(counts.left + counts.right, 0))
  for radius in sizes { _ = try_add(edit stack, radius) }
  check_stack(shape, stack, ring_size: counts.left + counts.right)
}

// A change of units changes all the rounding, so this fails if rounding settles a tie.
fn compare_units(form: Form, sizes: [F64], unit: F64) {
  var plain = Stack<Int>.new(form.surface(1.0)), scaled = Stack<Int>.new(form.surface(unit))
  for radius in sizes {
    (a, b) = (try_add(edit plain, radius), try_add(edit scaled, radius * unit))
    expect (a is none) == (b is none)
    if a is some(disk) and b is some(same) { expect disk.rise.is_near(same.rise / unit, 1e-9) }
  }

  expect plain.pattern.neighbors == scaled.pattern.neighbors
  for index, placed in plain.pattern.placed {
    same = scaled.pattern.placed[index]
    expect placed.parents == same.parents and placed.counts == same.counts
    expect (placed.disk.angle - same.disk.angle + pi).floor_mod(tau).is_near(pi, 1e-9)
  }
}

test "the unit of length doesn't change the arrangement" {
  (form, mix, unit) = (each(modeled_forms), each(Mix.equal, :two_sizes), each(25.4, 1e-40, 1e40))
  compare_units(form, radii(mix, 1, 60), unit)
}

// Round sizes on these shapes often only just touch, where a small error in a length makes a much
// larger one in an angle.
test "nor does it on awkward shapes, for any two round sizes" {
  round = [0.25, 0.5, 0.7, 1.5, 2.0]
  (form, a, b) = (each(awkward_forms), round[each(0..round.size)], round[each(0..round.size)])
  for unit in [25.4, 0.1, 3.0] { compare_units(form, [a, b, a, b, b, a, a, b], unit) }
}

test "any numbers at all are placed or refused, and never cause a panic" (
  measures: [F64; 3],
  tolerance: F64?,
  sizes: List<F64>,
) {
  surface = Surface.cone(measures[0].abs(), measures[1].abs(), measures[2].abs()) catch _ { return }
  var stack = Stack<Int>.new(surface, tolerance) catch _ { return }
  for radius in sizes {
    before = disks_of(stack)
    index = stack.add(0, radius.abs()) catch _ {
      expect disks_of(stack) == before
      continue
    }

    expect index == before.size and disks_of(stack)[..index] == before
  }
}

// With measures in tenths, as a jeweler might give, a gap is often exactly the tolerance. Rounding
// then decides whether it's a contact, and each part of the package has to cope with either answer.
type Tenths = u8 where 10 <= it <= 30
type Beads = List<Tenths> where 1 <= it.size <= 4

test "gaps of exactly the tolerance do no harm" (around: u8, beads: Beads, is_fine: Bool) {
  radius = (6.0 + F64(around) / 10.0) / tau
  tolerance = if is_fine { 0.05 } else { 0.1 }
  shape = Shape { bottom: radius, top: radius, height: 300.0, tolerance }
  var stack = stack_on(shape)
  for index in 0..40 { _ = stack.add(index, F64(beads[index % beads.size]) / 10.0) }
  check_stack(shape, stack)
}

// A row may be too long or too short by this much of the tolerance.
type Percent = i8 where -90 <= it <= 90
type Around = u8 where 2 <= it <= 12
type Digits = u8 where 2 <= it <= 8

// In a honeycomb, the last disk of a row touches four others, and any two of them give nearly the
// same place. If the choice among those magnifies an error, the rows above will show it.
test "a small misfit stays small, however many rows are stacked on it" (
  around: Around,
  bead: Tenths,
  digits: Digits,
  misfit: Percent,
) {
  radius = F64(bead) / 10.0
  tolerance = 0.1.powi(digits)
  spare = tolerance * F64(misfit) / 100.0
  surface = Surface.cylinder((2.0 * radius * F64(around) + spare) / tau, 300.0)
  var stack = Stack<Int>.new(surface, tolerance)
  for row in 0..40 {
    // The one notch in each row that's too wide or too narrow moves its disk by less than this.
    leeway = F64(row) * spare.abs() + 1e-11
    for _ in 0..around {
      placed = stack.pattern.placed[stack.add(0, radius)]
      expect placed.disk.rise.is_near(radius + F64(row) * radius * 3.0.sqrt(), leeway)
      expect row == 0 or (placed.counts.left == around and placed.counts.right == around)
    }
  }
}
