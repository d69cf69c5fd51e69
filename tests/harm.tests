// Searches for harm on forms, tolerances and numbers that are too awkward for the model.

import math { tau }
import ../sunflower { Stack, Surface }
import ./checks { check_stack }
import ./helpers { disks_of, stack_on, try_add }
import ./model { Shape }
import ./samples { AwkwardForm, Fit, Form, Mix, Tenths, awkward_forms, radii, tolerance_for }

fn check_for_harm(form: Form, sizes: [F64], fit: Fit) {
  shape = form.shape(tolerance_for(fit, sizes))
  var stack = stack_on(shape)
  for radius in sizes { _ = try_add(edit stack, radius) }
  check_stack(shape, stack)
}

test "no disk overlaps or passes up a lower place, on every awkward shape" {
  set_time_limit(120s)
  check_for_harm(each(awkward_forms), radii(each(Mix.all), 1, 60), each(Fit.all))
}

test "no disk overlaps or passes up a lower place, for any sizes" (
  form: AwkwardForm,
  mix: Mix,
  seed: u32,
  fit: Fit,
) {
  set_time_limit(120s)
  check_for_harm(form, radii(mix, seed, 60), fit)
}

test "nor does one that's added to a starting ring, on every awkward shape that takes one" {
  set_time_limit(120s)
  (shape, sizes) = (each(awkward_forms).shape(1e-8), radii(each(Mix.all), 1, 30))
  var stack = stack_on(shape)
  counts = stack.suitable_counts(1.0) else return
  stack.start(counts.left, counts.right, 1.0, List.filled(counts.left + counts.right, 0))
  for radius in sizes { _ = try_add(edit stack, radius) }
  check_stack(shape, stack, ring_size: counts.left + counts.right)
}

test "any numbers at all are placed or refused, and never cause a panic" (
  measures: [F64; 3],
  tolerance: F64?,
  sizes: List<F64>,
) {
  surface = Surface.cone(measures[0].abs(), measures[1].abs(), measures[2].abs()) catch _ { return }
  var stack = Stack<Int>.new(surface, tolerance) catch _ { return }
  for radius in sizes {
    before = disks_of(stack)
    index = stack.add(0, radius.abs()) catch _ {
      expect disks_of(stack) == before
      continue
    }

    expect index == before.size and disks_of(stack)[..index] == before
  }
}

// With measures in tenths, as a jeweler might give, a gap is often exactly the tolerance. Rounding
// then decides whether it's a contact, and each part of the package has to cope with either answer.
type Beads = List<Tenths> where 1 <= it.size <= 4

test "gaps of exactly the tolerance do no harm" (around: u8, beads: Beads, is_fine: Bool) {
  radius = (6.0 + F64(around) / 10.0) / tau
  tolerance = if is_fine { 0.05 } else { 0.1 }
  shape = Shape { bottom: radius, top: radius, height: 300.0, tolerance }
  var stack = stack_on(shape)
  for index in 0..40 { _ = stack.add(index, F64(beads[index % beads.size]) / 10.0) }
  check_stack(shape, stack)
}
