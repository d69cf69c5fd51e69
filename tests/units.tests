// A change of units changes all the rounding, so these fail if rounding settles a tie.

import math { pi, tau }
import ../sunflower { Stack, Surface }
import ./helpers { try_add }
import ./samples { Form, Mix, awkward_forms, modeled_forms, radii }

fn stack_in(unit: F64, form: Form) -> Stack<Int> {
  Stack<Int>.new(Surface.cone(form.bottom * unit, form.top * unit, form.height * unit))
}

fn compare_units(form: Form, sizes: [F64], unit: F64) {
  var plain = stack_in(1.0, form), scaled = stack_in(unit, form)
  for radius in sizes {
    (a, b) = (try_add(edit plain, radius), try_add(edit scaled, radius * unit))
    expect (a is none) == (b is none)
    if a is some(disk) and b is some(same) { expect disk.rise.is_near(same.rise / unit, 1e-9) }
  }

  expect plain.pattern.neighbors == scaled.pattern.neighbors
  for index, placed in plain.pattern.placed {
    same = scaled.pattern.placed[index]
    expect placed.parents == same.parents and placed.counts == same.counts
    expect (placed.disk.angle - same.disk.angle + pi).floor_mod(tau).is_near(pi, 1e-9)
  }
}

test "the unit of length doesn't change the arrangement" {
  (form, mix, unit) = (each(modeled_forms), each(Mix.equal, :two_sizes), each(25.4, 1e-40, 1e40))
  compare_units(form, radii(mix, 1, 60), unit)
}

// Round sizes on these shapes often only just touch, where a small error in a length makes a much
// larger one in an angle.
test "nor does it on awkward shapes, for any two round sizes" {
  round = [0.25, 0.5, 0.7, 1.5, 2.0]
  (form, a, b) = (each(awkward_forms), round[each(0..round.size)], round[each(0..round.size)])
  for unit in [25.4, 0.1, 3.0] { compare_units(form, [a, b, a, b, b, a, a, b], unit) }
}
