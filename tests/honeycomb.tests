// Checks that equal items on a cylinder stay in regular rows.

import math { tau }
import ../sunflower { Counts, Stack, Surface }
import ./helpers { stacked }
import ./samples { Tenths }

// Five beads go around the first cylinder exactly, and around the second with 0.0003 to spare.
test "a honeycomb doesn't fall apart as it grows" {
  (bead, radius, tolerance) = each((2.54, 25.4 / tau, 1e-6), (1.0, 1.5916, 0.006))
  stack = stacked(Surface.cylinder(radius, 1000.0), [bead; 200], tolerance)
  expect stack.pattern.transitions().map(change => change.index) == [4]
  expect stack.pattern.counts() == Counts { left: 5, right: 5 }
}

// A row may be too long or too short by this much of the tolerance.
type Percent = i8 where -90 <= it <= 90
type Around = u8 where 2 <= it <= 12
type Digits = u8 where 2 <= it <= 8

// In a honeycomb, the last disk of a row touches four others, and any two of them give nearly the
// same place. If the choice among those magnifies an error, the rows above will show it.
test "a small misfit stays small, however many rows are stacked on it" (
  around: Around,
  bead: Tenths,
  digits: Digits,
  misfit: Percent,
) {
  radius = F64(bead) / 10.0
  tolerance = 0.1.powi(digits)
  spare = tolerance * F64(misfit) / 100.0
  surface = Surface.cylinder((2.0 * radius * F64(around) + spare) / tau, 300.0)
  var stack = Stack<Int>.new(surface, tolerance)
  for row in 0..40 {
    // The one notch in each row that's too wide or too narrow moves its disk by less than this.
    leeway = F64(row) * spare.abs() + 1e-11
    for _ in 0..around {
      placed = stack.pattern.placed[stack.add(0, radius)]
      expect placed.disk.rise.is_near(radius + F64(row) * radius * 3.0.sqrt(), leeway)
      expect row == 0 or (placed.counts.left == around and placed.counts.right == around)
    }
  }
}
