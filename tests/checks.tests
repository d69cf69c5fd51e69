// Looks for harm in a finished stack. This only needs the model's measurements, so it also works on
// forms that the model can't stack.

import math { tau }
import ../sunflower { Disk, Stack }
import ./helpers { disks_of }
import ./model { Shape }

// Checks for overlaps, wrong neighbors, wrong parents and lower places that were passed up. The
// items of a starting ring needn't be in the lowest places.
pub fn check_stack(shape: Shape, stack: Stack<Int>, ring_size: Size = 0) {
  (disks, tolerance) = (disks_of(stack), shape.tolerance)
  expect not disks.is_empty()
  for index, disk in disks {
    expect shape.holds(disk, tolerance) and 0.0 <= disk.angle < tau
    for other in 0..index {
      gap = shape.gap(disks[other], disk)
      expect gap >= -tolerance
      if not gap.is_near(tolerance, 1e-10) {
        expect stack.pattern.neighbors[index].has(other) == (gap < tolerance)
      }
    }

    parents = stack.pattern.placed[index].parents
    for parent in [parents.left, parents.right] {
      older = parent else continue
      expect older < index and disks[older].rise < disk.rise - tolerance
      expect shape.gap(disks[older], disk) <= tolerance + 1e-10
    }

    // Nothing that's lowered straight down gets further than this disk did.
    if index < ring_size { continue }
    lower = disk.rise - tolerance - 1e-6
    for tenth in 0..10 {
      probe = Disk { angle: F64(tenth) * tau / 10.0, rise: lower, radius: disk.radius }
      expect not shape.holds(probe, 0.0) or is_blocked(shape, disks[..index], probe)
    }
  }
}

// Whether a disk overlaps another where it is, or somewhere on its way down to there.
fn is_blocked(shape: Shape, disks: [Disk], probe: Disk) -> Bool {
  disks.find_last_where(disk => {
    closest = Disk { ..probe, rise: max(probe.rise, shape.closest_rise(disk, probe.angle)) }
    shape.gap(disk, closest) < 1e-9
  }) is not none
}
