// Builds the stacks and heads that tests look at.

import ../sunflower { Disk, Head, Pattern, Stack, Surface, golden_angle }
import ./model { Shape }

pub fn band(height: F64 = 60.0) -> Surface { Surface.cylinder(10.0, height) }
pub fn numbers(count: Size) -> List<Int> { List.filled_by(count, index => index) }

// An empty stack with the surface and the tolerance that the model has.
pub fn stack_on(shape: Shape) -> Stack<Int> {
  Stack<Int>.new(Surface.cone(shape.bottom, shape.top, shape.height), shape.tolerance)
}

pub fn stacked(surface: Surface, radii: [F64], tolerance: F64? = none) -> Stack<Int> {
  var stack = Stack<Int>.new(surface, tolerance)
  for item, radius in radii { _ = stack.add(item, radius) }
  stack
}

pub fn started(
  surface: Surface,
  left: Size,
  right: Size,
  radius: F64,
  tolerance: F64? = none,
) -> Stack<Int> {
  var stack = Stack<Int>.new(surface, tolerance)
  stack.start(left, right, radius, numbers(left + right))
  stack
}

pub fn fill(edit stack: Stack<Int>, radius: F64) {
  loop {
    _ = stack.add(stack.pattern.placed.size, radius) catch :no_room { break }
  }
}

pub fn disks_of(stack: Stack<Int>) -> List<Disk> { stack.pattern.placed.map(placed => placed.disk) }

// Returns the disk, or none if there was no room.
pub fn try_add(edit stack: Stack<Int>, radius: F64) -> Disk? {
  index = stack.add(0, radius) catch :no_room { return none }
  stack.pattern.placed[index].disk
}

pub fn equal_seeds(
  count: Size,
  spacing: F64,
  angle: F64 = golden_angle,
  tolerance: F64 = 0.0,
) -> Pattern<Int> {
  var head = Head<Int>.new(spacing, angle, tolerance)
  for seed in 0..count { _ = head.add(seed, 1.0) }
  head.pattern
}
