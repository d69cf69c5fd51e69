// Builds the stacks that tests look at.

import ../sunflower { Disk, Stack, Surface }
import ./model { Shape }

// An empty stack with the surface and the tolerance that the model has.
pub fn stack_on(shape: Shape) -> Stack<Int> {
  Stack<Int>.new(Surface.cone(shape.bottom, shape.top, shape.height), shape.tolerance)
}

pub fn disks_of(stack: Stack<Int>) -> List<Disk> { stack.pattern.placed.map(placed => placed.disk) }

// Returns the disk, or none if there was no room.
pub fn try_add(edit stack: Stack<Int>, radius: F64) -> Disk? {
  index = stack.add(0, radius) catch :no_room { return none }
  stack.pattern.placed[index].disk
}
