// Grows spiral arrangements of disks, as pine cones and sunflowers do, and identifies their
// spirals.

pub module

import ./src/counts
import ./src/errors
import ./src/head
import ./src/pattern
import ./src/stack
import ./src/surface

pub type Surface = surface.Surface
pub type BadSurface = surface.BadSurface
pub type Disk = surface.Disk
pub type Point = surface.Point

// Stacking on a cylinder or a cone.
pub type Stack<Item: Owned> = stack.Stack<Item>
pub type BadTolerance = errors.BadTolerance
pub type StackError = errors.StackError
pub type StartError = errors.StartError
pub type RimError = errors.RimError

// The fixed-angle layout on a flat disk.
pub type Head<Item: Owned> = head.Head<Item>
pub type HeadError = errors.HeadError
pub const golden_angle: F64 = head.golden_angle
pub const pressed = head.pressed
pub const apart = head.apart

// What a layout returns.
pub type Pattern<Item: Owned> = pattern.Pattern<Item>
pub type Placed<Item: Owned> = pattern.Placed<Item>
pub type Hand = counts.Hand
pub type Parents = counts.Parents
pub type Counts = counts.Counts
pub type Transition = counts.Transition
pub type Zone = counts.Zone
