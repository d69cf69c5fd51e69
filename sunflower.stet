// Grows spiral arrangements of disks, as pine cones and sunflowers do, and identifies their
// spirals.

pub module

import ./src/surface

pub type Surface = surface.Surface
pub type BadSurface = surface.BadSurface
pub type Disk = surface.Disk
pub type Point = surface.Point
