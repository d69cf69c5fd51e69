// The classic layout of a sunflower's head (Vogel's model). Each item is a fixed angle on from the
// one before, and further from the center.

import math { pi, tau }
import ./counts { Counts, Parents }
import ./pattern { Pattern }
import ./surface { Disk, Surface, is_length, shorter_way }

// About 137.5 degrees.
pub const golden_angle = pi * (3.0 - 5.0.sqrt())

// Spacings for disks of one size at the golden angle. The first presses them into their neighbors,
// as real seeds are, and the second keeps them all apart.
pub const pressed = 0.95
pub const apart = 1.3

// Items whose angles are this close to equal or opposite are on a straight spoke, not a spiral.
const straight = 1e-9

pub type Head<Item: Owned> {
  // The surface is flat, so an item's rise is its distance from the center.
  pub readonly pattern: Pattern<Item>,
  spacing: F64,
  angle: F64,
  // The sum of the squares of the radii so far.
  area: F64 = 0.0,
}

pub type HeadError = bad_spacing | bad_angle | bad_tolerance | bad_radius

HeadError is Shown {
  fn text(self) -> Text {
    match self {
      :bad_spacing => "the spacing must be from 1e-50 to 1e50"
      :bad_angle => "the angle must be a finite number"
      :bad_tolerance => "the tolerance must be 0 or from 1e-50 to 1e50"
      :bad_radius => "an item's radius must be from 1e-50 to 1e50"
    }
  }
}

// At a spacing of 1, the head's area is the sum of its disks' areas. The angle is in radians.
// Disks touch if they overlap, or if the gap between them is no more than the tolerance.
pub fn Head.new(spacing: F64, angle: F64 = golden_angle, tolerance: F64 = 0.0) -> Head<Item>
    fails HeadError {
  if not is_length(spacing) { fail :bad_spacing }
  if not angle.is_finite() { fail :bad_angle }
  if not (tolerance == 0.0 or is_length(tolerance)) { fail :bad_tolerance }
  Head { pattern: Pattern.new(Surface.plane(), tolerance), spacing, angle: angle.floor_mod(tau) }
}

// Places an item, and returns its number.
pub fn Head.add(edit self, take item: Item, radius: F64) -> Size fails HeadError {
  claim fails == not is_length(radius)
  claim if fails { identical(self, old self) }
  claim if succeeds {
    result == old @pattern.placed.size and @pattern.extends(old @pattern, old item, radius)
  }

  // A count is always the step back to an item that this one touches.
  claim if succeeds {
    every count in [@pattern.counts().left, @pattern.counts().right] {
      count == 0 or (count <= result and @pattern.neighbors[result].has(result - count))
    }
  }

  if not is_length(radius) { fail :bad_radius }

  // Each item has a ring whose area is in proportion to its own, and is centered halfway through
  // that area.
  index = @pattern.placed.size
  rise = @spacing * (@area + radius * radius / 2.0).sqrt()
  disk = Disk { angle: (F64(index) * @angle).floor_mod(tau), rise, radius }
  touched = @pattern.touched_by(disk)

  parents = Parents { left: @nearest(disk, touched, -1.0), right: @nearest(disk, touched, 1.0) }
  counts = Counts { left: count_from(parents.left, index), right: count_from(parents.right, index) }
  @pattern.add(item, disk, touched, parents, counts)
  @area += radius * radius
  index
}

// Of the touched items that a new disk is counterclockwise from (for a `direction` of 1) or
// clockwise from (for -1), the one that it presses hardest.
fn Head.nearest(self, disk: Disk, touched: [Size], direction: F64) -> Size? {
  on_side = touched.filter(older => {
    sweep = direction * shorter_way(F64(@pattern.placed.size - older) * @angle)
    straight < sweep < pi - straight
  })

  try on_side.min_by(older => @pattern.surface.gap(@pattern.placed[older].disk, disk))
}

// If an item follows the one 13 before it along a spiral, the 12 between are on 12 others.
fn count_from(parent: Size?, index: Size) -> Size {
  if parent is some(older) { index - older } else { 0 }
}
