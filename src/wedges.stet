// Finds the items of a head that a new disk touches, without measuring its gap to all the rest.
//
// Rises alone can't narrow that down, since the long tail of a ranked head is all at nearly the
// same one. So the items are kept in a tree of wedges, each half as wide as the one that it's in.

part wedge_proofs

import math { pi, tau }
import ./pattern { Pattern, is_ascending }
import ./surface { Disk, Surface, shorter_way }

// A wedge keeps the first item that comes to it as its own, and passes each later one to one of its
// halves. Its bounds cover them all, so only the speed depends on which half an item goes to.
internal type Wedge =
  | empty
  | filled(own_item: Size, bounds: Bounds, low_half: Wedge, high_half: Wedge)

// How many times a wedge is halved by angle. Items that are closer than that, as on a straight
// spoke, are parted by their numbers, so that the tree stays shallow.
const halvings = 16

// Limits on the angles, rises, radii and upper edges of some disks.
type Bounds {
  least_angle: F64,
  greatest_angle: F64,
  least_rise: F64,
  largest_radius: F64,
  top: F64,
}
  claim 0.0 <= @least_angle <= @greatest_angle <= tau
    and @least_rise > 0.0
    and @largest_radius > 0.0
    and @top > 0.0

spec fn Bounds.covers(self, disk: Disk) -> Bool {
  is_in_head(disk)
    and @least_angle <= disk.angle <= @greatest_angle
    and @least_rise <= disk.rise
    and disk.radius <= @largest_radius
    and disk.top() <= @top
}

// Whether an item is in the tree, and all the bounds on the way to it cover its disk.
internal spec fn Wedge.holds(self, item: Size, disk: Disk) -> Bool {
  :filled(own_item, bounds, low_half, high_half) = self else return false
  bounds.covers(disk)
    and (own_item == item or low_half.holds(item, disk) or high_half.holds(item, disk))
}

// The proofs of the bounds need these ranges, which every disk of a head is in.
fn is_in_head(disk: Disk) -> Bool {
  0.0 <= disk.angle <= tau and 0.0 < disk.rise <= F64.max_value() and disk.radius > 0.0
}

internal fn Wedge.add(edit self, item: Size, disk: Disk) {
  require is_in_head(disk)
  claim @holds(item, disk)
  claim every older: Size {
    every other: Disk {
      if (old self).holds(older, other) { @holds(older, other) }
    }
  }

  @add_along(route_for(item, disk), item, disk)
}

// The way down the tree for an item. Each bit, from the highest down, is 0 for a wedge's low half
// or 1 for its high half.
fn route_for(item: Size, disk: Disk) -> u64 {
  // The first bits are the angle as a fraction of a turn, so each of them halves the wedge.
  sectors = 1 << halvings
  by_angle = u64((disk.angle / tau * F64(sectors)).to_int_clamped(0, sectors - 1))

  // The rest are the item's number, reversed so that its low bits come first. Its high bits are 0
  // for every item, and would send them all the same way.
  by_number = u64(item).reverse_bits()
  (by_angle << (64 - halvings)) | (by_number >> halvings)
}

fn Wedge.add_along(edit self, route: u64, item: Size, disk: Disk) {
  proved require is_in_head(disk)
  claim @holds(item, disk)
  claim every older: Size {
    every other: Disk {
      if (old self).holds(older, other) { @holds(older, other) }
    }
  }

  match edit self {
    :empty => self = :filled(item, Bounds.of(disk), low_half: :empty, high_half: :empty)
    :filled(_, bounds, low_half, high_half) => {
      bounds = bounds.widened_to(disk)
      if (route >> 63) == 0 {
        low_half.add_along(route <<% 1, item, disk)
      } else {
        high_half.add_along(route <<% 1, item, disk)
      }
    }
  }
}

fn Bounds.of(disk: Disk) -> Bounds {
  proved require is_in_head(disk)

  Bounds {
    least_angle: disk.angle,
    greatest_angle: disk.angle,
    least_rise: disk.rise,
    largest_radius: disk.radius,
    top: disk.top(),
  }
}

fn Bounds.widened_to(self, disk: Disk) -> Bounds {
  proved require is_in_head(disk)

  Bounds {
    least_angle: min(@least_angle, disk.angle),
    greatest_angle: max(@greatest_angle, disk.angle),
    least_rise: min(@least_rise, disk.rise),
    largest_radius: max(@largest_radius, disk.radius),
    top: max(@top, disk.top()),
  }
}

// The numbers of the items that a new disk would touch, oldest first. The tree must hold all of the
// pattern's items.
internal fn Wedge.search_for_touched<Item: Owned>(
  self,
  pattern: Pattern<Item>,
  disk: Disk,
) -> List<Size> {
  proved require identical(pattern.surface, Surface.plane())
  proved require every index, placed in pattern.placed { @holds(index, placed.disk) }
  claim pattern.is_all_touched_by(disk, result)
  claim is_ascending(result)

  (surface, tolerance) = (pattern.surface, pattern.tolerance)
  var nearby = List<Size>()
  @gather(disk, tolerance, edit nearby)
  prove every index, placed in pattern.placed {
    if surface.touches(placed.disk, disk, tolerance) { nearby.has(index) }
  }

  var touched = nearby.filter(item => surface.touches(pattern.placed[item].disk, disk, tolerance))
  touched.sort()
  touched.dedup()
  touched
}

// Adds to a list all the items that a new disk touches, and some others that are near it.
fn Wedge.gather(self, disk: Disk, tolerance: F64, edit found: List<Size>) {
  require is_in_head(disk)
  claim every item in old found { found.has(item) }
  claim every item: Size {
    every older: Disk {
      if @holds(item, older) and Surface.plane().touches(older, disk, tolerance) { found.has(item) }
    }
  }

  :filled(own_item, bounds, low_half, high_half) = self else return
  if bounds.is_clear_of(disk, tolerance) { return }

  found.push(own_item)
  low_half.gather(disk, tolerance, edit found)
  high_half.gather(disk, tolerance, edit found)
}

// Whether a new disk is too far out or too far around to touch any that the bounds cover.
fn Bounds.is_clear_of(self, disk: Disk, tolerance: F64) -> Bool {
  proved require is_in_head(disk)
  claim every older: Disk {
    if result and @covers(older) { not Surface.plane().touches(older, disk, tolerance) }
  }

  if @top < disk.rise - disk.radius - tolerance { return true }

  chord = @least_chord(disk.angle)
  if not (chord > 0.0) { return false }

  prove every older: Disk {
    if @covers(older) {
      not (Surface.plane().gap(older, disk) < @least_gap(disk, chord))
    }
  } by {
    @chord_is_bounded(older.angle, disk.angle)
    @gap_is_bounded(older, disk, chord)
  }

  @least_gap(disk, chord) > tolerance
}

// A chord is at least half its sweep. This is short of that by more than rounding could add.
fn Bounds.least_chord(self, angle: F64) -> F64 {
  direct = max(@least_angle - angle, angle - @greatest_angle)
  around = tau - max(@greatest_angle - angle, angle - @least_angle)
  min(direct, around) / 2.0 - 1e-12
}

// This has the same steps as `Surface.gap`, but for the climb, so that it rounds the same way.
fn Bounds.least_gap(self, disk: Disk, chord: F64) -> F64 {
  (@least_rise * disk.rise * chord * chord).sqrt() - (@largest_radius + disk.radius)
}
