// Finds the items of a head that a new disk touches, without measuring its gap to all the rest.
//
// Rises alone can't narrow that down, since the long tail of a ranked head is all at nearly the
// same one. So the items are kept in a tree of wedges, each half as wide as the one that it's in.

part wedge_proofs

import math { pi, tau }
import ./surface { Disk, Surface, shorter_way }

// A wedge has the number of the first item that came to it, bounds on all that have, and its two
// halves. Only the speed depends on which half an item goes to.
internal type Wedge = empty | filled(Size, Bounds, Wedge, Wedge)

// How many times a wedge is halved by angle. Items that are closer than that, as on a straight
// spoke, are parted by their numbers, so that the tree stays shallow.
const halvings = 16

// Limits on the angles, rises, radii and upper edges of some disks.
type Bounds { first: F64, last: F64, least_rise: F64, largest_radius: F64, top: F64 }
  claim 0.0 <= @first <= @last <= tau and @least_rise > 0.0 and @largest_radius > 0.0 and @top > 0.0

spec fn Bounds.covers(self, disk: Disk) -> Bool {
  is_in_head(disk)
    and @first <= disk.angle <= @last
    and @least_rise <= disk.rise
    and disk.radius <= @largest_radius
    and disk.top() <= @top
}

// Whether an item is in the tree, and all the bounds on the way to it cover its disk.
internal spec fn Wedge.holds(self, item: Size, disk: Disk) -> Bool {
  :filled(own, bounds, before, after) = self else return false
  bounds.covers(disk) and (own == item or before.holds(item, disk) or after.holds(item, disk))
}

// The proofs of the bounds need these ranges, which every disk of a head is in.
fn is_in_head(disk: Disk) -> Bool {
  0.0 <= disk.angle <= tau and 0.0 < disk.rise <= F64.max_value() and disk.radius > 0.0
}

internal fn Wedge.add(edit self, item: Size, disk: Disk) {
  require is_in_head(disk)
  claim @holds(item, disk)
  claim every older: Size {
    every other: Disk {
      if (old self).holds(older, other) { @holds(older, other) }
    }
  }

  sector = u64((disk.angle / tau * F64(1 << halvings)).to_int_clamped(0, (1 << halvings) - 1))
  @add_along((sector << (64 - halvings)) | (u64(item).reverse_bits() >> halvings), item, disk)
}

// Each bit of the route chooses a half, from the highest down.
fn Wedge.add_along(edit self, route: u64, item: Size, disk: Disk) {
  proved require is_in_head(disk)
  claim @holds(item, disk)
  claim every older: Size {
    every other: Disk {
      if (old self).holds(older, other) { @holds(older, other) }
    }
  }

  match edit self {
    :empty => self = :filled(item, Bounds.of(disk), :empty, :empty)
    :filled(_, bounds, before, after) => {
      bounds = bounds.widened_to(disk)
      if (route >> 63) == 0 {
        before.add_along(route <<% 1, item, disk)
      } else {
        after.add_along(route <<% 1, item, disk)
      }
    }
  }
}

fn Bounds.of(disk: Disk) -> Bounds {
  proved require is_in_head(disk)

  Bounds {
    first: disk.angle,
    last: disk.angle,
    least_rise: disk.rise,
    largest_radius: disk.radius,
    top: disk.top(),
  }
}

fn Bounds.widened_to(self, disk: Disk) -> Bounds {
  proved require is_in_head(disk)

  Bounds {
    first: min(@first, disk.angle),
    last: max(@last, disk.angle),
    least_rise: min(@least_rise, disk.rise),
    largest_radius: max(@largest_radius, disk.radius),
    top: max(@top, disk.top()),
  }
}

// Adds to a list all the items that a new disk touches, and some others that are near it.
internal fn Wedge.gather(self, disk: Disk, tolerance: F64, edit found: List<Size>) {
  require is_in_head(disk)
  claim every item in old found { found.has(item) }
  claim every item: Size {
    every older: Disk {
      if @holds(item, older) and Surface.plane().touches(older, disk, tolerance) { found.has(item) }
    }
  }

  :filled(own, bounds, before, after) = self else return
  if bounds.is_clear_of(disk, tolerance) { return }

  found.push(own)
  before.gather(disk, tolerance, edit found)
  after.gather(disk, tolerance, edit found)
}

// Whether a new disk is too far out or too far around to touch any that the bounds cover.
fn Bounds.is_clear_of(self, disk: Disk, tolerance: F64) -> Bool {
  proved require is_in_head(disk)
  claim every older: Disk {
    if result and @covers(older) { not Surface.plane().touches(older, disk, tolerance) }
  }

  if @top < disk.rise - disk.radius - tolerance { return true }

  chord = @least_chord(disk.angle)
  if not (chord > 0.0) { return false }

  prove every older: Disk {
    if @covers(older) {
      not (Surface.plane().gap(older, disk) < @least_gap(disk, chord))
    }
  } by {
    @chord_is_bounded(older.angle, disk.angle)
    @gap_is_bounded(older, disk, chord)
  }

  @least_gap(disk, chord) > tolerance
}

// A chord is at least half its sweep. This is short of that by more than rounding could add.
fn Bounds.least_chord(self, angle: F64) -> F64 {
  direct = max(@first - angle, angle - @last)
  around = tau - max(@last - angle, angle - @first)
  min(direct, around) / 2.0 - 1e-12
}

// This has the same steps as `Surface.gap`, but for the climb, so that it rounds the same way.
fn Bounds.least_gap(self, disk: Disk, chord: F64) -> F64 {
  (@least_rise * disk.rise * chord * chord).sqrt() - (@largest_radius + disk.radius)
}
