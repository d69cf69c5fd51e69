// The front is the upper edge of a stack: a ring of disks around the surface, each touching the
// next. Until the bottom rim is covered, stretches of bare rim stand in for some of those contacts.
//
// It's read as an endless chain from left to right. Any Int is a position in it, and position
// `size` is the disk at position 0 again, one turn further around.

import math { tau }
import ./counts { Counts, Hand, Parents }
import ./surface { Disk, Surface, shorter_way }

internal data Stop {
  item: Size,
  disk: Disk,
  // How many full turns to add to the disk's angle. Keeping these apart stops rounding errors from
  // building up.
  turns: Int,
  is_followed_by_rim: Bool,
}

internal type Front {
  internal readonly surface: Surface,
  internal readonly tolerance: F64,
  internal readonly stops: List<Stop> = [],
}
  // Each disk really touches the next, unless both are on the rim and it's bare between them.
  claim every at in 0..@stops.size {
    is_linked(@surface, @tolerance, @stops[at], @stops[next_around(at, @stops.size)])
  }

  // There's at most one stretch of bare rim.
  claim every at in 0..@stops.size {
    every other in 0..at {
      not (@stops[at].is_followed_by_rim and @stops[other].is_followed_by_rim)
    }
  }

spec fn stands_on_rim(disk: Disk, tolerance: F64) -> Bool { disk.rise - disk.radius <= tolerance }

internal spec fn Front.has_bare_rim(self) -> Bool {
  any stop in @stops { stop.is_followed_by_rim }
}

internal spec fn next_around(at: Int, size: Int) -> Int {
  if at + 1 == size { 0 } else { at + 1 }
}

spec fn is_linked(surface: Surface, tolerance: F64, stop: Stop, next: Stop) -> Bool {
  if stop.is_followed_by_rim {
    return stands_on_rim(stop.disk, tolerance) and stands_on_rim(next.disk, tolerance)
  }

  if stop.item < next.item { return surface.touches(stop.disk, next.disk, tolerance) }
  if next.item < stop.item { return surface.touches(next.disk, stop.disk, tolerance) }
  surface.is_ringed_by(stop.disk, tolerance)
}

// What supports one side of a new disk. The position is that of the last stop on that side that
// stays in the front. The new disk touches that stop, or else the bare rim beside it.
type Support { position: Int, is_rim: Bool }

internal fn Front.new(surface: Surface, tolerance: F64) -> Front { Front { surface, tolerance } }

// A closed front, which goes counterclockwise through the disks whose numbers are in `order`.
internal fn Front.through(surface: Surface, tolerance: F64, disks: [Disk], order: [Size]) -> Front {
  claim identical(result.surface, surface) and identical(result.tolerance, tolerance)
  claim result.stops.size == order.size and not result.has_bare_rim()
  claim every at, stop in result.stops {
    stop.item == order[at] and stop.item < disks.size and identical(stop.disk, disks[stop.item])
  }

  var stops = List<Stop>(), turns = 0
  for done, item in order {
    invariant stops.size == done
    invariant every at, stop in stops {
      stop.item == order[at]
        and stop.item < disks.size
        and identical(stop.disk, disks[stop.item])
        and not stop.is_followed_by_rim
    }

    if stops.last() is some(last) and disks[item].angle < last.disk.angle { turns += 1 }
    stops.push(Stop { item, disk: disks[item], turns, is_followed_by_rim: false })
  }

  for at, stop in stops {
    invariant every before in 0..at {
      is_linked(surface, tolerance, stops[before], stops[next_around(before, stops.size)])
    }

    next = stops.get(at + 1) else stops[0]
    (older, newer) = if stop.item < next.item { (stop, next) } else { (next, stop) }
    if not (older.item < newer.item and surface.touches(older.disk, newer.disk, tolerance)) {
      panic("each disk of a closed front touches the next")
    }
  }

  Front { surface, tolerance, stops }
}

internal fn Front.move_rim(edit self, surface: Surface) {
  proved require surface.is_shaped_like(@surface)

  @surface = surface
}

internal fn Front.size(self) -> Size { @stops.size }

// The disk at a position, with its turns added to its angle.
internal fn Front.disk_at(self, position: Int) -> Disk {
  stop = @stop_at(position)
  Disk { ..stop.disk, angle: stop.disk.angle + F64(stop.turns) * tau }
}

internal fn Front.item_at(self, position: Int) -> Size { @stop_at(position).item }

internal fn Front.has_rim_after(self, position: Int) -> Bool {
  @stop_at(position).is_followed_by_rim
}

fn Front.stop_at(self, position: Int) -> Stop {
  claim @stops.size > 0
  claim is_same_but_for_turns(result, @stops[position.floor_mod(@stops.size)])

  if 0 <= position < @stops.size { return @stops[position] }
  stop = @stops[position.floor_mod(@stops.size)]
  Stop { ..stop, turns: stop.turns + position.floor_div(@stops.size) }
}

// Every spiral crosses the front once. A step up to the right follows a right spiral, so it goes
// from one left spiral to the next, and a step down does the opposite. A level step, as in a row of
// a honeycomb, does both. There are no spirals until the contacts go all the way around.
internal fn Front.counts(self) -> Counts {
  claim @has_counts(result)

  if @stops.any(stop => stop.is_followed_by_rim) { return Counts { left: 0, right: 0 } }

  var counts = Counts { left: 0, right: 0 }
  for position, stop in @stops {
    invariant counts.left == range_list(0, position).count(at => @climb_after(at) >= -@tolerance)
    invariant counts.right == range_list(0, position).count(at => @climb_after(at) <= @tolerance)

    climb = @stop_at(position + 1).disk.rise - stop.disk.rise
    if climb >= -@tolerance { counts.left += 1 }
    if climb <= @tolerance { counts.right += 1 }
  }

  counts
}

internal spec fn Front.has_counts(self, counts: Counts) -> Bool {
  if @has_bare_rim() { return counts.left == 0 and counts.right == 0 }

  steps = range_list(0, @stops.size)
  counts.left == steps.count(at => @climb_after(at) >= -@tolerance)
    and counts.right == steps.count(at => @climb_after(at) <= @tolerance)
}

spec fn Front.climb_after(self, at: Int) -> F64 {
  if not (0 <= at < @stops.size) { return 0.0 }
  @stops[next_around(at, @stops.size)].disk.rise - @stops[at].disk.rise
}

// The outermost lower disks that a new one touches on each side. Its right spiral comes up from the
// left.
internal fn Front.parents(self, disk: Disk) -> Parents {
  claim every hand: Hand {
    if result.on(hand) is some(parent) {
      any stop in @stops {
        stop.item == parent
          and stop.disk.rise < disk.rise - @tolerance
          and @surface.touches(stop.disk, disk, @tolerance)
      }
    }
  }

  // A parent is off to its side by more than the tolerance, so rounding can't choose its hand.
  claim every hand: Hand {
    if result.on(hand) is some(parent) {
      any position in @contacts(disk) {
        aside = @right_of(@disk_at(position), disk)
        @item_at(position) == parent
          and if hand is :left { aside > @tolerance } else { aside < -@tolerance }
      }
    }
  }

  // A lower contact that's that far to either side means that there's a parent on that side.
  claim every position in @contacts(disk) {
    if @disk_at(position).rise < disk.rise - @tolerance {
      aside = @right_of(@disk_at(position), disk)
      (result.right is not none or not (aside < -@tolerance))
        and (result.left is not none or not (aside > @tolerance))
    }
  }

  lower = @contacts(disk).filter(position => @disk_at(position).rise < disk.rise - @tolerance)

  on_left = lower.filter(position => @lies_left_of(@disk_at(position), disk))
  on_right = lower.filter(position => @lies_right_of(@disk_at(position), disk))
  (leftmost, rightmost) = (on_left.min(), on_right.max())

  // These spare the prover a long search for the contact that each parent comes from.
  prove if leftmost is some(position) {
    @contacts(disk).has(position) and @lies_left_of(@disk_at(position), disk)
  }

  prove if rightmost is some(position) {
    @contacts(disk).has(position) and @lies_right_of(@disk_at(position), disk)
  }

  Parents {
    left: rightmost.map(position => @item_at(position)),
    right: leftmost.map(position => @item_at(position)),
  }
}

// Whether one disk is off to a side of another. One that's straight below or above, to within the
// tolerance, is on neither side.
internal fn Front.lies_left_of(self, other: Disk, disk: Disk) -> Bool {
  @right_of(other, disk) < -@tolerance
}

internal fn Front.lies_right_of(self, other: Disk, disk: Disk) -> Bool {
  @right_of(other, disk) > @tolerance
}

// How far one disk is to the right of another, measured around the surface at the second one's
// rise.
fn Front.right_of(self, other: Disk, disk: Disk) -> F64 {
  (other.angle - disk.angle) * @surface.radius_at(disk.rise)
}

// Adds a disk that rests on the front, in place of all that lies between its outermost supports.
internal fn Front.add(edit self, item: Size, disk: Disk) {
  proved require every stop in @stops { stop.item < item }
  claim identical(@surface, old @surface) and identical(@tolerance, old @tolerance)
  claim @stops.size > 0 and @stops[0].item == item and identical(@stops[0].disk, disk)
  claim every at in 1..@stops.size {
    any kept in old @stops {
      kept.item == @stops[at].item and identical(kept.disk, @stops[at].disk)
    }
  }

  // Once the contacts go all the way around, they always do.
  claim if @has_bare_rim() { old @stops.size == 0 or (old self).has_bare_rim() }

  // The front goes over the new disk's contacts, and never past one. So it touches none that are
  // left but the two beside it, and has no bare rim instead of a contact with one of those.
  claim if @surface.is_ringed_by(disk, @tolerance) { @stops.size == 1 and not @has_bare_rim() }
  claim every at in 1..@stops.size {
    if @surface.touches(@stops[at].disk, disk, @tolerance) {
      (at == 1 and not @stops[0].is_followed_by_rim)
        or (at == @stops.size - 1 and not @stops[at].is_followed_by_rim)
    }
  }

  is_ring = @surface.is_ringed_by(disk, @tolerance)
  is_on_rim = disk.rise - disk.radius <= @tolerance
  if is_ring or @stops.is_empty() {
    if not (is_ring or is_on_rim) { panic("the first disk is on the rim, unless it's a ring") }
    @stops = [Stop { item, disk, turns: 0, is_followed_by_rim: not is_ring }]
    return
  }

  contacts = @contacts(disk)
  leftmost = contacts.min() else panic("a new disk touches the front")
  rightmost = contacts.max() else panic("a new disk touches the front")
  var left = Support { position: leftmost, is_rim: false }
  var right = Support { position: rightmost, is_rim: false }
  if is_on_rim and @rim_under(disk) is some(before) {
    if before < left.position { left = Support { position: before, is_rim: true } }
    if before >= right.position { right = Support { position: before + 1, is_rim: true } }
  }

  proof wraps_around(left.position, @stops.size)
  proof wraps_around(right.position - 1, @stops.size)
  var stops = @stretch(right.position, left.position + @stops.size)

  // Every contact is within the supports, so one that's kept is at an end of the stretch.
  prove every at, stop in stops {
    if @surface.touches(stop.disk, disk, @tolerance) {
      (at == 0 and not right.is_rim) or (at == stops.size - 1 and not left.is_rim)
    }
  } by {
    prove every contact in contacts {
      if contact.floor_mod(@stops.size) == (right.position + at).floor_mod(@stops.size) {
        right.position + at <= contact or right.position + at >= contact + @stops.size
      }
    } by {
      repeats_each_turn(contact, right.position + at, @stops.size)
    }
  }

  // The stretch is too short to hold the bare rim twice, or again if the new disk is on it.
  prove every at in 0..stops.size - 1 {
    if stops[at].is_followed_by_rim {
      not left.is_rim
        and not right.is_rim
        and every other in 0..at { not stops[other].is_followed_by_rim }
    }
  } by {
    repeats_each_turn(right.position + at, left.position, @stops.size)
    repeats_each_turn(right.position + at, right.position - 1, @stops.size)
    prove every other in 0..at { not stops[other].is_followed_by_rim } by {
      repeats_each_turn(right.position + at, right.position + other, @stops.size)
    }
  }

  stops[stops.size - 1].is_followed_by_rim = left.is_rim
  @stops = [Stop { item, disk, turns: 0, is_followed_by_rim: right.is_rim }] + stops
}

// The stops from one position to another. Contacts can't cross, so a disk's supports are within one
// turn of each other, and at least one stop always stays.
fn Front.stretch(self, first: Int, last: Int) -> List<Stop> {
  require first <= last, @stops.size > 0
  claim result.size == last - first + 1
  claim every at, stop in result {
    is_same_but_for_turns(stop, @stops[(first + at).floor_mod(@stops.size)])
  }

  claim every at in 1..result.size { is_linked(@surface, @tolerance, result[at - 1], result[at]) }

  var stops: List<Stop> = [@stop_at(first)]
  for position in first..last {
    invariant stops.size == position - first + 1
    invariant every at, stop in stops {
      is_same_but_for_turns(stop, @stops[(first + at).floor_mod(@stops.size)])
    }

    proof wraps_around(position, @stops.size)
    stops.push(@stop_at(position + 1))
  }

  stops
}

proof fn wraps_around(position: Int, size: Int) {
  require size > 0

  spec at = position.floor_mod(size)
  claim (position + size).floor_mod(size) == at
  claim (position + 1).floor_mod(size) == next_around(at, size)
}

proof fn repeats_each_turn(a: Int, b: Int, size: Int) {
  require size > 0
  claim if a.floor_mod(size) == b.floor_mod(size) { a == b or a >= b + size or b >= a + size }
}

spec fn is_same_but_for_turns(a: Stop, b: Stop) -> Bool {
  identical(a, Stop { ..b, turns: a.turns })
}

// The positions at which a disk touches the front. On a thin surface, it can touch one item twice,
// once each way around.
fn Front.contacts(self, disk: Disk) -> List<Int> {
  claim every position in result {
    @stops.size > 0
      and @surface.touches(@stops[position.floor_mod(@stops.size)].disk, disk, @tolerance)
  }

  claim every index, stop in @stops {
    if @surface.touches(stop.disk, disk, @tolerance) {
      any position in result { position.floor_mod(@stops.size) == index }
    }
  }

  var positions = List<Int>()
  for index, stop in @stops {
    if not @surface.touches(stop.disk, disk, @tolerance) { continue }

    sweep = shorter_way(stop.disk.angle - disk.angle)
    nearest = index + @stops.size * whole_turns(disk.angle + sweep - @disk_at(index).angle)
    prove nearest.floor_mod(@stops.size) == index
    positions.push(nearest)

    is_to_the_right = sweep > 0.0
    if @surface.gap_across(stop.disk, disk, tau - sweep.abs()) <= @tolerance {
      positions.push(if is_to_the_right { nearest - @stops.size } else { nearest + @stops.size })
    }
  }

  positions
}

// The position of the stop before the stretch of bare rim that's straight below a disk.
fn Front.rim_under(self, disk: Disk) -> Int? {
  claim if result is some(position) {
    @stops.size > 0 and @stops[position.floor_mod(@stops.size)].is_followed_by_rim
  }

  for index, stop in @stops {
    if not stop.is_followed_by_rim { continue }

    ahead = disk.angle - @disk_at(index).angle
    position = index + @stops.size * whole_turns(ahead - ahead.floor_mod(tau))
    if disk.angle < @disk_at(position + 1).angle { return position }
  }

  none
}

fn whole_turns(angle: F64) -> Int {
  (angle / tau).round().to_int() else panic("a placed disk's angle is finite")
}
