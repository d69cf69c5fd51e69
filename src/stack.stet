// Stacks disks on a cylinder or a cone, each in the lowest gap that's open to it.

import ./counts { Counts, Hand }
import ./errors { BadTolerance, RadiusError, RimError, StackError, StartError }
import ./front { Front, next_around }
import ./pattern { Pattern }
import ./resting { resting_place }
import ./ring { are_fibonacci_neighbors, fibonacci_counts, fitting_ring }
import ./surface { Disk, Surface, is_at_least, is_length }

pub type Stack<Item: Owned> { pub readonly pattern: Pattern<Item>, front: Front }
  claim @pattern.tolerance.is_finite() and @pattern.tolerance >= 0.0

  // No disk hangs over a rim, or overlaps itself or another, by more than the tolerance.
  claim every index in 0..@pattern.placed.size {
    @pattern.surface.holds(@pattern.placed[index].disk, @pattern.tolerance)
  }

  claim every newer, placed in @pattern.placed {
    every older in 0..newer {
      not overlaps(@pattern.surface, @pattern.tolerance, @pattern.placed[older].disk, placed.disk)
    }
  }

  // The front is made of placed items, and starts at the newest.
  claim identical(@front.surface, @pattern.surface)
    and identical(@front.tolerance, @pattern.tolerance)
  claim every stop in @front.stops {
    stop.item < @pattern.placed.size and identical(stop.disk, @pattern.placed[stop.item].disk)
  }

  claim @pattern.placed.size == 0
    or (@front.stops.size > 0 and @front.stops[0].item == @pattern.placed.size - 1)

  // The newest item's counts are those of the steps along the front.
  claim @front.has_counts(@pattern.counts_of_first(@pattern.placed.size))

  // Each step is between neighbors, or around an item that touches itself.
  claim every at, stop in @front.stops {
    next = @front.stops[next_around(at, @front.stops.size)]
    stop.is_followed_by_rim
      or if stop.item == next.item {
        @pattern.surface.is_ringed_by(stop.disk, @pattern.tolerance)
      } else {
        @pattern.neighbors[stop.item].has(next.item)
      }
  }

// The tolerance is a length. It's how far two disks may overlap, how far apart they may be and
// still touch, and how close two places' rises have to be for a tie. The default is a billionth of
// the surface's widest radius, or the finest that's allowed if that's more.
pub fn Stack.new(surface: Surface, tolerance: F64? = none) -> Stack<Item> fails BadTolerance {
  finest = finest_tolerance(surface)
  chosen = tolerance else max(1e-9 * surface.widest_radius(), finest)
  if not (chosen.is_finite() and is_at_least(chosen, finest)) { fail BadTolerance { finest } }

  Stack { pattern: Pattern.new(surface, chosen), front: Front.new(surface, chosen) }
}

// Places an item, and returns its number. After `:no_room`, a smaller item may still fit.
pub fn Stack.add(edit self, take item: Item, radius: F64) -> Size fails StackError uses nothing {
  claim if fails { identical(self, old self) }
  claim if succeeds {
    result == old @pattern.placed.size and @pattern.extends(old @pattern, old item, radius)
  }

  // Spirals climb, so a level contact isn't a parent.
  claim if succeeds {
    placed = @pattern.placed
    every hand: Hand {
      if placed[result].parents.on(hand) is some(parent) {
        placed[parent].disk.rise < placed[result].disk.rise - @pattern.tolerance
      }
    }
  }

  if @radius_error(radius) is some(error) { fail error.for_add() }

  disk = resting_place(@front, radius) else fail :no_room
  index = @pattern.placed.size

  // The search only looked at nearby parts of the front. This checks its answer against everything.
  touched = touched_from_free_place(@pattern, disk)
  parents = @front.parents(disk)
  @front.add(index, disk)
  spec before = @pattern.placed
  @pattern.add(item, disk, touched, parents, @front.counts())
  prove every older in 0..index { identical(@pattern.placed[older].disk, before[older].disk) }
  index
}

// Places the first items together, as a closed zigzag that has `left` and `right` spirals. It takes
// one item for each spiral, and numbers them by level and then by angle.
pub fn Stack.start(edit self, left: Int, right: Int, radius: F64, take items: List<Item>)
    fails StartError uses nothing {
  claim if fails { identical(self, old self) }
  claim if old @pattern.placed.size > 0 {
    fails :not_empty
  } else if left < 1 or right < 1 or left > 2 * right or right > 2 * left {
    fails :bad_counts
  } else if (old items).size != left + right {
    fails :wrong_number
  } else if not is_length(radius) {
    fails :bad_radius
  } else if not is_at_least(radius, 10.0 * old @pattern.tolerance) {
    fails :too_small(_)
  } else if (old self).has_ring_for(Counts { left, right }, radius) {
    succeeds
  } else {
    fails :does_not_fit
  }

  // Each item is placed in the order given, and only the last has any counts.
  claim if succeeds {
    identical(@pattern.surface, old @pattern.surface)
      and identical(@pattern.tolerance, old @pattern.tolerance)
      and @pattern.placed.size == (old items).size
      and every index, placed in @pattern.placed {
        is_last = index == left + right - 1
        identical(placed.item, (old items)[index])
          and identical(placed.disk.radius, radius)
          and placed.counts.left == (if is_last { left } else { 0 })
          and placed.counts.right == (if is_last { right } else { 0 })
      }
  }

  claim if succeeds {
    every placed in @pattern.placed {
      every hand: Hand {
        if placed.parents.on(hand) is some(parent) {
          @pattern.placed[parent].disk.rise < placed.disk.rise - @pattern.tolerance
        }
      }
    }
  }

  @check_start(left, right, radius, items.size)

  (surface, tolerance, counts) = (@pattern.surface, @pattern.tolerance, Counts { left, right })
  ring = fitting_ring(surface, tolerance, counts, radius) else fail :does_not_fit
  disks = ring.disks()
  front = Front.through(surface, tolerance, disks, ring.order())
  if front.counts() != counts { panic("a ring that fits has the counts it was made for") }
  self = Stack { pattern: record_ring(front, counts, disks, items), front }
}

// The counts to start with for some radius: the largest pair of neighboring Fibonacci numbers whose
// ring fits, with the smaller as left. It's none if a start would fail for every such pair.
pub fn Stack.suitable_counts(self, radius: F64) -> Counts? uses nothing {
  // These are all that a start needs to succeed, given the right number of items.
  claim if result is some(counts) {
    @pattern.placed.size == 0
      and 1 <= counts.left <= counts.right <= 2 * counts.left
      and is_length(radius)
      and is_at_least(radius, 10.0 * @pattern.tolerance)
      and @has_ring_for(counts, radius)
  }

  claim if result is some(counts) { are_fibonacci_neighbors(counts.left, counts.right) }

  if not @pattern.placed.is_empty() or @radius_error(radius) is not none { return none }
  fibonacci_counts(@pattern.surface, @pattern.tolerance, radius)
}

// Moves the top rim up or down to a height along the axis. The bottom rim, the slope, the tolerance
// and the items all stay. A height that passes a tip by no more than the tolerance means the tip.
pub fn Stack.move_rim(edit self, height: F64) fails RimError uses nothing {
  spec before = old @pattern

  claim if fails { identical(self, old self) }
  claim @pattern.is_same_but_for_rim(before) and identical(@front.stops, old @front.stops)
  claim if not (1e-50 <= height <= 1e50) {
    fails :bad_height
  } else if before.surface.height == 0.0 {
    fails :flat
  } else if not is_at_least(before.surface.tip_height + before.tolerance, height) {
    fails :past_tip(tip) and identical(tip, before.surface.tip_height)
  } else if not is_at_least(
    before.tolerance,
    finest_tolerance(before.surface.with_height(height)),
  ) {
    fails :tolerance_too_fine(_)
  } else if would_cut(before, before.surface.with_height(height).length) {
    fails :cuts_items
  } else {
    succeeds and identical(@pattern.surface, before.surface.with_height(height))
  }

  claim if succeeds and height <= before.surface.tip_height { @pattern.surface.height == height }
  claim if succeeds and height > before.surface.tip_height and height != before.surface.height {
    @pattern.surface.height == before.surface.tip_height
  }

  (surface, tolerance) = (@pattern.surface, @pattern.tolerance)
  if not is_length(height) { fail :bad_height }
  if surface.is_flat() { fail :flat }

  tip = surface.tip_height
  if not is_at_least(tip + tolerance, height) { fail :past_tip(tip) }

  moved = surface.with_height(height)
  finest = finest_tolerance(moved)
  if not is_at_least(tolerance, finest) { fail :tolerance_too_fine(finest) }
  if not @fits_under(moved.length) { fail :cuts_items }
  @move_onto(moved)
}

// Brings the top rim down to the last item's upper edge, and never raises it. If that would leave
// an older item hanging over by more than the tolerance, it stops at the highest edge of all.
pub fn Stack.trim(edit self) fails RimError uses nothing {
  spec before = old @pattern

  claim if before.placed.size == 0 { fails :empty and identical(self, old self) } else { succeeds }
  claim @pattern.is_same_but_for_rim(before) and identical(@front.stops, old @front.stops)
  claim if succeeds { @pattern.surface.length <= before.surface.length }

  // No spare surface is left, and no more is cut off than an item's edge calls for.
  claim if succeeds {
    edge = before.placed[before.placed.size - 1].disk.top()
    if would_cut(before, edge) {
      any highest in before.placed {
        @pattern.surface.length == min(highest.disk.top(), before.surface.length)
          and every placed in before.placed { placed.disk.top() <= highest.disk.top() }
      }
    } else {
      @pattern.surface.length == min(edge, before.surface.length)
    }
  }

  crest = @pattern.crest() else fail :empty
  last_edge = @pattern.placed[@pattern.placed.size - 1].disk.top()
  edge = if @fits_under(last_edge) { last_edge } else { crest }
  @move_onto(@pattern.surface.cut_at(edge))
}

// Whether no item would hang over a top rim at some rise by more than the tolerance.
fn Stack.fits_under(self, rise: F64) -> Bool {
  crest = @pattern.crest() else return true
  crest <= rise + @pattern.tolerance
}

fn Stack.move_onto(edit self, surface: Surface) {
  proved require surface.is_shaped_like(@pattern.surface), @fits_under(surface.length)

  @pattern.move_rim(surface)
  @front.move_rim(surface)
}

fn finest_tolerance(surface: Surface) -> F64 { 10.0 * surface.rounding() }

fn Stack.radius_error(self, radius: F64) -> RadiusError? {
  if not is_length(radius) { return :bad_radius }

  // Disks that aren't much larger than the tolerance could touch across each other, and the front
  // would no longer separate above from below.
  smallest = 10.0 * @pattern.tolerance
  if is_at_least(radius, smallest) { none } else { :too_small(smallest) }
}

// Refuses a start for any reason but that its ring doesn't fit.
fn Stack.check_start(self, left: Int, right: Int, radius: F64, item_count: Size) fails StartError {
  if not @pattern.placed.is_empty() { fail :not_empty }
  if left < 1 or right < 1 or (left - right).abs() > min(left, right) { fail :bad_counts }
  if item_count - left != right { fail :wrong_number }
  if @radius_error(radius) is some(error) { fail error.for_start() }
}

fn Stack.has_ring_for(self, counts: Counts, radius: F64) -> Bool {
  fitting_ring(@pattern.surface, @pattern.tolerance, counts, radius) is not none
}

// The pattern of a starting ring, whose front goes through its disks. Each gets one of the items.
fn record_ring<Item: Owned>(
  front: Front,
  counts: Counts,
  disks: [Disk],
  take items: List<Item>,
) -> Pattern<Item> {
  proved require items.size == disks.size
  proved require every stop in front.stops {
    stop.item < disks.size and identical(stop.disk, disks[stop.item])
  }

  claim result.placed.size == disks.size
  claim identical(result.surface, front.surface) and identical(result.tolerance, front.tolerance)
  claim is_ring_so_far(result, counts, disks, old items)

  var pattern = Pattern<Item>.new(front.surface, front.tolerance)
  for index, item in take items {
    invariant pattern.placed.size == index
    invariant is_ring_so_far(pattern, counts, disks, old items)

    disk = disks[index]
    touched = touched_from_free_place(pattern, disk)
    parents = front.parents(disk)
    if Hand.all.any(hand => parents.on(hand) is some(parent) and parent >= index) {
      panic("a ring's lower items come first")
    }

    // The contacts don't go all the way around until the last item.
    so_far = if index == disks.size - 1 { counts } else { Counts { left: 0, right: 0 } }
    pattern.add(item, disk, touched, parents, so_far)
  }

  pattern
}

// Whether a pattern has a ring's first items, each in a free place and above its parents.
spec fn is_ring_so_far<Item: Owned>(
  pattern: Pattern<Item>,
  counts: Counts,
  disks: [Disk],
  items: [Item],
) -> Bool {
  (surface, tolerance) = (pattern.surface, pattern.tolerance)
  pattern.placed.size <= min(disks.size, items.size) and every at, placed in pattern.placed {
    identical(placed.item, items[at])
      and identical(placed.disk, disks[at])
      and placed.counts
        == (if at == disks.size - 1 { counts } else { Counts { left: 0, right: 0 } })
      and surface.holds(placed.disk, tolerance)
      and (every older in 0..at { not overlaps(surface, tolerance, disks[older], disks[at]) })
      and every hand: Hand {
        if placed.parents.on(hand) is some(parent) {
          disks[parent].rise < disks[at].rise - tolerance
        }
      }
  }
}

// The numbers of the items that a new disk touches. It panics if the disk overlaps anything.
fn touched_from_free_place<Item: Owned>(pattern: Pattern<Item>, disk: Disk) -> List<Size> {
  claim pattern.surface.holds(disk, pattern.tolerance)
  claim every older in pattern.placed {
    not overlaps(pattern.surface, pattern.tolerance, older.disk, disk)
  }

  (surface, tolerance) = (pattern.surface, pattern.tolerance)
  touched = pattern.scan_for_touched(disk)
  is_free = touched.all(older => surface.gap(pattern.placed[older].disk, disk) >= -tolerance)
  if not (is_free and surface.holds(disk, tolerance)) { panic("a new disk's place must be free") }
  touched
}

spec fn overlaps(surface: Surface, tolerance: F64, older: Disk, newer: Disk) -> Bool {
  surface.touches(older, newer, tolerance) and surface.gap(older, newer) < -tolerance
}

// Whether a top rim at some rise would leave an item hanging over by more than the tolerance.
spec fn would_cut<Item: Owned>(pattern: Pattern<Item>, rise: F64) -> Bool {
  not every placed in pattern.placed { placed.disk.top() <= rise + pattern.tolerance }
}
