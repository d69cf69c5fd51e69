// The record of what has been placed and what touches what. Both kinds of layout write to one.

import ./counts { Counts, Hand, Parents, Transition, Zone }
import ./surface { Disk, Point, Surface }

pub data Placed<Item: Owned> {
  item: Item,
  // Where it is on the surface, and where that is in space.
  disk: Disk,
  center: Point,
  parents: Parents,
  // The spirals that there were at the growing edge, just after it was placed.
  counts: Counts,
}

// Items are numbered from 0, in the order that they were placed.
pub type Pattern<Item: Owned> {
  pub readonly surface: Surface,
  // Two disks touch if the gap between them is no more than this.
  pub readonly tolerance: F64,
  pub readonly placed: List<Placed<Item>> = [],
  // For each item, the numbers of the items that touch it, oldest first.
  pub readonly neighbors: List<List<Size>> = [],
  // For each item, the highest rise that it or an older one reaches. This tells a search for
  // neighbors where to stop.
  crests: List<F64> = [],
}
  claim @neighbors.size == @placed.size and @crests.size == @placed.size
  claim every newer in 0..@placed.size {
    every older in 0..=newer { not (@placed[older].disk.top() > @crests[newer]) }
  }

  claim every crest in @crests {
    any placed in @placed { identical(crest, placed.disk.top()) }
  }

  // Two items are each other's neighbors exactly when they touch, and there are no others.
  claim every newer in 0..@placed.size {
    every older in 0..newer {
      is_touching = @surface.touches(@placed[older].disk, @placed[newer].disk, @tolerance)
      @neighbors[newer].has(older) == is_touching and @neighbors[older].has(newer) == is_touching
    }
  }

  claim every index, others in @neighbors {
    every other in others { other < @placed.size and other != index }
  }

  // They're listed oldest first, and only once, even if they touch both ways around.
  claim every others in @neighbors { is_ascending(others) }

  // An item's center is where its disk is.
  claim every placed in @placed {
    identical(placed.center, @surface.point_at(placed.disk.angle, placed.disk.rise))
  }

  // An item's parents are older items that it touches.
  claim every index in 0..@placed.size {
    every hand: Hand {
      if @placed[index].parents.on(hand) is some(parent) {
        parent < index and @surface.touches(@placed[parent].disk, @placed[index].disk, @tolerance)
      }
    }
  }

internal spec fn is_ascending(items: [Size]) -> Bool {
  every later in 0..items.size {
    every at in 0..later { items[at] < items[later] }
  }
}

internal fn Pattern.new(surface: Surface, tolerance: F64) -> Pattern<Item> {
  Pattern { surface, tolerance }
}

// Whether this is `before` with nothing changed but where its top rim is.
pub spec fn Pattern.is_same_but_for_rim(self, before: Pattern<Item>) -> Bool {
  @surface.is_shaped_like(before.surface)
    and identical(@tolerance, before.tolerance)
    and identical(@placed, before.placed)
    and identical(@neighbors, before.neighbors)
}

internal fn Pattern.move_rim(edit self, surface: Surface) {
  proved require surface.is_shaped_like(@surface)

  @surface = surface
}

// The highest rise that any item reaches.
internal fn Pattern.crest(self) -> F64? { try @crests.last() }

// The spirals at the growing edge.
pub fn Pattern.counts(self) -> Counts {
  claim result == @counts_of_first(@placed.size)

  @counts_before(@placed.size)
}

// The counts when only the first few items had been placed. With none, there are no spirals.
pub spec fn Pattern.counts_of_first(self, items: Int) -> Counts {
  if 0 < items <= @placed.size { @placed[items - 1].counts } else { Counts { left: 0, right: 0 } }
}

fn Pattern.counts_before(self, index: Size) -> Counts {
  if index == 0 { Counts { left: 0, right: 0 } } else { @placed[index - 1].counts }
}

// Every change in the counts, oldest first.
pub fn Pattern.transitions(self) -> List<Transition> {
  claim every change in result {
    change.index < @placed.size
      and change.before != change.after
      and change.before == @counts_of_first(change.index)
      and change.after == @placed[change.index].counts
      and identical(change.rise, @placed[change.index].disk.rise)
  }

  claim every index in 0..@placed.size {
    if @placed[index].counts != @counts_of_first(index) {
      result.any(change => change.index == index)
    }
  }

  claim every later in 0..result.size {
    every at in 0..later { result[at].index < result[later].index }
  }

  var transitions = List<Transition>()
  for index, placed in @placed {
    before = @counts_before(index)
    if placed.counts != before {
      transitions.push(Transition { index, rise: placed.disk.rise, before, after: placed.counts })
    }
  }

  transitions
}

// The families of spirals that emerged, oldest first. These are the stretches between transitions
// that lasted for more items than they have spirals.
pub fn Pattern.zones(self) -> List<Zone> {
  claim every zone in result { @is_zone(zone) }
  claim every zone: Zone {
    if @is_zone(zone) { result.has(zone) }
  }

  claim every at in 1..result.size { result[at - 1].last < result[at].first }

  transitions = @transitions()
  var zones = List<Zone>()
  for at, transition in transitions {
    invariant every zone in zones {
      @is_zone(zone) and (at == transitions.size or zone.last < transitions[at].index)
    }

    invariant every zone: Zone {
      if @is_zone(zone) and (at == transitions.size or zone.first < transitions[at].index) {
        zones.has(zone)
      }
    }

    end = transitions.get(at + 1)?.index else @placed.size
    proof @stays_the_same(transition.index, end - 1)
    zone = Zone { first: transition.index, last: end - 1, counts: transition.after }
    if zone.is_settled() { zones.push(zone) }
  }

  zones
}

// Whether these are all the items in a row that have some counts, and outnumber those spirals.
pub spec fn Pattern.is_zone(self, zone: Zone) -> Bool {
  0 < zone.counts.left + zone.counts.right <= zone.last - zone.first
    and zone.last < @placed.size
    and (every index in zone.first..=zone.last { @placed[index].counts == zone.counts })
    and @counts_of_first(zone.first) != zone.counts
    and (zone.last + 1 == @placed.size or @placed[zone.last + 1].counts != zone.counts)
}

proof fn Pattern.stays_the_same(self, first: Int, last: Int) {
  require 0 <= first <= last < @placed.size
  require every index in first + 1..=last { @placed[index].counts == @placed[index - 1].counts }
  claim every index in first..=last { @placed[index].counts == @placed[first].counts }

  if first < last { @stays_the_same(first, last - 1) }
}

// The spirals of one hand, each as the numbers of a chain of touching items, oldest first. Where a
// spiral forks, the item at the fork also starts the new branch.
pub fn Pattern.spirals(self, hand: Hand) -> List<List<Size>> {
  claim every spiral in result { @is_traced(spiral, hand, @placed.size) }
  claim every spiral in result {
    every at in 1..spiral.size {
      spiral[at - 1] < spiral[at] and @neighbors[spiral[at]].has(spiral[at - 1])
    }
  }

  // Each step from a parent is drawn just once, and a spiral is never broken in two.
  claim every index in 0..@placed.size {
    times_reached(result, index) == if @placed[index].parents.on(hand) is none { 0 } else { 1 }
  }

  claim every spiral in result {
    every other in result { other[0] != spiral[spiral.size - 1] }
  }

  var spirals = List<List<Size>>(), ending_at = Map<Size, Size>()
  for index, placed in @placed {
    invariant every spiral in spirals { @is_traced(spiral, hand, index) }
    invariant every end, at in ending_at {
      at < spirals.size and spirals[at][spirals[at].size - 1] == end
    }

    invariant every at, spiral in spirals { ending_at.get(spiral[spiral.size - 1]) == at }
    invariant every spiral in spirals { not ending_at.has(spiral[0]) }
    invariant every item in 0..@placed.size {
      times_reached(spirals, item)
        == if item >= index or @placed[item].parents.on(hand) is none { 0 } else { 1 }
    }

    parent = placed.parents.on(hand) else continue
    if ending_at.swap_remove(parent) is some(spiral) {
      spirals[spiral].push(index)
      ending_at[index] = spiral
    } else {
      ending_at[index] = spirals.size
      spirals.push([parent, index])
    }
  }

  spirals
}

// Whether a spiral goes from parent to child, among the first few items.
pub spec fn Pattern.is_traced(self, spiral: [Size], hand: Hand, items: Int) -> Bool {
  spiral.size >= 2
    and (every item in spiral { item < items and item < @placed.size })
    and every at in 1..spiral.size { @placed[spiral[at]].parents.on(hand) == spiral[at - 1] }
}

// How many times some spirals lead to an item, which leaves out those that start at it.
pub spec fn times_reached(spirals: [List<Size>], item: Size) -> Int {
  spirals.sum(spiral => spiral[min(1, spiral.size)..].count_of(item))
}

// The numbers of the items that a new disk would touch, oldest first. This tries each item, from
// the newest back, until none that are left reach as high as the disk.
internal fn Pattern.scan_for_touched(self, disk: Disk) -> List<Size> {
  claim @is_all_touched_by(disk, result)
  claim is_ascending(result)

  lowest = disk.rise - disk.radius - @tolerance
  var touched = List<Size>()
  for index in reverse 0..@placed.size {
    invariant every item in touched {
      index <= item < @placed.size and @surface.touches(@placed[item].disk, disk, @tolerance)
    }

    invariant every item in index..@placed.size {
      if @surface.touches(@placed[item].disk, disk, @tolerance) { touched.has(item) }
    }

    if @crests[index] < lowest {
      prove every item in 0..=index { not (@placed[item].disk.top() >= lowest) }
      break
    }

    if @surface.touches(@placed[index].disk, disk, @tolerance) { touched.push(index) }
  }

  touched.reverse()
  touched
}

// Whether that scan would try no more than some number of items.
internal fn Pattern.scan_ends_within(self, items: Int, disk: Disk) -> Bool {
  crest = @crests.get(@crests.size - items - 1) else return true
  crest < disk.rise - disk.radius - @tolerance
}

internal spec fn Pattern.is_all_touched_by(self, disk: Disk, items: [Size]) -> Bool {
  (every item in items { item < @placed.size }) and every index in 0..@placed.size {
    items.has(index) == @surface.touches(@placed[index].disk, disk, @tolerance)
  }
}

// Whether this is `before` with one more item, and all the others just as they were.
pub spec fn Pattern.extends(self, before: Pattern<Item>, item: Item, radius: F64) -> Bool {
  count = before.placed.size
  @placed.size == count + 1
    and identical(@placed[..count], before.placed)
    and identical(@placed[count].item, item)
    and identical(@placed[count].disk.radius, radius)
    and identical(@surface, before.surface)
    and identical(@tolerance, before.tolerance)
}

internal fn Pattern.add(
  edit self,
  take item: Item,
  disk: Disk,
  take touched: List<Size>,
  parents: Parents,
  counts: Counts,
) {
  proved require @is_all_touched_by(disk, touched), is_ascending(touched)
  proved require every hand: Hand {
    if parents.on(hand) is some(parent) { touched.has(parent) }
  }

  claim @extends(old self, old item, disk.radius)
  claim identical(@placed[old @placed.size].disk, disk)
  claim @placed[old @placed.size].parents == parents and @placed[old @placed.size].counts == counts
  claim @neighbors[old @placed.size] == old touched

  join(edit @neighbors, touched)

  top = disk.top()
  @crests.push(if @crests.last() is some(crest) and not (top > crest) { crest } else { top })
  @placed.push(Placed {
    item,
    disk,
    center: @surface.point_at(disk.angle, disk.rise),
    parents,
    counts,
  })
}

// Adds a list of neighbors for a new item, and adds that item to each of theirs.
fn join(edit neighbors: List<List<Size>>, take touched: List<Size>) {
  require every older in touched { older < neighbors.size }
  proved require is_ascending(touched)
  claim neighbors.size == old neighbors.size + 1 and neighbors[old neighbors.size] == old touched
  claim every index, before in old neighbors {
    neighbors[index]
      == if (old touched).has(index) { before + [old neighbors.size] } else { before }
  }

  for older in touched { neighbors[older].push(neighbors.size) }

  neighbors.push(touched)
}
