// The record of what has been placed and what touches what. Both kinds of layout write to one.

import ./counts { Counts, Hand, Parents, Transition, Zone }
import ./surface { Disk, Point, Surface }

pub data Placed<Item: Owned> {
  item: Item,
  // Where it is on the surface, and where that is in space.
  disk: Disk,
  center: Point,
  parents: Parents,
  // The spirals that there were at the growing edge, just after it was placed.
  counts: Counts,
}

// Items are numbered from 0, in the order that they were placed.
pub type Pattern<Item: Owned> {
  pub readonly surface: Surface,
  // Two disks touch if the gap between them is no more than this.
  pub readonly tolerance: F64,
  pub readonly placed: List<Placed<Item>> = [],
  // For each item, the numbers of the items that touch it, oldest first.
  pub readonly neighbors: List<List<Size>> = [],
  // For each item, the highest rise that it or an older one reaches. This tells a search for
  // neighbors where to stop.
  crests: List<F64> = [],
}

internal fn Pattern.new(surface: Surface, tolerance: F64) -> Pattern<Item> {
  Pattern { surface, tolerance }
}

// The spirals at the growing edge.
pub fn Pattern.counts(self) -> Counts { @counts_before(@placed.size) }

fn Pattern.counts_before(self, index: Size) -> Counts {
  if index == 0 { Counts { left: 0, right: 0 } } else { @placed[index - 1].counts }
}

// Every change in the counts, oldest first.
pub fn Pattern.transitions(self) -> List<Transition> {
  var transitions = List<Transition>()
  for index, placed in @placed {
    before = @counts_before(index)
    if placed.counts != before {
      transitions.push(Transition { index, rise: placed.disk.rise, before, after: placed.counts })
    }
  }

  transitions
}

// The families of spirals that emerged, oldest first. These are the stretches between transitions
// that lasted for more items than they have spirals.
pub fn Pattern.zones(self) -> List<Zone> {
  transitions = @transitions()
  var zones = List<Zone>()
  for at, transition in transitions {
    end = transitions.get(at + 1)?.index else @placed.size
    zone = Zone { first: transition.index, last: end - 1, counts: transition.after }
    if zone.is_settled() { zones.push(zone) }
  }

  zones
}

// The spirals of one hand, each as the numbers of a chain of touching items, oldest first. Where a
// spiral forks, the item at the fork also starts the new branch.
pub fn Pattern.spirals(self, hand: Hand) -> List<List<Size>> {
  var spirals = List<List<Size>>(), ending_at = Map<Size, Size>()
  for index, placed in @placed {
    parent = placed.parents.on(hand) else continue
    if ending_at.swap_remove(parent) is some(spiral) {
      spirals[spiral].push(index)
      ending_at[index] = spiral
    } else {
      ending_at[index] = spirals.size
      spirals.push([parent, index])
    }
  }

  spirals
}

// The numbers of the items that a new disk would touch, oldest first.
internal fn Pattern.touched_by(self, disk: Disk) -> List<Size> {
  lowest = disk.rise - disk.radius - @tolerance
  var touched = List<Size>()
  for index in reverse 0..@placed.size {
    if @crests[index] < lowest { break }
    if touches(@surface, @tolerance, @placed[index].disk, disk) { touched.push(index) }
  }

  touched.reverse()
  touched
}

// `touched` is what `touched_by` returned for this disk.
internal fn Pattern.add(
  edit self,
  take item: Item,
  disk: Disk,
  take touched: List<Size>,
  parents: Parents,
  counts: Counts,
) {
  for older in touched { @neighbors[older].push(@placed.size) }
  @neighbors.push(touched)

  top = disk.rise + disk.radius
  @crests.push(if @crests.last() is some(crest) { max(crest, top) } else { top })
  @placed.push(Placed {
    item,
    disk,
    center: @surface.point_at(disk.angle, disk.rise),
    parents,
    counts,
  })
}

// Comparing rises first is much cheaper than measuring the gap.
fn touches(surface: Surface, tolerance: F64, older: Disk, newer: Disk) -> Bool {
  older.rise + older.radius >= newer.rise - newer.radius - tolerance
    and surface.gap(older, newer) <= tolerance
}
