// The classic layout of a sunflower's head (Vogel's model). Each item is a fixed angle on from the
// one before, and further from the center.

import math { pi, tau }
import ./counts { Counts, Hand, Parents }
import ./errors { HeadError }
import ./pattern { Pattern, Placed, is_ascending }
import ./surface { Disk, Surface, is_length, shorter_way }
import ./wedges { Wedge }

// About 137.5 degrees.
pub const golden_angle = pi * (3.0 - 5.0.sqrt())

// Spacings for disks of one size at the golden angle. The first presses them into their neighbors,
// as real seeds are, and the second keeps them all apart.
pub const pressed = 0.95
pub const apart = 1.3

// Items whose angles are this close to equal or opposite are on a straight spoke, not a spiral.
const straight = 1e-9

// Rough costs of a search of the wedges, counted in the items that a scan could try instead. It
// tests both halves at each of about 16 levels, and each contact adds a few more levels and some
// sorting. So a head whose items have many contacts, as on a spoke, is scanned. Only the speed
// depends on these.
const search_cost = 32
const cost_per_contact = 8

pub type Head<Item: Owned> {
  // The surface is flat, so an item's rise is its distance from the center.
  pub readonly pattern: Pattern<Item>,
  spacing: F64,
  angle: F64,
  // The sum of the squares of the radii so far.
  area: F64 = 0.0,
  last_left: Step = Step {},
  last_right: Step = Step {},
  wedges: Wedge = :empty,
}
  claim identical(@pattern.surface, Surface.plane())
  claim every index, placed in @pattern.placed { @wedges.holds(index, placed.disk) }
  claim @last_left.is_last_in(@pattern.placed, :left)
  claim @last_right.is_last_in(@pattern.placed, :right)

// A step along a spiral, to an item from the parent that's `span` items before it. A head keeps the
// last of each hand, whose span is 0 until there is one.
type Step { item: Size = 0, span: Size = 0 }

spec fn Step.is_last_in<Item: Owned>(self, placed: [Placed<Item>], hand: Hand) -> Bool {
  if @span == 0 {
    return every each in placed { each.parents.on(hand) is none }
  }

  @item < placed.size
    and placed[@item].parents.on(hand) == @item - @span
    and every later in @item + 1..placed.size { placed[later].parents.on(hand) is none }
}

// If an item follows the one 13 before it along a spiral, the 12 between are on 12 others. So the
// count stands until each of the 13 has had its turn to make a contact.
fn Step.count_at(self, index: Size) -> Size {
  if index - @item <= @span { @span } else { 0 }
}

// At a spacing of 1, the head's area is the sum of its disks' areas. The angle is in radians.
// Disks touch if they overlap, or if the gap between them is no more than the tolerance.
pub fn Head.new(spacing: F64, angle: F64 = golden_angle, tolerance: F64 = 0.0) -> Head<Item>
    fails HeadError {
  if not is_length(spacing) { fail :bad_spacing }
  if not angle.is_finite() { fail :bad_angle }
  if not (tolerance == 0.0 or is_length(tolerance)) { fail :bad_tolerance }
  Head { pattern: Pattern.new(Surface.plane(), tolerance), spacing, angle: angle.floor_mod(tau) }
}

// Places an item, and returns its number.
pub fn Head.add(edit self, take item: Item, radius: F64) -> Size fails HeadError uses nothing {
  claim fails == not is_length(radius)
  claim if fails { identical(self, old self) }
  claim if succeeds {
    result == old @pattern.placed.size and @pattern.extends(old @pattern, old item, radius)
  }

  // Each count is that of the latest item with a parent on its side, until more than that many
  // items have come after it.
  claim if succeeds {
    every hand: Hand {
      count = @pattern.placed[result].counts.on(hand)
      every child in 0..=result {
        if @is_last_with_parent(child, hand)
            and @pattern.placed[child].parents.on(hand) is some(parent) {
          count == if result - child <= child - parent { child - parent } else { 0 }
        }
      }
    }
  }

  // A count is never made up or stale. It's the step between two items that touch, and the newer
  // of them is no more than that many back.
  claim if succeeds {
    every hand: Hand {
      count = @pattern.placed[result].counts.on(hand)
      count == 0 or any child in count..=result {
        result - child <= count
          and @pattern.placed[child].parents.on(hand) == child - count
          and @pattern.neighbors[child].has(child - count)
      }
    }
  }

  // Its parents are its closest contacts on each side.
  claim if succeeds {
    (parents, disk) = (@pattern.placed[result].parents, @pattern.placed[result].disk)
    (old self).is_closest(parents.left, :left, result, disk, @pattern.neighbors[result])
      and (old self).is_closest(parents.right, :right, result, disk, @pattern.neighbors[result])
  }

  if not is_length(radius) { fail :bad_radius }

  // Each item has a ring whose area is in proportion to its own, and is centered halfway through
  // that area.
  index = @pattern.placed.size
  rise = @spacing * (@area + radius * radius / 2.0).sqrt()
  disk = Disk { angle: (F64(index) * @angle).floor_mod(tau), rise, radius }
  touched = @touched_by(disk)

  parents = Parents { left: @nearest(disk, touched, :left), right: @nearest(disk, touched, :right) }
  if parents.left is some(older) { @last_left = Step { item: index, span: index - older } }
  if parents.right is some(older) { @last_right = Step { item: index, span: index - older } }
  counts = Counts { left: @last_left.count_at(index), right: @last_right.count_at(index) }
  @pattern.add(item, disk, touched, parents, counts)
  @wedges.add(index, disk)
  @area += radius * radius
  index
}

// The numbers of the items that a new disk would touch, oldest first. Both ways give the same
// answer, so this takes the one that's likely to be quicker.
fn Head.touched_by(self, disk: Disk) -> List<Size> {
  claim @pattern.is_all_touched_by(disk, result) and is_ascending(result)

  // The last item's contacts are a guess at how many this one will have.
  contacts = @pattern.neighbors.last()?.size else 0
  if @pattern.scan_ends_within(search_cost + cost_per_contact * contacts, disk) {
    @pattern.scan_for_touched(disk)
  } else {
    @wedges.search_for_touched(@pattern, disk)
  }
}

// Of the touched items that a new disk is counterclockwise from (for a right spiral) or clockwise
// from (for a left one), the one that it presses hardest.
fn Head.nearest(self, disk: Disk, touched: [Size], hand: Hand) -> Size? {
  claim @is_closest(result, hand, @pattern.placed.size, disk, touched)

  on_side = touched.filter(older => {
    sweep = shorter_way(F64(@pattern.placed.size - older) * @angle)
    straight < (if hand is :right { sweep } else { -sweep }) < pi - straight
  })

  try on_side.min_by(older => @pattern.surface.gap(@pattern.placed[older].disk, disk))
}

// Whether no item after this one has a parent on one hand.
spec fn Head.is_last_with_parent(self, item: Int, hand: Hand) -> Bool {
  every later, placed in @pattern.placed { later <= item or placed.parents.on(hand) is none }
}

// Whether `parent` has the least gap of an item's contacts on one hand, or is none for lack of any.
spec fn Head.is_closest(
  self,
  parent: Size?,
  hand: Hand,
  index: Size,
  disk: Disk,
  contacts: [Size],
) -> Bool {
  closest = parent else return every older in contacts { not winds(hand, index - older, @angle) }
  contacts.has(closest) and winds(hand, index - closest, @angle) and every older in contacts {
    not (winds(hand, index - older, @angle) and @gap_to(older, disk) < @gap_to(closest, disk))
  }
}

spec fn Head.gap_to(self, item: Size, disk: Disk) -> F64 {
  if item < @pattern.placed.size {
    @pattern.surface.gap(@pattern.placed[item].disk, disk)
  } else {
    0.0
  }
}

// Whether a line between items that are some steps apart goes around as a spiral of one hand does.
spec fn winds(hand: Hand, steps: Int, angle: F64) -> Bool {
  sweep = shorter_way(F64(steps) * angle)
  match hand {
    :left => straight < -sweep < pi - straight
    :right => straight < sweep < pi - straight
  }
}
