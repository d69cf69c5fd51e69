import math { pi, tau }
import ../sunflower {
  Counts, Hand, Pattern, Stack, Surface, Transition, Zone, apart, golden_angle, pressed,
}
import ./helpers { equal_seeds, fill, stacked }

fn shrinking(count: Size) -> Pattern<Int> {
  radii = List.filled_by(count, index => 2.0 * 0.997.powi(index))
  stacked(Surface.cylinder(1.0, 1000.0), radii).pattern
}

test "there are no spirals until the contacts go all the way around" {
  expect shrinking(0).counts() == Counts { left: 0, right: 0 }
  expect shrinking(1).counts() == Counts { left: 0, right: 0 }
  expect shrinking(2).counts() == Counts { left: 1, right: 1 }
}

test "a honeycomb that's five around has five spirals each way, even partway through a row" {
  pattern = stacked(Surface.cylinder(10.0 / tau, 1000.0), [1.0; 300]).pattern
  expect pattern.placed[4..].all(placed => placed.counts == Counts { left: 5, right: 5 })
}

// In a regular pattern with 8 left spirals, each item follows the one 8 before it on such a spiral.
test "the counts agree with the numbers and sides of an item's neighbors" {
  pattern = each(shrinking(750), equal_seeds(50, pressed), equal_seeds(300, pressed))
  last = pattern.placed.size - 1
  counts = pattern.counts()
  expect counts.left >= 8 and counts.right >= 8
  for (step, direction) in [(counts.left, -1.0), (counts.right, 1.0)] {
    expect pattern.neighbors[last].has(last - step)
    sweep = pattern.placed[last].disk.angle - pattern.placed[last - step].disk.angle
    expect direction * sweep.sin() > 0.0
  }
}

test "a head at the golden angle has Fibonacci counts, and its mirror image swaps them" {
  expect equal_seeds(300, pressed).counts() == Counts { left: 34, right: 55 }
  expect equal_seeds(300, pressed, -golden_angle).counts() == Counts { left: 55, right: 34 }
}

// Each transition's item, and the left and right counts after it.
fn changes(pattern: Pattern<Int>) -> List<(Int, Int, Int)> {
  pattern.transitions().map(change => (change.index, change.after.left, change.after.right))
}

test "the classic sunflower keeps both hands while a few seeds lack a contact" {
  pattern = equal_seeds(100, pressed)
  expect changes(pattern) == [
    (1, 0, 1),
    (2, 2, 1),
    (3, 2, 3),
    (5, 5, 3),
    (9, 5, 8),
    (18, 13, 8),
    (39, 13, 21),
    (91, 34, 21),
  ]
  expect pattern.placed[37].parents.right is none and pattern.placed[38].parents.right is none
  expect equal_seeds(each(38, 39), pressed).counts() == Counts { left: 13, right: 8 }
  expect changes(equal_seeds(100, apart)).is_empty()
}

test "a head at 137.5 degrees loses a hand once each of its spirals has missed a contact" {
  pattern = equal_seeds(700, pressed, 137.5.to_radians())
  expect pattern.placed[..648].find_last_where(placed => placed.parents.left is not none) == 524
  expect changes(pattern).last_items(3) == [(226, 34, 55), (559, 0, 55), (648, 89, 55)]
}

test "a head at the Lucas angle has Lucas counts" {
  counts = equal_seeds(300, pressed, tau / (3.0 + (5.0.sqrt() - 1.0) / 2.0)).counts()
  expect [counts.left, counts.right].sorted() == [29, 47]
}

test "a head has no spirals where nothing touches, or where it only has straight spokes" {
  expect equal_seeds(300, apart).counts() == Counts { left: 0, right: 0 }
  spokes = equal_seeds(300, pressed, pi / 2.0)
  expect spokes.neighbors[299].has(295) and spokes.counts() == Counts { left: 0, right: 0 }
}

// The counts of each zone, with the smaller one first.
fn families(pattern: Pattern<Int>) -> List<(Int, Int)> {
  pattern.zones().map(
    zone => (min(zone.counts.left, zone.counts.right), max(zone.counts.left, zone.counts.right))
  )
}

test "slowly shrinking disks climb through the Fibonacci numbers" {
  expect families(shrinking(1000)) == [(1, 1), (1, 2), (2, 3), (3, 5), (5, 8), (8, 13), (13, 21)]
}

test "so do equal disks, from the tip of a cone" {
  pattern = stacked(Surface.cone(0.0, 30.0, 400.0), [1.0; 1500]).pattern
  expect families(pattern).last_items(5) == [(3, 5), (5, 8), (8, 13), (13, 21), (21, 34)]
}

test "so does a head" {
  expect families(equal_seeds(800, pressed)).last_items(4)
    == [(13, 21), (21, 34), (34, 55), (55, 89)]
}

fn filled_from_tip(top_radius: F64) -> Pattern<Int> {
  var stack = Stack<Int>.new(Surface.cone(0.0, top_radius, 100.0))
  fill(edit stack, 1.0)
  stack.pattern
}

test "a cone's width doesn't tell whether it will have Fibonacci counts" {
  set_time_limit(120s)
  (narrow, middle, wide) = (filled_from_tip(15.0), filled_from_tip(20.0), filled_from_tip(25.0))
  expect (narrow.placed.size, middle.placed.size, wide.placed.size) == (1227, 1675, 2102)
  expect narrow.zones().last()
    == Zone { first: 694, last: 1226, counts: Counts { left: 34, right: 21 } }
  expect middle.zones().is_empty() and middle.counts() == Counts { left: 41, right: 51 }
  expect wide.zones().last()
    == Zone { first: 1244, last: 2101, counts: Counts { left: 55, right: 34 } }
}

test "a stack gains its spirals one at a time" {
  changes = shrinking(700).transitions().last_items(8)
  expect changes[0].before == Counts { left: 8, right: 5 }
  expect changes.map(change => change.after.right) == [6, 7, 8, 9, 10, 11, 12, 13]
}

test "the first item is a transition if it reaches all the way around" {
  changes = stacked(Surface.cylinder(10.0 / tau, 1000.0), [5.0]).pattern.transitions()
  (before, after) = (Counts { left: 0, right: 0 }, Counts { left: 1, right: 1 })
  expect changes == [Transition { index: 0, rise: 5.0, before, after }]
}

test "replaying the transitions gives every item's counts" {
  pattern = each(shrinking(0), shrinking(1), shrinking(400), equal_seeds(400, pressed))
  transitions = pattern.transitions()
  var counts = Counts { left: 0, right: 0 }, next = 0
  for index, placed in pattern.placed {
    if transitions.get(next) is some(change) and change.index == index {
      expect change.before == counts and change.after != counts and change.rise == placed.disk.rise
      counts = change.after
      next += 1
    }

    expect placed.counts == counts
  }

  expect next == transitions.size
}

test "a zone runs from one transition to the next" {
  pattern = shrinking(400)
  starts = pattern.transitions().map(change => change.index)
  expect pattern.zones().last()?.last == 399
  for zone in pattern.zones() {
    expect starts.has(zone.first) and (zone.last == 399 or starts.has(zone.last + 1))
    expect pattern.placed[zone.first..=zone.last].all(placed => placed.counts == zone.counts)
  }
}

test "as many spirals cross a settled zone as were counted, and each is a chain of contacts" {
  pattern = each(
    shrinking(750),
    equal_seeds(300, pressed),
    stacked(Surface.cylinder(10.0 / tau, 1000.0), [1.0; 60]).pattern,
  )
  counts = pattern.counts()
  cut = pattern.placed.size - counts.left - counts.right
  for (hand, count, direction) in [
    (Hand.left, counts.left, -1.0),
    (Hand.right, counts.right, 1.0),
  ] {
    spirals = pattern.spirals(hand)
    expect spirals.count(spiral => spiral[0] < cut <= spiral[spiral.size - 1]) == count
    for spiral in spirals {
      for at in 1..spiral.size {
        (from, to) = (pattern.placed[spiral[at - 1]].disk, pattern.placed[spiral[at]].disk)
        expect pattern.neighbors[spiral[at]].has(spiral[at - 1]) and to.rise > from.rise

        // The first few disks are exactly half a turn apart, and touch both ways around.
        expect 0.0 < (direction * (to.angle - from.angle)).floor_mod(tau) <= pi + 1e-9
      }
    }
  }
}

test "where a spiral forks, the item at the fork also starts the new branch" {
  pattern = equal_seeds(12, pressed)
  expect pattern.spirals(:left) == [[0, 2, 7], [0, 5, 10], [1, 6, 11], [3, 8], [4, 9]]
  expect pattern.spirals(:right) == [[0, 1, 4], [0, 3, 6], [2, 5], [1, 9], [2, 10], [3, 11]]
}

test "the spirals of a honeycomb skip its level contacts" {
  pattern = stacked(Surface.cylinder(10.0 / tau, 1000.0), [1.0; 15]).pattern
  expect pattern.spirals(:right)[0] == [0, 5, 11] and pattern.spirals(:left)[0] == [1, 5, 10]
}

// The last disk is wedged between both sides of the largest, which is level with it.
test "a contact that's straight below is on neither spiral" {
  sizes = each([1.0, 1.0, 1.0, 4.0, 2.0], [1.0, 4.0, 1.0, 1.0, 2.0])
  pattern = stacked(Surface.cylinder(12.0 / tau, 100.0), sizes).pattern
  last = pattern.placed[4]
  expect pattern.neighbors[4].size == 2
  expect pattern.neighbors[4].any(
    other => pattern.placed[other].disk.angle.is_near(last.disk.angle, 1e-12)
  )

  expect last.parents.left is none and last.parents.right is none
}

test "one contact near a head's center isn't a family" {
  expect equal_seeds(400, pressed).zones().map(zone => zone.counts.left) == [13, 34, 34]
}
