# sunflower
This Stet package arranges round items in spirals, as a pine cone or a sunflower does. It's for laying out jewelry, charts and botany lessons. You give it a cylinder or a cone and some items with sizes, and it stacks each one in the lowest open gap. It tells you where the items are, which ones touch, how many spirals run left and right, and where those counts change. It also has the classic sunflower layout on a flat disk.

## Covering a cone
In your Stet project, run `stet add PATH/TO/THIS/FOLDER garden/sunflower`. Then save this as src/main.stet, and run `stet run`.

```stet
import garden/sunflower { Stack, Surface }

fn main() {
  // This cone widens from a tip to a radius of 15, and is 100 tall.
  var stack = Stack<Text>.new(Surface.cone(0.0, 15.0, 100.0))

  // Add beads of radius 1 until it's full.
  loop {
    _ = stack.add("bead {stack.pattern.placed.size}", 1.0) catch :no_room { break }
  }

  pattern = stack.pattern
  placed = pattern.placed[100]
  Console.print("{pattern.placed.size} beads fit")
  Console.print("{placed.item} is at z = {placed.center.z.to_fixed(1)}")
  Console.print("it touches {pattern.neighbors[100]}")
  for zone in pattern.zones() {
    (left, right) = (zone.counts.left, zone.counts.right)
    Console.print("beads {zone.first} to {zone.last}: {left} left, {right} right")
  }
}
```

It prints this:

```text
1227 beads fit
bead 100 is at z = 28.0
it touches [87, 94, 105, 113]
beads 0 to 2: 1 left, 1 right
beads 7 to 14: 2 left, 3 right
beads 18 to 32: 5 left, 3 right
beads 44 to 80: 5 left, 8 right
beads 106 to 197: 13 left, 8 right
beads 271 to 496: 13 left, 21 right
beads 694 to 1226: 34 left, 21 right
```

| Call | What it does |
|-|-|
| `Surface.cylinder(radius, height)` | It makes a cylinder. |
| `Surface.cone(bottom_radius, top_radius, height)` | It makes a cone, and either end may be the bottom. A radius of 0 is a tip, and a height of 0 makes a flat ring. |
| `Stack<Item>.new(surface, tolerance)` | It makes an empty stack, which grows from the surface's bottom. The tolerance is optional. |
| `stack.add(item, radius)` | It places an item of any type, and returns its number. It fails with `:no_room` if the item doesn't fit. |

Items are disks that lie in the surface, like stickers, and are measured along it. You can use any unit of length. The tolerance is how far two disks may overlap, how far apart they may be and still touch, and how close two places have to be in rise to tie. The default is tiny.

**Not every cone gives Fibonacci counts, so check `zones()`.** These three are 100 tall, and are filled from their tips with items of radius 1. Counts are written as left/right.

| Top radius | Items that fit | Last zone |
|-|-|-|
| 15 | 1,227 | It's 34/21, from item 694 to item 1,226. |
| 20 | 1,675 | There are no zones, and the counts end at 41/51. |
| 25 | 2,102 | It's 55/34, from item 1,244 to item 2,101. |

Equal items on a wide rim make a honeycomb, with about as many spirals each way. To get Fibonacci counts there, choose them as shown below. They also grow from items that begin about as wide as a cylinder, and slowly shrink.

demo/main.stet is a longer program, which draws a cone, a stem and a flower with their spirals. In this folder, build it with `stet build demo/main.stet -o tmp/demo`, and run `tmp/demo > spirals.svg`.

## Reading the pattern
Each layout has a `pattern`. Its items are numbered from 0, in the order that they were placed.

| Part | What it holds |
|-|-|
| `placed[n]` | It has the `item`, its `center` (x, y, z) and its `disk`, which is an `angle` in radians, a `rise` up the surface and a `radius`. It also has the `counts` just after it was placed, and the `parents` that come before it on its two spirals. |
| `neighbors[n]` | These are the numbers of the items that touch item n, oldest first. |
| `counts()` | These are the numbers of `left` and `right` spirals at the growing edge. A right spiral goes counterclockwise, seen from above, as its rise grows. |
| `transitions()` | This lists every change in the counts, with the item that made it and its rise. |
| `zones()` | These are the families of spirals that emerged, which are the stretches whose counts held for more than about a row. With mixed sizes the counts can flicker from item to item, and this leaves that out. |
| `spirals(:left)`, `spirals(:right)` | These are the spirals themselves, each as a chain of touching items. |

## Choosing the spirals
You can start an empty stack with a ring of equal items that has the counts you want.

```stet
import garden/sunflower { Stack, Surface }

fn main() {
  // Set a band of radius 10 and height 60 with stones of radius 2.
  var band = Stack<Int>.new(Surface.cylinder(10.0, 60.0))
  counts = band.suitable_counts(2.0) else {
    Console.print("nothing fits, so try a slightly different radius")
    return
  }

  stones = List.filled_by(counts.left + counts.right, stone => stone)
  band.start(counts.left, counts.right, 2.0, stones)
  loop {
    _ = band.add(band.pattern.placed.size, 2.0) catch :no_room { break }
  }

  at_top = band.pattern.counts()
  Console.print("{band.pattern.placed.size} stones, {at_top.left} left, {at_top.right} right")
}
```

It prints `221 stones, 8 left, 13 right`.

`suitable_counts(radius)` returns the largest pair of neighboring Fibonacci numbers whose ring fits, with the smaller as left. It's none if no pair fits, the radius is bad or too small, or the stack isn't empty. `start(left, right, radius, items)` takes `left + right` items. Its counts needn't be Fibonacci numbers, and swapping them gives the mirror image. Later items may be any size.

## Moving the top rim
`move_rim(height)` moves the top rim up or down to a height along the axis. `trim()` brings it down to the last item's upper edge, and never raises it. The surface's `height` and `top_radius` say where the rim is now.

```stet
import garden/sunflower { Stack, Surface }

fn main() {
  // Set 100 stones on a band that only has room for 63, and cut off what's spare.
  var band = Stack<Int>.new(Surface.cylinder(10.0, 20.0))
  band.start(8, 13, 2.0, List.filled_by(21, stone => stone))
  while band.pattern.placed.size < 100 {
    _ = band.add(band.pattern.placed.size, 2.0) catch :no_room {
      band.move_rim(band.pattern.surface.height + 20.0)
    }
  }

  band.trim()
  surface = band.pattern.surface
  Console.print("height {surface.height.to_fixed(2)}, top radius {surface.top_radius}")
}
```

It prints `height 29.16, top radius 10`.

The items, the bottom rim and the slope stay, so a cone's top radius follows its height. Adding, starting and choosing counts then go by the new rim.

## The classic sunflower
A `Head` puts each item a fixed angle on from the last, in a ring whose area is in proportion to its own. An item's rise is its distance from the center.

```stet
import garden/sunflower { Head }

fn main() {
  var head = Head<Int>.new(sunflower.pressed)
  for seed in 0..300 { _ = head.add(seed, 1.0) }
  counts = head.pattern.counts()
  Console.print("{counts.left} left, {counts.right} right")
}
```

It prints `34 left, 55 right`.

`Head<Item>.new(spacing, angle, tolerance)` takes its angle in radians, and uses `golden_angle` and a tolerance of 0 by default. Here disks may overlap, and those that do are neighbors. At a spacing of `pressed`, equal disks press into each other as seeds do, and their spirals are counted. At `apart` they don't touch, so they have no neighbors and no spirals, unless you give a tolerance that spans their gaps.

## What's proved
The proofs hold for every call that finishes without a panic.

- **Placed items never move.** An add, a move or a trim leaves them exactly as they were, and a call that's refused changes nothing. Adding can't use the clock or random numbers.
- **Neighbors are exactly the items that touch,** so the search for them never skips one. They're listed oldest first, and only once. Each item's `center` is the surface's point for its `disk`.
- **A stack's counts come from its *front*,** which is a loop of touching items, or one item that reaches all the way around. They're exactly the steps up and down along it, where a level step counts as both. They're 0 while bare rim breaks the loop, but once it's closed it stays closed.
- **A head's counts come from its contacts.** An item's parents are its contacts with the least gap, or deepest overlap, on each side, and one along a straight spoke is on neither. If the latest parent on a side is 34 items before its child, that count is 34. It's 0 if there's none, or if more than that many items have come after the child.
- **Each traced spiral is a chain of contacts,** from parent to child. Every such step is in just one spiral of its hand, and no spiral starts where another ends. A parent is older, and in a stack it's lower too.
- **Every change of counts is in `transitions()`,** in order, and nothing else is. `zones()` has exactly the stretches whose counts aren't both 0 and hold for more than `left + right` items.
- **A start that succeeds gives exactly the counts asked for,** at its last item, and the others have 0 and 0. The items have the order and the radius given. Any counts that suit are neighboring Fibonacci numbers, and a start with them and the right number of items isn't refused.
- **A move or a trim leaves no item hanging over** by more than the tolerance, and keeps the tolerance, the bottom rim, the slope and the tip's height. A move gives exactly the height asked for, or the tip's if it was past that. A trim never makes the surface longer, and stops at the last item's edge, or the highest edge if that would cut too far into another item.
- **A start, a move or a trim gives the first failure that applies,** and succeeds if none does. For a cone that's made with a tip, `:past_tip` holds exactly the height given for it.

**Some rules are checked on every call,** so a disk that broke one would cause a panic before it was recorded. Above all, a stacked disk doesn't overlap another, overlap itself or hang over a rim by more than the tolerance. The first that's added to an empty stack is on the bottom rim, unless it reaches all the way around. Each step of a starting ring is a contact, and the steps give the counts asked for.

## What's only tested
- Every call finishes without a panic, and large jobs don't take too long.
- The formulas are right for gaps, touching, points in space, a contact's side, a head's positions, the finest tolerance, and the tip of a cone that wasn't made with one. The proofs and the checks take those as they are.
- A stacked item gets the lowest place, and is refused only if there's none, wherever the rim is. Ties are settled as described below. It's proved that a tie goes to a place that was found to be held, if there is one, but finding those is only tested.
- Rounding doesn't settle ties. A change of units leaves the first few dozen items as they were, and a honeycomb stays regular if its rows fit to within nine tenths of the tolerance.
- The front is the stack's upper edge, and goes around just once.
- A stacked item has a parent wherever it should, and each is the outermost lower contact on the side that its spiral comes from.
- A starting ring is found whenever one fits, has its items in the right places and has no other contacts, and no larger Fibonacci pair fits than the one that suits. Code that found no ring at all would meet the claims.
- A started cylinder keeps its counts.
- `height` and `top_radius` match where the rim is after a move or a trim. The proofs measure up the surface, so they don't show that it's safe to cut at those figures.

The tests compare small stacks with a slow model, for many surfaces, sizes and tolerances. Shapes that are too awkward for it, such as a flat disk that's filled from its center, are only searched for overlaps, wrong neighbors and lower places that were passed up. Heads are compared with plain geometry. To check it all, run `stet prove` and `stet test --scripts` in this folder.

## Details and limits
NOTES.md has the rules that must always hold, and some finer ones.

### Refusals
Each call gives the first of its failures that applies.

| Call | Failure | Why |
|-|-|-|
| `add` | `:bad_radius` | The radius isn't from 1e-50 to 1e50. This is a head's only refusal of an item. |
| | `:too_small(smallest)` | The radius is under ten times the tolerance. |
| | `:no_room` | No open place is large enough. A smaller item may still fit. |
| `start` | `:not_empty` | The stack already has items. |
| | `:bad_counts` | A count is under 1, or more than twice the other. |
| | `:wrong_number` | There aren't exactly `left + right` items. |
| | `:bad_radius`, `:too_small` | The radius is one that `add` would refuse for those reasons. |
| | `:does_not_fit` | The ring doesn't fit. |
| `move_rim` | `:bad_height` | The height isn't from 1e-50 to 1e50. |
| | `:flat` | The surface is flat. |
| | `:past_tip(tip_height)` | The height passes a narrowing cone's tip by more than the tolerance. Up to that, it means the tip. |
| | `:tolerance_too_fine(finest)` | The tolerance would be too fine for the new surface. |
| | `:cuts_items` | An item would hang over the new rim by more than the tolerance. |
| `trim` | `:empty` | There are no items. |

A stack's tolerance must be at least 1e-13 of the surface's length or widest circumference, whichever is more, or `Stack.new` fails with `BadTolerance`. The default is a billionth of the widest radius, or that least figure if it's more. Where a gap is exactly the tolerance, rounding decides whether it's a contact.

### Stacking
- **Ties go to a place where the item is held, and then to the smallest angle.** Places are tied if they're within the tolerance of the lowest. The first item is at angle 0, and the first row runs counterclockwise from it.
- **An item is held** if it touches the bottom rim, or a disk on each side. That's so even if one of those is an overhang, though such an item can sometimes slip a little lower. For an item that's too wide for the bottom of a widening cone, the rise where it first fits counts as the rim.
- **A disk is on an item's left or right** if its center is off to that side by more than the tolerance, measured around the surface at the item's rise. It may be lower or higher, and one that's touched both ways around is on both sides.
- **An item never goes into a hole that's closed off,** so a stack can be full while half of it is bare. On a flat disk of radius 10 that's filled from its edge, two items of radius 5 meet at the center and close off both sides, and one of radius 1 then gets `:no_room`.
- **A disk can't cover a tip,** or a flat surface's center. So a flat disk of radius 3 that's filled from its edge takes six items of radius 1, and refuses a seventh in the middle.
- **Solid beads can collide near a tip,** or wherever they're large beside the surface's radius, since they're closer through space than along it. In the first example, two beads of radius 1 have centers that are only 1.4 apart.

### Starting rings
- **The ring is a closed zigzag of touching disks,** on equally spaced levels. Item 0 is on the bottom rim at angle 0, and the rest are numbered by level and then by angle. They're ordinary items, though they don't take the lowest places. Later items never go under them.
- **A ring fits** if it closes, lies between the rims, and has no contacts but its own steps. Where rounding would decide that, it may be refused. Nothing fits at a narrow tip such as the first example's, on some steep cones, or on a band that's too short for the ring, which is up to three diameters tall. A slightly different radius may help.
- **On a cylinder, each pair of counts has a range.** With L left and R right, the circumference divided by the items' diameter must be over √(L² + R² − LR) and under √(L² + R² + LR). For 8/13 that's from 11.4 to 18.4. A cone has no such upper limit, as its counts change anyway.
- **Items of the ring's radius keep its counts all the way up a cylinder,** at the default tolerance. At a coarse one they may not, so check `zones()`. It isn't promised under 1.001 times the range's lower end, or over 0.999 times its upper one. It can fail a little further in on a cylinder that's over ten million diameters tall, or was when its tolerance was set, and for a ring of over 16,000 items with one count about twice the other.

### The top rim
- **A trim can stop far above the last item.** If it would cut into an older item by more than the tolerance, it stops at the highest edge of any. On a cylinder of radius 10, items of radius 5 and then 1 are trimmed to a height of 10.
- **A flat surface can be trimmed, but that can't be undone,** since its rim can't be moved to a height.
- **The tolerance stays the same number,** even if it was the default. A cylinder's default allows a height of 10,000 times its radius, so give a coarser one if you'll raise it further.
- **A cone that's made with a tip keeps exactly that height for it.** Any other narrowing cone's tip is worked out from its slope, and may be off by rounding.

### Heads
- **137.5 degrees isn't the golden angle,** which is about 137.5078. It loses contacts in heads of over 500 items, and its counts then fall to 0. So use `golden_angle`, and not the rounded figure.
- **`pressed` and `apart` promise nothing for mixed sizes or other angles.** A head of mixed sizes can hide items inside others, and count spirals that nobody would see. After one item of radius 10, 28 of the next 100 of radius 1 lie wholly inside another at `pressed`, and 14 do at `apart`.

### Speed
Each stacked item takes time in proportion to the length of the front, which is about the two counts added together. An item that's much larger than those on the front takes longer, since it tries every pair of them that it could span. A head's items take about the same time each, unless they have many contacts. These times are for one core:

| Job | Time |
|-|-|
| 10,000 equal items on a cone, or 100,000 | 0.4 s, or 13 s |
| 20,000 items of radius 1 on a flat disk, alone or after one of radius 100 | 1.5 s, or 4 s |
| 4,000 items of radius 1000/i on a flat disk, smallest first or largest first | 0.2 s, or 2.5 s |
| One item of radius 1,000, on a row of 4,000 of radius 1 | 0.3 s |
| A head of 100,000 items, equal or of radius 1000/i | 0.3 s, or 0.2 s |
| A starting ring of 4,181 items, or 46,368 | 0.1 s, or 19 s |

Choosing counts takes under a second, even for the smallest radius. Moving the rim takes the same time however many items there are.
