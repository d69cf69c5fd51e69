# sunflower
Grows spiral arrangements of items, as a pine cone or a sunflower does, and identifies the spirals that emerge. Give it items with sizes and a cylinder or a cone, and it puts each in the lowest gap. It also has the classic fixed-angle layout on a flat disk. Either way you get positions, touching neighbors, the counts of left and right spirals, and the places where those change.

Add it to a Stet project with `stet add PATH/TO/THIS/FOLDER garden/sunflower`.

```stet
import garden/sunflower { Head, Stack, Surface }

fn main() {
  // Cover a cone with beads of radius 1, from its tip to a rim of radius 11.
  var stack = Stack<Text>.new(Surface.cone(0.0, 11.0, 75.0))
  for bead in 0..1000 {
    _ = stack.add("bead {bead}", 1.0) catch :no_room { break }
  }

  pattern = stack.pattern
  placed = pattern.placed[100]
  Console.print("{placed.item} is at z = {placed.center.z.to_fixed(1)}")
  Console.print("it touches {pattern.neighbors[100]}")
  for zone in pattern.zones() {
    Console.print("from bead {zone.first}: {zone.counts.left} left, {zone.counts.right} right")
  }

  // The classic sunflower, at the golden angle.
  var head = Head<Int>.new(sunflower.pressed)
  for seed in 0..300 { _ = head.add(seed, 1.0) }
  counts = head.pattern.counts()
  Console.print("the sunflower has {counts.left} left, {counts.right} right")
}
```

demo/main.stet is a longer program, which prints an SVG picture of a cone, a stem and a flower with their spirals. Build it with `stet build demo/main.stet -o tmp/demo`, and run `tmp/demo > spirals.svg`.

## Stacking
| Call | What it does |
|-|-|
| `Surface.cylinder(radius, height)` | Makes a cylinder. |
| `Surface.cone(bottom_radius, top_radius, height)` | Makes a cone that narrows or widens, so either end may be its bottom. A radius of 0 is a tip, and a height of 0 makes a flat ring. |
| `Stack<Item>.new(surface, tolerance)` | Starts a stack at the surface's bottom. The tolerance is optional. |
| `stack.add(item, radius)` | Places an item, and returns its number. It fails with `:no_room`, `:bad_radius` or `:too_small`, and then changes nothing. |

- **Items are disks that lie in the surface,** like stickers, and are measured along it. Use any unit of length. Solid beads are closer through space than along a curved surface, so allow for that if they're large beside its radius.
- **A disk can't cover a tip,** or a flat surface's center. So a flat disk of radius 3 that's filled from its edge takes six items of radius 1, and refuses a seventh in the middle.
- **Each takes the lowest place on the front,** which is the ring of touching disks along the top of the stack. It never goes into a hole that's closed off below that.
- **Ties go to a place where the item is held, and then to the smallest angle.** Places are tied if they're within the tolerance of the lowest. An item is held if it touches the bottom rim, or touches a disk on its left and a disk on its right. From any other place it could roll lower, so it only takes one if no tied place holds it. Contacts on both sides hold an item even if one is an overhang, though such an item can sometimes slip a little lower. The first item is at angle 0, and the first row runs counterclockwise from it.
- **A disk is on an item's left or right** if its center is off to that side by more than the tolerance, measured around the surface at the item's rise. It may be lower or higher, and one that's touched both ways around is on both sides. For an item that's too wide for the bottom of a widening cone, the rise where it first fits counts as the rim.
- **The tolerance** is how far two disks may overlap, how far apart they may be and still touch, and how close two places have to be in rise to tie. By default it's a billionth of the surface's widest radius, or the finest that's allowed if that's more. The finest is 1e-13 of the surface's length or widest circumference, whichever is more. An item's radius must be at least ten times the tolerance.
- **Fibonacci counts have to be chosen, or grow from small ones.** Choose them as below, begin at the tip of a slender cone, or use items about as wide as the cylinder that slowly shrink. Otherwise equal items on a wide rim make a honeycomb, with about as many spirals each way.

## Starting from chosen spirals
```stet
import garden/sunflower { Stack, Surface }

fn main() {
  // Set a band of radius 10 and height 60 with stones of radius 2.
  var band = Stack<Text>.new(Surface.cylinder(10.0, 60.0))
  counts = band.suitable_counts(2.0) else {
    Console.print("nothing fits, so try a slightly different radius")
    return
  }

  // This is 8 left and 13 right, so the starting ring takes 21 stones.
  stones = List.filled_by(counts.left + counts.right, stone => "stone {stone}")
  band.start(counts.left, counts.right, 2.0, stones)
  loop {
    _ = band.add("stone {band.pattern.placed.size}", 2.0) catch :no_room { break }
  }

  // There are 221 stones, still in 8 and 13 spirals.
  at_top = band.pattern.counts()
  Console.print("{band.pattern.placed.size} stones, {at_top.left} left, {at_top.right} right")
}
```

| Call | What it does |
|-|-|
| `stack.suitable_counts(radius)` | Returns the largest pair of neighboring Fibonacci numbers whose ring fits, with the smaller as left. It's none if no pair fits, the radius is bad or too small, or the stack isn't empty. |
| `stack.start(left, right, radius, items)` | Places `left + right` items on an empty stack, as its starting ring. The counts needn't be Fibonacci numbers, and swapping them gives the mirror image. |

A start that fails changes nothing, and gives the first of these that applies:

| `StartError` | Why |
|-|-|
| `:not_empty` | The stack already has items. |
| `:bad_counts` | A count is under 1, or more than twice the other. |
| `:wrong_number` | There aren't exactly `left + right` items. |
| `:bad_radius`, `:too_small` | The radius is one that `add` would refuse. |
| `:does_not_fit` | The ring doesn't fit. |

- **The starting ring is a closed zigzag of touching disks,** on equally spaced levels. Item 0 is on the bottom rim at angle 0, and the rest are numbered by level and then by angle. They're ordinary items, though they don't take the lowest places, and their counts are 0 and 0 until the last. Later items may be any size, and never go under the ring.
- **A ring fits** if it closes, lies between the rims, and has no contacts but its own steps. Where rounding would decide that, it may be refused.
- **On a cylinder, each pair of counts has a range.** With L left and R right, the circumference divided by the items' diameter must be over √(L² + R² − LR) and under √(L² + R² + LR). For 8/13 that's from 11.4 to 18.4. A cone has no such upper limit, as its counts change anyway.
- **Items of the ring's radius keep its counts all the way up a cylinder,** at the default tolerance. That isn't promised under 1.001 times the range's lower end, or over 0.999 times its upper one. It can fail a little further in on a cylinder that's over ten million diameters tall, or was when its tolerance was set, and for a ring of over 16,000 items with one count about twice the other. A coarse tolerance doesn't promise to keep a band's counts, even though held places come first, so check `zones()`.
- **If nothing fits, a slightly different radius may help.** Nothing fits at a slender cone's tip, on some steep cones, or on a band that's too short for the ring, which is up to three diameters tall.

## Moving the top rim
```stet
import garden/sunflower { Stack, Surface }

fn main() {
  // Set 100 stones on a band that only has room for 63.
  var band = Stack<Int>.new(Surface.cylinder(10.0, 20.0))
  band.start(8, 13, 2.0, List.filled_by(21, stone => stone))
  while band.pattern.placed.size < 100 {
    _ = band.add(band.pattern.placed.size, 2.0) catch :no_room {
      band.move_rim(band.pattern.surface.height + 20.0)
    }
  }

  // The band is now 40 tall. Cutting off what's spare leaves 29.16.
  band.trim()
  surface = band.pattern.surface
  Console.print("height {surface.height.to_fixed(2)}, top radius {surface.top_radius}")
}
```

| Call | What it does |
|-|-|
| `stack.move_rim(height)` | Moves the top rim up or down to a height, which is measured along the axis. |
| `stack.trim()` | Brings the top rim down to the last item's upper edge. It never raises the rim, and works on flat surfaces too. It fails with `:empty` if there are no items. |
| `stack.pattern.surface.height`, `.top_radius` | Say where the top rim is now. |

A move that fails changes nothing. `move_rim` gives the first of these that applies:

| `RimError` | Why |
|-|-|
| `:bad_height` | The height isn't from 1e-50 to 1e50. |
| `:flat` | The surface is flat. |
| `:past_tip(tip_height)` | The height passes a narrowing cone's tip by more than the tolerance. Up to that, it means the tip. |
| `:tolerance_too_fine(finest)` | The tolerance would be under 1e-13 of the new surface's length or widest circumference. |
| `:cuts_items` | An item would hang over the new rim by more than the tolerance. |

- **The items, the bottom rim and the slope stay,** so a cone's top radius follows its height. Adding, starting and choosing counts then go by the new rim.
- **A cone that's made with a tip keeps exactly that height for it,** after any moves and trims. Any other narrowing cone's tip is worked out from its slope, and may be off by rounding.
- **The tolerance stays the same number,** even if it was the default. A cylinder's default allows a height of 10,000 times its radius, so give a coarser one if you'll raise it further.
- **A trim doesn't cut into any item by more than the tolerance.** With mixed sizes, an older item can reach further than that above the last. The rim then stops at the highest edge of any item.
- **Trimming a flat surface can't be undone,** since its rim can't be moved to a height.

## The fixed-angle layout
| Call | What it does |
|-|-|
| `Head<Item>.new(spacing, angle, tolerance)` | Starts a head. The angle is in radians, and is `golden_angle` by default. The tolerance is 0 by default. |
| `head.add(item, radius)` | Places an item one angle on from the last, in a ring whose area is in proportion to its own. |

Here disks may overlap, and those that do are neighbors. At a spacing of `pressed`, equal disks press into each other as seeds do, and their spirals are counted. At `apart` they don't touch, so they have no neighbors and no spirals, unless you give a tolerance that spans their gaps. Neither is promised for mixed sizes or other angles.

**137.5 degrees isn't the golden angle,** which is about 137.5078. It loses contacts in heads of over 500 items, and its counts then fall to 0. So use `golden_angle`, and not the rounded figure.

## What you get
`stack.pattern` and `head.pattern` are both a `Pattern`. Items are numbered from 0, in the order that they were placed.

| Part | What it is |
|-|-|
| `placed[n]` | The `item`, its `center` (x, y, z), and its `disk` (`angle` in radians, `rise` up the surface or out from a head's center, and `radius`). It also has the `counts` just after it was placed, and its `parents`, which come before it on its two spirals. |
| `neighbors[n]` | The numbers of the items that touch item n, oldest first. |
| `counts()` | The `left` and `right` spirals at the growing edge. A right spiral goes counterclockwise, seen from above, as its `rise` grows. |
| `transitions()` | Every change in the counts, with the item that made it and its rise. |
| `zones()` | The families that emerged: the stretches whose counts held for more than about a row. |
| `spirals(:left)`, `spirals(:right)` | The spirals themselves, each as a chain of touching items. |

A stack's counts are those of the steps up and down along its front, and a level step counts as both. They're 0 until the contacts go all the way around. A head's come from the newest item's closest contact on each side: if that's with the item 34 before it, there are 34 spirals of that hand. If it has no contact on one side, that side keeps its count for up to that many such items in a row, and is then 0 until an item has a contact there. With mixed sizes the counts can flicker from item to item, and `zones()` leaves that out.

Each stacked item takes time in proportion to the length of the front, which is about the two counts added together. An item that's much larger than those on the front takes longer, since it tries every pair of them that it could span. A head's items take about the same time each, unless they have many contacts. These times are for one core:

| Job | Time |
|-|-|
| 10,000 equal items on a cone, or 100,000 | 0.4 s, or 13 s |
| 20,000 items of radius 1 on a flat disk, alone or after one of radius 100 | 1.5 s, or 4 s |
| 4,000 items of radius 1000/i on a flat disk, smallest first or largest first | 0.2 s, or 2.5 s |
| One item of radius 1,000, on a row of 4,000 of radius 1 | 0.3 s |
| A head of 100,000 items, equal or of radius 1000/i | 0.3 s, or 0.2 s |
| A starting ring of 4,181 items, or 46,368 | 0.1 s, or 19 s |

Choosing counts took under a second, even for the smallest radius. Moving the rim takes the same time however many items there are.

## What's proved
These hold for every call that finishes without a panic.

**Adding and starting**
- Adding an item leaves all the others exactly as they were, and one that's refused changes nothing. It can't use the clock or random numbers.
- A start that succeeds places the items in the order given, with the radius given. The last has exactly the counts asked for, and the others have 0 and 0.
- A start that's refused changes nothing, and gives the first failure that applies.
- Any counts that `suitable_counts` returns are neighboring Fibonacci numbers, with the smaller as left. A start with them and the right number of items isn't refused.

**Moving the rim**
- A move or a trim leaves the items, their neighbors, the front, the tolerance, the bottom rim, the slope and the tip's height exactly as they were. One that's refused changes nothing.
- Neither leaves an item hanging over by more than the tolerance, measured up the surface.
- A move to a height gives the first failure that applies, and succeeds if none does. The surface then has exactly that height, or the tip's if it was past that.
- A cone that's made with a tip has exactly the height given for it, and that's what `:past_tip` holds.
- A trim is refused only if the stack is empty, and never makes the surface longer. It cuts off all that's above the last item's edge, or above the highest edge if that would cut too far into another item.

**Neighbors, counts and spirals,** including those of a starting ring
- Two items are each other's neighbors exactly when they touch, so the search for them never skips one, even by rounding. They're listed oldest first, and only once.
- A stack's front is a loop of placed items, each touching the next, or one item that reaches all the way around. It may be broken by one stretch of bare rim, but once that's closed it stays closed.
- An item that `add` has just placed is on the front, and touches nothing there but the items on either side of it.
- A stack's counts are exactly those of the steps up and down along its front, or 0 while that has bare rim.
- An item's parents are older items that it touches. In a stack they're lower too.
- In a head, an item's parents are its contacts with the least gap, or deepest overlap, on each side. A contact along a straight spoke is on neither side.
- Each of a head's counts comes from the latest item that has a parent on that side, and is how many items back that parent is. It's 0 just if there's no such item, or more than that many have come after it.
- Each traced spiral is a chain of contacts, from parent to child. Every such step is in just one spiral of its hand, and no spiral starts where another ends.
- Every change of counts is in `transitions()`, in order, including a change from 0 and 0 by the first item, and each transition is a real change.
- `zones()` has exactly the stretches whose counts aren't both 0 and hold for more than `left + right` items, in order.
- Each item's `center` is the surface's point for its `disk`.

**Checked on every call:** a stacked disk doesn't overlap another, overlap itself or hang over a rim by more than the tolerance. The first that's added to an empty stack is on the bottom rim, unless it reaches all the way around. Each step of a starting ring is a contact, and the steps give the counts asked for. A disk that broke one of these would cause a panic before it was recorded.

**Only tested:**
- That every call finishes, and none panics.
- The formulas for gaps, for whether two disks touch, for points in space and for which side a contact is on. The proofs and the checks take those as they are.
- That a stacked item gets the lowest place and is refused only if there's none, before or after the rim is moved, and how ties are settled. It's proved that a tie goes to a place that was found to be held, if there is one, but finding those is only tested.
- That rounding doesn't settle ties: a change of units leaves the first few dozen items as they were, and a honeycomb stays regular if its rows fit to within nine tenths of the tolerance.
- That the front is the stack's upper edge and goes around just once, and so that a contact both ways around closes it.
- Which of its lower contacts are a stacked item's parents, that each is on the side that its spiral comes from, and that it has one wherever it should.
- Whether a starting ring fits, where its items go, that it has no other contacts, and that no larger Fibonacci pair fits than the one that suits. Code that found no ring at all would meet the claims.
- That a started cylinder keeps its counts.
- The formulas for the finest tolerance, and for the tip's height of a cone that wasn't made with one.
- That `height` and `top_radius` match where the rim is after a move or a trim. The proofs measure up the surface, so they don't show that it's safe to cut at those figures.
- A head's positions.
- How long any call takes.

A stack's places, ties, parents and counts are compared with a slow model that keeps no front. That's done for the first 30 items and again after 300, on cylinders and cones, with equal and mixed sizes, and at tolerances from 1e-9 to nearly a tenth of the smallest radius. So are starting rings of up to 30 items, the 12 items after them, the counts that suit, and stacks whose rim is moved or trimmed every three items. Shapes that are too awkward for the model, such as a flat disk that's filled from its center, are only searched for overlaps, wrong neighbors and lower places that were passed up. A head's neighbors, parents and counts are compared with plain geometry in the plane.
