# sunflower
Grows spiral arrangements of items, as a pine cone or a sunflower does, and identifies the spirals that emerge. Give it items with sizes and a cylinder or a cone, and it puts each in the lowest gap. It also has the classic fixed-angle layout on a flat disk. Either way you get positions, touching neighbors, the counts of left and right spirals, and the places where those change.

Add it to a Stet project with `stet add PATH/TO/THIS/FOLDER garden/sunflower`.

```stet
import garden/sunflower { Head, Stack, Surface }

fn main() {
  // Cover a cone with beads of radius 1, from its tip to a rim of radius 11.
  var stack = Stack<Text>.new(Surface.cone(0.0, 11.0, 75.0))
  for bead in 0..1000 {
    _ = stack.add("bead {bead}", 1.0) catch :no_room { break }
  }

  pattern = stack.pattern
  placed = pattern.placed[100]
  Console.print("{placed.item} is at z = {placed.center.z.to_fixed(1)}")
  Console.print("it touches {pattern.neighbors[100]}")
  for zone in pattern.zones() {
    Console.print("from bead {zone.first}: {zone.counts.left} left, {zone.counts.right} right")
  }

  // The classic sunflower, at the golden angle.
  var head = Head<Int>.new(sunflower.pressed)
  for seed in 0..300 { _ = head.add(seed, 1.0) }
  counts = head.pattern.counts()
  Console.print("the sunflower has {counts.left} left, {counts.right} right")
}
```

demo/main.stet is a longer program, which prints an SVG picture of a cone, a stem and a flower with their spirals. Build it with `stet build demo/main.stet -o tmp/demo`, and run `tmp/demo > spirals.svg`.

## Stacking
| Call | What it does |
|-|-|
| `Surface.cylinder(radius, height)` | Makes a cylinder. |
| `Surface.cone(bottom_radius, top_radius, height)` | Makes a cone that narrows or widens. A radius of 0 is a tip, and a height of 0 makes a flat ring. |
| `Stack<Item>.new(surface, tolerance)` | Starts a stack at the surface's bottom. The tolerance is optional. |
| `stack.add(item, radius)` | Places an item, and returns its number. It fails with `:no_room`, `:bad_radius` or `:too_small`, and then changes nothing. |

- **Items are disks that lie in the surface,** like stickers, and are measured along it. Use any unit of length. Solid beads are closer through space than along a curved surface, so allow for that if they're large beside its radius.
- **Each takes the lowest place on the front,** which is the ring of touching disks along the top of the stack. It never goes into a hole that's closed off below that.
- **Ties go to the smallest angle.** So the first item is at angle 0, and the first row runs counterclockwise from it.
- **The tolerance** is how far two disks may overlap, how far apart they may be and still touch, and how close two places have to be in rise to tie. By default it's a billionth of the surface's widest radius, or 1e-13 of its length if that's more. An item's radius must be at least ten times the tolerance.
- **Fibonacci counts have to grow from small ones.** Start at the tip of a slender cone, or with items about as wide as the cylinder that slowly shrink. Equal items on a wide rim make a honeycomb, with about as many spirals each way.

## The fixed-angle layout
| Call | What it does |
|-|-|
| `Head<Item>.new(spacing, angle, tolerance)` | Starts a head. The angle is in radians, and is `golden_angle` by default. The tolerance is 0 by default. |
| `head.add(item, radius)` | Places an item one angle on from the last, in a ring whose area is in proportion to its own. |

Here disks may overlap, and those that do are neighbors. At a spacing of `pressed`, equal disks press into each other as seeds do, and their spirals are counted. At `apart` they don't touch, so they have no neighbors and no spirals, unless you give a tolerance that spans their gaps. Neither is promised for mixed sizes or other angles.

## What you get
`stack.pattern` and `head.pattern` are both a `Pattern`. Items are numbered from 0, in the order that they were placed.

| Part | What it is |
|-|-|
| `placed[n]` | The `item`, its `center` (x, y, z), and its `disk` (`angle` in radians, `rise` up the surface or out from a head's center, and `radius`). It also has the `counts` just after it was placed, and its `parents`, which come before it on its two spirals. |
| `neighbors[n]` | The numbers of the items that touch item n, oldest first. |
| `counts()` | The `left` and `right` spirals at the growing edge. A right spiral goes counterclockwise, seen from above, as its `rise` grows. |
| `transitions()` | Every change in the counts, with the item that made it and its rise. |
| `zones()` | The families that emerged: the stretches whose counts held for more than about a row. |
| `spirals(:left)`, `spirals(:right)` | The spirals themselves, each as a chain of touching items. |

A stack's counts are those of the steps up and down along its front, and a level step counts as both. They're 0 until the contacts go all the way around. A head's come from the newest item's closest contact on each side: if that's with the item 34 before it, there are 34 spirals of that hand. With mixed sizes the counts can flicker from item to item, and `zones()` leaves that out.

Each item takes time in proportion to the length of the front. On one core, stacking 10,000 equal items on a cone took 0.6 s, and 100,000 took 25 s. A head of 100,000 took 2 s. Items of very different sizes are slower, since every pair of small ones beside a large one is tried. On a flat disk, 4,000 small items took 0.3 s alone, and 3 s beside one that was a thousand times as wide.

## What's proved
- Adding an item leaves all the others exactly as they were, and one that's refused changes nothing. It can't use the clock or random numbers.
- Two items are each other's neighbors exactly when they touch. They're listed oldest first, and only once.
- A stack's counts are exactly those of the steps up and down along its front, or 0 while that has bare rim.
- The front is a closed chain of placed items that starts at the newest, and each is a neighbor of the next, or a ring that touches itself. The only break is at most one stretch of bare rim, between two items that are on the rim, and once that's closed it stays closed. Of the items on the front, the newest touches only those that the chain joins it to.
- A head's parents are the new item's closest contacts on each side, and its counts are the steps back to them. A count is 0 only if there's no contact on that side.
- An item's parents are older items that it touches. In a stack they're lower too, and off to their own side by more than the tolerance.
- Each traced spiral is a chain of contacts, from parent to child. Every such step is in just one spiral of its hand, and no spiral starts where another ends.
- Every change of counts is in `transitions()`, in order, including a change from 0 and 0 by the first item, and each transition is a real change.
- `zones()` has exactly the stretches whose counts aren't both 0 and hold for more items than they have spirals, in order.
- Each item's `center` is the surface's point for its `disk`.

**Checked on every call:** a stacked disk doesn't overlap another, overlap itself or hang over a rim by more than the tolerance, and the first is on the rim unless it's a ring. A disk that broke one of these would cause a panic before it was recorded.

**Only tested:**
- The formulas for gaps, for whether two disks touch, for points in space and for which side a contact is on. The proofs and the checks take those as they are.
- That a stacked item gets the lowest place and is refused only if there's none, and how ties are settled.
- That rounding doesn't settle ties: a change of units leaves the first few dozen items as they were, and a honeycomb stays regular if its rows fit to within nine tenths of the tolerance.
- That the front is the stack's upper edge and goes around just once, and so that a contact both ways around closes it.
- Which of its lower contacts are a stacked item's parents, and that it has one wherever it should.
- A head's positions.

A stack's places, ties, parents and counts are compared with a slow model that keeps no front. That's done for the first 30 items and again after 300, on cylinders and cones, with equal and mixed sizes, and at tolerances from 1e-9 to nearly a tenth of the smallest radius. Shapes that are too awkward for the model, such as a flat disk that's filled from its center, are only searched for overlaps, wrong neighbors and lower places that were passed up. A head's neighbors, parents and counts are compared with plain geometry in the plane.
