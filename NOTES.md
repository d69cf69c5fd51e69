# Notes

## Open questions about the spec
- **Is an item held if one of its two sides is an overhang?** The ticket says that contacts on both sides hold it, and that's the rule here, whether they're lower or higher. Under an overhang, such an item can sometimes still slip a little lower. Leaving those places out changed about 1 in 2,000 random stacks, and all that were looked at had a coarse tolerance.

## Rules that must always hold
1. Adding an item never moves one that's already placed, and an item that's refused changes nothing.
2. Stacked disks never overlap each other by more than the tolerance, or hang over an end of the surface by more than that, wherever its top rim is moved.
3. Each stacked item takes the lowest place that's open to it, and is refused only if there's none. The items of a starting ring are the one exception.
4. Ties are always settled the same way, so the same items give the same arrangement.
5. Two items are listed as neighbors exactly when they touch.
6. Spiral counts come from disks that really touch, and never from a formula for what they should be.
7. Every change in the counts is reported, at the item that made it.
8. An item's parents are older items that it touches, so each traced spiral is a chain of contacts.
9. A start gives exactly the counts asked for, from real contacts, or it's refused and changes nothing.
10. On a cylinder, at the default tolerance, items of the starting ring's radius keep its counts all the way to the top. This isn't promised within a thousandth of either end of the range that fits, which means under 1.001 times its lower end or over 0.999 times its upper one. It can fail a little further in on a cylinder that's over ten million diameters tall, or was when its tolerance was set, and for a ring of over 16,000 items with one count about twice the other. A start isn't refused for that.
11. Every rule on overlaps, rims, neighbors and never moving an item holds for a starting ring too.
12. Moving the top rim changes nothing about the items already placed, and a move that's refused changes nothing at all.
13. After a move, an item is refused for lack of room only if the new surface has none.
14. A stacked item never takes a place from which it could roll lower, if a place where it's held is tied with that one.
15. A head's count is 0, or comes from a real contact of an item no more than that many before the newest.

## Other rules
- A hole that touching disks have closed off isn't available, even to an item that would fit in it, and nor is the space under a starting ring. A pocket that's still open is available, however narrow the opening, since a bud grows in place and doesn't fall there.
- Either end of a cone may come first. The caller gives the radius at both ends, and stacking starts at the one called the bottom.
- An item doesn't use the tolerance to get lower. It rests against two disks, or one and the rim, and the tolerance only forgives an overlap with something else. So at a coarse tolerance, it may pass up a gap that it could have been squeezed into.
- A disk can't cover a tip, or a flat surface's center. So a flat disk of radius 3 that's filled from its edge takes six items of radius 1, and refuses a seventh in the middle.
- Disks may overlap in the fixed-angle layout. The caller chooses a spacing, disks that overlap count as touching, and a layout whose disks don't touch has no spirals.
- "Lowest" compares the rises of disks' centers, measured up the surface.
- A disk that's too wide to fit around the bottom of a widening cone moves up until it does, and closes off what's below it. At that rise it goes against an older disk, or to angle 0 if none reaches so high. It stops sooner if it can rest on the stack while overlapping itself by no more than the tolerance.
- A disk that touches another both ways around, or touches itself, makes a ring. It's listed once as that other's neighbor, and never as its own.
- Lengths that a caller gives must be from 1e-50 to 1e50, so that their products can't overflow. A new surface's measures and a head's tolerance may also be 0. A top radius or a trimmed height that follows from a move has no such limit.
- A stack's tolerance must be at least 1e-13 of the surface's length or widest circumference, whichever is more. The default is raised to that if it has to be.
- Tied places that are within twice the tolerance of each other are the same gap. There an item rests exactly against the oldest pair that it can, and the rim is older than any item. If any tied place holds it, only those that do are considered.
- An item doesn't rest on two disks, or on one and the rim, if it fits between them to within the tolerance.
- In a tie, a place that's within the tolerance of a full turn comes before angle 0.
- A stacked item's parents are the outermost that it touches on each side, of those that are both lower and off to that side by more than the tolerance.
- In a head, the closest contact is the one with the least gap, which is the deepest overlap, and not the one with the nearest center.
- In a head, a contact along a straight spoke belongs to neither hand.
- A starting ring for L left and R right spirals has L + R equal items, on equally spaced levels. With g as the greatest common divisor of L and R, each level has g items. Level 0 rests on the bottom rim, with item 0 at angle 0, and items are numbered by level and then by angle.
- Going counterclockwise around a starting ring, a step from a level below L/g climbs R/g levels, and any other descends L/g.
- A starting ring's levels are as far apart as closes it in exactly one turn. Of the spacings that do, it has the greatest that fits, so a smaller one is used if a greater one would pass the top rim or make another contact.
- The tolerance applies to a starting ring as to any items. It may hang over the top rim by that much, two items that are that close are a contact, and it doesn't fit if a step climbs no more than that, since a level step would count both ways.
- Where rounding would decide whether a starting ring fits, it may be refused.
- A starting ring may go around a tip wherever it fits. A small one such as 1/2 or 2/3 does at a flat disk's center, or a tip whose sides are 60 degrees or more apart.
- How far a height passes a tip is measured along the axis. How far an item hangs over the rim is measured up the surface.
- A height that's short of a tip only by rounding means the tip too, and the top radius there is exactly 0.
- Moving the rim to the height that it already has changes nothing.
