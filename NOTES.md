# Notes

## Rules that must always hold
1. An item that's placed never moves, and moving the top rim changes nothing about it.
2. An item, a start, a move or a trim that's refused changes nothing.
3. A stack's disks, including those of its starting ring, never overlap each other or hang over an end of the surface by more than the tolerance, wherever its top rim is moved.
4. Each stacked item takes the lowest place that's open to it, and is refused for lack of room only if the surface, as it is then, has none. The items of a starting ring are the one exception.
5. Ties are always settled the same way, so the same items give the same arrangement.
6. If any tied place holds a stacked item, it takes such a place. The bottom rim holds it, and so do contacts on both sides, even if one is an overhang under which it could slip a little lower.
7. Two items are listed as neighbors exactly when they touch, in a head, a stack or a starting ring.
8. Spiral counts come from disks that really touch, and never from a formula for what they should be. A head's count is 0, or comes from a contact of an item no more than that many before the newest.
9. Every change in the counts is reported, at the item that made it.
10. An item's parents are older items that it touches, so each traced spiral is a chain of contacts.
11. A start that succeeds gives exactly the counts asked for.
12. On a cylinder, items of the starting ring's radius keep its counts all the way to the top, within the limits that README.md gives. A start isn't refused for being outside those.

## Other rules
**Lengths**
- Lengths that a caller gives must be from 1e-50 to 1e50, so that their products can't overflow. A new surface's measures and a head's tolerance may also be 0. A top radius or a trimmed height that follows from a move has no such limit.

**Stacking**
- "Lowest" compares the rises of disks' centers, measured up the surface.
- A pocket that's still open is available, however narrow the opening, since a bud grows in place and doesn't fall there.
- An item doesn't use the tolerance to get lower. It rests against two disks, or one and the rim, and the tolerance only forgives an overlap with something else. So at a coarse tolerance, it may pass up a gap that it could have been squeezed into. It doesn't rest on two things that it fits between to within the tolerance.
- A disk that's too wide to fit around the bottom of a widening cone moves up until it does, and closes off what's below it. At that rise it goes against an older disk, or to angle 0 if none reaches so high. It stops sooner if it can rest on the stack while overlapping itself by no more than the tolerance.
- A disk that touches another both ways around, or touches itself, makes a ring. It's never listed as its own neighbor.
- Tied places that are within twice the tolerance of each other are the same gap. There an item rests exactly against the oldest pair that it can, and the rim is older than any item. Places that rule 6 leaves out don't count.
- In a tie, a place that's within the tolerance of a full turn comes before angle 0.
- A stacked item's parents are the outermost that it touches on each side, of those that are both lower and off to that side by more than the tolerance.

**Starting rings**
- With L left and R right spirals, and g as the greatest common divisor of L and R, each level has g items. Going counterclockwise, a step from a level below L/g climbs R/g levels, and any other descends L/g.
- The levels are as far apart as closes the ring in exactly one turn. Of the spacings that do, it has the greatest that fits, so a smaller one is used if a greater one would pass the top rim or make another contact.
- The tolerance applies to a ring as to any items. It may hang over the top rim by that much, two items that are that close are a contact, and it doesn't fit if a step climbs no more than that, since a level step would count both ways.
- A ring may go around a tip wherever it fits. A small one such as 1/2 or 2/3 does at a flat disk's center, or a tip whose sides are 60 degrees or more apart.

**Moving the rim**
- How far a height passes a tip is measured along the axis. How far an item hangs over the rim is measured up the surface.
- A height that's short of a tip only by rounding means the tip too, and the top radius there is exactly 0.
- Moving the rim to the height that it already has changes nothing.
