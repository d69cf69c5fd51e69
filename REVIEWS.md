# Reviews

## 2027-01-07, at 7fa3252
Two bugs: one of speed, and a slight one of rounding. No item was found in a wrong place, and nothing panicked.

### Bugs
**1. A few thousand items take minutes if they're added largest first.**
- Input: a stack on `Surface.cone(0.0, 3000.0, 0.0)` with the default tolerance, and then `stack.add(i, 1000.0 / F64(i))` for i from 1 to 5,000. That's a bubble chart of ranked data with a long tail.
- Right answer: a few seconds. README.md says that each item takes time in proportion to the length of the front. This front ends at about 4,800 items, and 10,000 equal items on a front of about 3,100 take 2.6 s. README.md does warn that very different sizes are slower, but its figure is 3 s for 4,000 items.
- What it did: it took 367 s. The first 1,000 items take 3 s, 2,000 take 24 s and 4,000 take 182 s, so twice the items take nearly eight times as long. A run of 10,000 was stopped after 520 s. The same 4,000 items take 0.2 s smallest first, 0.3 s shuffled, and 1.3 s largest first on a cylinder of radius 1,000.
- A milder case on the same surface: 20,000 items of radius 1 take 1.5 s alone, and 48 s after one item of radius 100.

**2. A pointed cone that's moved back to its own height doesn't have that height.** Only the last digits are wrong.
- Input: a stack on `Surface.cone(1.0, 0.0, 12.0)`, then `move_rim(6.0)` and `move_rim(12.0)`.
- Right answer: `surface.height` is 12. README.md called it proved that the surface "has exactly that height, unless it's past the tip", and this cone was made with its tip at 12.
- What it did: the height is 11.999999999999998, and `move_rim(13.0)` gives that as the tip's height too. The round trip is off for 199 of the 1,711 pointed cones with whole radii under 30 and whole heights under 60. README.md's list of what's proved now allows for it.

### For the owner to decide
README.md or NOTES.md names each of these gaps, and each could hurt a user.
- **A head at the textbook angle of 137.5 degrees loses its spirals.** With equal items at `pressed`, the counts are 0/55 for items 525 to 647 and 1,771 to 2,170, and 0/0 at 5,000 items. Nothing is promised for angles but the golden one, though a teacher may well type this one.
- **Trimming a flat surface can't be undone.** Trim `Surface.cone(5.0, 20.0, 0.0)` after three items of radius 1, and no item of radius 2 can ever be added.
- **A trim can stop far above the last item.** On a cylinder of radius 10, add items of radius 5 and 1. The trim gives a height of 10, where the ticket's words give 2, and `move_rim(5.0)` is refused for a reason that the ticket doesn't list. These are the two open questions in NOTES.md.

### What was tried
All of it went through a caller that isn't committed.
- The ticket's seven cases, for their heights, radii, counts and refusals.
- 4.3 million short runs of starts, adds, trims and moves, looking for panics. They had cylinders, cones, tips, flat disks filled either way, round sizes with many ties, sizes within a few tolerances of an exact fit, and radii down to ten times the tolerance.
- 21,000 such runs against a checker written for this review. It looked for a lower open place, a wrong `:no_room`, an item in a closed hole, overlaps, wrong neighbors and wrong measures of the rim. It differed only where rounding decides, as with a gap of exactly the tolerance.
- 400 started bands, with counts at both ends of their promised range and between. Each was trimmed, raised to 10,000 times its radius and given up to 60,000 items, and kept its counts. On 2,000 cones, any counts that suited could be started and grown.
- Heads of 100,000 items, a stack of a million, and the times for sorted, shuffled and long-tailed sizes.
