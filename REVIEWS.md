# Reviews

## 2027-01-07, at 7fa3252
Two bugs: one of speed, and a slight one of rounding. No item was found in a wrong place, and nothing panicked.

### Bugs
**1. A few thousand items take minutes if they're added largest first.**
- Input: a stack on `Surface.cone(0.0, 3000.0, 0.0)` with the default tolerance, and then `stack.add(i, 1000.0 / F64(i))` for i from 1 to 5,000. That's a bubble chart of ranked data with a long tail.
- Right answer: a few seconds. README.md says that each item takes time in proportion to the length of the front. This front ends at about 4,800 items, and 10,000 equal items on a front of about 3,100 take 2.6 s. README.md does warn that very different sizes are slower, but its figure is 3 s for 4,000 items.
- What it did: it took 367 s. The first 1,000 items take 3 s, 2,000 take 24 s and 4,000 take 182 s, so twice the items take nearly eight times as long. A run of 10,000 was stopped after 520 s. The same 4,000 items take 0.2 s smallest first, 0.3 s shuffled, and 1.3 s largest first on a cylinder of radius 1,000.
- A milder case on the same surface: 20,000 items of radius 1 take 1.5 s alone, and 48 s after one item of radius 100.

**2. A pointed cone that's moved back to its own height doesn't have that height.** Only the last digits are wrong.
- Input: a stack on `Surface.cone(1.0, 0.0, 12.0)`, then `move_rim(6.0)` and `move_rim(12.0)`.
- Right answer: `surface.height` is 12. README.md called it proved that the surface "has exactly that height, unless it's past the tip", and this cone was made with its tip at 12.
- What it did: the height is 11.999999999999998, and `move_rim(13.0)` gives that as the tip's height too. The round trip is off for 199 of the 1,711 pointed cones with whole radii under 30 and whole heights under 60. README.md's list of what's proved now allows for it.

### For the owner to decide
README.md or NOTES.md names each of these gaps, and each could hurt a user.
- **A head at the textbook angle of 137.5 degrees loses its spirals.** With equal items at `pressed`, the counts are 0/55 for items 525 to 647 and 1,771 to 2,170, and 0/0 at 5,000 items. Nothing is promised for angles but the golden one, though a teacher may well type this one.
- **Trimming a flat surface can't be undone.** Trim `Surface.cone(5.0, 20.0, 0.0)` after three items of radius 1, and no item of radius 2 can ever be added.
- **A trim can stop far above the last item.** On a cylinder of radius 10, add items of radius 5 and 1. The trim gives a height of 10, where the ticket's words give 2, and `move_rim(5.0)` is refused for a reason that the ticket doesn't list. These are the two open questions in NOTES.md.

### What was tried
All of it went through a caller that isn't committed.
- The ticket's seven cases, for their heights, radii, counts and refusals.
- 4.3 million short runs of starts, adds, trims and moves, looking for panics. They had cylinders, cones, tips, flat disks filled either way, round sizes with many ties, sizes within a few tolerances of an exact fit, and radii down to ten times the tolerance.
- 21,000 such runs against a checker written for this review. It looked for a lower open place, a wrong `:no_room`, an item in a closed hole, overlaps, wrong neighbors and wrong measures of the rim. It differed only where rounding decides, as with a gap of exactly the tolerance.
- 400 started bands, with counts at both ends of their promised range and between. Each was trimmed, raised to 10,000 times its radius and given up to 60,000 items, and kept its counts. On 2,000 cones, any counts that suited could be started and grown.
- Heads of 100,000 items, a stack of a million, and the times for sorted, shuffled and long-tailed sizes.

## 2027-01-08, at 88f4a36
This looked where the first review didn't: at counts, parents and traced spirals, at heads, and at long runs. It found three more bugs: two of counts, and one of speed. The code hasn't changed, so the two above are still open.

### Bugs
**1. A stack can report right spirals as left ones, for a whole zone.**
- Input: a stack on `Surface.cylinder(19.0, 100.0)` with a tolerance of 0.01. Call `start(21, 34, 2.0, …)`, which are the counts that suit, and add items of radius 2 until it's full, at 823.
- Right answer: the band needn't keep 21/34 at this tolerance, but it has no 34 left spirals. README.md says that a right spiral goes counterclockwise as its rise grows, and from item 100 on every contact does. One family climbs at 22 degrees, and the family of 34 at 83. For example, items 466, 500 and 534 are a chain at angles of 317.3, 318.7 and 320.3 degrees, and rises of 56.4, 60.4 and 64.3. At the default tolerance that chain is in nearly the same place, and is counted among 34 right spirals.
- What it did: `counts()` is 34 left and 13 right, and `zones()` gives that as the one family, from item 88 to item 822. That's the count of steps up and down that README.md describes, but the package's own tracing disagrees: no item after 54 has a left parent, and `spirals(:left)` has 21 chains, which all end by that item.
- The same happens with 55/89 and radius 1 on `Surface.cylinder(25.0, 100.0)` at 0.01, which gives a zone of 89 left and 34 right. It showed in 6 of 696 bands with round measures and tolerances from 0.001 to 0.1. No such zone was found at the default tolerance.

**2. The classic sunflower has no spirals of one hand at some small sizes.**
- Input: `Head.new(pressed)`, and 38 or 39 items of radius 1.
- Right answer: 13/8, as with 37 items, or 13/21, as with 40. README.md says that at `pressed` equal disks have their spirals counted, and only excepts mixed sizes and other angles. With 38 items, `spirals(:right)` traces 8 chains of contacts, which all reach item 29 or later.
- What it did: `counts()` is 13 left and 0 right. It's 0/8 with 16, 17 or 18 items, and 5/0 with 8 or 9, and `transitions()` reports each of these losses. No size from 40 to 300,000 has a count of 0.

**3. A large head takes minutes if its items are added largest first.**
- Input: `Head.new(pressed)`, and then `head.add(i, 1000.0 / F64(i))` for i from 1 to 100,000.
- Right answer: a few seconds. README.md gives 2 s for a head of 100,000, and this one has fewer than three contacts for each item. The same items take 1 s smallest first, and 5 s shuffled. README.md does warn that very different sizes are slower, but its figure is ten times.
- What it did: it took 126 s. The first 25,000 take 7 s, and 50,000 take 25 s. The first review's slow case was a stack, and this one uses none.

### For the owner to decide
README.md or NOTES.md names each of these gaps, and each could hurt a user.
- **A started band can lose its counts at a jeweler's tolerance.** They're only promised at the default. The band in bug 1 keeps 21/34 at the default, and loses it within a row at 0.01, with no warning but its transitions.
- **A head of mixed sizes can hide items inside others, and count spirals that nobody would see.** At `pressed`, with one item of radius 10 and then 100 of radius 1, 28 lie wholly inside another. Even at `apart`, 14 do. With radii of 100/i for 1,000 items, 820 do, and the counts are 0/987. A head of 1,000 items with random radii from 0.8 to 1.2 had no zones at all.
- **A stack can be full while half of it is bare.** On `Surface.cone(10.0, 0.0, 0.0)`, two items of radius 5 meet at the center and close off both sides. An item of radius 1 then gets `:no_room`.
- **Solid beads collide near a tip.** In README.md's first example, two beads of radius 1 have centers that are only 1.4 apart through space.
- **It's hard to tell how slender a cone must be for Fibonacci counts.** With items of radius 1, `Surface.cone(0.0, 15.0, 100.0)` climbs through them to 34/21. With a top radius of 20 it has no zones, and ends at 41/51.

### What was tried
All of it went through a caller that isn't committed, which got the package by `stet add`.
- README.md's three programs, which print what their comments say.
- 50,000 long runs of up to 4,000 items, with equal, alternating, nearly equal, shrinking and growing sizes, and tolerances up to 0.05. None panicked. In 19,000 of them, each parent was checked for its side, and long zones of equal items against the traced spirals, which led to bug 1. A third of those were on cones whose sides are about 60 degrees apart.
- 1,205 started bands, with every allowed pair of counts up to 21, across each range. Each had exactly as many traced spirals as were asked for.
- Heads at 22 angles, at 10 spacings, with tolerances, and with ranked, random and outsize items.
- Seven full surfaces in five units, and a started, trimmed and raised cone at scales from 1e-49 to 1e47. The seven kept their arrangement, and the cone its zones.
- Times for one large item among thousands of small ones, for a honeycomb 10,000 around, and for choosing counts at the smallest radii.
