// Grows 20,000 items each way, which is too slow for an ordinary test.

import sunflower { Head, Pattern, Stack, Surface }

const item_count = 20_000

fn family(pattern: Pattern<Int>) -> List<Int> {
  counts = pattern.zones().last()?.counts else return []
  [counts.left, counts.right].sorted().map(count => Int(count))
}

// Whether a wide band keeps the counts that it's started with.
fn band_keeps_its_counts() -> Bool {
  var band = Stack<Int>.new(Surface.cylinder(250.0, 2000.0))
  counts = band.suitable_counts(1.0) else return false
  band.start(counts.left, counts.right, 1.0, List.filled(counts.left + counts.right, 0))
  while band.pattern.placed.size < item_count { _ = band.add(0, 1.0) }

  Console.print("band {family(band.pattern)}")
  family(band.pattern) == [377, 610] and band.pattern.transitions().size == 1
}

// Whether a short band keeps them too, if it's trimmed and raised again before each item.
fn moved_band_keeps_its_counts() -> Bool {
  var band = Stack<Int>.new(Surface.cylinder(250.0, 6.0))
  band.start(377, 610, 1.0, List.filled(987, 0))
  while band.pattern.placed.size < item_count {
    band.trim()
    band.move_rim(band.pattern.surface.height + 0.01)
    _ = band.add(0, 1.0)
  }

  Console.print("moved band {family(band.pattern)}")
  family(band.pattern) == [377, 610] and band.pattern.transitions().size == 1
}

fn main() -> u8 {
  var cone = Stack<Int>.new(Surface.cone(0.0, 150.0, 2000.0))
  var head = Head<Int>.new(sunflower.pressed)
  for item in 0..item_count {
    _ = cone.add(item, 1.0)
    _ = head.add(item, 1.0)
  }

  (on_cone, on_head) = (family(cone.pattern), family(head.pattern))
  Console.print("cone {on_cone}, head {on_head}")
  bands_keep_counts = band_keeps_its_counts() and moved_band_keeps_its_counts()
  if on_cone == [55, 89] and on_head == [233, 377] and bands_keep_counts { 0 } else { 1 }
}
