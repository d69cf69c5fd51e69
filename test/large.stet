// Grows 20,000 items each way, which is too slow for an ordinary test.

import sunflower { Head, Pattern, Stack, Surface }

const item_count = 20_000

fn family(pattern: Pattern<Int>) -> List<Int> {
  counts = pattern.zones().last()?.counts else return []
  [counts.left, counts.right].sorted().map(count => Int(count))
}

fn main() -> u8 {
  var cone = Stack<Int>.new(Surface.cone(0.0, 150.0, 2000.0))
  var head = Head<Int>.new(sunflower.pressed)
  for item in 0..item_count {
    _ = cone.add(item, 1.0)
    _ = head.add(item, 1.0)
  }

  (on_cone, on_head) = (family(cone.pattern), family(head.pattern))
  Console.print("cone {on_cone}, head {on_head}")
  if on_cone == [55, 89] and on_head == [233, 377] { 0 } else { 1 }
}
