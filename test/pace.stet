// Checks that no order of sizes from large to small makes an item's time grow faster than the
// README says. Each run is compared with one of equal items, so a slow machine doesn't matter.

import sunflower { Head, Stack, Surface }
import ./timing { time_of }

// How many times as long as the equal items a run may take.
const leeway = 10

type Sizes = ranked | steeply_ranked | gently_ranked | shrinking | one_large | some_large

fn radius_of(sizes: Sizes, item: Size, count: Size) -> F64 {
  rank = F64(item + 1)
  match sizes {
    :ranked => 1000.0 / rank
    :steeply_ranked => 1000.0 / rank.pow(1.3)
    :gently_ranked => 1000.0 / rank.pow(0.7)
    :shrinking => 1000.0 * 1e-4.pow(rank / F64(count))
    :one_large => if item == 0 { 1000.0 } else { 1.0 }
    :some_large => if item < 10 { 300.0 } else { 0.1 }
  }
}

table Form  | bottom: F64 | top: F64 | height: F64 {
  flat      | 0.0         | 5e4      | 0.0
  flat_ring | 500.0       | 5e4      | 0.0
  funnel    | 0.0         | 5e4      | 5e4
  horn      | 0.0         | 2e4      | 1e5
  cylinder  | 400.0       | 400.0    | 1e6
  spire     | 2000.0      | 0.0      | 1e6
}

// The equal items all stay on the front, so no stack has a longer one.
fn slow_stacks() -> List<Text> {
  count = 1500
  var row = Stack<Int>.new(Surface.cylinder(F64(count), 10.0))
  limit = time_of(count, 1m, item => _ = row.add(item, 1.0)) * leeway

  var slow = List<Text>()
  for form in Form.all {
    for sizes in Sizes.all {
      var stack = Stack<Int>.new(Surface.cone(form.bottom, form.top, form.height))
      time = time_of(count, limit, item => _ = stack.add(item, radius_of(sizes, item, count)))
      if time > limit {
        slow.push("a {form.name} stack of {sizes.name} items took over {limit}")
      }
    }
  }

  slow
}

fn time_head(count: Size, angle: F64, limit: Duration, radius: fn(Size) -> F64) -> Duration {
  var head = Head<Int>.new(sunflower.pressed, angle)
  time_of(count, limit, item => _ = head.add(item, radius(item)))
}

fn slow_heads() -> List<Text> {
  count = 50_000
  limit = time_head(count, sunflower.golden_angle, 1m, _ => 1.0) * leeway

  var slow = List<Text>()
  for angle in [sunflower.golden_angle, 1.0] {
    for sizes in Sizes.all {
      time = time_head(count, angle, limit, item => radius_of(sizes, item, count))
      if time > limit {
        slow.push("a head of {sizes.name} items at {angle} took over {limit}")
      }
    }
  }

  slow
}

fn main() -> u8 {
  slow = slow_stacks() + slow_heads()
  for run in slow { Console.print(run) }
  if slow.is_empty() { 0 } else { 1 }
}
