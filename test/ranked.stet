// Times large charts and a head whose items are added largest first, and checks where they go.

import sunflower { Counts, Head, Pattern, Stack, Surface }
import ../tests/figures { is_at, touching_pairs }

// Each run may take 10 seconds on a machine where 20,000 equal items take 1.6, and longer in
// proportion on one that's slower or busy.
fn time_limit() -> Duration {
  start = Clock.monotonic()
  _ = chart(List.filled(20_000, 1.0), 1m)
  max(10s, (Clock.monotonic() - start) * 100 / 16)
}

fn ranked(count: Size) -> List<F64> { List.filled_by(count, index => 1000.0 / F64(index + 1)) }

// The pattern on a flat disk, or none if that takes too long.
fn chart(radii: [F64], limit: Duration) -> Pattern<Int>? {
  var stack = Stack<Int>.new(Surface.cone(0.0, 3000.0, 0.0))
  start = Clock.monotonic()
  for item, radius in radii {
    _ = stack.add(item, radius)
    if Clock.monotonic() - start > limit { return none }
  }

  stack.pattern
}

fn rests_on(pattern: Pattern<Int>, item: Size) -> List<Size> {
  pattern.neighbors[item].filter(other => other < item)
}

fn ranked_chart_is_right(limit: Duration) -> Bool? {
  pattern = try chart(ranked(4000), limit)
  is_at(pattern.placed[3999].disk, 260.4880, 1069.50253)
    and pattern.neighbors[3999] == [164, 3224]
    and pattern.counts() == Counts { left: 1911, right: 1920 }
    and touching_pairs(pattern) == 7997
}

fn chart_after_one_large_item_is_right(limit: Duration) -> Bool? {
  pattern = try chart([100.0] + List.filled(20_000, 1.0), limit)
  is_at(pattern.placed[19_000].disk, 172.5500, 178.30644)
    and rests_on(pattern, 19_000) == [18_595, 18_618]
    and pattern.placed[19_000].counts == Counts { left: 326, right: 324 }
    and rests_on(pattern, 19_198) == [18_694, 18_932]
}

fn ranked_head_is_right(limit: Duration) -> Bool? {
  var head = Head<Int>.new(sunflower.pressed)
  start = Clock.monotonic()
  for item, radius in ranked(100_000) {
    _ = head.add(item, radius)
    if Clock.monotonic() - start > limit { return none }
  }

  is_at(head.pattern.placed[99_999].disk, 78.8972, 1218.41864)
    and head.pattern.neighbors[99_999] == [498, 24_974]
    and touching_pairs(head.pattern) == 271_617
}

fn passes(name: Str, is_right: Bool?) -> Bool {
  verdict = match is_right {
    none => "took too long"
    some(true) => "is right"
    some(false) => "is wrong"
  }

  Console.print("{name} {verdict}")
  is_right == true
}

fn main() -> u8 {
  limit = time_limit()
  results = [
    passes("the ranked chart", ranked_chart_is_right(limit)),
    passes("the chart after one large item", chart_after_one_large_item_is_right(limit)),
    passes("the ranked head", ranked_head_is_right(limit)),
  ]

  if results.has(false) { 1 } else { 0 }
}
