// Times large charts and a head whose items are added largest first, and checks where they go.

import sunflower { Counts, Head, Pattern, Stack, Surface }
import ../tests/figures { is_at, touching_pairs }
import ./timing { time_of }

// What a run had placed when it ended or gave up, and how long that took.
type Run { pattern: Pattern<Int>, time: Duration }

table Verdict | wording: Str {
  right       | "is right"
  wrong       | "is wrong"
  too_slow    | "took too long"
}

// Each run may take 10 seconds on a machine where 20,000 equal items take 1.6, and longer in
// proportion on one that's slower or busy.
fn time_limit() -> Duration {
  max(10s, chart(List.filled(20_000, 1.0), 1m).time * 100 / 16)
}

fn ranked(count: Size) -> List<F64> { List.filled_by(count, index => 1000.0 / F64(index + 1)) }

// Stacks some items on a flat disk.
fn chart(radii: [F64], limit: Duration) -> Run {
  var stack = Stack<Int>.new(Surface.cone(0.0, 3000.0, 0.0))
  time = time_of(radii.size, limit, item => _ = stack.add(item, radii[item]))
  Run { pattern: stack.pattern, time }
}

fn pressed_head(radii: [F64], limit: Duration) -> Run {
  var head = Head<Int>.new(sunflower.pressed)
  time = time_of(radii.size, limit, item => _ = head.add(item, radii[item]))
  Run { pattern: head.pattern, time }
}

fn rests_on(pattern: Pattern<Int>, item: Size) -> List<Size> {
  pattern.neighbors[item].filter(other => other < item)
}

fn is_ranked_chart(pattern: Pattern<Int>) -> Bool {
  is_at(pattern.placed[3999].disk, 260.4880, 1069.50253)
    and pattern.neighbors[3999] == [164, 3224]
    and pattern.counts() == Counts { left: 1911, right: 1920 }
    and touching_pairs(pattern) == 7997
}

fn is_chart_after_one_large_item(pattern: Pattern<Int>) -> Bool {
  is_at(pattern.placed[19_000].disk, 172.5500, 178.30644)
    and rests_on(pattern, 19_000) == [18_595, 18_618]
    and pattern.placed[19_000].counts == Counts { left: 326, right: 324 }
    and rests_on(pattern, 19_198) == [18_694, 18_932]
}

fn is_ranked_head(pattern: Pattern<Int>) -> Bool {
  is_at(pattern.placed[99_999].disk, 78.8972, 1218.41864)
    and pattern.neighbors[99_999] == [498, 24_974]
    and touching_pairs(pattern) == 271_617
}

fn judge(run: Run, limit: Duration, is_right: fn(Pattern<Int>) -> Bool) -> Verdict {
  if run.time > limit { :too_slow } else if is_right(run.pattern) { :right } else { :wrong }
}

fn main() -> u8 {
  limit = time_limit()
  after_one_large = [100.0] + List.filled(20_000, 1.0)
  verdicts = [
    ("the ranked chart", judge(chart(ranked(4000), limit), limit, is_ranked_chart)),
    (
      "the chart after one large item",
      judge(chart(after_one_large, limit), limit, is_chart_after_one_large_item),
    ),
    ("the ranked head", judge(pressed_head(ranked(100_000), limit), limit, is_ranked_head)),
  ]

  for (name, verdict) in verdicts { Console.print("{name} {verdict.wording}") }
  if verdicts.all(((_, verdict)) => verdict is :right) { 0 } else { 1 }
}
