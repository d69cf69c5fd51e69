// Finds the starting ring for chosen counts: a closed zigzag of equal disks, on equally spaced
// levels, with a step up for each left spiral and a step down for each right one.

import math { tau }
import ./counts { Counts }
import ./surface { Disk, Surface }

// A ring with more levels than this is judged by a sample of them, so that choosing counts is quick
// for any radius. Those between two samples are so alike that the error is less than rounding's.
const most_samples = 10_000

internal type Ring {
  surface: Surface,
  internal readonly radius: F64,
  // The zigzag visits every level once, and does that this many times on its way around.
  repeats: Int,
  // How many levels a step up climbs, and how many a step down descends.
  up: Int,
  down: Int,
  // The rise from one level to the next.
  spacing: F64 = 0.0,
  // How far the steeper kind of step goes sideways. Working this out from the spacing would magnify
  // rounding errors when that step is nearly straight up.
  lean: F64 = 0.0,
}

// The ring with the greatest spacing that fits, or none if none does. It keeps clear of each limit
// by more than rounding can move a disk.
internal fn fitting_ring(surface: Surface, tolerance: F64, counts: Counts, radius: F64) -> Ring? {
  claim if result is some(ring) {
    ring.size() == counts.left + counts.right and identical(ring.radius, radius)
  }

  if surface.is_cylinder() and not keeps_pattern(surface, counts, radius) { return none }

  repeats = counts.left.gcd(counts.right)
  flat = Ring { surface, radius, repeats, up: counts.right / repeats, down: counts.left / repeats }
  steepest = try flat.steepest_tilt(tolerance - surface.rounding())
  too_long = try flat.tilt_past_a_turn(steepest)
  for end in [steepest, 0.0] {
    ring = flat.closed_between(too_long, end) else continue
    if ring.is_clear(tolerance + surface.rounding()) { return ring }
  }

  none
}

// The largest pair of neighboring Fibonacci numbers whose ring fits, with the smaller as left.
internal fn fibonacci_counts(surface: Surface, tolerance: F64, radius: F64) -> Counts? {
  claim if result is some(counts) {
    are_fibonacci_neighbors(counts.left, counts.right)
      and 1 <= counts.left <= counts.right <= 2 * counts.left
      and fitting_ring(surface, tolerance, counts, radius) is not none
  }

  // A ring is less than three diameters tall, which leaves no area for more disks than this.
  most_disks = 12.0 * surface.widest_radius() / radius
  var pairs = List<Counts>(), next = Counts { left: 1, right: 1 }
  while F64(next.left + next.right) <= most_disks {
    invariant every counts in pairs + [next] {
      are_fibonacci_neighbors(counts.left, counts.right)
        and 1 <= counts.left <= counts.right <= 2 * counts.left
    }

    pairs.push(next)
    next = Counts { left: next.right, right: next.left + next.right }
  }

  pairs.last_where(counts => fitting_ring(surface, tolerance, counts, radius) is not none)
}

internal spec fn are_fibonacci_neighbors(smaller: Int, larger: Int) -> Bool {
  decreases larger

  if not (0 < smaller < larger) { return smaller == 1 and larger == 1 }
  are_fibonacci_neighbors(larger - smaller, smaller)
}

// Whether disks are large enough to keep some counts up a cylinder. At this limit a step up and a
// step down are 60 degrees apart, so the disk in a notch would touch a third one below it.
fn keeps_pattern(cylinder: Surface, counts: Counts, radius: F64) -> Bool {
  (left, right) = (F64(counts.left), F64(counts.right))
  limit = (left * left + right * right + left * right).sqrt()
  tau * cylinder.widest_radius() + cylinder.rounding() < limit * 2.0 * radius
}

fn Ring.levels(self) -> Int { @up + @down }
internal fn Ring.size(self) -> Int { @repeats * @levels() }
fn Ring.longer_step(self) -> F64 { F64(max(@up, @down)) }
fn Ring.rise_at(self, level: F64) -> F64 { @radius + level * @spacing }

fn Ring.level_after(self, level: Int) -> Int {
  if level < @down { level + @up } else { level - @down }
}

fn Ring.disk_on(self, level: Int, angle: F64 = 0.0) -> Disk {
  Disk { angle, rise: @rise_at(F64(level)), radius: @radius }
}

// The same zigzag, with its steeper steps at an angle of `tilt` from level. It needn't close.
fn Ring.tilted(self, tilt: F64) -> Ring {
  diameter = 2.0 * @radius
  Ring { ..self, spacing: diameter * tilt.sin() / @longer_step(), lean: diameter * tilt.cos() }
}

// The greatest tilt that keeps the last level under the top rim, give or take `slack`.
fn Ring.steepest_tilt(self, slack: F64) -> F64? {
  headroom = @surface.length + slack - 2.0 * @radius
  if headroom <= 0.0 { return none }

  climb = headroom * @longer_step() / F64(@levels() - 1)
  min(climb / (2.0 * @radius), 1.0).asin()
}

// How far around a step goes, between one level and another that's some levels above it.
fn Ring.sweep(self, lower: F64, levels: Int) -> F64 {
  (longer, climb) = (@longer_step(), F64(levels))
  sideways_squared = @lean * @lean + (longer - climb) * (longer + climb) * @spacing * @spacing
  @surface.sweep_between(@rise_at(lower), @rise_at(lower + climb), sideways_squared)
}

fn Ring.sweep_after(self, level: Int) -> F64 {
  if level < @down { @sweep(F64(level), @up) } else { @sweep(F64(level - @down), @down) }
}

// How far around all the steps go.
fn Ring.total_sweep(self) -> F64 {
  F64(@repeats) * (@sweep_of(@down, @up) + @sweep_of(@up, @down))
}

// How far around some steps of one kind go, whose lower ends are on the lowest levels.
fn Ring.sweep_of(self, steps: Int, levels: Int) -> F64 {
  samples = min(steps, most_samples)
  weight = F64(steps) / F64(samples)
  var total = 0.0
  for sample in 0..samples { total += @sweep((F64(sample) + 0.5) * weight - 0.5, levels) }
  total * weight
}

// Some tilt at which the steps go at least a full turn. Steeper steps go less far sideways, but on
// a narrowing cone they also reach where it's less far around. So the total may rise before it
// falls, and this closes in on that one peak.
fn Ring.tilt_past_a_turn(self, steepest: F64) -> F64? {
  var low = 0.0, high = steepest
  while high - low > 4.0 * F64.epsilon() {
    third = (high - low) / 3.0
    (lower, higher) = (@tilted(low + third).total_sweep(), @tilted(high - third).total_sweep())
    if lower >= tau { return low + third }
    if lower < higher { low += third } else { high -= third }
  }

  none
}

// The ring that closes between two tilts, or none if it's too long at both.
fn Ring.closed_between(self, too_long: F64, end: F64) -> Ring? {
  if @tilted(end).total_sweep() >= tau { return none }

  var long = too_long, short = end
  while (long - short).abs() > F64.epsilon() {
    middle = (long + short) / 2.0
    if @tilted(middle).total_sweep() >= tau { long = middle } else { short = middle }
  }

  @tilted(long)
}

// Whether each step climbs or descends by more than `margin`, so that it counts just one way, and
// nothing but a step brings two disks that close.
fn Ring.is_clear(self, margin: F64) -> Bool {
  if F64(min(@up, @down)) * @spacing <= margin { return false }
  for level in 0..@levels() by @levels().ceil_div(most_samples) {
    if @has_other_contact(level, margin) { return false }
  }

  true
}

// Whether a disk on some level touches itself, or one that's more than a step counterclockwise.
fn Ring.has_other_contact(self, first: Int, margin: F64) -> Bool {
  disk = @disk_on(first)
  if @surface.is_ringed_by(disk, margin) { return true }

  reach = @surface.widest_sweep(disk.rise, 2.0 * @radius + margin)
  var level = @level_after(first), sweep = @sweep_after(first)
  for _ in 2..@size() {
    sweep += @sweep_after(level)
    level = @level_after(level)
    if sweep > reach { break }
    if @surface.gap_across(disk, @disk_on(level), sweep) <= margin { return true }
  }

  false
}

// The disks, by level and then by angle.
internal fn Ring.disks(self) -> List<Disk> {
  claim result.size == @size() and every disk in result { identical(disk.radius, @radius) }

  var sweeps = List.filled(@levels(), 0.0), level = 0, total = 0.0
  for _ in 0..@levels() {
    sweeps[level] = total
    total += @sweep_after(level)
    level = @level_after(level)
  }

  // Dividing by the total shares its rounding among the steps. The last would otherwise get it all.
  List.filled_by(@size(), item => {
    share = F64(item % @repeats) + sweeps[item / @repeats] / total
    @disk_on(item / @repeats, tau * share / F64(@repeats))
  })
}

// The disks' numbers, going counterclockwise from the last one.
internal fn Ring.order(self) -> List<Size> {
  claim result.size > 0 and result[0] == @size() - 1

  var items: List<Size> = [@size() - 1], level = @levels() - 1, repeat = @repeats - 1
  for _ in 1..@size() {
    level = @level_after(level)
    if level == 0 { repeat = (repeat + 1) % @repeats }
    items.push(level * @repeats + repeat)
  }

  items
}
