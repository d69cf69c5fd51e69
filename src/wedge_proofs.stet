// Shows that a wedge's bounds never rule out a disk that touches, even after rounding.

part of wedges

// Angles are small numbers, so these steps can allow a fixed amount for rounding.
proof fn Bounds.chord_is_bounded(self, older: F64, angle: F64) {
  require @least_angle <= older <= @greatest_angle, 0.0 <= angle <= tau
  claim @least_chord(angle) <= Surface.plane().chord(shorter_way(angle - older))
  claim @least_chord(angle) <= 4.0

  spec sweep = angle - older
  spec direct = max(@least_angle - angle, angle - @greatest_angle)
  spec far = max(@greatest_angle - angle, angle - @least_angle)
  prove 0.0 <= @least_angle <= 7.0 and 0.0 <= @greatest_angle <= 7.0 and 0.0 <= older <= 7.0
  prove -7.0 <= sweep <= 7.0
  prove @least_angle - angle <= -sweep + 1e-14 and angle - @greatest_angle <= sweep
  prove -sweep <= @greatest_angle - angle + 1e-14 and sweep <= angle - @least_angle
  prove -7.0 <= direct <= 7.0 and -7.0 <= far <= 7.0
  prove direct <= sweep.abs() + 1e-13 by { cases @least_angle - angle < angle - @greatest_angle }
  prove sweep.abs() <= far + 1e-13 by { cases sweep < 0.0 }
  shorter_way_is_bounded(sweep)
  chord_is_half_sweep(shorter_way(sweep))
  half_is_bounded(direct, far, sweep.abs(), shorter_way(sweep).abs())
}

proof fn half_is_bounded(direct: F64, far: F64, sweep: F64, short: F64) {
  require -7.0 <= direct <= 7.0, -7.0 <= far <= 7.0, 0.0 <= sweep <= 7.0, 0.0 <= short <= 14.0
  require direct <= sweep + 1e-13, sweep <= far + 1e-13, short >= min(sweep, tau - sweep) - 1e-13
  claim min(direct, tau - far) / 2.0 - 1e-12 <= min(short, pi) / 2.0 - 1e-13
  claim min(direct, tau - far) / 2.0 - 1e-12 <= 4.0
}

proof fn shorter_way_is_bounded(sweep: F64) {
  require -7.0 <= sweep <= 7.0
  claim min(sweep.abs(), tau - sweep.abs()) - 1e-13 <= shorter_way(sweep).abs() <= 14.0

  spec turns = (sweep / tau).round()
  prove turns == -1.0 or turns == 0.0 or turns == 1.0
  prove if turns == 0.0 { shorter_way(sweep).abs() >= sweep.abs() - 1e-14 }
  prove if turns == 1.0 { shorter_way(sweep).abs() >= tau - sweep.abs() - 1e-14 }
  prove if turns == -1.0 { shorter_way(sweep).abs() >= tau - sweep.abs() - 1e-14 }
}

proof fn chord_is_half_sweep(sweep: F64) {
  require sweep.abs() <= 14.0
  claim Surface.plane().chord(sweep) >= min(sweep.abs(), pi) / 2.0 - 1e-13

  spec turn = min((1.0 * sweep).abs(), pi)
  prove turn == min(sweep.abs(), pi)
  prove 0.0 <= turn <= 4.0
  doubling_is_bounded(turn, (turn / 2.0).sin().max_ignoring_nan(turn / 2.0 / 2.0))
}

proof fn doubling_is_bounded(turn: F64, sine: F64) {
  require 0.0 <= turn <= 4.0, turn / 2.0 / 2.0 <= sine
  claim 2.0 * sine / 1.0 >= turn / 2.0 - 1e-13
}

// Rounding never swaps the order of two numbers, so each step of the bound stays at or under the
// same step of the gap. "Not less than" allows for a gap that isn't a number.
proof fn Bounds.gap_is_bounded(self, older: Disk, disk: Disk, chord: F64) {
  spec plane = Surface.plane()
  spec actual = plane.chord(shorter_way(disk.angle - older.angle))

  require @covers(older), is_in_head(disk), 0.0 < chord <= 4.0, chord <= actual

  claim not (plane.gap(older, disk) < @least_gap(disk, chord))

  spec (a, b) = (plane.radius_at(older.rise), plane.radius_at(disk.rise))
  prove a == older.rise and b == disk.rise
  product_grows(@least_rise, a, disk.rise, b)
  product_grows(@least_rise * disk.rise, a * b, chord, actual)
  product_grows(@least_rise * disk.rise * chord, a * b * actual, chord, actual)
  root_grows(
    @least_rise * disk.rise * chord * chord,
    a * b * actual * actual,
    disk.rise - older.rise,
  )
  difference_grows(
    (@least_rise * disk.rise * chord * chord).sqrt(),
    ((disk.rise - older.rise) * (disk.rise - older.rise) + a * b * actual * actual).sqrt(),
    older.radius,
    @largest_radius,
    disk.radius,
  )
}

proof fn product_grows(a: F64, b: F64, c: F64, d: F64) {
  require 0.0 <= a, not (b < a), 0.0 < c <= F64.max_value(), c <= d
  claim 0.0 <= a * c and not (b * d < a * c)

  prove if a <= b { a * c <= b * c }
  prove if a <= b { not (b * d < b * c) }
}

proof fn root_grows(a: F64, b: F64, climb: F64) {
  require 0.0 <= a, not (b < a)
  claim 0.0 <= a.sqrt() and not ((climb * climb + b).sqrt() < a.sqrt())
}

proof fn difference_grows(a: F64, b: F64, small: F64, large: F64, other: F64) {
  require 0.0 <= a, not (b < a), 0.0 < small <= large, 0.0 < other
  claim not (b - (small + other) < a - (large + other))

  prove not (b - (small + other) < a - (small + other))
}
