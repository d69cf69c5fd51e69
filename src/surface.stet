// The geometry of a cylinder or a cone.
//
// Both can be unrolled flat without stretching, and every length here is measured on that unrolled
// sheet. The formulas never measure from a cone's tip, which is very far away when the cone is
// nearly a cylinder.

import math { pi, tau }

// Outside these limits, a product of a few lengths could overflow or vanish.
const shortest_length = 1e-50
const longest_length = 1e50

// A round patch of a surface.
pub data Disk {
  // How far its center is around the axis, in radians, counterclockwise as seen from above. Seen
  // from outside, a larger angle is further to the right.
  angle: F64,
  // How far its center is from the bottom rim, measured up the surface.
  rise: F64,
  radius: F64,
}

internal fn Disk.top(self) -> F64 { @rise + @radius }

// A point in space. The surface's axis is the z axis, and its bottom rim is at z = 0.
pub data Point { x: F64, y: F64, z: F64 }

// A step on the unrolled sheet, as seen by someone who faces up the surface.
internal data Offset { right: F64, up: F64 }

pub type Surface {
  bottom_radius: F64,
  // How much the radius grows, and how much z does, for each unit of rise.
  flare: F64,
  steepness: F64,
  // The height at which a narrowing cone's sides meet, or would, and so the highest that its rim
  // can go. It's infinite for any other surface. It's kept because the slope would round it.
  internal readonly tip_height: F64,
  // The rise of the top rim.
  pub readonly length: F64,
  // The top rim's z and its radius. They're kept so that they read back exactly as they were given.
  pub readonly height: F64,
  pub readonly top_radius: F64,
}
  claim @bottom_radius >= 0.0

pub data BadSurface {}

BadSurface is Shown {
  fn text(self) -> Text {
    "a surface needs some area, and each of its measures must be 0 or from 1e-50 to 1e50"
  }
}

internal fn is_length(value: F64) -> Bool { shortest_length <= value <= longest_length }

// Whether a value is at least a limit, which may have been rounded up: 10 * 0.07 is more than 0.7.
internal fn is_at_least(value: F64, limit: F64) -> Bool {
  value >= limit * (1.0 - 4.0 * F64.epsilon())
}

pub fn Surface.cylinder(radius: F64, height: F64) -> Surface fails BadSurface {
  Surface.cone(radius, radius, height)
}

// A cone that may narrow or widen on its way up. A radius of 0 is a tip, and a height of 0 makes a
// flat ring.
pub fn Surface.cone(bottom_radius: F64, top_radius: F64, height: F64) -> Surface fails BadSurface {
  claim if succeeds and top_radius == 0.0 { result.tip_height == height }

  measures = [bottom_radius, top_radius, height]
  if not measures.all(measure => measure == 0.0 or is_length(measure)) { fail BadSurface {} }

  growth = top_radius - bottom_radius
  length = growth.hypot(height)
  if length == 0.0 or max(bottom_radius, top_radius) == 0.0 { fail BadSurface {} }

  (flare, steepness) = (growth / length, height / length)
  tip_height = if top_radius == 0.0 {
    height
  } else if flare < 0.0 {
    bottom_radius * (steepness / -flare)
  } else {
    F64.infinity()
  }

  Surface { bottom_radius, flare, steepness, tip_height, length, height, top_radius }
}

// A flat disk with no edge.
internal fn Surface.plane() -> Surface {
  length = F64.infinity()
  Surface {
    bottom_radius: 0.0,
    flare: 1.0,
    steepness: 0.0,
    tip_height: length,
    length,
    height: 0.0,
    top_radius: length,
  }
}

// A top rim is moved by giving its height or its rise, and its other measures are worked out from
// the slope. That rounds them, so a measure that the move doesn't really change is kept as it was.

// The same surface with its top rim at another height, or at its tip if that comes first.
internal fn Surface.with_height(self, height: F64) -> Surface {
  require not @is_flat()

  if height == @height { return self }

  reached = min(height, @tip_height)
  length = reached / @steepness
  Surface { ..self, length, height: reached, top_radius: @rim_radius_at(length) }
}

// The same surface without what's above some rise, which may be nothing.
internal fn Surface.cut_at(self, rise: F64) -> Surface {
  if not (rise < @length) { return self }

  // If the top is still a point, the cut took off no more than rounding.
  top_radius = @rim_radius_at(rise)
  height = if top_radius == 0.0 { @height } else { rise * @steepness }
  Surface { ..self, length: rise, height, top_radius }
}

// The radius of a rim at some rise. Where the slope takes away the whole bottom radius, rounding
// can leave a little on either side of 0, so this makes it exactly 0. It can't go by `tip_height`,
// since all of a flat disk is at the height of its center.
fn Surface.rim_radius_at(self, rise: F64) -> F64 {
  shrinkage = -@flare * rise
  if is_at_least(shrinkage, @bottom_radius) { 0.0 } else { @radius_at(rise) }
}

// Whether two surfaces have the same bottom rim, slope and tip, wherever their top rims are.
pub spec fn Surface.is_shaped_like(self, other: Surface) -> Bool {
  identical(@bottom_radius, other.bottom_radius)
    and identical(@flare, other.flare)
    and identical(@steepness, other.steepness)
    and identical(@tip_height, other.tip_height)
}

// The distance from the axis to the surface.
pub fn Surface.radius_at(self, rise: F64) -> F64 { @bottom_radius + @flare * rise }

pub fn Surface.point_at(self, angle: F64, rise: F64) -> Point {
  radius = @radius_at(rise)
  Point { x: radius * angle.cos(), y: radius * angle.sin(), z: rise * @steepness }
}

// The space between two disks, the shorter way around. It's negative if they overlap.
pub fn Surface.gap(self, a: Disk, b: Disk) -> F64 {
  @gap_across(a, b, shorter_way(b.angle - a.angle))
}

// The distance between two disks' centers.
internal fn Surface.distance(self, a: Disk, b: Disk) -> F64 {
  @gap(Disk { ..a, radius: 0.0 }, Disk { ..b, radius: 0.0 })
}

// Comparing rises first is much cheaper than measuring the gap.
internal fn Surface.touches(self, older: Disk, newer: Disk, tolerance: F64) -> Bool {
  older.top() >= newer.rise - newer.radius - tolerance and @gap(older, newer) <= tolerance
}

// Whether a disk reaches all the way around, and touches itself.
internal fn Surface.is_ringed_by(self, disk: Disk, tolerance: F64) -> Bool {
  @gap_behind(disk) is some(gap) and gap <= tolerance
}

// The space between two disks, along a path that goes `sweep` radians around the axis.
internal fn Surface.gap_across(self, a: Disk, b: Disk, sweep: F64) -> F64 {
  climb = b.rise - a.rise
  chord = @chord(sweep)
  sideways_squared = @radius_at(a.rise) * @radius_at(b.rise) * chord * chord
  (climb * climb + sideways_squared).sqrt() - (a.radius + b.radius)
}

// The space between a disk and itself, around the back of the surface. There's none to measure on a
// cone so wide that a disk would cover the tip first.
internal fn Surface.gap_behind(self, disk: Disk) -> F64? {
  if @flare.abs() >= 0.5 { none } else { @gap_across(disk, disk, tau) }
}

// Whether a disk lies between the rims without overlapping itself, give or take `slack`.
internal fn Surface.holds(self, disk: Disk, slack: F64) -> Bool {
  if @gap_behind(disk) is some(gap) and gap < -slack { return false }
  disk.rise - disk.radius >= -slack and disk.top() <= @length + slack
}

// Whether any rise holds a disk. The best is as near to the wider rim as `slack` allows.
internal fn Surface.has_room_for(self, radius: F64, slack: F64) -> Bool {
  rise = if @flare > 0.0 { @length - radius + slack } else { radius - slack }
  @holds(Disk { angle: 0.0, rise, radius }, slack + @rounding())
}

// The rise at which a disk rests on an empty surface. It's on the bottom rim, unless it has to move
// up a widening cone to fit around it, which can take it past the top.
internal fn Surface.floor_for(self, radius: F64, slack: F64) -> F64 {
  on_rim = Disk { angle: 0.0, rise: radius, radius }
  if @flare > 0.0 and @gap_behind(on_rim) is some(gap) and gap < -slack {
    return (2.0 * radius / @chord(tau) - @bottom_radius) / @flare
  }

  radius
}

// The step from one center to another, whose angles say how far to go around.
internal fn Surface.offset(self, from: Disk, to: Disk) -> Offset {
  sweep = to.angle - from.angle
  climb = to.rise - from.rise
  radius = @radius_at(to.rise)
  if @flare == 0.0 { return Offset { right: radius * sweep, up: climb } }

  half_turn = @flare * sweep / 2.0
  sine = half_turn.sin()
  chord = 2.0 * radius * sine / @flare
  Offset { right: chord * half_turn.cos(), up: climb - chord * sine }
}

// A step in the direction of a disk that `from` touches. Two that touch at a tip can measure a
// little over half a circle apart, which mustn't put one on the wrong side of the other.
internal fn Surface.heading(self, from: Disk, to: Disk) -> Offset {
  step = @offset(from, to)
  Offset { ..step, right: step.right.copysign(to.angle - from.angle) }
}

// The rise that a step from a disk's center leads to.
internal fn Surface.rise_after(self, from: Disk, step: Offset) -> F64 {
  if @flare == 0.0 { return from.rise + step.up }

  before = @radius_at(from.rise)
  along = before + @flare * step.up
  across = @flare * step.right
  after = (along * along + across * across).sqrt()
  length_squared = step.right * step.right + step.up * step.up
  from.rise + (2.0 * before * step.up + @flare * length_squared) / (before + after)
}

// The angle that a step from a disk's center leads to.
internal fn Surface.angle_after(self, from: Disk, step: Offset) -> F64 {
  radius = @radius_at(from.rise)
  if @flare == 0.0 { return from.angle + step.right / radius }
  from.angle + (@flare * step.right).atan2(radius + @flare * step.up) / @flare
}

// How far around from a disk a point at `rise` is, if it's `distance` from the disk's center. It's
// none if the two rises are that far apart, give or take `slack`, and as far as possible if no
// point is more distant. At both of those limits, the formula would magnify rounding errors.
internal fn Surface.sweep_to(self, from: Disk, rise: F64, distance: F64, slack: F64) -> F64? {
  climb = (rise - from.rise).abs()
  if climb >= distance - slack { return none }

  is_through_tip =
    @radius_at(from.rise) + @radius_at(rise) <= @flare.abs() * (distance + @rounding())
  if is_through_tip { return pi / @flare.abs() }

  @sweep_between(from.rise, rise, (distance - climb) * (distance + climb))
}

// How far around from each other two points are, given their rises, and the square of their
// distance less that of their climb. It's as far as possible if no points are so distant.
internal fn Surface.sweep_between(self, from: F64, to: F64, sideways_squared: F64) -> F64 {
  chord = (sideways_squared / (@radius_at(from) * @radius_at(to))).sqrt()
  if @flare == 0.0 { return chord }
  2.0 * min(@flare.abs() * chord / 2.0, 1.0).asin() / @flare.abs()
}

// At least the largest sweep from a center at `rise` to any point within `distance` of it, but no
// more than a full turn.
internal fn Surface.widest_sweep(self, rise: F64, distance: F64) -> F64 {
  narrowest = @radius_at(rise) - @flare.abs() * distance
  if narrowest * tau <= distance { tau } else { distance / narrowest }
}

internal fn Surface.is_cylinder(self) -> Bool { @flare == 0.0 }
internal fn Surface.is_flat(self) -> Bool { @height == 0.0 }

internal fn Surface.widest_radius(self) -> F64 { max(@bottom_radius, @radius_at(@length)) }

// A generous bound on how far rounding can move a point or change a gap.
internal fn Surface.rounding(self) -> F64 { 1e-14 * max(tau * @widest_radius(), @length) }

// The distance between two points `sweep` radians apart, where the surface's radius is 1. Once they
// are half a circle apart on the unrolled sheet, the shortest path goes through the tip.
internal fn Surface.chord(self, sweep: F64) -> F64 {
  if @flare == 0.0 { return sweep.abs() }

  // Up to a right angle, a sine is always at least half its angle, so the `max` changes nothing. It
  // tells the prover so, which a head's search for neighbors relies on.
  half = min((@flare * sweep).abs(), pi) / 2.0
  2.0 * half.sin().max_ignoring_nan(half / 2.0) / @flare.abs()
}

// The same direction as an angle, from -pi to pi.
internal fn shorter_way(angle: F64) -> F64 { angle - tau * (angle / tau).round() }
