import math { pi, tau }

fn dot(angle: F64, rise: F64) -> Disk { Disk { angle, rise, radius: 0.0 } }

test "a measure that's negative, extreme or not a number is refused" {
  bad = each(-1.0, 1e-60, 1e60, F64.infinity(), F64.nan())
  expect Surface.cone(bad, 1.0, 1.0) fails BadSurface {}
  expect Surface.cone(1.0, bad, 1.0) fails BadSurface {}
  expect Surface.cone(1.0, 2.0, bad) fails BadSurface {}
}

test "a length may be from 1e-50 to 1e50" {
  expect is_length(1e-50) and is_length(1e50)
  expect not is_length(0.99e-50) and not is_length(1.01e50)
}

test "a surface with no area is refused" {
  expect Surface.cylinder(0.0, 1.0) fails BadSurface {}
  expect Surface.cylinder(1.0, 0.0) fails BadSurface {}
}

test "a cone's top rim is where its measures say" {
  cone = Surface.cone(5.0, 2.0, 4.0)
  expect cone.length == 5.0
  top = cone.point_at(pi / 2.0, 5.0)
  expect top.x.is_near(0.0, 1e-12) and top.y.is_near(2.0, 1e-12) and top.z.is_near(4.0, 1e-12)
}

test "a surface's height and top radius read back exactly" {
  (top_radius, height) = (each(0.0, 0.7, 11.0), each(0.0, 0.1, 75.0))
  cone = Surface.cone(3.3, top_radius, height)
  expect cone.height == height and cone.top_radius == top_radius
}

test "a rim that's short of a tip only by rounding has the height given, and no radius" {
  cone = Surface.cone(F64(each(1..=9)), 0.0, 8.0)
  height = 8.0 * (1.0 - F64.epsilon())
  moved = cone.with_height(height)
  expect moved.height == height and moved.top_radius == 0.0 and moved.tip_height == 8.0
  expect moved.cut_at(moved.length * (1.0 - F64.epsilon())).height == height
}

test "a flat disk that's cut has a hole, unless the cut only takes off rounding" {
  flat = Surface.cone(8.0, 0.0, 0.0)
  expect flat.cut_at(6.0).height == flat.tip_height and flat.cut_at(6.0).top_radius == 2.0
  expect flat.cut_at(8.0 * (1.0 - F64.epsilon())).top_radius == 0.0
}

test "a gap on a cylinder is measured the shorter way around" {
  cylinder = Surface.cylinder(10.0, 100.0)
  a = Disk { angle: 0.1, rise: 1.0, radius: 1.0 }
  b = Disk { angle: tau - 0.2, rise: 5.0, radius: 1.5 }
  expect cylinder.gap(a, b).is_near(2.5, 1e-12) and cylinder.gap(b, a).is_near(2.5, 1e-12)
}

test "a gap on a cone is measured on the unrolled sheet" {
  // These unroll to half a circle, so opposite sides are at a right angle from the tip.
  widening = Surface.cone(0.0, 5.0, 75.0.sqrt())
  narrowing = Surface.cone(5.0, 0.0, 75.0.sqrt())
  expect widening.gap(dot(0.0, 3.0), dot(pi, 4.0)).is_near(5.0, 1e-12)
  expect narrowing.gap(dot(0.0, 7.0), dot(pi, 6.0)).is_near(5.0, 1e-12)
}

test "a chord is exactly twice the sine of half its sweep" {
  sweep = each(0.0, 1e-300, 1e-9, 0.5, 1.0, 2.0, 3.0, pi)
  expect Surface.plane().chord(sweep) == 2.0 * (sweep / 2.0).sin()
}

test "a cone that's nearly a cylinder loses no precision" {
  cone = Surface.cone(10.0, 10.0 + 1e-13, 100.0)
  expect cone.gap(dot(0.0, 1.0), dot(0.3, 5.0)).is_near(5.0, 1e-12)
}

test "a step to another center leads there, and is as long as the gap" {
  surface = Surface.cone(4.0, each(0.0, 3.0, 4.0, 4.0 + 1e-13, 9.0), each(0.5, 20.0))
  from = dot(1.0, 0.2)
  to = dot(each(-2.0, 0.9, 1.0, 3.5), each(0.1, 0.4))
  step = surface.offset(from, to)
  distance = step.right.hypot(step.up)
  expect surface.angle_after(from, step).is_near(to.angle, 1e-12)
  expect surface.rise_after(from, step).is_near(to.rise, 1e-12)
  expect surface.gap(from, to).is_near(distance, 1e-12)

  sweep = (to.angle - from.angle).abs()
  expect (surface.sweep_to(from, to.rise, distance, 0.0) else 0.0).is_near(sweep, 1e-7)
  expect surface.widest_sweep(from.rise, distance) >= sweep - 1e-12
}

test "a contact just past a tip stays on its own side" {
  (flat, side) = (Surface.cone(0.0, 8.0, 0.0), each(-1.0, 1.0))
  expect side * flat.heading(dot(0.0, 1.0), dot(side * (pi + 1e-6), 1.0)).right > 0.0
}

test "a disk's floor is the rim, or where it first fits around a widening cone" {
  expect Surface.cylinder(1.0, 100.0).floor_for(pi, 1e-9) == pi
  expect Surface.cone(0.0, 10.0, 1.0).floor_for(2.0, 1e-9) == 2.0

  // This unrolls to 60 degrees, where a disk fits at twice its radius from the tip.
  expect Surface.cone(0.0, 10.0, 3500.0.sqrt()).floor_for(2.0, 1e-9).is_near(4.0, 1e-12)
}

test "there's no room for a disk that's too wide or too tall" {
  expect Surface.cylinder(1.0, 100.0).has_room_for(pi, 1e-9)
  expect not Surface.cylinder(1.0, 100.0).has_room_for(3.2, 1e-9)
  expect not Surface.cylinder(1.0, 3.0).has_room_for(2.0, 1e-9)
  expect not Surface.cone(1.0, 0.0, 100.0).has_room_for(3.1, 1e-9)

  sharp = Surface.cone(0.0, 10.0, 3500.0.sqrt())
  expect sharp.has_room_for(20.0, 1e-9) and not sharp.has_room_for(21.0, 1e-9)
}
