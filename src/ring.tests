import ../tests/figures { is_at }

// The disks of the ring that fits, at about the default tolerance.
fn ring_on(surface: Surface, left: Size, right: Size, radius: F64) -> List<Disk>? {
  fitting_ring(surface, 1e-8, Counts { left, right }, radius)?.disks()
}

test "a ring climbs from angle 0 on the rim, and swapping its counts mirrors it" {
  band = Surface.cylinder(10.0, 60.0)
  disks = ring_on(band, 8, 13, 2.0) else panic("it fits")
  expect disks.size == 21 and disks[0] == Disk { angle: 0.0, rise: 2.0, radius: 2.0 }
  expect is_at(disks[1], 222.5327, 2.25409) and is_at(disks[8], 340.2616, 4.03273)
  expect is_at(disks[13], 12.9251, 5.30319) and is_at(disks[20], 130.6541, 7.08183)

  mirrored = ring_on(band, 13, 8, 2.0) else panic("it fits")
  expect is_at(mirrored[1], 137.4673, 2.25409)
}

test "counts with a common divisor put that many disks on each level" {
  disks = ring_on(Surface.cylinder(2.5, 20.0), 4, 6, 1.0) else panic("it fits")
  expect is_at(disks[0], 0.0, 1.0) and is_at(disks[1], 180.0, 1.0)
  expect is_at(disks[2], 70.1366, 1.49882) and is_at(disks[3], 250.1366, 1.49882)
  expect is_at(disks[8], 100.5463, 2.99528) and is_at(disks[9], 280.5463, 2.99528)
}

test "a ring closes around a cone" {
  disks = ring_on(Surface.cone(20.0, 0.0, 120.0), 21, 34, 2.0) else panic("it fits")
  expect is_at(disks[54], 129.9152, 8.28071)
}

test "of two spacings that fit, the greater is used" {
  disks = ring_on(Surface.cone(5.0, 0.0, 4.0), 5, 8, 1.0) else panic("it fits")
  expect disks[12].rise.is_near(3.33758, 5e-6)
}

// This is the same cone, cut off halfway.
test "the smaller spacing is used if the greater would pass the top rim" {
  disks = ring_on(Surface.cone(5.0, 2.5, 2.0), 5, 8, 1.0) else panic("it fits")
  expect disks[12].rise.is_near(1.15264, 5e-6)
}

test "a ring has to lie under the top rim, give or take the tolerance" {
  expect ring_on(Surface.cylinder(10.0, 9.2), 8, 13, 2.0) is not none
  expect ring_on(Surface.cylinder(10.0, each(9.0, 4.0, 1.0)), 8, 13, 2.0) is none

  // The ring reaches up to 9.08183.
  (short, counts) = (Surface.cylinder(10.0, 9.0), Counts { left: 8, right: 13 })
  expect fitting_ring(short, 0.082, counts, 2.0) is not none
  expect fitting_ring(short, 0.081, counts, 2.0) is none
}

test "a cylinder takes the counts for its range, but not at either end, in any unit" {
  (left, right, unit) = (each(1..14), each(1..14), each(1.0, 25.4, 0.1))
  if left > 2 * right or right > 2 * left { return }

  least = F64(left * left + right * right - left * right).sqrt()
  most = F64(left * left + right * right + left * right).sqrt()
  for (around, fits) in [
    (0.9 * least, false),
    (least, false),
    (1.000001 * least, true),
    (0.999999 * most, true),
    (most, false),
    (1.1 * most, false),
  ] {
    cylinder = Surface.cylinder(2.0 * unit * around / tau, 10.0 * unit)
    expect (ring_on(cylinder, left, right, unit) is not none) == fits
  }
}

// These are 20 diameters around, and the range for 8/13 ends at 18.4.
test "a cone has no limit on how small the disks are, so long as the ring closes" {
  radius = 40.0 / tau
  expect ring_on(Surface.cylinder(radius, 60.0), 8, 13, 1.0) is none
  expect ring_on(Surface.cone(radius, radius + each(-1e-9, 1e-9), 60.0), 8, 13, 1.0) is not none
}

// Each step of this ring climbs 0.05.
test "a ring doesn't fit if a step would count as level" {
  radius = 6.0 * (4.0 - 0.05 * 0.05).sqrt() / tau
  (cone, counts) = (Surface.cone(radius, radius + 1e-9, 60.0), Counts { left: 3, right: 3 })
  expect fitting_ring(cone, 0.049, counts, 1.0) is not none
  expect fitting_ring(cone, 0.051, counts, 1.0) is none
}

test "a ring that's judged by a sample of its levels still closes to within rounding" {
  surface = Surface.cone(7000.0, each(0.0, 7000.0, 9000.0), 100.0)
  ring = fitting_ring(surface, 10.0 * surface.rounding(), Counts { left: 10946, right: 17711 }, 1.0)
    else panic("it fits")
  (disks, order) = (ring.disks(), ring.order())
  for at, item in order {
    gap = surface.gap(disks[item], disks[order[(at + 1) % order.size]])
    expect gap.abs() < surface.rounding()
  }
}
