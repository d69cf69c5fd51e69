// A slow, plain version of stacking, which calls none of the package's code. It keeps no front. It
// tries every pair of disks, and tells a closed hole from the open top by walking around it.

import math { pi, tau }
import ../sunflower { Disk }

// Lengths that differ by less than this are equal.
const fuzz = 1e-9

pub data Shape { bottom: F64, top: F64, height: F64 }

pub fn Shape.length(self) -> F64 { (@top - @bottom).hypot(@height) }
fn Shape.slope(self) -> F64 { (@top - @bottom) / @length() }
fn Shape.from_tip(self, rise: F64) -> F64 { @bottom / @slope() + rise }

// Unrolls a point, with angle 0 along the y axis and a cone's tip at the origin.
fn Shape.unroll(self, angle: F64, rise: F64) -> (F64, F64) {
  if @top == @bottom { return (@bottom * angle, rise) }
  (@from_tip(rise) * (@slope() * angle).sin(), @from_tip(rise) * (@slope() * angle).cos())
}

fn Shape.roll_up(self, x: F64, y: F64) -> (F64, F64) {
  if @top == @bottom { return (x / @bottom, y) }
  sign = @slope().sign()
  ((sign * x).atan2(sign * y) / @slope(), sign * x.hypot(y) - @from_tip(0.0))
}

// The straight ways from one disk to another, as the angles that they go around.
fn Shape.sweeps(self, a: Disk, b: Disk) -> List<F64> {
  all = [-1.0, 0.0, 1.0].map(turns => b.angle - a.angle + turns * tau)
  all.filter(sweep => (sweep * @slope()).abs() <= pi)
}

fn Shape.step(self, a: Disk, b: Disk, sweep: F64) -> (F64, F64) {
  (x, y) = @unroll(sweep, b.rise)
  (x, y - @unroll(0.0, a.rise).1)
}

fn Shape.gap_along(self, a: Disk, b: Disk, sweep: F64) -> F64 {
  (x, y) = @step(a, b, sweep)
  x.hypot(y) - a.radius - b.radius
}

pub fn Shape.gap(self, a: Disk, b: Disk) -> F64 {
  @sweeps(a, b).map(sweep => @gap_along(a, b, sweep)).min() else panic("one way is straight")
}

// The rise at which a line straight up the surface passes closest to a disk.
pub fn Shape.closest_rise(self, disk: Disk, angle: F64) -> F64 {
  if @top == @bottom { return disk.rise }
  sweep = (angle - disk.angle + pi).floor_mod(tau) - pi
  @from_tip(disk.rise) * max((@slope() * sweep).cos(), 0.0) - @from_tip(0.0)
}

fn Shape.gap_behind(self, disk: Disk) -> F64 {
  if @slope().abs() >= 0.5 { F64.infinity() } else { @gap_along(disk, disk, tau) }
}

pub fn Shape.holds(self, disk: Disk, slack: F64) -> Bool {
  disk.radius - slack <= disk.rise <= @length() - disk.radius + slack
    and @gap_behind(disk) >= -slack
}

// A way out of a disk: across a contact, or along the bare rim to the next disk that's on it.
pub data Link { from: Size, to: Size, sweep: F64, heading: F64, heading_back: F64, is_rim: Bool }

fn Shape.heading(self, a: Disk, b: Disk, sweep: F64) -> F64 {
  (x, y) = @step(a, b, sweep)
  y.atan2(x)
}

fn Shape.links(self, disks: [Disk], from: Size) -> List<Link> {
  a = disks[from]
  var links = List<Link>(), rim = List<Link>()
  for to, b in disks {
    for sweep in @sweeps(a, b) {
      if (to == from and sweep == 0.0) or @gap_along(a, b, sweep) > fuzz { continue }
      (heading, heading_back) = (@heading(a, b, sweep), @heading(b, a, -sweep))
      links.push(Link { from, to, sweep, heading, heading_back, is_rim: false })
    }

    if a.rise <= a.radius + fuzz and b.rise <= b.radius + fuzz {
      sweep = if to == from { tau } else { (b.angle - a.angle).floor_mod(tau) }
      (heading, heading_back) = (-pi / 2.0 + fuzz, -pi / 2.0 - fuzz)
      rim.push(Link { from, to, sweep, heading, heading_back, is_rim: true })
    }
  }

  if rim.min_by(link => link.sweep) is some(next) { links.push(next) }
  links
}

// Walks once around the space that lies in one direction from a disk, keeping it on the left.
pub fn Shape.walk(self, disks: [Disk], start: Size, heading: F64) -> List<Link> {
  var path = List<Link>(), at = start, facing = heading
  loop {
    next = @links(disks, at).min_by(link => (facing - link.heading - fuzz).floor_mod(tau))
      else panic("every disk rests on something")
    if path.has(next) { return path }
    path.push(next)
    (at, facing) = (next.to, next.heading_back)
  }
}

// The places on the floor or against another disk that touch `a`, whether or not they're free.
fn Shape.places_touching(self, disks: [Disk], a: Disk, radius: F64, floor: F64) -> List<Disk> {
  var places = List<Disk>()
  near = a.radius + radius
  base = @unroll(0.0, a.rise).1
  for b in disks {
    for turns in -2..=2 {
      (x, y) = @step(a, b, b.angle - a.angle + F64(turns) * tau)
      (between, far) = (x.hypot(y), b.radius + radius)
      cosine = (near * near + between * between - far * far) / (2.0 * near * between)
      if between < fuzz or cosine.abs() > 1.0 { continue }
      for direction in [y.atan2(x) + cosine.acos(), y.atan2(x) - cosine.acos()] {
        (sweep, rise) = @roll_up(near * direction.cos(), base + near * direction.sin())
        places.push(Disk { angle: (a.angle + sweep).floor_mod(tau), rise, radius })
      }
    }
  }

  sweep = if @top == @bottom {
    (near * near - (a.rise - floor).powi(2)).sqrt() / @bottom
  } else {
    (p, q) = (@from_tip(a.rise), @from_tip(floor))
    ((p * p + q * q - near * near) / (2.0 * p * q)).acos() / @slope()
  }

  if sweep.is_nan() { return places }
  places + [sweep, -sweep].map(side => Disk {
    angle: (a.angle + side).floor_mod(tau),
    rise: floor,
    radius,
  })
}

// The disks that matter are those from the last one that reaches all the way around.
pub fn Shape.uncovered(self, disks: [Disk]) -> [Disk] {
  disks[(disks.find_last_where(disk => @gap_behind(disk) <= fuzz) else 0)..]
}

// Where the next disk should go.
pub fn Shape.next_place(self, all: [Disk], radius: F64) -> Disk? {
  var floor = radius
  if 0.0 < @slope() < 0.5 {
    floor = max(floor, radius / (@slope() * pi).sin() - @from_tip(0.0))
  }

  if all.all(disk => disk.rise + disk.radius + radius <= floor) {
    place = Disk { angle: 0.0, rise: floor, radius }
    return if @holds(place, fuzz) { place } else { none }
  }

  disks = @uncovered(all)
  var open = List<Disk>(), lowest = F64.infinity()
  for index in reverse 0..disks.size {
    a = disks[index]
    for place in @places_touching(disks, a, radius, floor) {
      if place.rise > lowest + fuzz or not @holds(place, fuzz) { continue }
      if disks.find_last_where(disk => @gap(disk, place) < -fuzz) is not none { continue }

      // Only the edge of the open top goes forward around the whole surface.
      sweep = @sweeps(a, place).min_by(each => each.abs()) else panic("one way is straight")
      edge = @walk(disks, index, @heading(a, place, sweep))
      if edge.sum(link => link.sweep) > pi {
        open.push(place)
        lowest = min(lowest, place.rise)
      }
    }
  }

  tied = open.filter(place => place.rise <= lowest + fuzz)
  try tied.min_by(place => (place.angle + fuzz).floor_mod(tau))
}

// The numbers of left and right spirals, from a walk along the contacts at the top of a stack.
pub fn Shape.count_spirals(self, all: [Disk]) -> (Int, Int) {
  disks = @uncovered(all)
  highest = disks.find_max_by(disk => disk.rise) else return (0, 0)
  edge = @walk(disks, highest, pi / 2.0)
  if edge.any(link => link.is_rim) { return (0, 0) }
  climbs = edge.map(link => disks[link.to].rise - disks[link.from].rise)
  (climbs.count(climb => climb > -fuzz), climbs.count(climb => climb < fuzz))
}
