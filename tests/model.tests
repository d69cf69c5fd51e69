// A slow, plain version of stacking, which calls none of the package's code. It keeps no front. It
// tries every pair of disks, and tells a closed hole from the open top by walking around it.

import math { pi, tau }
import ../sunflower { Disk }

// Numbers that differ by less than this are the same but for rounding.
const fuzz = 1e-9

// A surface, and the tolerance of the stack on it.
pub data Shape { bottom: F64, top: F64, height: F64, tolerance: F64 }

pub fn Shape.length(self) -> F64 { (@top - @bottom).hypot(@height) }
fn Shape.slope(self) -> F64 { (@top - @bottom) / @length() }
fn Shape.from_tip(self, rise: F64) -> F64 { @bottom / @slope() + rise }

// Unrolls a point, with angle 0 along the y axis and a cone's tip at the origin.
fn Shape.unroll(self, angle: F64, rise: F64) -> (F64, F64) {
  if @top == @bottom { return (@bottom * angle, rise) }
  (@from_tip(rise) * (@slope() * angle).sin(), @from_tip(rise) * (@slope() * angle).cos())
}

fn Shape.roll_up(self, x: F64, y: F64) -> (F64, F64) {
  if @top == @bottom { return (x / @bottom, y) }
  sign = @slope().sign()
  ((sign * x).atan2(sign * y) / @slope(), sign * x.hypot(y) - @from_tip(0.0))
}

// The ways from one disk to another, as the angles that they go around.
fn sweeps(a: Disk, b: Disk) -> List<F64> {
  all = [-1.0, 0.0, 1.0].map(turns => b.angle - a.angle + turns * tau)
  all.filter(sweep => sweep.abs() <= tau)
}

// Past half a circle of the unrolled sheet, a way can't be straight, and it catches on the tip.
// This stops just short of that, so that the way is still on its own side.
fn Shape.straightened(self, sweep: F64) -> F64 {
  most = (pi - 1e-7) / @slope().abs()
  sweep.clamp(-most, most)
}

fn Shape.step(self, a: Disk, b: Disk, sweep: F64) -> (F64, F64) {
  (x, y) = @unroll(sweep, b.rise)
  (x, y - @unroll(0.0, a.rise).1)
}

fn Shape.gap_along(self, a: Disk, b: Disk, sweep: F64) -> F64 {
  (x, y) = @step(a, b, @straightened(sweep))
  x.hypot(y) - a.radius - b.radius
}

pub fn Shape.gap(self, a: Disk, b: Disk) -> F64 {
  sweeps(a, b).map(sweep => @gap_along(a, b, sweep)).min() else panic("there's always a way")
}

// Whether the gap between two disks is at most `reach`. Their rises rule most pairs out quickly.
fn Shape.is_within(self, a: Disk, b: Disk, reach: F64) -> Bool {
  (a.rise - b.rise).abs() <= a.radius + b.radius + reach and @gap(a, b) <= reach
}

// The rise at which a line straight up the surface passes closest to a disk.
pub fn Shape.closest_rise(self, disk: Disk, angle: F64) -> F64 {
  if @top == @bottom { return disk.rise }
  sweep = (angle - disk.angle + pi).floor_mod(tau) - pi
  @from_tip(disk.rise) * max((@slope() * sweep).cos(), 0.0) - @from_tip(0.0)
}

fn Shape.gap_behind(self, disk: Disk) -> F64 {
  if @slope().abs() >= 0.5 { F64.infinity() } else { @gap_along(disk, disk, tau) }
}

fn Shape.is_on_rim(self, disk: Disk) -> Bool { disk.rise <= disk.radius + @tolerance }

pub fn Shape.holds(self, disk: Disk, slack: F64) -> Bool {
  disk.radius - slack <= disk.rise <= @length() - disk.radius + slack
    and @gap_behind(disk) >= -slack
}

// A way out of a disk: across a contact, or along the bare rim to the next disk that's on it.
pub data Link { from: Size, to: Size, sweep: F64, heading: F64, heading_back: F64, is_rim: Bool }

fn Shape.heading(self, a: Disk, b: Disk, sweep: F64) -> F64 {
  (x, y) = @step(a, b, @straightened(sweep))
  y.atan2(x)
}

fn Shape.links(self, disks: [Disk], from: Size) -> List<Link> {
  a = disks[from]
  var links = List<Link>(), rim = List<Link>()
  for to, b in disks {
    if @is_on_rim(a) and @is_on_rim(b) {
      sweep = if to == from { tau } else { (b.angle - a.angle).floor_mod(tau) }
      (heading, heading_back) = (-pi / 2.0 + fuzz, -pi / 2.0 - fuzz)
      rim.push(Link { from, to, sweep, heading, heading_back, is_rim: true })
    }

    if not @is_within(a, b, @tolerance) { continue }
    for sweep in sweeps(a, b) {
      if to == from and (sweep == 0.0 or @gap_behind(a) > @tolerance) { continue }
      if @gap_along(a, b, sweep) > @tolerance { continue }
      (heading, heading_back) = (@heading(a, b, sweep), @heading(b, a, -sweep))
      links.push(Link { from, to, sweep, heading, heading_back, is_rim: false })
    }
  }

  if rim.min_by(link => link.sweep) is some(next) { links.push(next) }
  links
}

fn Shape.all_links(self, disks: [Disk]) -> List<List<Link>> {
  List.filled_by(disks.size, from => @links(disks, from))
}

// Walks once around the space that lies in one direction from a disk, keeping it on the left.
fn walk(links: [List<Link>], start: Size, heading: F64) -> List<Link> {
  var path = List<Link>(), at = start, facing = heading
  loop {
    next = links[at].min_by(link => (facing - link.heading - fuzz).floor_mod(tau))
      else panic("every disk rests on something")
    if path.has(next) { return path }
    path.push(next)
    (at, facing) = (next.to, next.heading_back)
  }
}

// The places on the floor or against another disk that touch `a`, whether or not they're free.
fn Shape.places_touching(self, disks: [Disk], a: Disk, radius: F64, floor: F64) -> List<Disk> {
  var places = List<Disk>()
  near = a.radius + radius
  base = @unroll(0.0, a.rise).1
  for b in disks {
    far = b.radius + radius
    for turns in -2..=2 {
      to_b = b.angle - a.angle + F64(turns) * tau
      (x, y) = @step(a, b, to_b)
      between = x.hypot(y)

      // On a flat disk, a place straight across the center touches `a` both ways around.
      if between < fuzz and turns != 0 and near > base.abs() {
        rise = @slope() * (near - base.abs()) - @from_tip(0.0)
        places.push(Disk { angle: (a.angle + pi).floor_mod(tau), rise, radius })
      }

      cosine = (near * near + between * between - far * far) / (2.0 * near * between)
      if between < fuzz or cosine.abs() > 1.0 or between >= near + far - @tolerance { continue }
      for direction in [y.atan2(x) + cosine.acos(), y.atan2(x) - cosine.acos()] {
        (sweep, rise) = @roll_up(near * direction.cos(), base + near * direction.sin())
        if @straightened(to_b - sweep) != to_b - sweep { continue }
        places.push(Disk { angle: (a.angle + sweep).floor_mod(tau), rise, radius })
      }
    }
  }

  sweep = if @top == @bottom {
    (near * near - (a.rise - floor).powi(2)).sqrt() / @bottom
  } else {
    (p, q) = (@from_tip(a.rise), @from_tip(floor))
    ((p * p + q * q - near * near) / (2.0 * p * q)).acos() / @slope()
  }

  if sweep.is_nan() or (a.rise - floor).abs() >= near - @tolerance { return places }
  places + [sweep, -sweep].map(side => Disk {
    angle: (a.angle + side).floor_mod(tau),
    rise: floor,
    radius,
  })
}

// The disks that matter are those from the last one that reaches all the way around.
pub fn Shape.uncovered(self, disks: [Disk]) -> [Disk] {
  disks[(disks.find_last_where(disk => @gap_behind(disk) <= @tolerance) else 0)..]
}

// Where the next disk should go.
pub fn Shape.next_place(self, all: [Disk], radius: F64) -> Disk? {
  var floor = radius
  if @slope() > 0.0 and @gap_behind(Disk { angle: 0.0, rise: floor, radius }) < -@tolerance {
    floor = radius / (@slope() * pi).sin() - @from_tip(0.0)
  }

  var open = List<Disk>(), lowest = F64.infinity()
  if all.all(disk => disk.rise + disk.radius + radius <= floor + @tolerance) {
    alone = Disk { angle: 0.0, rise: floor, radius }
    if @holds(alone, @tolerance) { (open, lowest) = ([alone], floor) }
  }

  disks = @uncovered(all)
  links = @all_links(disks)
  for index in reverse 0..disks.size {
    a = disks[index]

    // A place that touches this disk can't meet any but these.
    nearby = disks.filter(b => @is_within(a, b, 2.0 * radius + @tolerance))
    for place in @places_touching(nearby, a, radius, floor) {
      if place.rise > lowest + @tolerance or not @holds(place, @tolerance) { continue }
      if nearby.any(disk => @gap(disk, place) < -@tolerance) { continue }

      // Only the edge of the open top goes forward around the whole surface.
      sweep = sweeps(a, place).min_by(each => each.abs()) else panic("there's always a way")
      edge = walk(links, index, @heading(a, place, sweep))
      if edge.sum(link => link.sweep) > pi {
        open.push(place)
        lowest = min(lowest, place.rise)
      }
    }
  }

  tied = open.filter(place => place.rise <= lowest + @tolerance)
  held = tied.filter(place => @is_held(disks, place, floor))
  best = if held.is_empty() { tied } else { held }
  one_for_each_gap = best.filter(place => {
    same = best.filter(other => @gap(other, place) + 2.0 * radius <= 2.0 * @tolerance)
    same.all(other => @supports(disks, place, floor) <= @supports(disks, other, floor))
  })

  try one_for_each_gap.min_by(place => @tie_order(place))
}

// Whether a place is on the floor, or touches disks on both sides.
fn Shape.is_held(self, disks: [Disk], place: Disk, floor: F64) -> Bool {
  var asides = List<F64>()
  for disk in disks {
    touching = sweeps(place, disk).filter(sweep => @gap_along(place, disk, sweep) <= @tolerance)
    asides += touching.map(sweep => sweep * (@bottom + @slope() * place.rise))
  }

  place.rise <= floor + @tolerance
    or (asides.any(aside => aside < -@tolerance) and asides.any(aside => aside > @tolerance))
}

// The two oldest things that a place is exactly against, with the newer first. The floor is -1.
fn Shape.supports(self, disks: [Disk], place: Disk, floor: F64) -> (Int, Int) {
  var found: List<Int> = if place.rise.is_near(floor, fuzz) { [-1] } else { [] }
  for index, disk in disks {
    for sweep in sweeps(disk, place) {
      if @gap_along(disk, place, sweep).abs() < fuzz { found.push(index) }
    }
  }

  (found.get(1) else -1, found[0])
}

// The smallest angle wins a tie, counting from one tolerance short of angle 0.
fn Shape.tie_order(self, place: Disk) -> F64 {
  seam = @tolerance / (@bottom + @slope() * place.rise)
  (place.angle + seam).floor_mod(tau) - seam
}

// The numbers of left and right spirals, from a walk along the contacts at the top of a stack.
pub fn Shape.count_spirals(self, all: [Disk]) -> (Int, Int) {
  disks = @uncovered(all)
  highest = disks.find_max_by(disk => disk.rise) else return (0, 0)
  edge = walk(@all_links(disks), highest, pi / 2.0)
  if edge.any(link => link.is_rim) { return (0, 0) }
  climbs = edge.map(link => disks[link.to].rise - disks[link.from].rise)
  (climbs.count(climb => climb > -@tolerance), climbs.count(climb => climb < @tolerance))
}

// The disk that the last one follows on a spiral: of those that it touches on one side (-1 for the
// left, and 1 for the right) and that are lower, the one that's furthest from straight below it.
pub fn Shape.parent(self, disks: [Disk], side: F64) -> Size? {
  newest = disks.size - 1
  below = @links(disks, newest).filter(link => {
    is_lower = disks[link.to].rise < disks[newest].rise - @tolerance
    aside = side * link.sweep * (@bottom + @slope() * disks[newest].rise)
    is_lower and not link.is_rim and aside > @tolerance
  })

  below.max_by(link => link.heading.sin())?.to
}

// The starting ring for some counts, by level and then by angle. This tries a thousand spacings
// from the greatest down, and closes in wherever the ring goes from too short to too long, or back.
pub fn Shape.starting_ring(self, left: Int, right: Int, radius: F64) -> List<Disk>? {
  limit = F64(left * left + right * right + left * right).sqrt()
  if @top == @bottom and tau * @bottom / (2.0 * radius) >= limit { return none }

  g = left.gcd(right)
  greatest = min(
    2.0 * radius / F64(max(left, right) / g),
    (@length() + @tolerance - 2.0 * radius) / F64((left + right) / g - 1),
  )

  if greatest <= 0.0 { return none }
  for part in reverse 0..1000 {
    var low = greatest * F64(part) / 1000.0, high = greatest * F64(part + 1) / 1000.0
    is_short_at_low = @zigzag(left, right, radius, low).1 < tau
    if (@zigzag(left, right, radius, high).1 < tau) == is_short_at_low { continue }
    for _ in 0..50 {
      middle = (low + high) / 2.0
      is_short = @zigzag(left, right, radius, middle).1 < tau
      if is_short == is_short_at_low { low = middle } else { high = middle }
    }

    disks = @zigzag(left, right, radius, low).0.sorted_by(disk => (disk.rise, disk.angle))
    has_only_steps = @all_links(disks).all(links => links.count(link => not link.is_rim) == 2)
    if has_only_steps and @count_spirals(disks) == (left, right) { return disks }
  }

  none
}

// The disks that a ring's steps start from, and the angle at which the last step ends.
fn Shape.zigzag(self, left: Int, right: Int, radius: F64, spacing: F64) -> (List<Disk>, F64) {
  g = left.gcd(right)
  var disks = List<Disk>(), level = 0, angle = 0.0
  for _ in 0..left + right {
    from = radius + F64(level) * spacing
    disks.push(Disk { angle, rise: from, radius })
    level += if level < left / g { right / g } else { -left / g }
    to = radius + F64(level) * spacing
    across = max(4.0 * radius * radius - (to - from).powi(2), 0.0).sqrt()
    angle += if @top == @bottom {
      across / @bottom
    } else {
      // This is the law of cosines for half the angle, which stays accurate far from the tip.
      sine = across / (2.0 * (@from_tip(from) * @from_tip(to)).sqrt())
      2.0 * min(sine, 1.0).asin() / @slope().abs()
    }
  }

  (disks, angle)
}

// The shape whose sides are some multiple as long.
fn Shape.stretched(self, scale: F64) -> Shape {
  Shape { ..self, top: @bottom + (@top - @bottom) * scale, height: @height * scale }
}

fn Shape.holds_all(self, disks: [Disk]) -> Bool { disks.all(disk => @holds(disk, @tolerance)) }

// The shape after its rim is moved to a height, or none if that's refused.
pub fn Shape.moved(self, disks: [Disk], height: F64) -> Shape? {
  if not (1e-50 <= height <= 1e50) or @height == 0.0 { return none }

  var moved = @stretched(height / @height)
  if moved.top < 0.0 {
    moved = @stretched(@bottom / (@bottom - @top))
    if height - moved.height > @tolerance { return none }
  }

  if @tolerance < 1e-13 * max(moved.length(), tau * max(moved.bottom, moved.top)) { return none }
  if moved.holds_all(disks) { moved } else { none }
}

// The shape after it's trimmed, or none if that's refused.
pub fn Shape.trimmed(self, disks: [Disk]) -> Shape? {
  cuts = disks.map(disk => @stretched(min((disk.rise + disk.radius) / @length(), 1.0)))
  at_last = try cuts.last()
  if at_last.holds_all(disks) { at_last } else { try cuts.max_by(cut => cut.length()) }
}
