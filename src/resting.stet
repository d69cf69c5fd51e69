// Finds where the next disk of a stack goes.
//
// A disk that can get no lower touches two things: two disks of the front, or one and the floor.
// So the search takes each disk of the front as an anchor, and tries it with the floor and with
// each disk to its right that's close enough.

import math { tau }
import ./front { Front }
import ./surface { Disk, Offset, Surface }

// The angles within which the new disk might meet one disk of the front. The front can overhang, so
// `left` and `right` aren't in order along it, but the other two are.
type Reach { left: F64, right: F64, leftmost_from_here: F64, rightmost_up_to_here: F64 }

// A disk of the front, and the positions of those that a disk touching it might meet.
type Anchor { position: Int, disk: Disk, first: Int, last: Int, back: Offset, forward: Offset }

// A free place, and the numbers of the two items that it rests against, with the newer first. It's
// held if it touches the floor, or a disk on each side. From any other place, a disk could roll
// lower.
type Place { disk: Disk, supports: (Int, Int), is_held: Bool }

// As a support, the floor is older than any item.
const the_floor = -1

type Search {
  surface: Surface,
  front: read Front,
  radius: F64,
  tolerance: F64,
  // The overlap that a place may have. It's short of the tolerance, to leave room for rounding.
  slack: F64,
  floor: F64,
  places: List<Place> = [],
  lowest: F64 = F64.infinity(),
}
  claim every place in @places { identical(place.disk.radius, @radius) }

// The lowest resting place on the front for a disk, or none if the surface has no room for it.
internal fn resting_place(front: Front, radius: F64) -> Disk? {
  claim if result is some(place) { identical(place.radius, radius) }

  (surface, tolerance) = (front.surface, front.tolerance)
  slack = tolerance - surface.rounding()
  if not surface.has_room_for(radius, slack) { return none }

  floor = surface.floor_for(radius, slack)
  var search = Search { surface, front, radius, tolerance, slack, floor }
  search.try_empty_floor()
  reaches = search.reaches()
  for position in 0..front.size() {
    anchor = search.anchor_at(position, reaches)
    search.try_floor(anchor)
    for other in position + 1..=min(anchor.last, position + front.size()) {
      search.try_pair(anchor, other)
    }
  }

  lowest = try search.places.min_by(place => place.disk.rise)
  tied = search.places.filter(place => place.disk.rise <= lowest.disk.rise + tolerance)
  settle_tie(surface, tied, tolerance).disk
}

// Places that are held come first, and then the smallest angle wins.
fn settle_tie(surface: Surface, tied: [Place], tolerance: F64) -> Place {
  claim any place in tied { identical(place, result) }
  claim result.is_held or every place in tied { not place.is_held }

  is_any_held = tied.any(place => place.is_held)
  best = tied.filter(place => place.is_held == is_any_held)
  in_order = best.sorted_by(place => tie_angle(surface, place.disk, tolerance))
  in_order.first_where(place => not gives_way(surface, place, best, tolerance))
    else panic("the place with the oldest supports gives way to none")
}

// A disk that touches three or four others has a slightly different place for each pair of them.
// Only the oldest pair's counts, since a choice by angle would magnify errors from row to row.
fn gives_way(surface: Surface, place: Place, others: [Place], tolerance: F64) -> Bool {
  others.any(other => {
    other.supports < place.supports and surface.distance(other.disk, place.disk) <= 2.0 * tolerance
  })
}

// Rounding can turn an angle of 0 into nearly a full turn, which mustn't make it lose a tie.
fn tie_angle(surface: Surface, place: Disk, tolerance: F64) -> F64 {
  is_at_seam = (tau - place.angle) * surface.radius_at(place.rise) <= tolerance
  if is_at_seam { place.angle - tau } else { place.angle }
}

fn Search.reaches(self) -> List<Reach> {
  var reaches = List.filled_by(@front.size(), position => {
    disk = @front.disk_at(position)
    sweep = @surface.widest_sweep(disk.rise, disk.radius + @radius + @tolerance)
    (left, right) = (disk.angle - sweep, disk.angle + sweep)
    Reach { left, right, leftmost_from_here: left, rightmost_up_to_here: right }
  })

  // Each running limit starts from the neighboring turn of the chain.
  var leftmost = F64.infinity(), rightmost = -F64.infinity()
  for reach in reaches {
    leftmost = min(leftmost, reach.left + tau)
    rightmost = max(rightmost, reach.right - tau)
  }

  for edit reach in reaches {
    rightmost = max(rightmost, reach.right)
    reach.rightmost_up_to_here = rightmost
  }

  for position in reverse 0..reaches.size {
    leftmost = min(leftmost, reaches[position].left)
    reaches[position].leftmost_from_here = leftmost
  }

  reaches
}

fn reach_at(reaches: [Reach], position: Int) -> Reach {
  if 0 <= position < reaches.size { return reaches[position] }
  reach = reaches[position.floor_mod(reaches.size)]
  shift = F64(position.floor_div(reaches.size)) * tau
  Reach {
    left: reach.left + shift,
    right: reach.right + shift,
    leftmost_from_here: reach.leftmost_from_here + shift,
    rightmost_up_to_here: reach.rightmost_up_to_here + shift,
  }
}

fn Search.anchor_at(self, position: Size, reaches: [Reach]) -> Anchor {
  reach = reaches[position]
  var first: Int = position, last: Int = position
  while reach_at(reaches, first - 1).rightmost_up_to_here >= reach.left { first -= 1 }
  while reach_at(reaches, last + 1).leftmost_from_here <= reach.right { last += 1 }

  disk = @front.disk_at(position)
  down = Offset { right: 0.0, up: -1.0 }
  back = if @front.has_rim_after(position - 1) {
    down
  } else {
    @surface.heading(disk, @front.disk_at(position - 1))
  }

  forward = if @front.has_rim_after(position) {
    down
  } else {
    @surface.heading(disk, @front.disk_at(position + 1))
  }

  Anchor { position, disk, first, last, back, forward }
}

// Tries angle 0 if the whole floor is free. If that's partway up a cone, the disk may still rest
// lower on the front, where it overlaps itself by less than the tolerance.
fn Search.try_empty_floor(edit self) {
  for position in 0..@front.size() {
    disk = @front.disk_at(position)
    if @floor - disk.rise < disk.radius + @radius - @slack { return }
  }

  place = Disk { angle: 0.0, rise: @floor, radius: @radius }
  if @surface.holds(place, @slack) { @keep(place, the_floor, the_floor, is_held: true) }
}

// Tries the floor on both sides of the anchor.
fn Search.try_floor(edit self, anchor: Anchor) {
  sweep = @surface.sweep_to(anchor.disk, @floor, anchor.disk.radius + @radius, @slack) else return
  for angle in [anchor.disk.angle + sweep, anchor.disk.angle - sweep] {
    place = Disk { angle, rise: @floor, radius: @radius }
    if anchor.faces(@surface.heading(anchor.disk, place)) {
      @keep_if_free(anchor, the_floor, place)
    }
  }
}

// Tries the two places that touch both the anchor and another disk. The one underneath can be open
// if the front overhangs.
fn Search.try_pair(edit self, anchor: Anchor, position: Int) {
  other = @front.disk_at(position)
  toward = @surface.offset(anchor.disk, other)
  steps = corners(toward, anchor.disk.radius + @radius, other.radius + @radius, @slack) else return
  for step in steps {
    if not anchor.faces(step) { continue }
    rise = @surface.rise_after(anchor.disk, step)
    if rise > @lowest + @tolerance { continue }

    // Near a tip, the unrolled sheet can show a contact that the cone doesn't have.
    place = Disk { angle: @surface.angle_after(anchor.disk, step), rise, radius: @radius }
    if @surface.gap_across(place, other, other.angle - place.angle) <= @slack {
      @keep_if_free(anchor, @front.item_at(position), place)
    }
  }
}

// The two points that are `near` from the origin and `far` from the end of `toward`. There are
// none if they'd be within `slack` of fitting in a line, where a disk slips through and can't rest.
fn corners(toward: Offset, near: F64, far: F64, slack: F64) -> [Offset; 2]? {
  distance = (toward.right * toward.right + toward.up * toward.up).sqrt()
  if distance >= near + far - slack or distance <= (near - far).abs() { return none }

  // This form of Heron's formula stays accurate when one side is much shorter than the others.
  var sides = [distance, near, far]
  sides.sort()
  [short, middle, long] = sides
  area = (
    (long + (middle + short)) * (short - (long - middle)) * (short + (long - middle))
      * (long + (middle - short))
  ).sqrt() / 4.0
  across = 2.0 * area / distance
  along = (distance + (near - far) * (near + far) / distance) / 2.0
  (right, up) = (toward.right / distance, toward.up / distance)
  [
    Offset { right: along * right - across * up, up: along * up + across * right },
    Offset { right: along * right + across * up, up: along * up - across * right },
  ]
}

// Whether a step from the anchor leaves it on the upper side of the front. A free place that
// touches the anchor can't be across any contact from it, so this rules out every closed hole.
fn Anchor.faces(self, step: Offset) -> Bool {
  is_past_forward = cross(@forward, step) >= 0.0
  is_before_back = cross(step, @back) >= 0.0
  is_notch = cross(@forward, @back) > 0.0
  if is_notch { is_past_forward and is_before_back } else { is_past_forward or is_before_back }
}

// This is positive if `b` points counterclockwise from `a`.
fn cross(a: Offset, b: Offset) -> F64 { a.right * b.up - a.up * b.right }

fn Search.keep_if_free(edit self, anchor: Anchor, other_support: Int, place: Disk) {
  if not @surface.holds(place, @slack) { return }

  // The disks beside the anchor are the likeliest to be in the way, so this works outward.
  var touches_left = false, touches_right = false
  for away in 0..=max(anchor.last - anchor.position, anchor.position - anchor.first) {
    for position in [anchor.position + away, anchor.position - away] {
      disk = @front.disk_at(position)
      gap = @surface.gap_across(disk, place, place.angle - disk.angle)
      if gap < -@slack { return }
      if gap <= @tolerance {
        // As with parents, a contact that's straight below or above is on neither side.
        aside = (disk.angle - place.angle) * @surface.radius_at(place.rise)
        if aside < -@tolerance { touches_left = true }
        if aside > @tolerance { touches_right = true }
      }
    }
  }

  is_held = place.rise <= @floor + @tolerance or (touches_left and touches_right)
  @keep(place, @front.item_at(anchor.position), other_support, is_held)
}

fn Search.keep(edit self, place: Disk, support: Int, other_support: Int, is_held: Bool) {
  disk = Disk { angle: place.angle.floor_mod(tau), rise: place.rise, radius: @radius }
  supports = (max(support, other_support), min(support, other_support))
  @places.push(Place { disk, supports, is_held })
  @lowest = min(@lowest, place.rise)
}
