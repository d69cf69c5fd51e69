// Finds where the next disk of a stack goes.
//
// A disk that can get no lower touches two things: two disks of the front, or one and the floor.
// So the search takes each disk of the front as an anchor, and tries it with the floor and with
// each disk to its right that's close enough.

import math { tau }
import ./front { Front }
import ./reaches { Reach, Reaches }
import ./surface { Disk, Offset, Surface }

// A disk of the front, and the ways that the front goes from it.
type Anchor { position: Int, disk: Disk, back: Offset, forward: Offset }

// A free place, the two things that it rests against, and whether it's held there.
type Place { disk: Disk, supports: Supports, is_held: Bool }

// The numbers of two items that a place rests against, in which older pairs compare as less. The
// floor counts as an item that's older than any other.
type Supports { newer: Int, older: Int }

Supports is Ordered

const floor_alone = Supports { newer: -1, older: -1 }
fn floor_and(item: Size) -> Supports { Supports { ..floor_alone, newer: item } }
fn pair_of(a: Size, b: Size) -> Supports { Supports { newer: max(a, b), older: min(a, b) } }

// The sides on which a place touches a disk.
type Sides { left: Bool = false, right: Bool = false }

type Search {
  surface: Surface,
  front: read Front,
  radius: F64,
  tolerance: F64,
  // The overlap that a place may have. It's short of the tolerance, to leave room for rounding.
  slack: F64,
  floor: F64,
  reaches: Reaches,
  places: List<Place> = [],
  lowest: F64 = F64.infinity(),
}
  claim every place in @places { identical(place.disk.radius, @radius) }

// The lowest resting place on the front for a disk, or none if the surface has no room for it.
internal fn resting_place(front: Front, radius: F64) -> Disk? {
  claim if result is some(place) { identical(place.radius, radius) }

  (surface, tolerance) = (front.surface, front.tolerance)
  slack = tolerance - surface.rounding()
  if not surface.has_room_for(radius, slack) { return none }

  floor = surface.floor_for(radius, slack)
  reaches = reaches_for(front, radius)
  var search = Search { surface, front, radius, tolerance, slack, floor, reaches }
  search.try_empty_floor()
  for position in 0..front.size() {
    anchor = search.anchor_at(position)
    search.try_floor(anchor)
    search.try_pairs(anchor)
  }

  lowest = try search.places.min_by(place => place.disk.rise)
  tied = search.places.filter(place => place.disk.rise <= lowest.disk.rise + tolerance)
  settle_tie(surface, tied, tolerance).disk
}

// Places that are held come first, and then the smallest angle wins.
fn settle_tie(surface: Surface, tied: [Place], tolerance: F64) -> Place {
  claim any place in tied { identical(place, result) }
  claim result.is_held or every place in tied { not place.is_held }

  is_any_held = tied.any(place => place.is_held)
  best = tied.filter(place => place.is_held == is_any_held)
  in_order = best.sorted_by(place => tie_angle(surface, place.disk, tolerance))
  in_order.first_where(place => not gives_way(surface, place, best, tolerance))
    else panic("the place with the oldest supports gives way to none")
}

// A disk that touches three or four others has a slightly different place for each pair of them.
// Only the oldest pair's counts, since a choice by angle would magnify errors from row to row.
fn gives_way(surface: Surface, place: Place, others: [Place], tolerance: F64) -> Bool {
  others.any(other => {
    other.supports < place.supports and surface.distance(other.disk, place.disk) <= 2.0 * tolerance
  })
}

// Rounding can turn an angle of 0 into nearly a full turn, which mustn't make it lose a tie.
fn tie_angle(surface: Surface, place: Disk, tolerance: F64) -> F64 {
  is_at_seam = (tau - place.angle) * surface.radius_at(place.rise) <= tolerance
  if is_at_seam { place.angle - tau } else { place.angle }
}

fn reaches_for(front: Front, radius: F64) -> Reaches {
  margin = front.tolerance + front.surface.rounding()
  Reaches.of(List.filled_by(front.size(), position => {
    disk = front.disk_at(position)
    sweep = front.surface.widest_sweep(disk.rise, disk.radius + radius + margin)
    Reach { left: disk.angle - sweep, right: disk.angle + sweep }
  }))
}

fn Search.anchor_at(self, position: Size) -> Anchor {
  disk = @front.disk_at(position)
  down = Offset { right: 0.0, up: -1.0 }
  back = if @front.has_rim_after(position - 1) {
    down
  } else {
    @surface.heading(disk, @front.disk_at(position - 1))
  }

  forward = if @front.has_rim_after(position) {
    down
  } else {
    @surface.heading(disk, @front.disk_at(position + 1))
  }

  Anchor { position, disk, back, forward }
}

// Tries angle 0 if the whole floor is free. If that's partway up a cone, the disk may still rest
// lower on the front, where it overlaps itself by less than the tolerance.
fn Search.try_empty_floor(edit self) {
  for position in 0..@front.size() {
    disk = @front.disk_at(position)
    if @floor - disk.rise < disk.radius + @radius - @slack { return }
  }

  place = Disk { angle: 0.0, rise: @floor, radius: @radius }
  if @surface.holds(place, @slack) { @keep(place, floor_alone, is_held: true) }
}

// Tries the floor on both sides of the anchor.
fn Search.try_floor(edit self, anchor: Anchor) {
  sweep = @surface.sweep_to(anchor.disk, @floor, anchor.disk.radius + @radius, @slack) else return
  for angle in [anchor.disk.angle + sweep, anchor.disk.angle - sweep] {
    place = Disk { angle, rise: @floor, radius: @radius }
    if anchor.faces(@surface.heading(anchor.disk, place)) {
      @try_place(place, floor_and(@front.item_at(anchor.position)), beside: anchor.position)
    }
  }
}

// Tries the anchor with each disk to its right whose reach meets its own, for up to one turn.
fn Search.try_pairs(edit self, anchor: Anchor) {
  right = @reaches.at(anchor.position).right
  var position = anchor.position
  loop {
    position = @reaches.after(position, right) else return
    if position > anchor.position + @front.size() { return }
    @try_pair(anchor, position)
  }
}

// Tries the two places that touch both the anchor and another disk. The one underneath can be open
// if the front overhangs.
fn Search.try_pair(edit self, anchor: Anchor, position: Int) {
  other = @front.disk_at(position)
  toward = @surface.offset(anchor.disk, other)
  steps = corners(toward, anchor.disk.radius + @radius, other.radius + @radius, @slack) else return
  for step in steps {
    if not anchor.faces(step) { continue }
    rise = @surface.rise_after(anchor.disk, step)
    if rise > @lowest + @tolerance { continue }

    // Near a tip, the unrolled sheet can show a contact that the cone doesn't have.
    place = Disk { angle: @surface.angle_after(anchor.disk, step), rise, radius: @radius }
    if @surface.gap_across(place, other, other.angle - place.angle) <= @slack {
      // A small disk's neighbors are all near the place, while a large one's may be far from it.
      smaller = if other.radius < anchor.disk.radius { position } else { anchor.position }
      supports = pair_of(@front.item_at(anchor.position), @front.item_at(position))
      @try_place(place, supports, beside: smaller)
    }
  }
}

// The two points that are `near` from the origin and `far` from the end of `toward`. There are
// none if they'd be within `slack` of fitting in a line, where a disk slips through and can't rest.
fn corners(toward: Offset, near: F64, far: F64, slack: F64) -> [Offset; 2]? {
  distance = (toward.right * toward.right + toward.up * toward.up).sqrt()
  if distance >= near + far - slack or distance <= (near - far).abs() { return none }

  // This form of Heron's formula stays accurate when one side is much shorter than the others.
  var sides = [distance, near, far]
  sides.sort()
  [short, middle, long] = sides
  area = (
    (long + (middle + short)) * (short - (long - middle)) * (short + (long - middle))
      * (long + (middle - short))
  ).sqrt() / 4.0
  across = 2.0 * area / distance
  along = (distance + (near - far) * (near + far) / distance) / 2.0
  (right, up) = (toward.right / distance, toward.up / distance)
  [
    Offset { right: along * right - across * up, up: along * up + across * right },
    Offset { right: along * right + across * up, up: along * up - across * right },
  ]
}

// Whether a step from the anchor leaves it on the upper side of the front. A free place that
// touches the anchor can't be across any contact from it, so this rules out every closed hole.
fn Anchor.faces(self, step: Offset) -> Bool {
  is_past_forward = cross(@forward, step) >= 0.0
  is_before_back = cross(step, @back) >= 0.0
  is_notch = cross(@forward, @back) > 0.0
  if is_notch { is_past_forward and is_before_back } else { is_past_forward or is_before_back }
}

// This is positive if `b` points counterclockwise from `a`.
fn cross(a: Offset, b: Offset) -> F64 { a.right * b.up - a.up * b.right }

// Keeps a place if it's free. `beside` is a position on the front that's close to it, which only
// affects the speed.
fn Search.try_place(edit self, place: Disk, supports: Supports, beside: Int) {
  if not @surface.holds(place, @slack) { return }

  touched = @sides_touched_if_free(place, beside) else return
  @keep(place, supports, @is_held(place, touched))
}

// The sides on which a place touches the front, or none if a disk is in its way.
fn Search.sides_touched_if_free(self, place: Disk, beside: Int) -> Sides? {
  var touched = Sides {}
  for position in @reaches.outward_from(beside, place.angle) {
    disk = @front.disk_at(position)
    gap = @surface.gap_across(disk, place, place.angle - disk.angle)
    if gap < -@slack { return none }
    if gap <= @tolerance {
      if @front.lies_left_of(disk, place) { touched.left = true }
      if @front.lies_right_of(disk, place) { touched.right = true }
    }
  }

  touched
}

// A place is held by the floor, or by a disk on each side, even if one of those is an overhang.
// From any other place, a disk could roll lower.
fn Search.is_held(self, place: Disk, touched: Sides) -> Bool {
  place.rise <= @floor + @tolerance or (touched.left and touched.right)
}

fn Search.keep(edit self, place: Disk, supports: Supports, is_held: Bool) {
  disk = Disk { angle: place.angle.floor_mod(tau), rise: place.rise, radius: @radius }
  @places.push(Place { disk, supports, is_held })
  @lowest = min(@lowest, place.rise)
}
