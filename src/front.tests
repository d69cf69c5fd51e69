// This is 10 around, so a tenth of a turn is 1.
fn on_tube() -> Front { Front.new(Surface.cylinder(10.0 / tau, 100.0), 1e-9) }

fn Front.put(edit self, item: Size, around: F64, rise: F64, radius: F64) {
  @add(item, Disk { angle: around * tau / 10.0, rise, radius })
}

// The items from left to right, with "_" for bare rim.
fn Front.outline(self) -> Text {
  @stops
    .map(stop => if stop.is_followed_by_rim { "{stop.item} _" } else { "{stop.item}" })
    .join(" ")
}

test "the front closes when a disk bridges the last bare rim" {
  var front = on_tube()
  front.put(0, 0.0, 2.0, 2.0)
  expect front.outline() == "0 _"
  front.put(1, 4.0, 2.0, 2.0)
  expect front.outline() == "1 _ 0"
  front.put(2, 7.0, 2.0 + 7.0.sqrt(), 2.0)
  expect front.outline() == "2 0 1"
  expect front.disk_at(1).angle.is_near(tau, 1e-12)
  expect front.disk_at(-1).angle.is_near(0.4 * tau, 1e-12)
}

test "a disk on the rim can join the left end of a row" {
  var front = on_tube()
  front.put(0, 0.0, 1.0, 1.0)
  front.put(1, 8.0, 1.0, 1.0)
  expect front.outline() == "1 0 _"
}

test "a disk that's off the rim by less than the tolerance is on it" {
  var front = Front.new(Surface.cylinder(10.0 / tau, 100.0), 0.01)
  front.put(0, 0.0, 1.0, 1.0)
  front.put(1, 2.0, 1.009, 1.0)
  expect front.outline() == "1 _ 0"
}

test "a disk that touches another both ways around rests on it alone" {
  var front = on_tube()
  front.put(0, 0.0, 3.0, 3.0)
  front.put(1, 5.0, 3.0 + 11.0.sqrt(), 3.0)
  expect front.outline() == "1 0"
  front.put(2, 0.0, 3.0 + 2.0 * 11.0.sqrt(), 3.0)
  expect front.outline() == "2 1"
}

test "a disk that reaches all the way around is the whole front" {
  var front = on_tube()
  front.put(0, 0.0, 1.0, 1.0)
  front.put(1, 5.0, 1.0 + 11.0.sqrt(), 5.0)
  expect front.outline() == "1"
}
