import math { tau }

// A center and a half width, in sixteenths of a radian. They needn't be in order.
type Spans = List<(u8, u8)> where 1 <= it.size <= 12

fn reaches_of(spans: Spans) -> List<Reach> {
  spans.map(((center, half)) => Reach {
    left: (F64(center) - F64(half)) / 16.0,
    right: (F64(center) + F64(half)) / 16.0,
  })
}

test "a search skips no reach that a plain scan would find" (spans: Spans, from: i8, tenths: i8) {
  list = reaches_of(spans)
  reaches = Reaches.of(list)
  (position, angle) = (Int(from) / 8, F64(tenths) / 10.0)
  var after: Int? = none, before: Int? = none
  for at in position - 2 * list.size..=position + 2 * list.size {
    (reach, shift) = (list[at.floor_mod(list.size)], F64(at.floor_div(list.size)) * tau)
    expect reaches.at(at) == Reach { left: reach.left + shift, right: reach.right + shift }
    if at > position and after is none and reach.left + shift < angle { after = at }
    if at < position and reach.right + shift > angle { before = at }
  }

  expect reaches.after(position, angle) == after and reaches.before(position, angle) == before
}

// No reach here is as much as eight turns from any angle.
test "a walk outward meets every reach that has its angle, once" (
  spans: Spans,
  from: i8,
  tenths: i8,
) {
  reaches = Reaches.of(reaches_of(spans))
  angle = F64(tenths) / 10.0
  met = reaches.outward_from(Int(from) / 8, angle).list()
  for at in -9 * spans.size..9 * spans.size {
    if reaches.at(at).left < angle < reaches.at(at).right {
      expect met.count(each => each == at) == 1
    }
  }
}

test "a walk goes both ways by turns, and then on along the way that's left" {
  reaches = Reaches.of(List.filled(6, Reach { left: 0.0, right: 1.0 }))
  expect reaches.outward_from(1, 0.5).list() == [2, 1, 3, 0, 4, 5]
  expect reaches.outward_from(4, 0.5).list() == [5, 4, 3, 2, 1, 0]
}
