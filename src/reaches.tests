import math { tau }

// A center and a half width, in sixteenths of a radian. They needn't be in order.
type Spans = List<(u8, u8)> where 1 <= it.size <= 12

test "a search skips no reach that a plain scan would find" (spans: Spans, from: i8, tenths: i8) {
  list = spans.map(((center, half)) => Reach {
    left: (F64(center) - F64(half)) / 16.0,
    right: (F64(center) + F64(half)) / 16.0,
  })

  reaches = Reaches.of(list)
  (position, angle) = (Int(from) / 8, F64(tenths) / 10.0)
  var after: Int? = none, before: Int? = none
  for at in position - 2 * list.size..=position + 2 * list.size {
    (reach, shift) = (list[at.floor_mod(list.size)], F64(at.floor_div(list.size)) * tau)
    expect reaches.at(at) == Reach { left: reach.left + shift, right: reach.right + shift }
    if at > position and after is none and reach.left + shift < angle { after = at }
    if at < position and reach.right + shift > angle { before = at }
  }

  expect reaches.after(position, angle) == after and reaches.before(position, angle) == before
}
