// Times a run for the scripts in this folder.

// How long it takes to add some items. It gives up once that's over the limit, so a run is only
// sure to be whole if its time is within that.
pub fn time_of<E>(count: Size, limit: Duration, add: fn(Size) fails E) -> Duration fails E {
  start = Clock.monotonic()
  for item in 0..count {
    add(item)
    if Clock.monotonic() - start > limit { break }
  }

  Clock.monotonic() - start
}
