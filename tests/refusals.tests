// What a refusal holds, and what it says.

import ../sunflower { BadTolerance, Head, Stack, Surface, pressed }
import ./helpers { band, numbers }

// The text of a call's failure, or none if it succeeds.
fn refusal<E: Shown>(call: fn() fails E) -> Text? {
  call() catch error { return "{error}" }
  none
}

test "an add and a start refuse a radius that's too small in the same way" {
  var stack = Stack<Int>.new(band(), 0.25)
  expect stack.add(0, 2.4) fails :too_small(smallest) and smallest == 2.5
  expect stack.start(8, 13, 2.0, numbers(21)) fails :too_small(smallest) and smallest == 2.5

  text = "an item whose radius is under 2.5 needs a finer tolerance"
  expect refusal(() => _ = stack.add(0, 2.4)) == text
  expect refusal(() => stack.start(8, 13, 2.0, numbers(21))) == text
}

test "an add, a start and a head all say the same of a bad radius" {
  var stack = Stack<Int>.new(band()), head = Head<Int>.new(pressed)
  text = "an item's radius must be from 1e-50 to 1e50"
  expect refusal(() => _ = stack.add(0, 0.0)) == text
  expect refusal(() => stack.start(8, 13, 0.0, numbers(21))) == text
  expect refusal(() => _ = head.add(0, 0.0)) == text
}

test "a move that the tolerance is too fine for gives the finest that would do" {
  var stack = Stack<Int>.new(band(), 0.25)
  expect stack.move_rim(1e13) fails :tolerance_too_fine(finest) and finest.is_near(1.0, 1e-15)
}

test "so does a new stack" {
  expect Stack<Int>.new(band(200.0), 1e-12) fails BadTolerance { finest }
    and finest.is_near(2e-11, 1e-26)
}
