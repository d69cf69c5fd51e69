// How many spirals there are, and where that changes.

// A right spiral goes counterclockwise, as seen from above, as its rise grows. From outside a
// cylinder, it climbs to the right.
pub type Hand = left | right

pub data Counts { left: Size, right: Size }

internal spec fn Counts.on(self, hand: Hand) -> Size {
  match hand {
    :left => @left
    :right => @right
  }
}

// The numbers of the items that come just before one on its left spiral and its right spiral. It
// touches them both.
pub data Parents { left: Size?, right: Size? }

internal fn Parents.on(self, hand: Hand) -> Size? {
  match hand {
    :left => @left
    :right => @right
  }
}

// A change in the counts, with the number and the rise of the item that made it.
pub data Transition { index: Size, rise: F64, before: Counts, after: Counts }

// The items from `first` to `last`, over which the counts stayed the same.
pub data Zone { first: Size, last: Size, counts: Counts }

// Whether a zone lasted for more items than it has spirals, which is about one whole row. Shorter
// ones are passing steps from one family of spirals to the next.
internal fn Zone.is_settled(self) -> Bool {
  spirals = @counts.left + @counts.right
  spirals > 0 and @last - @first + 1 > spirals
}
