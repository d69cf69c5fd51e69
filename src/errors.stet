// The ways in which a stack or a head refuses a call, and their texts.

// A tolerance must be finite, and coarse enough that rounding can't use it up.
pub data BadTolerance { finest: F64 }

BadTolerance is Shown {
  fn text(self) -> Text {
    "on this surface, the tolerance must be finite and at least {@finest}"
  }
}

// `too_small` holds the smallest radius that the stack's tolerance allows.
pub type StackError = bad_radius | too_small(F64) | no_room

StackError is Shown {
  fn text(self) -> Text {
    match self {
      :bad_radius => RadiusError.bad_radius.text()
      :too_small(smallest) => RadiusError.too_small(smallest).text()
      :no_room => "the surface has no room for this item"
    }
  }
}

// A start fails with the first of these that applies.
pub type StartError =
  | not_empty
  | bad_counts
  | wrong_number
  | bad_radius
  | too_small(F64)
  | does_not_fit

StartError is Shown {
  fn text(self) -> Text {
    match self {
      :not_empty => "only an empty stack can be started"
      :bad_counts => "each count must be at least 1, and no more than twice the other"
      :wrong_number => "a start takes as many items as its two counts add up to"
      :bad_radius => RadiusError.bad_radius.text()
      :too_small(smallest) => RadiusError.too_small(smallest).text()
      :does_not_fit => "a ring with these counts and this radius doesn't fit the surface"
    }
  }
}

// A move to a height fails with the first of these that applies. `past_tip` holds the tip's height,
// and `tolerance_too_fine` holds the finest that the new surface would allow. Only a trim fails
// with `empty`, and it fails with nothing else.
pub type RimError = bad_height | flat | past_tip(F64) | tolerance_too_fine(F64) | cuts_items | empty

RimError is Shown {
  fn text(self) -> Text {
    match self {
      :bad_height => "the height must be from 1e-50 to 1e50"
      :flat => "a flat surface's rim can't be moved to a height"
      :past_tip(tip) => "the cone ends in a tip at a height of {tip}"
      :tolerance_too_fine(finest) => "that height needs a tolerance of at least {finest}"
      :cuts_items => "a rim at that height would leave an item hanging over it"
      :empty => "an empty stack can't be trimmed"
    }
  }
}

pub type HeadError = bad_spacing | bad_angle | bad_tolerance | bad_radius

HeadError is Shown {
  fn text(self) -> Text {
    match self {
      :bad_spacing => "the spacing must be from 1e-50 to 1e50"
      :bad_angle => "the angle must be a finite number"
      :bad_tolerance => "the tolerance must be 0 or from 1e-50 to 1e50"
      :bad_radius => RadiusError.bad_radius.text()
    }
  }
}

// What's wrong with an item's radius. Each call that takes one has these cases in its own error,
// though no radius is too small for a head.
internal type RadiusError = bad_radius | too_small(F64)

fn RadiusError.text(self) -> Text {
  match self {
    :bad_radius => "an item's radius must be from 1e-50 to 1e50"
    :too_small(smallest) => "an item whose radius is under {smallest} needs a finer tolerance"
  }
}

internal fn RadiusError.for_add(self) -> StackError {
  match self {
    :bad_radius => :bad_radius
    :too_small(smallest) => :too_small(smallest)
  }
}

internal fn RadiusError.for_start(self) -> StartError {
  match self {
    :bad_radius => :bad_radius
    :too_small(smallest) => :too_small(smallest)
  }
}
