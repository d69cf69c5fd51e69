// The surfaces, sizes, tolerances and counts that generated tests choose from.

import math { tau }
import random
import ./model { Shape }

// A modeled form is compared with the model. On an awkward one, round sizes often only just touch,
// and most of those are too much for the model.
pub table Form         | bottom: F64 | top: F64          | height: F64   | is_modeled: Bool | is_awkward: Bool {
  thin_cylinder        | 0.4         | 0.4               | 60.0          | true             | false
  cylinder             | 1.5         | 1.5               | 60.0          | true             | false
  short_band           | 3.0         | 3.0               | 3.0           | true             | false
  spire                | 1.5         | 0.0               | 12.0          | true             | false
  roof                 | 4.0         | 0.0               | 2.0           | true             | false
  horn                 | 0.0         | 4.0               | 30.0          | true             | false
  trumpet              | 0.0         | 9.0               | 18.0          | true             | false
  funnel               | 0.0         | 8.0               | 5.0           | true             | false
  bowl                 | 1.0         | 8.0               | 8.0           | true             | false
  flat_outward         | 0.5         | 8.0               | 0.0           | true             | false
  flat_inward          | 4.0         | 0.5               | 0.0           | true             | false
  five_around          | 10.0 / tau  | 10.0 / tau        | 60.0          | true             | true
  flat_to_center       | 4.0         | 0.0               | 0.0           | true             | true
  nearly_cylinder      | 10.0 / tau  | 10.0 / tau + 1e-3 | 60.0          | false            | true
  half_circle_from_tip | 0.0         | 6.0               | 108.0.sqrt()  | false            | true
  half_circle_to_tip   | 6.0         | 0.0               | 108.0.sqrt()  | false            | true
  sixth_of_a_circle    | 0.0         | 10.0              | 3500.0.sqrt() | false            | true
  needle               | 0.0         | 2.0               | 200.0         | false            | true
  flat_from_center     | 0.0         | 8.0               | 0.0           | false            | true
  nearly_flat          | 0.0         | 8.0               | 1e-4          | false            | true
  pinhole              | 1e-9        | 8.0               | 0.0           | false            | true
}

pub type ModeledForm = Form where it.is_modeled
pub type AwkwardForm = Form where it.is_awkward

pub const modeled_forms: List<Form> = Form.all.filter(form => form.is_modeled)
pub const awkward_forms: List<Form> = Form.all.filter(form => form.is_awkward)

pub fn Form.shape(self, tolerance: F64) -> Shape {
  Shape { bottom: @bottom, top: @top, height: @height, tolerance }
}

pub type Mix = equal | two_sizes | similar | shrinking | growing | wild

pub fn radii(mix: Mix, seed: u32, count: Size) -> List<F64> {
  var rng = random.new(seed)
  scale = 0.5 + rng.float()
  List.filled_by(count, index => match mix {
    :equal => 1.0
    :two_sizes => if rng.below(2) == 0 { 1.0 } else { 0.25 }
    :similar => scale * (0.8 + 0.4 * rng.float())
    :shrinking => 2.0 * scale * 0.93.powi(index)
    :growing => 0.3 * scale * 1.05.powi(index)
    :wild => 2.0 * 0.02.pow(rng.float())
  })
}

// A coarse tolerance is nearly the most that the smallest item allows.
pub type Fit = exact | close | coarse

pub fn tolerance_for(fit: Fit, sizes: [F64]) -> F64 {
  smallest = sizes.min() else 1.0
  match fit {
    :exact => 1e-9
    :close => smallest / 101.0
    :coarse => smallest / 10.1
  }
}

// A bead's radius, in tenths.
pub type Tenths = u8 where 10 <= it <= 30

// Any right count that a start allows with some left one.
pub fn right_count_for(left: Size, edit rng: random.Rng) -> Size {
  least = left.ceil_div(2)
  least + rng.below(2 * left - least + 1)
}
