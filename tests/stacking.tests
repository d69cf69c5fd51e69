import math { pi, tau }
import random
import ../sunflower { Disk, Stack, Surface }
import ./model { Shape }

table Form      | bottom: F64 | top: F64   | height: F64 {
  thin_cylinder | 0.4         | 0.4        | 60.0
  cylinder      | 1.5         | 1.5        | 60.0
  five_around   | 10.0 / tau  | 10.0 / tau | 60.0
  short_band    | 3.0         | 3.0        | 3.0
  spire         | 1.5         | 0.0        | 12.0
  roof          | 4.0         | 0.0        | 2.0
  horn          | 0.0         | 4.0        | 30.0
  funnel        | 0.0         | 8.0        | 5.0
  bowl          | 1.0         | 8.0        | 8.0
  flat_outward  | 0.5         | 8.0        | 0.0
  flat_inward   | 4.0         | 0.5        | 0.0
}

type Mix = equal | two_sizes | similar | shrinking | growing | wild

fn radii(mix: Mix, seed: u32, count: Size) -> List<F64> {
  var rng = random.new(seed)
  scale = 0.5 + rng.float()
  List.filled_by(count, index => match mix {
    :equal => 1.0
    :two_sizes => if rng.below(2) == 0 { 1.0 } else { 0.25 }
    :similar => scale * (0.8 + 0.4 * rng.float())
    :shrinking => 2.0 * scale * 0.93.powi(index)
    :growing => 0.3 * scale * 1.05.powi(index)
    :wild => 2.0 * 0.02.pow(rng.float())
  })
}

fn disks_of(stack: Stack<Int>) -> List<Disk> { stack.pattern.placed.map(placed => placed.disk) }

// Returns the disk, or none if there was no room.
fn try_add(edit stack: Stack<Int>, radius: F64) -> Disk? {
  index = stack.add(0, radius) catch :no_room { return none }
  stack.pattern.placed[index].disk
}

fn compare_with_model(form: Form, mix: Mix, seed: u32) {
  shape = Shape { bottom: form.bottom, top: form.top, height: form.height }
  var stack = Stack<Int>.new(Surface.cone(form.bottom, form.top, form.height), 1e-9)
  for radius in radii(mix, seed, 30) {
    expected = shape.next_place(disks_of(stack), radius)
    actual = try_add(edit stack, radius)
    expect (actual is none) == (expected is none)
    if actual is some(disk) and expected is some(place) {
      expect disk.radius == radius and disk.rise.is_near(place.rise, 1e-8)
      expect (disk.angle - place.angle + pi).floor_mod(tau).is_near(pi, 1e-6)
    }
  }
}

test "each item goes where the model puts it, for every form and mix" {
  set_time_limit(120s)
  compare_with_model(each(Form.all), each(Mix.all), 1)
}

test "each item goes where the model puts it, for any sizes" (form: Form, mix: Mix, seed: u32) {
  set_time_limit(120s)
  compare_with_model(form, mix, seed)
}
