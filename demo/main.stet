// Prints an SVG picture of three arrangements, with their spirals and their counts.

import markup
import math { tau }
import sunflower { Hand, Head, Pattern, Placed, Stack, Surface }

// Each item here is just a color. An item can be any value, such as a bead or a row of a table.
type Color = Text

// Beads of one size, from the tip of a cone until it's full.
fn cone() -> Pattern<Color> {
  var stack = Stack<Color>.new(Surface.cone(0.0, 11.0, 75.0))
  loop {
    _ = stack.add("#d9a066", 1.0) catch :no_room { break }
  }

  stack.pattern
}

// Buds that shrink on their way up a stem.
fn stem() -> Pattern<Color> {
  var stack = Stack<Color>.new(Surface.cylinder(1.0, 17.0))
  for bud in 0..200 {
    _ = stack.add("#a8cf8e", 0.95 / (1.0 + F64(bud) / 40.0)) catch :no_room { break }
  }

  stack.pattern
}

fn flower() -> Pattern<Color> {
  var head = Head<Color>.new(sunflower.pressed)
  for _ in 0..400 { _ = head.add("#f5c542", 1.0) }
  head.pattern
}

// Where an item is drawn, and how large.
data Dot { x: F64, y: F64, radius: F64 }

// The cone is unrolled about its tip, with its seam at both edges.
fn on_cone(surface: Surface, placed: Placed<Color>) -> Dot {
  disk = placed.disk
  turn = (disk.angle - tau / 2.0) * surface.radius_at(disk.rise) / disk.rise
  Dot {
    x: 290.0 + 8.0 * disk.rise * turn.sin(),
    y: 650.0 - 8.0 * disk.rise * turn.cos(),
    radius: 8.0 * disk.radius,
  }
}

fn on_stem(placed: Placed<Color>) -> Dot {
  disk = placed.disk
  Dot { x: 620.0 + 36.0 * disk.angle, y: 650.0 - 36.0 * disk.rise, radius: 36.0 * disk.radius }
}

fn on_flower(placed: Placed<Color>) -> Dot {
  center = placed.center
  Dot { x: 1170.0 + 14.0 * center.x, y: 345.0 - 14.0 * center.y, radius: 14.0 * placed.disk.radius }
}

fn draw(pattern: Pattern<Color>, middle: Int, dot_of: fn(Placed<Color>) -> Dot) -> Html {
  dots = pattern.placed.map(placed => dot_of(placed))
  var shapes = List<Html>()
  for index, dot in dots {
    (x, y, radius) = (dot.x.to_fixed(1), dot.y.to_fixed(1), dot.radius.to_fixed(1))
    color = pattern.placed[index].item
    shapes.push("<circle cx='{x}' cy='{y}' r='{radius}' fill='{color}' stroke='white'/>")
  }

  for (hand, color) in [(Hand.left, "#1f5f8b"), (Hand.right, "#b5382e")] {
    for spiral in pattern.spirals(hand) {
      for at in 1..spiral.size {
        shapes.push(link(dots[spiral[at - 1]], dots[spiral[at]], color))
      }
    }
  }

  caption = pattern.zones().map(zone => "{zone.counts.left}/{zone.counts.right}").join(", ")
  "{shapes}<text x='{middle}' y='685' font-size='16' text-anchor='middle'>{caption}</text>"
}

// A link that crosses the seam of an unrolled surface isn't drawn.
fn link(from: Dot, to: Dot, color: Str) -> Html {
  if (to.x - from.x).hypot(to.y - from.y) > 1.01 * (from.radius + to.radius) { return "" }
  path = "M{from.x.to_fixed(1)} {from.y.to_fixed(1)} L{to.x.to_fixed(1)} {to.y.to_fixed(1)}"
  "<path d='{path}' stroke='{color}' stroke-width='1.2'/>"
}

fn main() {
  beads = cone()
  panels = [
    draw(beads, 290, placed => on_cone(beads.surface, placed)),
    draw(stem(), 733, on_stem),
    draw(flower(), 1170, on_flower),
  ]

  picture: Html = """
    <svg xmlns="http://www.w3.org/2000/svg" width="1470" height="700" font-family="sans-serif">
    <rect width="1470" height="700" fill="white"/>{panels[0]}{panels[1]}{panels[2]}</svg>
    """

  Console.print(picture.xml())
}
