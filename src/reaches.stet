// Finds the disks of a front that a new disk might meet at some angle, without visiting the rest.
//
// The front can overhang, and one wide disk can reach past thousands of small ones. So reaches
// aren't in order along it, and each has a way to skip to the next that goes further.

import math { tau }

// The angles within which the new disk might meet one disk of the front.
internal data Reach { left: F64, right: F64 }

// A reach for each position of a front, as an endless chain.
internal type Reaches {
  onward: List<Edge>,
  // The right edges, in a mirror, so that searching back is the same as searching onward.
  back: List<Edge>,
}

// A reach's left edge, and how far on the next is that's further left, if there is one.
type Edge { angle: F64, skip: Size? = none }

internal fn Reaches.of(reaches: [Reach]) -> Reaches {
  mirrored =
    List.filled_by(reaches.size, at => Edge { angle: -reaches[reaches.size - 1 - at].right })
  Reaches {
    onward: with_skips(reaches.map(reach => Edge { angle: reach.left })),
    back: with_skips(mirrored),
  }
}

fn with_skips(take unlinked: List<Edge>) -> List<Edge> {
  var edges = unlinked

  // A skip can lead into the next turn, whose own skips aren't known until the second pass.
  for _ in 0..2 {
    for position in reverse 0..edges.size {
      next = first_left_of(edges, position + 1, edges[position].angle)
      edges[position].skip = next.map(found => found - position)
    }
  }

  edges
}

internal fn Reaches.at(self, position: Int) -> Reach {
  Reach { left: edge_at(@onward, position).angle, right: -edge_at(@back, @mirror(position)).angle }
}

// The first position after one whose reach starts to the left of an angle.
internal fn Reaches.after(self, position: Int, angle: F64) -> Int? {
  first_left_of(@onward, position + 1, angle)
}

// The last position before one whose reach ends to the right of an angle.
internal fn Reaches.before(self, position: Int, angle: F64) -> Int? {
  @mirror(try first_left_of(@back, @mirror(position) + 1, -angle))
}

fn Reaches.mirror(self, position: Int) -> Int { @back.size - 1 - position }

fn first_left_of(edges: [Edge], from: Int, angle: F64) -> Int? {
  var position = from
  loop {
    edge = edge_at(edges, position)
    if edge.angle < angle { return position }
    position += try edge.skip
  }
}

fn edge_at(edges: [Edge], position: Int) -> Edge {
  if 0 <= position < edges.size { return edges[position] }
  edge = edges[position.floor_mod(edges.size)]
  Edge { ..edge, angle: edge.angle + F64(position.floor_div(edges.size)) * tau }
}
