// Finds the disks of a front that a new disk might meet at some angle, without visiting the rest.
//
// The front can overhang, and one wide disk can reach past thousands of small ones. So reaches
// aren't in order along it, and each has a way to skip to the next that goes further.

import math { tau }

// The angles within which the new disk might meet one disk of the front.
internal data Reach { left: F64, right: F64 }

// A reach for each position of a front, as an endless chain.
internal type Reaches {
  onward: List<Edge>,
  // The right edges, in a mirror, so that searching back is the same as searching onward.
  back: List<Edge>,
}

// A reach's left edge, and how far on the next is that's further left, if there is one.
type Edge { angle: F64, skip: Size? = none }

internal fn Reaches.of(reaches: [Reach]) -> Reaches {
  mirrored =
    List.filled_by(reaches.size, at => Edge { angle: -reaches[reaches.size - 1 - at].right })
  Reaches {
    onward: with_skips(reaches.map(reach => Edge { angle: reach.left })),
    back: with_skips(mirrored),
  }
}

fn with_skips(take unlinked: List<Edge>) -> List<Edge> {
  var edges = unlinked

  // A skip can lead into the next turn, whose own skips aren't known until the second pass.
  for _ in 0..2 {
    for position in reverse 0..edges.size {
      next = first_left_of(edges, position + 1, edges[position].angle)
      edges[position].skip = next.map(found => found - position)
    }
  }

  edges
}

internal fn Reaches.at(self, position: Int) -> Reach {
  Reach { left: edge_at(@onward, position).angle, right: -edge_at(@back, @mirror(position)).angle }
}

// The first position after one whose reach starts to the left of an angle.
internal fn Reaches.after(self, position: Int, angle: F64) -> Int? {
  first_left_of(@onward, position + 1, angle)
}

// The last position before one whose reach ends to the right of an angle.
fn Reaches.before(self, position: Int, angle: F64) -> Int? {
  @mirror(try first_left_of(@back, @mirror(position) + 1, -angle))
}

// Walks both ways by turns from a position, and meets every one whose reach has an angle in it.
internal fn Reaches.outward_from(self, start: Int, angle: F64) -> Walk {
  Walk { reaches: self, angle, onward: start, back: start + 1 }
}

// Each way has the position that it has got to, or none once it has ended.
internal type Walk {
  reaches: read Reaches,
  angle: F64,
  onward: Int?,
  back: Int?,
  is_onward_turn: Bool = false,
}

pub Walk is Iterator {
  fn next(edit self) -> Int? {
    @is_onward_turn = not @is_onward_turn
    if @is_onward_turn {
      @step_onward() else @step_back()
    } else {
      @step_back() else @step_onward()
    }
  }
}

fn Walk.step_onward(edit self) -> Int? {
  @onward = @reaches.after(try @onward, @angle)
  @onward
}

fn Walk.step_back(edit self) -> Int? {
  @back = @reaches.before(try @back, @angle)
  @back
}

fn Reaches.mirror(self, position: Int) -> Int { @back.size - 1 - position }

fn first_left_of(edges: [Edge], from: Int, angle: F64) -> Int? {
  var position = from
  loop {
    edge = edge_at(edges, position)
    if edge.angle < angle { return position }
    position += try edge.skip
  }
}

fn edge_at(edges: [Edge], position: Int) -> Edge {
  if 0 <= position < edges.size { return edges[position] }
  edge = edges[position.floor_mod(edges.size)]
  Edge { ..edge, angle: edge.angle + F64(position.floor_div(edges.size)) * tau }
}
