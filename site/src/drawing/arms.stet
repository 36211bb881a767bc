// The shapes of the arms and the wings.
import ../rules/frame { arm_roll, wing_depth }
import ../rules/measurements { Chair }
import ../rules/piece { Hand }
import ./body { hanging }
import ./facet { band, flat }
import ./shape { Build, Shape, along_side, lean, sign_of }
import ./space { Spot, Vector, arc, downward }

// Seen from the front: from under the roll, over it, and down to the seat.
fn arm_profile(build: Build, hand: Hand) -> List<Spot> {
  radius = F64(arm_roll) / 2.0
  roll = arc(Spot(build.inner_x + radius, build.arm_y - radius), radius, -80.0, 180.0, 9)
  (roll + [Spot(build.inner_x, 0.0)]).map(spot => Spot(sign_of(hand) * spot.x, spot.y))
}

pub fn inside_arm(build: Build, hand: Hand) -> Shape {
  profile = arm_profile(build, hand)
  front = profile.map(spot => Vector(spot.x, spot.y, build.front_z))
  rear = profile.map(spot => Vector(spot.x, spot.y, lean(spot.y)))
  middle = Vector(sign_of(hand) * build.inner_x, build.arm_y / 2.0, build.front_z / 2.0)
  Shape {
    part: :inside_arm,
    twin: hand.twin,
    facets: if hand == :right { band(rear, front, middle) } else { band(front, rear, middle) },
    pull: if hand == :right { Vector(330.0, 80.0, 0.0) } else { Vector(-300.0, 80.0, 0.0) },
  }
}

pub fn outside_arm(build: Build, hand: Hand) -> Shape {
  top_y = arm_profile(build, hand)[0].y
  center = Vector(sign_of(hand) * build.outer_x, top_y, (build.front_z + lean(top_y)) / 2.0)
  half = along_side(hand).times(build.front_z - center.z)

  // It's drawn on to meet the leaning back, but it's cut to the seat's depth.
  middle = Vector(center.x, (top_y + build.rail_y) / 2.0, build.front_z / 2.0)
  Shape {
    part: :outside_arm,
    twin: hand.twin,
    facets: hanging(center.minus(half), center.plus(half), build.rail_y, middle: middle).facets,
    pull: if hand == :right { Vector(620.0, -40.0, 0.0) } else { Vector(-760.0, 190.0, 0.0) },
  }
}

pub fn arm_scroll(build: Build, hand: Hand) -> Shape {
  foot = [build.inner_x, build.outer_x].map(x => Spot(sign_of(hand) * x, build.rail_y))
  outline = ([foot[1]] + arm_profile(build, hand) + [foot[0]]).map(
    spot => Vector(spot.x, spot.y, build.front_z)
  )
  Shape {
    part: :arm_scroll,
    twin: hand.twin,
    facets: [flat(outline, space.rightward, downward)],
    pull: Vector(sign_of(hand) * 300.0, 0.0, 190.0),
    cords: [outline],
  }
}

// From the top of the back, round the wing's shoulder, and down to the arm.
fn wing_edge(build: Build, x: F64) -> List<Vector> {
  (top_y, radius) = (build.back_y - 35.0, 170.0)
  reach = lean(top_y) + F64(wing_depth)

  // A low wing has no room for the whole curve, so that's flattened.
  squash = min(1.0, (build.back_y - build.arm_y) / 450.0)
  shoulder = arc(Spot(reach - radius, -radius), radius, 90.0, -18.0, 6)
    .map(spot => Spot(spot.x, top_y + squash * spot.y))
  waist: List<Spot> = [
    Spot(reach - 50.0, build.arm_y + squash * 100.0),
    Spot(reach - 35.0, build.arm_y - 10.0),
  ]
  ([Spot(lean(top_y), top_y)] + shoulder + waist).map(spot => Vector(x, spot.y, spot.x))
}

// A wing's three panels, from the farthest to the nearest.
pub fn wing(build: Build, hand: Hand) -> List<Shape> {
  inner = wing_edge(build, sign_of(hand) * (build.inner_x + 35.0))
  outer = wing_edge(build, sign_of(hand) * build.outer_x)
  border = if hand == :right { band(inner, outer) } else { band(outer, inner) }
  outward: List<Shape> = [
    Shape { ..wing_face(build, inner, along_side(hand).times(-1.0)), part: :inside_wing },
    Shape { part: :wing_border, facets: border, cords: [outer] },
    Shape { ..wing_face(build, outer, along_side(hand)), part: :outside_wing, cords: [outer] },
  ]

  pulled = List.filled_by(3, i => {
    pull = Vector(sign_of(hand) * (300.0 + 190.0 * F64(i)), 200.0, 0.0)
    Shape { ..outward[i], twin: hand.twin, pull }
  })

  if hand == :right { pulled } else { pulled.reversed() }
}

fn wing_face(build: Build, edge: List<Vector>, right: Vector) -> Shape {
  heel = Vector(edge[0].x, build.arm_y - 10.0, lean(build.arm_y))
  Shape { part: none, facets: [flat(edge + [heel], right, downward)] }
}

test "a wing's edge only ever runs downward, however low the back is" {
  for back in 440..=1000 {
    edge = wing_edge(Build(Chair { ..Chair.typical(:wing), back }), 0.0)
    for i in 2..edge.size { expect edge[i].y < edge[i - 1].y }
  }
}
