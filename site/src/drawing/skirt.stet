// The shapes of the skirt.
import ../rules/finish { Skirt }
import ../rules/piece { Hand }
import ./body { hanging }
import ./shape { Build, Shape }
import ./space { Vector }

// These go round the chair in the order of its corners. Opposite edges are a pair.
pub table Edge | twin: Int {
  rear         | 0
  left         | Hand.left.twin
  front        | 1
  right        | Hand.right.twin
}

const box_pleat_width = 110.0

pub fn panel(build: Build, skirt: Skirt, edge: Edge) -> Shape {
  (x, y) = (build.outer_x, build.rail_y)
  corners = [
    Vector(x, y, build.rear_z),
    Vector(-x, y, build.rear_z),
    Vector(-x, y, build.front_z),
    Vector(x, y, build.front_z),
  ]
  (left, right) = (corners[Int(edge)], corners[(Int(edge) + 1) % 4])
  hem_y = build.floor_y + 10.0
  plain = hanging(left, right, hem_y)
  top = right.minus(left)

  Shape {
    facets: plain.facets,
    part: if edge is :front | :rear { :front_skirt } else { :side_skirt },
    twin: edge.twin,
    pull: plain.facets[0].outward().times(360.0).plus(Vector(0.0, -150.0, 0.0)),
    folds: pleats(skirt, top.length()).map(distance => {
      head = left.plus(top.unit().times(distance))
      [head, Vector { ..head, y: hem_y }]
    }),
  }
}

// How far along the skirt each fold is.
fn pleats(skirt: Skirt, width: F64) -> List<F64> {
  if skirt == :kick_pleat { return [25.0, width - 25.0] }
  count = (width / box_pleat_width).to_int_clamped(2, 40)
  var folds = List<F64>()
  for i in 1..count {
    at = width * F64(i) / F64(count)
    folds.extend([at - 9.0, at + 9.0])
  }

  folds
}
