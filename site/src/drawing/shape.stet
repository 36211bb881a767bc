// One thing in the drawing of a chair, and the chair's measurements as the drawing needs them.
import ../rules/frame { back_thickness }
import ../rules/measurements { Chair }
import ../rules/panels { Part }
import ../rules/piece { Hand }
import ./facet { Facet }
import ./space { Bounds, Spot, Vector, bounds_of }

pub data Shape {
  // It's none for the timber.
  part: Part?,
  // Which one of a pair it is, as for a piece.
  twin: Int = 0,
  facets: List<Facet> = [],
  // How far the exploded drawing moves it.
  pull: Vector = Vector(0.0, 0.0, 0.0),
  folds: List<List<Vector>> = [],
  // The edges that piping would follow.
  cords: List<List<Vector>> = [],
  buttons: List<Vector> = [],
}

pub fn Shape.points(self) -> List<Vector> {
  @facets.flat_map(facet => facet.corners) + @cords.flat_map(cord => cord) + @buttons
}

pub fn Shape.pulled_out(self, points: [Vector]) -> List<Spot> {
  points.map(point => point.plus(@pull).on_paper())
}

pub fn assembled_bounds(shapes: [Shape]) -> Bounds {
  bounds_of(shapes.flat_map(shape => shape.points().map(point => point.on_paper())))
}

pub data Build {
  inner_x: F64,
  outer_x: F64,
  front_z: F64,
  rear_z: F64,
  back_y: F64,
  arm_y: F64,
  rail_y: F64,
  floor_y: F64,
}

pub fn Build.new(chair: Chair) -> Build {
  Build {
    inner_x: F64(chair.width) / 2.0,
    outer_x: F64(chair.outer_width()) / 2.0,
    front_z: F64(chair.depth),
    rear_z: -F64(back_thickness),
    back_y: F64(chair.back),
    arm_y: F64(chair.arm),
    rail_y: -F64(chair.border),
    floor_y: -F64(chair.border + chair.leg),
  }
}

// The z of the back's face at this height, since it leans.
pub fn lean(y: F64) -> F64 { -0.14 * max(y, 0.0) }

// The sign of x on this side of the chair. We see it from the right, so the left is the farther.
pub fn sign_of(hand: Hand) -> F64 {
  if hand == :left { -1.0 } else { 1.0 }
}

// The direction that runs from left to right along this side, as it's seen from outside the chair.
pub fn along_side(hand: Hand) -> Vector { Vector(0.0, 0.0, -sign_of(hand)) }
