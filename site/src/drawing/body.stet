// The shapes of the back, the seat and the borders.
import ../rules/panels { Buttoning }
import ../rules/piece { Hand }
import ./facet { band, flat }
import ./shape { Build, Shape, along_side, lean, sign_of }
import ./space { Spot, Vector, arc, downward, forward, rightward }

// From behind the top rail, over it, and down to the seat.
fn back_edge(build: Build, x: F64) -> List<Vector> {
  radius = -build.rear_z / 2.0
  y = build.back_y - radius
  over_the_top = arc(Spot(lean(y) - radius, y), radius, 180.0, 0.0, 5)
  over_the_top.map(spot => Vector(x, spot.y, spot.x)) + [Vector(x, 0.0, 0.0)]
}

fn rear_edge(build: Build, x: F64) -> List<Vector> {
  [back_edge(build, x)[0], Vector(x, build.rail_y, build.rear_z)]
}

pub fn inside_back(build: Build, buttoning: Buttoning) -> Shape {
  middle = Vector(0.0, build.back_y, lean(build.back_y)).unit().times(build.back_y / 2.0)
  Shape {
    part: :inside_back,
    facets: band(back_edge(build, -build.outer_x), back_edge(build, build.outer_x), middle),
    pull: Vector(0.0, 300.0, 0.0),
    folds: button_folds(build, buttoning),
  }
}

pub fn outside_back(build: Build) -> Shape {
  (near_edge, far_edge) = (rear_edge(build, build.outer_x), rear_edge(build, -build.outer_x))
  Shape {
    part: :outside_back,
    facets: band(near_edge, far_edge),
    pull: Vector(0.0, 0.0, -1000.0),
    cords: [near_edge.reversed() + far_edge],
  }
}

pub fn back_facing(build: Build, hand: Hand) -> Shape {
  x = sign_of(hand) * build.outer_x
  outline = [Vector(x, build.rail_y, build.rear_z)] + back_edge(build, x)
  Shape {
    part: :back_facing,
    twin: hand.twin,
    facets: [flat(outline + [Vector(x, build.rail_y, 0.0)], along_side(hand), downward)],
    pull: if hand == :right {
      Vector(400.0 + 1.6 * build.arm_y, 0.0, -200.0)
    } else {
      Vector(-110.0, 300.0, 0.0)
    },
    cords: [rear_edge(build, x)],
  }
}

pub fn seat(build: Build) -> Shape {
  (x, z) = (build.inner_x, build.front_z)
  corners: List<Vector> = [
    Vector(-x, 0.0, 0.0),
    Vector(-x, 0.0, z),
    Vector(x, 0.0, z),
    Vector(x, 0.0, 0.0),
  ]
  Shape {
    part: :seat,
    facets: [flat(corners, rightward, forward)],
    pull: Vector(0.0, 110.0, 0.0),
    cords: if build.arm_y > 0.0 { [] } else { [corners] },
  }
}

// An upright rectangle, whose top edge runs from `left` to `right` and is piped.
pub fn hanging(left: Vector, right: Vector, bottom_y: F64, middle: Vector? = none) -> Shape {
  hem = [Vector { ..right, y: bottom_y }, Vector { ..left, y: bottom_y }]
  facet = flat([left, right, hem[0], hem[1]], right.minus(left).unit(), downward, middle: middle)
  Shape { part: none, facets: [facet], cords: [[left, right]] }
}

pub fn front_border(build: Build) -> Shape {
  (x, z) = (build.inner_x, build.front_z)
  border = hanging(Vector(-x, 0.0, z), Vector(x, 0.0, z), build.rail_y)
  Shape { ..border, part: :front_border, pull: Vector(0.0, -60.0, 330.0) }
}

pub fn side_border(build: Build, hand: Hand) -> Shape {
  center = Vector(sign_of(hand) * build.inner_x, 0.0, build.front_z / 2.0)
  half = along_side(hand).times(build.front_z / 2.0)
  border = hanging(center.minus(half), center.plus(half), build.rail_y)
  Shape {
    ..border,
    part: :side_border,
    twin: hand.twin,
    pull: Vector(sign_of(hand) * 380.0, 0.0, 0.0),
  }
}

// Columns are counted in halves here, since every second row is set between the others.
fn button_at(build: Build, buttoning: Buttoning, row: Int, half_column: Int) -> Vector {
  y = build.back_y - 110.0 - F64(row) * (build.back_y - 200.0) / F64(buttoning.rows)
  Vector(build.inner_x * (F64(half_column) / F64(buttoning.columns) - 1.0), y, lean(y))
}

fn button_places(buttoning: Buttoning) -> List<(Int, Int)> {
  var places = List<(Int, Int)>()
  for row in 0..buttoning.rows {
    for half_column in (1 + row % 2)..(2 * buttoning.columns) by 2 {
      places.push((row, half_column))
    }
  }

  places
}

fn button_folds(build: Build, buttoning: Buttoning) -> List<List<Vector>> {
  button_places(buttoning).map(((row, column)) => {
    places = [(row + 1, column - 1), (row, column), (row + 1, column + 1)]
    places.map(place => button_at(build, buttoning, place.0, place.1))
  })
}

pub fn buttons(build: Build, buttoning: Buttoning) -> Shape {
  Shape {
    part: :buttons,
    buttons: button_places(buttoning)
      .map(((row, column)) => button_at(build, buttoning, row, column)),
    pull: Vector(0.0, 300.0, 0.0),
  }
}
