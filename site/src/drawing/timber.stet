// The wooden frame that the panels are pulled away from.
import ./facet { flat }
import ./shape { Build, Shape, Side }
import ./space { Vector, forward, rightward }

const thickness = 44.0

// The faces that we can see of a square length of wood, which may taper toward its end.
fn beam(from: Vector, to: Vector, taper: F64 = 1.0) -> Shape {
  along = to.minus(from).unit()
  wide = if along.x.abs() > 0.7 { forward } else { rightward }
  deep = along.cross(wide).unit()
  around = [wide.plus(deep), wide.minus(deep), wide.plus(deep).times(-1.0), deep.minus(wide)]
  starts = around.map(corner => from.plus(corner.times(thickness / 2.0)))
  ends = around.map(corner => to.plus(corner.times(taper * thickness / 2.0)))

  var faces = List.filled_by(4, i => {
    next = (i + 1) % 4
    flat(
      [starts[i], starts[next], ends[next], ends[i]],
      starts[next].minus(starts[i]).unit(),
      along,
    )
  })

  faces.extend([flat(starts, wide, deep), flat(ends, deep, wide)])
  Shape { part: none, facets: faces.filter(face => face.faces_us()) }
}

fn post_x(build: Build, side: Side) -> F64 { side.sign * (build.outer_x - 35.0) }

fn rear_corner(build: Build, side: Side) -> Vector {
  Vector(post_x(build, side), build.rail_y + 30.0, build.rear_z + 40.0)
}

fn front_corner(build: Build, side: Side) -> Vector {
  Vector(post_x(build, side), build.rail_y + 30.0, build.front_z - 35.0)
}

pub fn legs(build: Build) -> List<Shape> {
  var shapes = List<Shape>()
  for side in Side.all {
    (rear, front) = (rear_corner(build, side), front_corner(build, side))
    splay = (rear.y - build.floor_y) / 5.0
    shapes.push(beam(rear, Vector(rear.x, build.floor_y, rear.z - splay), taper: 0.65))
    shapes.push(beam(front, Vector { ..front, y: build.floor_y }, taper: 0.6))
  }

  shapes
}
