// The wooden frame that the panels are pulled away from.
import ../rules/piece { Hand }
import ./facet { flat }
import ./shape { Build, Shape, lean, sign_of }
import ./space { Vector, forward, rightward }

const thickness = 44.0

// The faces that we can see of a square length of wood, which may taper toward its end.
fn beam(from: Vector, to: Vector, taper: F64 = 1.0) -> Shape {
  along = to.minus(from).unit()
  wide = if along.x.abs() > 0.7 { forward } else { rightward }
  deep = along.cross(wide).unit()
  around = [wide.plus(deep), wide.minus(deep), wide.plus(deep).times(-1.0), deep.minus(wide)]
  starts = around.map(corner => from.plus(corner.times(thickness / 2.0)))
  ends = around.map(corner => to.plus(corner.times(taper * thickness / 2.0)))

  var faces = List.filled_by(4, i => {
    next = (i + 1) % 4
    flat(
      [starts[i], starts[next], ends[next], ends[i]],
      starts[next].minus(starts[i]).unit(),
      along,
    )
  })

  faces.extend([flat(starts, wide, deep), flat(ends, deep, wide)])
  Shape { part: none, facets: faces.filter(face => face.faces_us()) }
}

fn post_x(build: Build, hand: Hand) -> F64 { sign_of(hand) * (build.outer_x - 35.0) }

fn rear_corner(build: Build, hand: Hand) -> Vector {
  Vector(post_x(build, hand), build.rail_y + 30.0, build.rear_z + 40.0)
}

fn front_corner(build: Build, hand: Hand) -> Vector {
  Vector(post_x(build, hand), build.rail_y + 30.0, build.front_z - 35.0)
}

pub fn legs(build: Build) -> List<Shape> {
  var shapes = List<Shape>()
  for hand in Hand.all {
    (rear, front) = (rear_corner(build, hand), front_corner(build, hand))
    splay = (rear.y - build.floor_y) / 5.0
    shapes.push(beam(rear, Vector(rear.x, build.floor_y, rear.z - splay), taper: 0.65))
    shapes.push(beam(front, Vector { ..front, y: build.floor_y }, taper: 0.6))
  }

  shapes
}

fn post_top(build: Build, hand: Hand) -> Vector {
  y = build.back_y - 40.0
  Vector(post_x(build, hand), y, lean(y) + build.rear_z + 40.0)
}

// The point on a back post that's at this height.
fn on_post(build: Build, hand: Hand, y: F64) -> Vector {
  (foot, top) = (rear_corner(build, hand), post_top(build, hand))
  foot.plus(top.minus(foot).times((y - foot.y) / (top.y - foot.y)))
}

// A back post and a side rail, with the arm and the wing that stand on them.
pub fn side_frame(build: Build, hand: Hand, has_wings: Bool) -> List<Shape> {
  (rear, front) = (rear_corner(build, hand), front_corner(build, hand))
  var shapes: List<Shape> = [beam(rear, post_top(build, hand)), beam(rear, front)]
  if build.arm_y == 0.0 { return shapes }

  elbow = Vector { ..front, y: build.arm_y - 60.0 }
  shapes.extend([beam(front, elbow), beam(on_post(build, hand, elbow.y), elbow)])
  if has_wings {
    tip = Vector(front.x, build.back_y - 110.0, 130.0)
    shapes.extend([
      beam(Vector { ..elbow, z: tip.z }, tip),
      beam(on_post(build, hand, tip.y + 40.0), tip),
    ])
  }

  shapes
}

// The rails that tie the two sides together.
pub fn cross_rails(build: Build) -> List<Shape> {
  ends = [
    rear_corner(build, :left),
    on_post(build, :left, 90.0),
    post_top(build, :left),
    front_corner(build, :left),
  ]
  ends.map(end => beam(end, Vector { ..end, x: -end.x }))
}
