// The shapes of the loose cushions.
import ../rules/panels { Part, boxing }
import ./facet { flat, wall }
import ./shape { Build, Shape, lean }
import ./space { Spot, Vector, arc, forward, rightward }

const corner_radius = 45.0

// How far the exploded drawing lifts a face off its boxing.
const gap = 110.0

// `center` and `down` are those of the face that rests on the chair.
data Cushion { face: Part, edge: Part, center: Vector, down: Vector, half: Spot, pull: Vector }

pub fn on_seat(build: Build) -> List<Shape> {
  shapes(Cushion {
    face: :seat_cushion,
    edge: :seat_boxing,
    center: Vector(0.0, 0.0, build.front_z / 2.0),
    down: forward,
    half: Spot(build.inner_x, build.front_z / 2.0),
    pull: Vector(-build.inner_x, -170.0, 1400.0),
  })
}

pub fn against_back(build: Build) -> List<Shape> {
  top = Vector(0.0, build.back_y - 40.0, lean(build.back_y - 40.0))
  bottom = Vector(0.0, F64(boxing), lean(F64(boxing)))
  shapes(Cushion {
    face: :back_cushion,
    edge: :back_boxing,
    center: top.plus(bottom).times(0.5),
    down: bottom.minus(top).unit(),
    half: Spot(build.inner_x, bottom.minus(top).length() / 2.0),
    pull: Vector(-1.8 * build.inner_x - 250.0, 50.0, 1800.0),
  })
}

fn shapes(cushion: Cushion) -> List<Shape> {
  outward = cushion.down.cross(rightward)
  depth = outward.times(F64(boxing))
  (rear, front) = (half_round(cushion, -1.0), half_round(cushion, 1.0))
  under = rear + front
  over = under.map(it => it.plus(depth))
  (face, edge, pull) = (cushion.face, cushion.edge, cushion.pull)

  [
    Shape {
      part: face,
      twin: 1,
      facets: [flat(under, rightward.times(-1.0), cushion.down)],
      pull: pull.minus(outward.times(gap)),
    },
    Shape { part: edge, twin: 1, facets: wall(rear.map(it => it.plus(depth)), rear), pull },
    Shape {
      part: edge,
      facets: wall(front.map(it => it.plus(depth)), front),
      cords: [front],
      pull,
    },
    Shape {
      part: face,
      facets: [flat(over, rightward, cushion.down)],
      cords: [over],
      pull: pull.plus(outward.times(gap)),
    },
  ]
}

// Halfway round the cushion from the middle of one side, by its front edge if `sign` is 1.
fn half_round(cushion: Cushion, sign: F64) -> List<Vector> {
  (x, y) = (cushion.half.x - corner_radius, cushion.half.y - corner_radius)
  var spots: List<Spot> = [Spot(-cushion.half.x, 0.0)]
  spots += arc(Spot(-x, y), corner_radius, 180.0, 90.0, 3)
  spots += arc(Spot(x, y), corner_radius, 90.0, 0.0, 3)
  spots.push(Spot(cushion.half.x, 0.0))
  spots.map(
    spot => cushion.center
      .plus(rightward.times(sign * spot.x))
      .plus(cushion.down.times(sign * spot.y))
  )
}
