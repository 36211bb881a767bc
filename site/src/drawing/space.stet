// Points in the room and on the paper. The chair is seen from in front, above and to the right,
// without perspective. These numbers only make pictures, and nothing is cut from them.

// In millimeters from the middle of the seat's back edge: x to the right, y up and z to the front.
pub data Vector { x: F64, y: F64, z: F64 }

pub fn Vector.new(x: F64, y: F64, z: F64) -> Vector { Vector { x, y, z } }

pub const rightward = Vector(1.0, 0.0, 0.0)
pub const downward = Vector(0.0, -1.0, 0.0)
pub const forward = Vector(0.0, 0.0, 1.0)

const paper_right = Vector(0.819, 0.0, -0.574)
const paper_down = Vector(0.224, -0.921, 0.320)
pub const toward_eye = Vector(0.528, 0.391, 0.754)

pub fn Vector.plus(self, other: Vector) -> Vector {
  Vector(@x + other.x, @y + other.y, @z + other.z)
}

pub fn Vector.minus(self, other: Vector) -> Vector { @plus(other.times(-1.0)) }

pub fn Vector.times(self, scale: F64) -> Vector { Vector(@x * scale, @y * scale, @z * scale) }

pub fn Vector.dot(self, other: Vector) -> F64 { @x * other.x + @y * other.y + @z * other.z }

pub fn Vector.cross(self, other: Vector) -> Vector {
  Vector(@y * other.z - @z * other.y, @z * other.x - @x * other.z, @x * other.y - @y * other.x)
}

pub fn Vector.length(self) -> F64 { @dot(self).sqrt() }

pub fn Vector.unit(self) -> Vector { @times(1.0 / @length()) }

pub data Spot { x: F64, y: F64 }

pub fn Spot.new(x: F64, y: F64) -> Spot { Spot { x, y } }

pub fn Spot.distance_to(self, other: Spot) -> F64 {
  Vector(@x - other.x, @y - other.y, 0.0).length()
}

pub fn Vector.on_paper(self) -> Spot { Spot(@dot(paper_right), @dot(paper_down)) }

// Points round part of a circle, between two angles in degrees.
pub fn arc(center: Spot, radius: F64, from: F64, to: F64, steps: Size) -> List<Spot> {
  List.filled_by(steps + 1, step => {
    angle = (from + (to - from) * F64(step) / F64(steps)).to_radians()
    Spot(center.x + radius * angle.cos(), center.y + radius * angle.sin())
  })
}

pub data Bounds { left: F64, top: F64, right: F64, bottom: F64 }

pub fn bounds_of(spots: [Spot]) -> Bounds {
  require not spots.is_empty()

  var left = spots[0].x, right = spots[0].x, top = spots[0].y, bottom = spots[0].y
  for spot in spots {
    (left, right) = (min(left, spot.x), max(right, spot.x))
    (top, bottom) = (min(top, spot.y), max(bottom, spot.y))
  }

  Bounds { left, top, right, bottom }
}

pub fn Bounds.center(self) -> Spot { Spot((@left + @right) / 2.0, (@top + @bottom) / 2.0) }

pub fn Bounds.view_box(self, margin: F64) -> Text {
  [@left - margin, @top - margin, @right - @left + 2.0 * margin, @bottom - @top + 2.0 * margin]
    .map(it => it.to_fixed(0))
    .join(" ")
}

// An SVG path through the spots.
pub fn path_through(spots: [Spot]) -> Text {
  "M" + spots.map(spot => "{spot.x.to_fixed(0)} {spot.y.to_fixed(0)}").join("L")
}

pub fn path_on_paper(points: [Vector]) -> Text { path_through(points.map(it => it.on_paper())) }

expect path_on_paper([rightward.times(1000.0), downward.times(1000.0)]) == "M819 224L0 921"
expect bounds_of([Spot(5.0, 30.0), Spot(-5.0, 10.0)]).view_box(1.0) == "-6 9 12 22"
