// A panel is drawn as flat facets, each of which knows where it would be if the panel lay flat.
import ./space { Spot, Vector, bounds_of, toward_eye }

// `right` and `down` are the panel's own directions, as seen from its face. `middle` is where the
// panel's middle would be, if all of it were unrolled into this facet's plane.
pub data Facet { corners: List<Vector>, middle: Vector, right: Vector, down: Vector }

const toward_window = Vector(-0.2, 0.75, 0.63)

// Where a point of this facet is on the flat panel, measured from the panel's middle.
pub fn Facet.unrolled(self, point: Vector) -> Spot {
  offset = point.minus(@middle)
  Spot(offset.dot(@right), offset.dot(@down))
}

pub fn Facet.flat_outline(self) -> List<Spot> { @corners.map(corner => @unrolled(corner)) }

pub fn Facet.path(self) -> Text { "{space.path_on_paper(@corners)}z" }

pub fn Facet.point_at(self, spot: Spot) -> Vector {
  @middle.plus(@right.times(spot.x)).plus(@down.times(spot.y))
}

pub fn Facet.outward(self) -> Vector { @down.cross(@right) }

pub fn Facet.faces_us(self) -> Bool { @outward().dot(toward_eye) > 0.0 }

// From 0 in full light to 1 in full shadow.
pub fn Facet.shade(self) -> F64 {
  light = @outward().dot(toward_window)
  (1.0 - (if @faces_us() { light } else { -light })) / 2.0
}

// A panel that doesn't curve. Its middle is at the center of its corners unless it's given.
pub fn flat(
  take corners: List<Vector>,
  right: Vector,
  down: Vector,
  middle: Vector? = none,
) -> Facet {
  var facet = Facet { middle: corners[0], corners, right, down }
  facet.middle = middle else facet.point_at(bounds_of(facet.flat_outline()).center())
  facet
}

// A panel that curves from top to bottom, between its two edges. Its middle is on its longest
// facet, at the center of that unless it's given.
pub fn band(left_edge: [Vector], right_edge: [Vector], middle: Vector? = none) -> List<Facet> {
  right = right_edge[0].minus(left_edge[0]).unit()
  var facets = List<Facet>(), heights = List<F64>()
  for i in 1..left_edge.size {
    step = left_edge[i].minus(left_edge[i - 1])
    drop = step.minus(right.times(step.dot(right)))
    facets.push(
      flat([left_edge[i - 1], right_edge[i - 1], right_edge[i], left_edge[i]], right, drop.unit())
    )
    heights.push(drop.length())
  }

  centers = List.filled_by(heights.size, i => heights[..i].sum() + heights[i] / 2.0)
  longest = heights.find_where(height => heights.all(it => it <= height)) else return []
  point = middle else facets[longest].middle
  depth = centers[longest] + facets[longest].unrolled(point).y
  for i in 0..facets.size {
    facets[i].middle = facets[i].point_at(Spot(facets[i].unrolled(point).x, depth - centers[i]))
  }

  facets.sort_with((a, b) => a.nearness() < b.nearness())
  facets
}

// A panel that curves from left to right, as a cushion's boxing does.
pub fn wall(top_edge: [Vector], bottom_edge: [Vector]) -> List<Facet> {
  band(top_edge, bottom_edge).map(facet => Facet { ..facet, right: facet.down, down: facet.right })
}

// A band's facets all run the same way, so only the distance across that decides which is in front.
fn Facet.nearness(self) -> F64 {
  across = toward_eye.minus(@right.times(toward_eye.dot(@right)))
  @corners.sum(corner => corner.dot(across))
}

test "a band unrolls with no gap at its fold" {
  edge = [Vector(0.0, 300.0, -100.0), Vector(0.0, 300.0, 0.0), Vector(0.0, 0.0, 0.0)]
  facets = band(edge, edge.map(it => it.plus(Vector(200.0, 0.0, 0.0))))
  outlines = facets.map(facet => space.path_through(facet.flat_outline()))
  expect outlines
    == ["M-100 -150L100 -150L100 150L-100 150", "M-100 -250L100 -250L100 -150L-100 -150"]
  expect facets.all(facet => facet.faces_us())
}
