// Numbers the exploded drawing. Each leader line starts where its panel can be seen, and ends at
// the nearest clear paper.
import ../rules/panels { Panel, Part }
import ./shape { Shape }
import ./space { Bounds, Spot, arc, bounds_of }

pub data Balloon { number: Int, target: Spot, center: Spot }

// A facet as it's painted on the paper.
data Patch { part: Part?, corners: List<Spot>, bounds: Bounds }

// The drawing is scaled to fit, so its balloons grow with it to stay legible.
pub fn balloon_radius(bounds: Bounds) -> F64 {
  max(bounds.right - bounds.left, 1.5 * (bounds.bottom - bounds.top)) / 54.0
}

pub fn balloons_for(panels: [Panel], shapes: [Shape], radius: F64) -> List<Balloon> {
  patches = patches_of(shapes)
  targets = panels.map(panel => target_on(panel.part, shapes, patches))
  var balloons = List<Balloon>(), marks = copy targets
  for i, target in targets {
    center = clear_spot(target, radius, patches, marks.filter(it => it != target))
    marks.push(center)
    balloons.push(Balloon { number: panels[i].number, target, center })
  }

  balloons
}

fn patches_of(shapes: [Shape]) -> List<Patch> {
  shapes.flat_map(shape => shape.facets.map(facet => {
    corners = shape.pulled_out(facet.corners)
    Patch { part: shape.part, bounds: bounds_of(corners), corners }
  }))
}

// A line from an inside spot to the far right crosses the outline an odd number of times.
fn Patch.covers(self, spot: Spot) -> Bool {
  if not (@bounds.left < spot.x < @bounds.right and @bounds.top < spot.y < @bounds.bottom) {
    return false
  }

  var is_inside = false
  for i, a in @corners {
    b = @corners[(i + 1) % @corners.size]
    if (a.y > spot.y) == (b.y > spot.y) { continue }
    if spot.x < a.x + (b.x - a.x) * (spot.y - a.y) / (b.y - a.y) { is_inside = not is_inside }
  }

  is_inside
}

fn part_seen_at(spot: Spot, patches: [Patch]) -> Part? {
  (try patches.last_where(patch => patch.covers(spot))).part
}

fn target_on(part: Part, shapes: [Shape], patches: [Patch]) -> Spot {
  spots = patches.filter(patch => patch.part == part).flat_map(patch => patch.inner_spots())
  if spots.max_by(spot => clarity(spot, part, patches)) is some(best) { return best }

  // Piping and buttons have no facets.
  trimming = shapes.first_where(shape => shape.part == part) else panic("every panel is drawn")
  trimming.pulled_out(trimming.points())[0]
}

fn Patch.inner_spots(self) -> List<Spot> {
  center = @bounds.center()
  if @corners.size > 4 { return [center] }
  @corners.map(it => Spot((center.x + it.x) / 2.0, (center.y + it.y) / 2.0)) + [center]
}

// It's highest well inside the part with blank paper nearby, and 0 where the part is hidden.
fn clarity(spot: Spot, part: Part, patches: [Patch]) -> Int {
  if part_seen_at(spot, patches) != part { return 0 }
  inside =
    (ring(spot, 35.0, 6) + ring(spot, 90.0, 4)).count(it => part_seen_at(it, patches) == part)
  1 + 2 * inside + ring(spot, 240.0, 6).count(it => is_blank(it, patches))
}

fn ring(center: Spot, radius: F64, count: Size) -> List<Spot> {
  arc(center, radius, -60.0, 300.0, count)[..count]
}

// `marks` are the other balloons and their dots, which a leader line keeps clear of if it can.
fn clear_spot(target: Spot, radius: F64, patches: [Patch], marks: [Spot]) -> Spot {
  for half_radii in 5..40 {
    for spot in ring(target, F64(half_radii) * radius / 2.0, 12) {
      if marks.any(it => is_between(it, target, spot)) { continue }
      if has_room(spot, radius, patches, marks) { return spot }
    }
  }

  // Every line passes a dot that's right beside this one. There's always room above the drawing.
  var above = Spot(target.x, target.y - 2.5 * radius)
  while not has_room(above, radius, patches, marks) { above.y -= radius / 2.0 }
  above
}

fn has_room(spot: Spot, radius: F64, patches: [Patch], marks: [Spot]) -> Bool {
  marks.all(it => it.distance_to(spot) >= 2.4 * radius)
    and is_blank(spot, patches)
    and ring(spot, 1.35 * radius, 10).all(it => is_blank(it, patches))
}

fn is_blank(spot: Spot, patches: [Patch]) -> Bool { not patches.any(patch => patch.covers(spot)) }

// Going by way of a spot that's near the line is hardly any farther.
fn is_between(spot: Spot, from: Spot, to: Spot) -> Bool {
  from.distance_to(spot) + spot.distance_to(to) < from.distance_to(to) + 25.0
}
