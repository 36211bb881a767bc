// Finds the very part of the roll that each facet is cut from, so that the chair is drawn with its
// motifs where they would really fall.
import ../rules/panels { Panel }
import ../rules/piece { Heading, seam_allowance }
import ../rules/plan { Plan }
import ./facet { Facet }
import ./shape { Shape }
import ./space { Spot, Vector, bounds_of }

// `middle` is where the panel's middle is on the roll, with x across it and y along it.
pub data Drape { middle: Spot, heading: Heading }

// A joined panel's pieces match, so the one that has its middle speaks for them all.
pub fn drape_of(plan: Plan, panel: Panel, twin: Int) -> Drape {
  middle = panel.middle(panel.hand(twin))
  var right = middle.right
  for cut in plan.sections_of(panel.number, twin) {
    if right > cut.piece.width {
      right -= cut.piece.width
      continue
    }

    (x, y) = (seam_allowance + right, seam_allowance + middle.down)
    (across, along) = match cut.heading {
      :upright => (cut.area.near + x, cut.area.start + y)
      :sideways => (cut.area.far - y, cut.area.start + x)
    }

    return Drape { middle: Spot(F64(across), F64(along)), heading: cut.heading }
  }

  panic("every panel is cut in full")
}

pub fn Drape.outline_on_roll(self, facet: Facet) -> List<Spot> {
  facet.flat_outline().map(flat => {
    match @heading {
      :upright => Spot(@middle.x + flat.x, @middle.y + flat.y)
      :sideways => Spot(@middle.x - flat.y, @middle.y + flat.x)
    }
  })
}

// The SVG transform that lifts that outline off the roll and onto the chair.
pub fn Drape.onto(self, facet: Facet) -> Text {
  columns = [facet.right, facet.down, facet.middle].map(it => it.on_paper())
  matrix = columns.map(it => "{it.x.to_fixed(3)} {it.y.to_fixed(3)}").join(" ")
  turn = if @heading == :upright { 0 } else { -90 }
  "matrix({matrix}) rotate({turn}) translate({-@middle.x} {-@middle.y})"
}

// The seams where a wide panel is joined, on those facets that we can see.
pub fn join_lines(plan: Plan, shape: Shape) -> List<List<Vector>> {
  panel = plan.panels.first_where(it => shape.part == it.part) else return []
  sections = plan.sections_of(panel.number, shape.twin)
  if sections.size < 2 { return [] }

  // Pleats and buttons draw a panel in, so a seam is placed by its share of the width.
  drawn = bounds_of(shape.facets.flat_map(facet => facet.flat_outline()))
  var lines = List<List<Vector>>()
  for i in 1..sections.size {
    share = F64(sections[..i].sum(cut => cut.piece.width)) / F64(panel.width)
    x = drawn.left + share * (drawn.right - drawn.left)
    for facet in shape.facets {
      flat = bounds_of(facet.flat_outline())
      if facet.faces_us() and flat.left <= x <= flat.right {
        lines.push([facet.point_at(Spot(x, flat.top)), facet.point_at(Spot(x, flat.bottom))])
      }
    }
  }

  lines
}
