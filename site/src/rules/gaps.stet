// The cloth that's still free, as its largest rectangles. These gaps may overlap one another.
import ./cloth { Cloth }
import ./piece { Area, seam_allowance }

// Every piece is larger than this, both ways.
const scrap = 2 * seam_allowance

// A layout may run past the end of the cloth, so this is the longest roll that there can be.
pub fn uncut(cloth: Cloth) -> List<Area> {
  [Area { start: 0, end: 1_000_000, near: 0, far: cloth.width }]
}

// Each gap that the cut reaches into gives way to what's left of it on the cut's four sides.
pub fn cut_out(edit gaps: List<Area>, cut: Area) {
  claim every gap in gaps { is_left(gap, old gaps, cut) }

  var remnants = List<Area>(), neighbors = List<Area>()
  for at in reverse 0..gaps.size {
    invariant at <= gaps.size and gaps[..at] == (old gaps)[..at]
    invariant every gap in remnants { is_left(gap, old gaps, cut) }

    if not touch(gaps[at], cut) { continue }
    if not gaps[at].overlaps(cut) {
      neighbors.push(gaps[at])
      continue
    }

    gap = gaps.swap_remove(at)
    if cut.start - gap.start > scrap { remnants.push(Area { ..gap, end: cut.start }) }
    if gap.end - cut.end > scrap { remnants.push(Area { ..gap, start: cut.end }) }
    if cut.near - gap.near > scrap { remnants.push(Area { ..gap, far: cut.near }) }
    if gap.far - cut.far > scrap { remnants.push(Area { ..gap, near: cut.far }) }
  }

  // A remnant adds nothing if it's part of another gap, which would have to touch the cut too.
  while remnants.pop() is some(remnant) {
    if not is_held(remnant, remnants) and not is_held(remnant, neighbors) { gaps.push(remnant) }
  }
}

spec fn is_left(gap: Area, earlier: [Area], cut: Area) -> Bool {
  not gap.overlaps(cut) and any whole in earlier { whole.holds(gap) }
}

fn touch(a: Area, b: Area) -> Bool {
  b.start <= a.end and a.start <= b.end and a.near <= b.far and b.near <= a.far
}

fn is_held(inner: Area, areas: [Area]) -> Bool { areas.any(area => area.holds(inner)) }

test "two pieces side by side leave a gap beside them, beyond the shorter and beyond both" {
  var gaps: List<Area> = [Area { start: 0, end: 9000, near: 0, far: 1400 }]
  cut_out(edit gaps, Area { start: 0, end: 800, near: 0, far: 500 })
  cut_out(edit gaps, Area { start: 0, end: 300, near: 500, far: 1000 })
  expect gaps.sorted_by(gap => gap.start) == [
    Area { start: 0, end: 9000, near: 1000, far: 1400 },
    Area { start: 300, end: 9000, near: 500, far: 1400 },
    Area { start: 800, end: 9000, near: 0, far: 1400 },
  ]
}
