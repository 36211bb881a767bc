// Divides a long layout into stretches, which are drawn one below another at a size that can be
// read.
import ../rules/layout { Cut, Layout }
import ../rules/piece { Area }

const longest_drawn_whole = 6300
const longest_stretch = 4500
const shortest_stretch = 3300

// A border or a skirt that's lower than this only holds a readable tag at a stretch's scale.
const shallow = 100

// Both are measured from the cut end of the roll.
pub data Stretch { start: Int, end: Int }

// The length of roll that the figure's width stands for.
pub fn span_for(layout: Layout, brought: Int) -> Int {
  has_shallow_piece = layout.cuts.any(cut => cut.piece.height < shallow)
  longest = if has_shallow_piece { longest_stretch } else { longest_drawn_whole }
  if layout.length > longest { return longest_stretch }

  // A long remnant runs off the edge of the figure, so that the panels stay large enough to read.
  with_remnant = max(layout.length, min(brought, layout.length * 5 / 4))
  min(max(with_remnant, 9 * layout.cloth.width / 2), longest)
}

// Each begins where the one before it ended, and the last fills the span.
pub fn stretches_of(layout: Layout, span: Int) -> List<Stretch> {
  var stretches = List<Stretch>(), start = 0
  while start + span < layout.length {
    end = best_break(layout.cuts, start + shortest_stretch, start + span)
    stretches.push(Stretch { start, end })
    start = end
  }

  stretches + [Stretch { start, end: start + span }]
}

// The last of the places that have the fewest pieces lying across them.
fn best_break(cuts: [Cut], earliest: Int, latest: Int) -> Int {
  places = [latest] + cuts.map(cut => cut.area.end).filter(end => earliest <= end < latest)
  places.min_by(at => (cuts.count(cut => cut.area.start < at < cut.area.end), -at))
    else panic("there's always the latest")
}

pub fn Stretch.shows(self, cut: Cut) -> Bool { cut.area.start < @end and @start < cut.area.end }

// A piece is tagged once, in the stretch that has its middle. These are the parts that show there.
pub fn Stretch.parts_to_tag(self, cuts: [Cut]) -> List<Cut> {
  cuts.filter(cut => @start <= (cut.area.start + cut.area.end) / 2 < @end).map(cut => {
    (start, end) = (max(cut.area.start, @start), min(cut.area.end, @end))
    Cut { ..cut, area: Area { ..cut.area, start, end } }
  })
}
