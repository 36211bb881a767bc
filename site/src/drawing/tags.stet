// Places the tags on a cutting layout. Each begins small and inside its piece, where it can't cover
// another. Then they take turns to grow, so that a large one doesn't crowd out its neighbor.
import ../rules/layout { Cut }
import ../rules/piece { Area }
import ../rules/piping { round_the_cord }
import ./stretches { Stretch }

// A circle that's centered at `along` and `across`, with a point toward its piece's top.
pub data Tag { cut: Cut, along: Int, across: Int, radius: Int }

// `em` is the height of the figure's lettering.
pub fn tags_in(stretch: Stretch, cuts: [Cut], em: Int) -> List<Tag> {
  tags_for(bundled(stretch.parts_to_tag(cuts)), em)
}

// Strips of piping that lie side by side are tagged as one piece, which is the part where they do.
fn bundled(cuts: [Cut]) -> List<Cut> {
  var bundles = List<Cut>()
  for cut in cuts { add_to(edit bundles, cut) }
  bundles
}

fn add_to(edit bundles: List<Cut>, cut: Cut) {
  for edit bundle in bundles {
    bundle.area = widened(bundle, cut) else continue
    return
  }

  bundles.push(cut)
}

const shortest_bundle = 300

fn widened(bundle: Cut, cut: Cut) -> Area? {
  if not (is_strip(cut) and is_strip(bundle) and cut.heading == bundle.heading) { return none }
  (a, b) = (bundle.area, cut.area)
  (start, end) = (max(a.start, b.start), min(a.end, b.end))
  (near, far) = (max(a.near, b.near), min(a.far, b.far))
  if a.far == b.near and end - start >= shortest_bundle {
    return Area { start, end, near: a.near, far: b.far }
  }

  if a.end == b.start and far - near >= shortest_bundle {
    return Area { start: a.start, end: b.end, near, far }
  }

  none
}

fn is_strip(cut: Cut) -> Bool {
  cut.piece.width == round_the_cord and cut.piece.section is none
}

fn tags_for(cuts: [Cut], em: Int) -> List<Tag> {
  require em >= 0
  claim result.size == cuts.size
  claim if can_be_tagged(cuts) { are_clear(result, cuts) }

  var tags = cuts.map(cut => inside(cut, em * 4 / 10))
  for tenths in 4..=9 {
    invariant tags.size == cuts.size and if can_be_tagged(cuts) { are_clear(tags, cuts) }

    for at, cut in cuts {
      tags[at] = places_on(cut, em * tenths / 10, em).first_where(tag => {
        is_clear_of(tag, tags[..at]) and is_clear_of(tag, tags[at + 1..])
      }) else continue
    }
  }

  tags
}

// A layout's pieces are like this, and so are their parts in a stretch, and bundles of those.
spec fn can_be_tagged(cuts: [Cut]) -> Bool {
  every i, cut in cuts {
    is_a_rectangle(cut) and every j, other in cuts { i == j or not cut.area.overlaps(other.area) }
  }
}

spec fn is_a_rectangle(cut: Cut) -> Bool {
  cut.area.start <= cut.area.end and cut.area.near <= cut.area.far
}

// Each piece has a tag that's centered on it, and that covers no other.
spec fn are_clear(tags: [Tag], cuts: [Cut]) -> Bool {
  every i, tag in tags {
    tag.cut == cuts[i]
      and tag.is_on_its_piece()
      and every j, other in tags { i == j or not tag.bounds().overlaps(other.bounds()) }
  }
}

spec fn Tag.is_on_its_piece(self) -> Bool {
  @cut.area.start <= @along <= @cut.area.end and @cut.area.near <= @across <= @cut.area.far
}

// How far a tag reaches from its center, with its outline.
fn to_rim(radius: Int) -> Int { radius * 11 / 10 }

fn to_point(radius: Int) -> Int { radius * 16 / 10 }

fn Tag.bounds(self) -> Area {
  (rim, point) = (to_rim(@radius), to_point(@radius))
  round = Area { start: @along - rim, end: @along + rim, near: @across - rim, far: @across + rim }
  match @cut.heading {
    :upright => Area { ..round, start: @along - point }
    :sideways => Area { ..round, far: @across + point }
  }
}

// The largest tag that fits in the piece, as near its middle as the point allows.
fn inside(cut: Cut, largest: Int) -> Tag {
  require largest >= 0
  claim result.cut == cut
  claim if is_a_rectangle(cut) { cut.area.holds(result.bounds()) and result.is_on_its_piece() }

  area = cut.area
  (long, wide) = (area.end - area.start, area.far - area.near)
  (along, across) = (area.start + long / 2, area.near + wide / 2)
  (height, width) = if cut.heading == :upright { (long, wide) } else { (wide, long) }
  radius = min(largest, min(height * 4 / 11, width * 9 / 20))
  match cut.heading {
    :upright => Tag { cut, along: max(along, area.start + to_point(radius)), across, radius }
    :sideways => Tag { cut, along, across: min(across, area.far - to_point(radius)), radius }
  }
}

// The middle of the piece comes first, and then places from one end of it to the other. A tag only
// overhangs a piece that's too narrow to hold one that can be read, and then it stays smallish.
fn places_on(cut: Cut, radius: Int, em: Int) -> List<Tag> {
  require radius >= 0
  claim every tag in result {
    tag.cut == cut and if is_a_rectangle(cut) { tag.is_on_its_piece() }
  }

  fitted = inside(cut, radius)
  is_too_narrow = fitted.radius < min(radius, em * 6 / 10)
  size = if is_too_narrow { min(radius, em * 7 / 10) } else { fitted.radius }
  places: List<Tag> = [8, 2, 3, 4, 5, 6, 7, 9, 10, 11, 12, 13, 14].map(it => fitted.slid(it, size))
  if is_too_narrow { return places }
  ([fitted] + places + [fitted.at_the_foot()]).filter(tag => cut.area.holds(tag.bounds()))
}

// On a low piece, a tag's point reaches the top edge, where a strip's tag may overhang.
fn Tag.at_the_foot(self) -> Tag {
  match @cut.heading {
    :upright => Tag { ..self, along: max(@along, @cut.area.end - to_rim(@radius)) }
    :sideways => Tag { ..self, across: min(@across, @cut.area.near + to_rim(@radius)) }
  }
}

// The tag at another size, this far down its piece's longer side.
fn Tag.slid(self, sixteenths: Int, radius: Int) -> Tag {
  require 0 <= sixteenths <= 16
  claim result.cut == @cut and if @is_on_its_piece() { result.is_on_its_piece() }

  area = @cut.area
  (long, wide) = (area.end - area.start, area.far - area.near)
  if long > wide {
    Tag { ..self, radius, along: area.start + long * sixteenths / 16 }
  } else {
    Tag { ..self, radius, across: area.near + wide * sixteenths / 16 }
  }
}

fn is_clear_of(tag: Tag, others: [Tag]) -> Bool {
  bounds = tag.bounds()
  others.all(other => not bounds.overlaps(other.bounds()))
}
