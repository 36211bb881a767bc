// A rectangle to cut, and the room that it takes on the roll.
import ./cloth { Cloth }

pub const seam_allowance = 15

// Where a piece's top points: toward the cut end of the roll, or toward the far selvedge.
pub type Heading = upright | sideways

// This is measured from a piece's top left corner, inside its seams, and may lie outside the piece.
pub data Point { right: Int, down: Int }

// Which side of the chair something is on, for someone who faces it, and which twin goes there.
pub table Hand | twin: Int {
  left         | 0
  right        | 1
}

pub data Piece {
  // The number of the panel that it's for, and which one of a pair.
  number: Int,
  twin: Int = 0,
  // It's none if the two of a pair are alike, and can change places.
  hand: Hand? = none,
  // Which chair of a set it's for, counting from 0.
  chair: Int = 0,
  // If the panel is joined from several pieces, which this is, counting from the left.
  section: Int? = none,
  // The size between the seams.
  width: Int,
  height: Int,
  // With none, the layout may turn the piece either way.
  heading: Heading? = :upright,
  // A point that has to fall on the middle of a motif.
  motif: Point? = none,
} where width > 0 and height > 0

// A rectangle of cloth. `start` and `end` are measured from the cut end of the roll, and `near` and
// `far` from the near selvedge.
pub data Area { start: Int, end: Int, near: Int, far: Int }

pub fn Area.holds(self, inner: Area) -> Bool {
  @start <= inner.start and inner.end <= @end and @near <= inner.near and inner.far <= @far
}

pub fn Area.overlaps(self, other: Area) -> Bool {
  other.start < @end and @start < other.end and @near < other.far and other.near < @far
}

pub fn Piece.cut_across(self, heading: Heading) -> Int {
  2 * seam_allowance + (if heading == :upright { @width } else { @height })
}

pub fn Piece.cut_along(self, heading: Heading) -> Int {
  2 * seam_allowance + (if heading == :upright { @height } else { @width })
}

// The first place across the roll, at or after `near`, where the piece's motif lines up.
pub fn Piece.line_up_across(self, cloth: Cloth, heading: Heading, near: Int) -> Int {
  motif = @motif else return near
  inset = seam_allowance + (if heading == :upright { motif.right } else { @height - motif.down })
  near + (cloth.width / 2 - inset - near).floor_mod(cloth.step_across())
}

// The first place along the roll, at or after `start`, where the piece's motif lines up.
pub fn Piece.line_up_along(self, cloth: Cloth, heading: Heading, start: Int) -> Int {
  motif = @motif else return start
  inset = seam_allowance + (if heading == :upright { motif.down } else { motif.right })
  start + (cloth.repeat_along / 2 - inset - start).floor_mod(cloth.step_along())
}

// The cloth that the piece takes, at the first place from this corner where its motif lines up.
pub fn Piece.lined_up(self, cloth: Cloth, heading: Heading, along: Int, across: Int) -> Area {
  start = @line_up_along(cloth, heading, along)
  near = @line_up_across(cloth, heading, across)
  Area { start, end: start + @cut_along(heading), near, far: near + @cut_across(heading) }
}

// Whether the piece may be cut this way round, and the roll is wide enough for that.
pub fn Piece.can_lie(self, cloth: Cloth, heading: Heading) -> Bool {
  (@heading is none or @heading == heading)
    and (heading == :upright or cloth.can_turn())
    and @line_up_across(cloth, heading, 0) + @cut_across(heading) <= cloth.width
}

pub fn Piece.can_be_cut_from(self, cloth: Cloth) -> Bool {
  @can_lie(cloth, :upright) or @can_lie(cloth, :sideways)
}

// Such as "4", or "4b" for the second piece of a joined panel.
pub fn Piece.label(self) -> Text {
  section = @section else return "{@number}"
  "{@number}{Char(u8(97 + section))}"
}
