// The customer's cloth, and the samples that he can start from.
import json { Json }

pub const narrowest = 750
pub const widest = 3200
pub const shortest = 100
pub const longest = 1_000_000
pub const least_repeat = 10
pub const most_repeat_along = 1500

// One repeat and its seam allowances fit on the narrowest cloth, so a join can always be matched.
pub const most_repeat_across = 720

pub type Width = Int where narrowest <= it <= widest
pub type Length = Int where shortest <= it <= longest
pub type RepeatAlong = Int where least_repeat <= it <= most_repeat_along
pub type RepeatAcross = Int where least_repeat <= it <= most_repeat_across

pub table Pattern | label: Str {
  plain           | "Plain"
  all_over        | "All-over"
  stripe          | "Stripe"
  upright         | "Upright"
}

pub table Sample | label: Str {
  tulip          | "Tulip print"
  damask         | "Cut velvet"
  rosette        | "Rosette"
  ticking        | "Ticking"
  velvet         | "Plain velvet"
  linen          | "Linen"
}

// A motif is centered on the middle of the roll, half a repeat from the cut end. The pattern's top
// is toward that end, and the nap smooths away from it.
pub data Cloth {
  // This only decides the colors and the artwork.
  look: Sample,
  width: Width,
  length: Length,
  pattern: Pattern = :plain,
  // The repeats are kept while a pattern has no use for them, in case it's changed back.
  repeat_along: RepeatAlong = 320,
  repeat_across: RepeatAcross = 280,
  has_nap: Bool = false,
}

pub Cloth is Json

// How far apart the motifs are along the roll. It's 1 where any place is as good as another.
pub fn Cloth.step_along(self) -> Int {
  if @pattern is :plain | :stripe { 1 } else { @repeat_along }
}

pub fn Cloth.step_across(self) -> Int {
  if @pattern == :plain { 1 } else { @repeat_across }
}

pub fn Cloth.has_direction(self) -> Bool { @pattern is :stripe | :upright }

// Whether a panel looks right if it's cut with its top toward a selvedge.
pub fn Cloth.can_turn(self) -> Bool { not @has_nap and not @has_direction() }

pub fn Sample.cloth(self, length: Length) -> Cloth {
  plain = Cloth { look: self, width: 1400, length }
  match self {
    :tulip => Cloth { ..plain, pattern: :upright, repeat_along: 420, repeat_across: 350 }
    :damask => Cloth {
      ..plain,
      pattern: :upright,
      repeat_along: 640,
      repeat_across: 465,
      has_nap: true,
    }
    :rosette => Cloth { ..plain, pattern: :all_over, repeat_along: 200, repeat_across: 200 }
    :ticking => Cloth { ..plain, width: 1370, pattern: :stripe, repeat_across: 95 }
    :velvet => Cloth { ..plain, width: 1370, has_nap: true }
    :linen => plain
  }
}

expect Sample.all.filter(sample => sample.cloth(5000).can_turn()) == [:rosette, :linen]
expect Sample.all.map(sample => sample.cloth(5000).step_along()) == [420, 640, 200, 1, 1, 1]
expect Sample.all.map(sample => sample.cloth(5000).step_across()) == [350, 465, 200, 95, 1, 1]
