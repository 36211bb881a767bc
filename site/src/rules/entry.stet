// The measurements that a sample fills in, and that the upholsterer may replace with his own.
import ./cloth { Cloth, Sample }
import ./effects { is_overwritten }

pub type Entry = width | pattern | repeat_along | repeat_across | nap

// His own entries that changing to the sample would replace or lose.
pub fn overwritten_by(sample: Sample, cloth: Cloth) -> List<Entry> {
  claim every entry: Entry {
    result.has(entry) == is_overwritten(entry, cloth, sample.cloth(cloth.length))
  }

  (as_it_came, next) = (cloth.look.cloth(cloth.length), sample.cloth(cloth.length))
  Entry.all.filter(entry => {
    entered = entry.value_in(cloth)
    entered is not none
      and entered != entry.value_in(as_it_came)
      and entered != entry.value_in(next)
  })
}

// It's none for a repeat that the pattern has no use for.
fn Entry.value_in(self, cloth: Cloth) -> Int? {
  match self {
    :width => Int(cloth.width)
    :pattern => Int(cloth.pattern)
    :repeat_along if cloth.step_along() > 1 => Int(cloth.repeat_along)
    :repeat_across if cloth.step_across() > 1 => Int(cloth.repeat_across)
    :repeat_along | :repeat_across => none
    :nap => Int(cloth.has_nap)
  }
}
