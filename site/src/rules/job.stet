import json { Json }
import ./cloth { Cloth }
import ./finish { Finish }
import ./frame { Frame }
import ./measurements { Chair }

pub type Count = Int where 1 <= it <= 8

// Everything that decides how a set of chairs is cut.
pub data Job {
  frame: Frame,
  cloth: Cloth,
  finish: Finish = Finish {},
  // It's none for a typical chair.
  measured: Chair? = none,
  chairs: Count = 1,
} where (measured is none or measured?.frame == frame) and chairs <= frame.largest_set()

pub Job is Json

pub fn Job.chair(self) -> Chair { @measured else Chair.typical(@frame) }

pub fn Job.alone(self) -> Job { Job { ..self, chairs: 1 } }
