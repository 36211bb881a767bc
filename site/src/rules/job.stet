import json { Json }
import ./cloth { Cloth }
import ./finish { Finish }
import ./frame { Frame }
import ./measurements { Chair }

// Everything that decides how a chair is cut.
pub data Job {
  frame: Frame,
  cloth: Cloth,
  finish: Finish = Finish {},
  // It's none for a typical chair.
  measured: Chair? = none,
} where measured is none or measured?.frame == frame

pub Job is Json

pub fn Job.chair(self) -> Chair { @measured else Chair.typical(@frame) }
