import json { Json }
import ./cloth { Cloth, Width }
import ./finish { Finish, Run }
import ./frame { Frame }
import ./measurements { Chair }

pub type Count = Int where 1 <= it <= 8

// Everything that decides how a set of chairs is cut.
pub data Job {
  frame: Frame,
  cloth: Cloth,
  finish: Finish = Finish {},
  // It's none for a typical chair.
  measured: Chair? = none,
  chairs: Count = 1,
  plain_width: Width = 1400,
} where (measured is none or measured?.frame == frame) and chairs <= frame.largest_set()

pub Job is Json

pub fn Job.chair(self) -> Chair { @measured else Chair.typical(@frame) }

// The workshop's own cloth, of which there's always enough.
pub fn Job.plain_cloth(self) -> Cloth {
  Cloth { look: :linen, width: @plain_width, length: 1_000_000 }
}

pub fn Job.alone(self) -> Job { Job { ..self, chairs: 1 } }

pub fn Job.with_run(self, run: Run) -> Job { Job { ..self, finish: Finish { ..@finish, run } } }
