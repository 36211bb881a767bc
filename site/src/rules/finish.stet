// The choices that the upholsterer makes. The first case of each is the plainest.
import json { Json }

pub type Run = upright | sideways | either
pub type Motif = as_it_falls | centered | everywhere
pub type Cushions = tight | seat | seat_and_back
pub type Back = smooth | buttoned
pub type Skirt = bare | kick_pleat | box_pleat
pub type Piping = unpiped | straight | bias | contrast

// Which roll something is cut from: the customer's own, or the workshop's plain cloth.
pub type Source = own | plain

pub data Finish {
  run: Run = :upright,
  motif: Motif = :as_it_falls,
  cushions: Cushions = :tight,
  back: Back = :smooth,
  skirt: Skirt = :bare,
  piping: Piping = :unpiped,
  outside_back: Source = :own,
  platform: Source = :own,
}

pub Finish is Json
