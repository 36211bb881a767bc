// The frames that the workshop covers, and the measurements of a typical one.

pub table Frame | label: Str | width: Int | depth: Int | back: Int | border: Int | leg: Int
    | arm: Int {
  dining  | "Dining chair"  | 470  | 440 | 500 | 100 | 380 | 0
  slipper | "Slipper chair" | 600  | 540 | 540 | 170 | 190 | 0
  club    | "Club chair"    | 560  | 620 | 560 | 190 | 150 | 310
  wing    | "Wing chair"    | 540  | 580 | 780 | 130 | 240 | 290
  settee  | "Settee"        | 1400 | 620 | 560 | 190 | 150 | 310
}

// These are the same on any frame, whatever it measures.
pub const back_thickness = 110
pub const arm_thickness = 100
pub const arm_roll = 170
pub const wing_depth = 290

pub fn Frame.has_arms(self) -> Bool { @arm > 0 }

pub fn Frame.has_wings(self) -> Bool { self == :wing }

pub fn Frame.largest_set(self) -> Int {
  if self == :dining { 8 } else { 2 }
}
