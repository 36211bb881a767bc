// The frames that the workshop covers.

pub table Frame | label: Str | width: Int | depth: Int | back: Int | border: Int | leg: Int
    | arm: Int {
  dining  | "Dining chair"  | 470  | 440 | 500 | 100 | 380 | 0
  slipper | "Slipper chair" | 600  | 540 | 540 | 170 | 190 | 0
  club    | "Club chair"    | 560  | 620 | 560 | 190 | 150 | 310
  wing    | "Wing chair"    | 540  | 580 | 780 | 130 | 240 | 290
  settee  | "Settee"        | 1400 | 620 | 560 | 190 | 150 | 310
}

// Above, `width` and `depth` are the seat's, inside the arms. `back` and `arm` rise from the seat,
// `border` hangs below it, and `leg` is from there to the floor. The rest is the same on any frame.
pub const back_thickness = 110
pub const arm_thickness = 100
pub const arm_roll = 170
pub const wing_depth = 290

pub fn Frame.has_arms(self) -> Bool { @arm > 0 }

pub fn Frame.has_wings(self) -> Bool { self == :wing }

pub fn Frame.outer_width(self) -> Int {
  if @has_arms() { @width + 2 * arm_thickness } else { @width }
}

pub fn Frame.outer_depth(self) -> Int { @depth + back_thickness }
