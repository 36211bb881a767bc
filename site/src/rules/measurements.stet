// A chair as the upholsterer measures it, and the limits on each measurement.
import json { Json }
import ./frame { Frame, arm_thickness, back_thickness }

pub table Measurement | label: Str {
  width               | "Seat width"
  depth               | "Seat depth"
  back                | "Back height"
  border              | "Border height"
  leg                 | "Leg height"
  arm                 | "Arm height"
}

pub fn measurements_of(frame: Frame) -> List<Measurement> {
  Measurement.all.filter(it => it != :arm or frame.has_arms())
}

// The least and the most that it can be.
pub fn Measurement.limits(self, frame: Frame) -> (Int, Int) {
  match self {
    :width => if frame == :settee { (1000, 2200) } else { (350, 900) }
    :depth => (350, 800)
    :back => (300, 1000)
    :border => (50, 300)
    :leg => (50, 450)
    :arm => if frame.has_arms() { (200, 400) } else { (0, 0) }
  }
}

pub fn Measurement.allows(self, mm: Int, frame: Frame) -> Bool {
  (least, most) = @limits(frame)
  least <= mm <= most
}

pub const back_above_arm = 150

// `width` and `depth` are the seat's, inside the arms. `back` and `arm` rise from the seat,
// `border` hangs below it, and `leg` is from there to the floor. With no arms, `arm` is 0.
pub data Chair { frame: Frame, width: Int, depth: Int, back: Int, border: Int, leg: Int, arm: Int }
  where Measurement.width.allows(width, frame)
    and Measurement.depth.allows(depth, frame)
    and Measurement.back.allows(back, frame)
    and Measurement.border.allows(border, frame)
    and Measurement.leg.allows(leg, frame)
    and Measurement.arm.allows(arm, frame)
    and back - arm >= back_above_arm

pub Chair is Json

pub fn Chair.typical(frame: Frame) -> Chair {
  Chair {
    frame,
    width: frame.width,
    depth: frame.depth,
    back: frame.back,
    border: frame.border,
    leg: frame.leg,
    arm: frame.arm,
  }
}

pub fn Chair.outer_width(self) -> Int {
  if @frame.has_arms() { @width + 2 * arm_thickness } else { @width }
}

pub fn Chair.outer_depth(self) -> Int { @depth + back_thickness }

pub fn Measurement.on(self, chair: Chair) -> Int {
  match self {
    :width => chair.width
    :depth => chair.depth
    :back => chair.back
    :border => chair.border
    :leg => chair.leg
    :arm => chair.arm
  }
}

// It's none if that would break a limit.
pub fn Chair.remeasured(self, measurement: Measurement, mm: Int) -> Chair? {
  if not measurement.allows(mm, @frame) { return none }
  match measurement {
    :width => Chair { ..self, width: mm }
    :depth => Chair { ..self, depth: mm }
    :border => Chair { ..self, border: mm }
    :leg => Chair { ..self, leg: mm }
    :back if mm - @arm >= back_above_arm => Chair { ..self, back: mm }
    :arm if @back - mm >= back_above_arm => Chair { ..self, arm: mm }
    :back | :arm => none
  }
}

// The upholsterer's own measurements that a typical chair of this frame would replace or lose.
pub fn Chair.lost_to(self, frame: Frame) -> List<Measurement> {
  (typical, next) = (Chair.typical(@frame), Chair.typical(frame))
  Measurement.all.filter(it => it.on(self) != it.on(typical) and it.on(self) != it.on(next))
}
