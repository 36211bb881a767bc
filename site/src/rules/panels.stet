// Measures a chair for its finish, and gives the numbered list of panels to cut.
import ./centering { hand_of, middle_of_what_shows }
import ./effects { size_of }
import ./finish { Finish, Source }
import ./frame { arm_roll, arm_thickness, back_thickness, wing_depth }
import ./job { Job }
import ./measurements { Chair }
import ./piece { Hand, Point }
import ./piping

// Cloth that's pushed down between the seat and the back or the arms.
const tuck_in = 100

// Cloth that's pulled under a rail and tacked there.
const tacking = 30

// What the curves add, over the top of the back and round an arm's roll.
const over_back = 120
const over_arm = 270

pub const boxing = 110
pub const button_spacing = 150
const button_fold = 35
const button_cover = 50
const kick_pleat = 100
const hem = 20

pub table Part | label: Str {
  inside_back  | "Inside back"
  outside_back | "Outside back"
  back_facing  | "Back facing"
  seat         | "Seat"
  front_border | "Front border"
  side_border  | "Side border"
  inside_arm   | "Inside arm"
  outside_arm  | "Outside arm"
  arm_scroll   | "Arm scroll"
  inside_wing  | "Inside wing"
  outside_wing | "Outside wing"
  wing_border  | "Wing border"
  seat_cushion | "Seat cushion"
  seat_boxing  | "Seat boxing"
  back_cushion | "Back cushion"
  back_boxing  | "Back boxing"
  front_skirt  | "Skirt, front and back"
  side_skirt   | "Skirt, side"
  buttons      | "Button covers"
  piping       | "Piping"
}

// Trimmings are cut up again, so they have no top and no motif to center.
pub fn Part.is_trimming(self) -> Bool { self is :buttons | :piping }

pub data Panel {
  part: Part,
  number: Int = 0,
  count: Int = 1,
  // The size between the seams, as the panel stands on the chair.
  width: Int,
  height: Int,
  // How much is out of sight at the top, at the bottom, and at the back of an arm or a wing.
  hidden_above: Int = 0,
  hidden_below: Int = 0,
  hidden_behind: Int = 0,
  // How much more of the height a seat cushion hides.
  behind_cushion: Int = 0,
}

// A pair that's hidden at the back are mirror images, so each has its own side of the chair.
pub fn Panel.hand(self, twin: Int) -> Hand? {
  if @hidden_behind == 0 { return none }
  if twin == Hand.left.twin { :left } else { :right }
}

// The middle of the part that shows, on a chair with no cushions.
pub fn Panel.middle(self, hand: Hand?) -> Point {
  from_front = (@width - @hidden_behind) / 2
  with_front_on_its_right: Hand = if @part is :inside_arm | :inside_wing { :right } else { :left }
  Point {
    right: if hand == with_front_on_its_right { @width - from_front } else { from_front },
    down: (@hidden_above + @height - @hidden_below) / 2,
  }
}

// Where a centered motif goes. A seat cushion raises that by half of what it hides.
pub fn Panel.motif_point(self, hand: Hand?) -> Point {
  middle = @middle(hand)
  Point { ..middle, down: middle.down - @behind_cushion / 2 }
}

pub spec fn Panel.knows_what_shows(self, job: Job) -> Bool {
  every twin in 0..2 {
    hand = @hand(twin)
    hand == hand_of(@part, twin)
      and (@motif_point(hand).right, @motif_point(hand).down)
        == middle_of_what_shows(self, hand, job)
  }
}

pub fn source_of(part: Part, finish: Finish) -> Source {
  match part {
    :outside_back => finish.outside_back
    :seat => finish.platform
    :piping if finish.piping == :contrast => :plain
    else => :own
  }
}

spec fn is_needed(part: Part, job: Job) -> Bool {
  match part {
    :inside_back | :outside_back | :back_facing | :seat | :front_border => true
    :side_border => job.frame is :dining | :slipper
    :inside_arm | :outside_arm | :arm_scroll => job.frame is :club | :wing | :settee
    :inside_wing | :outside_wing | :wing_border => job.frame == :wing
    :seat_cushion | :seat_boxing => job.finish.cushions is :seat | :seat_and_back
    :back_cushion | :back_boxing => job.finish.cushions == :seat_and_back
    :front_skirt | :side_skirt => job.finish.skirt is :kick_pleat | :box_pleat
    :buttons => job.finish.back == :buttoned
    :piping => job.finish.piping is :straight | :bias | :contrast
  }
}

spec fn Panel.has_its_count(self) -> Bool {
  match @part {
    :inside_back | :outside_back | :seat | :front_border | :buttons => @count == 1
    :piping => @count >= 1
    else => @count == 2
  }
}

// These bounds are what the proofs about lengths and joins rely on.
pub spec fn Panel.is_chair_sized(self) -> Bool {
  // No panel is over 7.2 m wide, and a trimming fits on the narrowest cloth.
  has_a_width = 0 < @width <= (if @part is :buttons | :piping { 720 } else { 7200 })

  // None is over 1.43 m high. The two that may be cut from plain cloth are at most 1.33 m.
  has_a_height = @height <= (if @part is :outside_back | :seat { 1330 } else { 1430 })

  // Some of its height shows, and a cushion hides no more than its own 11 cm of boxing.
  shows = 0 <= @hidden_above
    and 0 <= @hidden_below < @height - @hidden_above
    and 0 <= @behind_cushion <= 110

  // An arm or a wing hides at most a 10 cm tuck-in, and the widest has that and an 80 cm seat. So
  // its motif is within 50 cm of both seams, and it's never joined from more than three pieces.
  is_narrow_if_handed =
    @hidden_behind == 0 or (0 < @hidden_behind <= 100 and @hidden_behind < @width <= 900)

  has_a_width and has_a_height and shows and is_narrow_if_handed
}

// The most that a panel could take on any cloth. Each of its pieces may wait 1.5 m for a motif. One
// that's joined has three pieces, or if it's wide, one for each 36 cm and two more.
pub spec fn Panel.at_worst(self) -> Int {
  if @part is :buttons | :piping { return 30 + max(@width, @height) }
  if @width + @hidden_behind <= 720 { return 1530 + max(@width, @height) }
  if @width <= 1000 { return 3 * (1530 + @height) }
  pieces = 2 + @width / 360
  if @height <= 470 { pieces * 2000 } else { pieces * 2960 }
}

// More than two are dining chairs, which can't have cushions or buttons.
pub spec fn is_a_possible_set(job: Job) -> Bool {
  job.chairs <= 2 or (job.finish.cushions == :tight and job.finish.back == :smooth)
}

pub spec fn all_at_worst(panels: [Panel]) -> Int {
  panels.sum(panel => panel.count * panel.at_worst())
}

// Each part that the chair needs is listed once, singly or as a pair, and they're numbered from 1.
pub spec fn are_panels_of(panels: [Panel], job: Job) -> Bool {
  (every part: Part {
    panels.count(panel => panel.part == part) == Int(is_needed(part, job))
  }) and every i, panel in panels { panel.number == i + 1 and panel.has_its_count() }
}

pub fn panels_for(job: Job) -> List<Panel> {
  claim are_panels_of(result, job)
  claim every panel in result { panel.is_chair_sized() }
  claim if is_a_possible_set(job) { job.chairs * all_at_worst(result) <= 1_000_000 }
  claim never panics

  proof each_part_is_measured(job)
  proof no_chair_is_too_large(job.chair(), job.finish)
  proof if job.chairs > 2 and is_a_possible_set(job) {
    nor_is_a_dining_chair(job.chair(), job.finish)
  }

  numbered(measured(job.chair(), job.finish))
}

fn measured(chair: Chair, finish: Finish) -> List<Panel> {
  body(chair, finish)
    + sides(chair, finish)
    + wings(chair)
    + cushions(chair, finish)
    + skirt(chair, finish)
    + trimmings(chair, finish)
}

proof fn each_part_is_measured(job: Job) {
  claim every part: Part {
    measured(job.chair(), job.finish).count(panel => panel.part == part)
      == Int(is_needed(part, job))
  }
}

proof fn no_chair_is_too_large(chair: Chair, finish: Finish) {
  claim every panel in measured(chair, finish) { panel.has_its_count() and panel.is_chair_sized() }
  claim all_at_worst(measured(chair, finish)) <= 500_000

  prove all_at_worst(body(chair, finish)) <= 99_000
  prove all_at_worst(sides(chair, finish)) <= 32_000
  prove all_at_worst(wings(chair)) <= 16_000
  prove all_at_worst(cushions(chair, finish)) <= 175_000
  prove all_at_worst(skirt(chair, finish)) <= 124_000
  prove all_at_worst(trimmings(chair, finish)) <= 50_000
}

proof fn nor_is_a_dining_chair(chair: Chair, finish: Finish) {
  require chair.frame == :dining, finish.cushions == :tight, finish.back == :smooth
  claim all_at_worst(measured(chair, finish)) <= 125_000

  prove all_at_worst(body(chair, finish)) <= 35_420
  prove all_at_worst(sides(chair, finish)) <= 11_160
  prove all_at_worst(skirt(chair, finish)) <= 72_000
  prove all_at_worst(trimmings(chair, finish)) <= 6300
}

// No panel is cut too small for the part of the chair that was measured for it.
pub proof fn panels_span_the_measurements(job: Job) {
  claim every panel in panels_for(job) { spans(panel, job) }

  prove every panel in measured(job.chair(), job.finish) { spans(panel, job) }
}

pub proof fn panels_know_what_shows(job: Job) {
  claim every panel in panels_for(job) { panel.knows_what_shows(job) }

  prove every panel in measured(job.chair(), job.finish) { panel.knows_what_shows(job) }
}

spec fn spans(panel: Panel, job: Job) -> Bool {
  (width, depth, back) = (size_of(:width, job), size_of(:depth, job), size_of(:back, job))
  (border, leg, arm) = (size_of(:border, job), size_of(:leg, job), size_of(:arm, job))
  (across, down) = match panel.part {
    :inside_back => (width, back)
    :outside_back => (width, back + border)
    :back_facing => (0, back + border)
    :seat | :seat_cushion => (width, depth)
    :front_border => (width, border)
    :side_border => (depth, border)
    :inside_arm => (depth, arm)
    :outside_arm => (depth, arm + border - 170)
    :arm_scroll => (0, arm + border)
    :inside_wing | :outside_wing | :wing_border => (0, back - arm)
    :seat_boxing => (width + depth, 0)
    :back_cushion => (width, back - 110)
    :back_boxing => (width + back - 110, 0)
    :front_skirt => (width, leg)
    :side_skirt => (depth, leg)
    :buttons | :piping => (0, 0)
  }

  panel.width >= across and panel.height - panel.hidden_above - panel.hidden_below >= down
}

fn numbered(panels: [Panel]) -> List<Panel> {
  claim result.size == panels.size and all_at_worst(result) == all_at_worst(panels)
  claim every i, panel in result { panel == Panel { ..panels[i], number: i + 1 } }
  claim every part: Part {
    result.count(panel => panel.part == part) == panels.count(panel => panel.part == part)
  }

  List.filled_by(panels.size, i => Panel { ..panels[i], number: i + 1 })
}

fn pair(part: Part, width: Int, height: Int) -> Panel { Panel { part, count: 2, width, height } }

fn Panel.plus_above(self, extra: Int) -> Panel {
  Panel { ..self, height: @height + extra, hidden_above: extra }
}

fn Panel.plus_below(self, extra: Int) -> Panel {
  Panel { ..self, height: @height + extra, hidden_below: extra }
}

fn Panel.plus_behind(self, extra: Int) -> Panel {
  Panel { ..self, width: @width + extra, hidden_behind: extra }
}

// The panel goes down past any seat cushion, and is tucked in.
fn Panel.tucked_by_the_seat(self, finish: Finish) -> Panel {
  Panel {
    ..@plus_below(tuck_in),
    behind_cushion: if finish.cushions == :tight { 0 } else { boxing },
  }
}

// Buttons are set in diamonds, so every second row has one fewer than `columns`.
pub data Buttoning { rows: Int, columns: Int }

pub fn buttoning(chair: Chair, finish: Finish) -> Buttoning {
  if finish.back == :smooth { return Buttoning { rows: 0, columns: 0 } }
  Buttoning { rows: chair.back / button_spacing, columns: chair.width / button_spacing }
}

pub fn Buttoning.count(self) -> Int { @rows * @columns - @rows / 2 }

fn body(chair: Chair, finish: Finish) -> List<Panel> {
  buttons = buttoning(chair, finish)
  inside_back = Panel {
    part: :inside_back,
    width: chair.outer_width() + buttons.columns * button_fold,
    height: chair.back + buttons.rows * button_fold,
  }

  full_height = chair.back + chair.border
  seat_width = if chair.frame.has_arms() { chair.width + 2 * tuck_in } else { chair.width }

  [
    inside_back.plus_above(over_back).tucked_by_the_seat(finish),
    Panel { part: :outside_back, width: chair.outer_width(), height: full_height }.plus_below(
      tacking
    ),
    pair(:back_facing, back_thickness, full_height).plus_below(tacking),
    Panel { part: :seat, width: seat_width, height: chair.depth }.plus_above(tuck_in),
    Panel { part: :front_border, width: chair.width, height: chair.border }.plus_below(tacking),
  ]
}

fn sides(chair: Chair, finish: Finish) -> List<Panel> {
  if not chair.frame.has_arms() {
    return [pair(:side_border, chair.depth, chair.border).plus_below(tacking)]
  }

  height = chair.arm + chair.border
  inside_arm = pair(:inside_arm, chair.depth, chair.arm).plus_behind(tuck_in)

  [
    inside_arm.plus_above(over_arm).tucked_by_the_seat(finish),
    pair(:outside_arm, chair.depth, height - arm_roll).plus_behind(tacking).plus_below(tacking),
    pair(:arm_scroll, arm_roll, height).plus_below(tacking),
  ]
}

fn wing_edge(chair: Chair) -> Int { chair.back - chair.arm + wing_depth }

fn wings(chair: Chair) -> List<Panel> {
  if not chair.frame.has_wings() { return [] }
  height = chair.back - chair.arm

  [
    pair(:inside_wing, wing_depth, height).plus_behind(tuck_in),
    pair(:outside_wing, wing_depth, height).plus_behind(tacking),
    pair(:wing_border, arm_thickness, wing_edge(chair)),
  ]
}

// A cushion has two faces, and two strips of boxing that each go halfway round it.
fn cushions(chair: Chair, finish: Finish) -> List<Panel> {
  var panels = List<Panel>()
  if finish.cushions != :tight {
    panels.push(pair(:seat_cushion, chair.width, chair.depth))
    panels.push(pair(:seat_boxing, chair.width + chair.depth, boxing))
  }

  if finish.cushions == :seat_and_back {
    height = chair.back - boxing
    panels.push(pair(:back_cushion, chair.width, height))
    panels.push(pair(:back_boxing, chair.width + height, boxing))
  }

  panels
}

fn skirt(chair: Chair, finish: Finish) -> List<Panel> {
  (front, side) = match finish.skirt {
    :bare => return []
    :kick_pleat => (chair.outer_width() + 2 * kick_pleat, chair.outer_depth() + 2 * kick_pleat)
    :box_pleat => (3 * chair.outer_width(), 3 * chair.outer_depth())
  }

  [
    pair(:front_skirt, front, chair.leg).plus_below(hem),
    pair(:side_skirt, side, chair.leg).plus_below(hem),
  ]
}

// Piping goes round the back, along the seat's edge, and round the scrolls, wings and cushions.
pub fn piped_length(chair: Chair, finish: Finish) -> Int {
  var length = chair.outer_width() + 2 * (chair.back + chair.border) + chair.width
  length += if chair.frame.has_arms() {
    4 * (chair.arm + chair.border) + 2 * arm_roll
  } else {
    2 * chair.depth
  }

  if chair.frame.has_wings() { length += 2 * wing_edge(chair) }
  if finish.cushions != :tight { length += 4 * (chair.width + chair.depth) }
  if finish.cushions == :seat_and_back { length += 4 * (chair.width + chair.back - boxing) }
  length
}

fn trimmings(chair: Chair, finish: Finish) -> List<Panel> {
  var panels = List<Panel>()
  if finish.back == :buttoned {
    buttons = buttoning(chair, finish)
    panels.push(Panel {
      part: :buttons,
      width: buttons.columns * button_cover,
      height: buttons.rows * button_cover,
    })
  }

  if finish.piping != :unpiped {
    length = piped_length(chair, finish)
    blanks = if finish.piping == :straight {
      piping.straight_strips(length)
    } else {
      piping.bias_squares(length)
    }

    panels.push(Panel {
      part: :piping,
      count: blanks.count,
      width: blanks.width,
      height: blanks.height,
    })
  }

  panels
}
