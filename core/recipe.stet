// How one kind of bolt is tightened, and what it has to measure in order to pass.
import ../spindle { Angle, SampleRate, Speed, Torque, degree, turn }

// Both ends are inside the range.
pub data TorqueRange { min: Torque, max: Torque }
pub data AngleRange { min: Angle, max: Angle }

pub type Percent = Int where 1 <= it <= 99
pub type TimeLimit = Duration where 0s < it <= 1h

pub data Recipe {
  // A bolt passes with a final torque, and an angle after seating, in these ranges.
  torque: TorqueRange,
  angle: AngleRange,

  // How far a sound bolt turns forward before it seats.
  rundown: AngleRange,

  // A sound thread never takes more torque than this before the bolt seats.
  free_torque: Torque,

  // A torque that's certain not to stretch the bolt.
  safe_torque: Torque,

  // A seated bolt gains at least this much torque in each degree. Try a fifth of what the joint
  // really gains.
  seating_slope: Torque,

  // How far ahead of its seat a bolt may be loaded, from where its curve last rose above
  // `free_torque`. With none, a thread that binds just before the seat is taken for a gasket.
  seating_allowance: Angle? = none,

  // The bolt is yielding when the slope has fallen to this share of the straight part's.
  yield_percent: Percent = 50,

  // Samples are averaged into points this far apart, and the slope is fitted to the last 16. Make
  // it about 1/250 of the angle from seating to yield.
  point_spacing: Angle = degree / 4,

  // To find the thread, the bolt is turned back so that it drops into the start, and then forward.
  back_angle: Angle = turn,
  start_angle: Angle = turn,

  finding_speed: Speed = 120,
  rundown_speed: Speed = 600,
  tightening_speed: Speed = 20,

  // How long one attempt may turn for, and how long the spindle may then take to stop.
  time_limit: TimeLimit = 20s,
  braking_limit: TimeLimit = 250ms,

  // How often a crossed thread is backed out and started again.
  retries: u8 = 1,
}

pub table RecipeProblem | rule: Str {
  torques_out_of_order  | "it needs 0 < free_torque < safe_torque < torque.min <= torque.max"
  angles_out_of_order   | "it needs 0 < angle.min <= angle.max"
  rundown_out_of_order  | "it needs 0 <= start_angle <= rundown.min < rundown.max"
  negative_back_angle   | "back_angle can't be negative"
  slope_not_positive    | "seating_slope must be more than 0"
  spacing_not_positive  | "point_spacing must be more than 0"
  negative_allowance    | "seating_allowance can't be negative"
}

// Returns the first thing that makes the recipe unusable.
pub fn Recipe.problem(self) -> RecipeProblem? {
  if not (0 < @free_torque < @safe_torque < @torque.min <= @torque.max) {
    return :torques_out_of_order
  }

  if not (0 < @angle.min <= @angle.max) { return :angles_out_of_order }
  if not (0 <= @start_angle <= @rundown.min < @rundown.max) { return :rundown_out_of_order }
  if @back_angle < 0 { return :negative_back_angle }
  if @seating_slope <= 0 { return :slope_not_positive }
  if @point_spacing <= 0 { return :spacing_not_positive }
  if @seating_allowance is some(allowance) and allowance < 0 { return :negative_allowance }
  none
}

internal fn Recipe.slowest_speed(self) -> Speed {
  min(@finding_speed, min(@rundown_speed, @tightening_speed))
}

// Whether a spindle's samples come often enough for the recipe's speeds. From one to the next it
// may turn 16 point spacings, which is one window of the slope, and just 2 while it's tightening.
pub fn Recipe.suits_rate(self, rate: SampleRate) -> Bool {
  // One rpm is 600 hundredths of a degree a second.
  600 * max(@finding_speed, @rundown_speed) <= 16 * @point_spacing * rate
    and 600 * @tightening_speed <= 2 * @point_spacing * rate
}
