// How one kind of bolt is tightened, and what it has to measure in order to pass.
import ../spindle { Angle, SampleRate, Speed, Torque, degree, one_rpm, turn }

// Both ends are inside the range.
pub data TorqueRange { min: Torque, max: Torque }
pub data AngleRange { min: Angle, max: Angle }

pub type Percent = Int where 1 <= it <= 99
pub type TimeLimit = Duration where 0s < it <= 1h

pub type Step = to_torque(Torque) | by_angle(Angle) | to_yield

const max_steps = 4

// A recipe's steps count from 1.
pub type StepNumber = Int where 1 <= it <= max_steps

pub data Recipe {
  // A bolt passes with a final torque, and an angle after seating, in these ranges.
  torque: TorqueRange,
  angle: AngleRange,

  // Up to four: rising steps to a torque, and then perhaps steps by an angle, or one to yield.
  // Without any, there's one step, to yield.
  steps: List<Step> = [],

  // How far the spindle may turn in a later step, before it has nine tenths of the load that the
  // bolt was left with. Leave room for the socket's play, and for the joint to have settled. A bolt
  // that binds this soon in its first step is taken to be snug already, and isn't retried.
  take_up: Angle = 30 * degree,

  // How far a sound bolt turns forward before it seats.
  rundown: AngleRange,

  // A sound thread never takes more torque than this before the bolt seats.
  free_torque: Torque,

  // A torque that's certain not to stretch the bolt.
  safe_torque: Torque,

  // A seated bolt gains at least this much torque in each degree. Try a fifth of what the joint
  // really gains.
  seating_slope: Torque,

  // How far ahead of its seat a bolt may be loaded, from where its curve last rose above
  // `free_torque`. With none, a thread that binds just before the seat is taken for a gasket.
  seating_allowance: Angle? = none,

  // The bolt is yielding when the slope has fallen to this share of the straight part's.
  yield_percent: Percent = 50,

  // Samples are averaged into points this far apart, and the slope is fitted to the last 16. Make
  // it about 1/250 of the angle from seating to yield.
  point_spacing: Angle = degree / 4,

  // To find the thread, the bolt is turned back so that it drops into the start, and then forward.
  back_angle: Angle = turn,
  start_angle: Angle = turn,

  finding_speed: Speed = 120,
  rundown_speed: Speed = 600,
  tightening_speed: Speed = 20,

  // How long one attempt may turn for, and how long the spindle may then take to stop.
  time_limit: TimeLimit = 20s,
  braking_limit: TimeLimit = 250ms,

  // How often one request may back its bolt out and start again, after a crossed thread or a lost
  // sample.
  retries: u8 = 1,
}

pub table RecipeProblem | rule: Str {
  torques_out_of_order  | "it needs 0 < free_torque < safe_torque < torque.min <= torque.max"
  angles_out_of_order   | "it needs 0 < angle.min <= angle.max"
  rundown_out_of_order  | "it needs 0 <= start_angle <= rundown.min < rundown.max"
  negative_back_angle   | "back_angle can't be negative"
  slope_not_positive    | "seating_slope must be more than 0"
  spacing_not_positive  | "point_spacing must be more than 0"
  negative_allowance    | "seating_allowance can't be negative"
  negative_take_up      | "take_up can't be negative"
  too_many_steps        | "it can't have more than four steps"
  steps_out_of_order    | "its steps go to torques first, and then by angles or once to yield"
  bad_step_torque       | "its steps' torques must rise, from over free_torque to at most torque.max"
  bad_step_angle        | "a step's angle must be more than 0"
  last_torque_too_low   | "a last step to a torque must reach torque.min"
}

// Returns the first thing that makes the recipe unusable.
pub fn Recipe.problem(self) -> RecipeProblem? {
  if not (0 < @free_torque < @safe_torque < @torque.min <= @torque.max) {
    return :torques_out_of_order
  }

  if not (0 < @angle.min <= @angle.max) { return :angles_out_of_order }
  if not (0 <= @start_angle <= @rundown.min < @rundown.max) { return :rundown_out_of_order }
  if @back_angle < 0 { return :negative_back_angle }
  if @seating_slope <= 0 { return :slope_not_positive }
  if @point_spacing <= 0 { return :spacing_not_positive }
  if @seating_allowance is some(allowance) and allowance < 0 { return :negative_allowance }
  if @take_up < 0 { return :negative_take_up }
  if @steps.size > max_steps { return :too_many_steps }
  @steps_problem()
}

fn Recipe.steps_problem(self) -> RecipeProblem? {
  if @steps is [:to_yield] { return none }
  for at, step in @steps {
    match (@steps.get(at - 1), step) {
      (none, :to_torque(torque)) => if torque <= @free_torque { return :bad_step_torque }
      (some(:to_torque(lower)), :to_torque(torque)) => if torque <= lower {
        return :bad_step_torque
      }
      (some(:to_torque(_) | :by_angle(_)), :by_angle(angle)) => if angle <= 0 {
        return :bad_step_angle
      }
      (some(:to_torque(_)), :to_yield) => {}
      else => return :steps_out_of_order
    }

    if step is :to_torque(torque) and torque > @torque.max { return :bad_step_torque }
  }

  if @steps.last() is some(:to_torque(torque)) and torque < @torque.min {
    return :last_torque_too_low
  }

  none
}

pub fn Recipe.step_count(self) -> Size { max(@steps.size, 1) }

pub fn Recipe.step(self, number: StepNumber) -> Step {
  require number <= @step_count()

  if @steps.is_empty() { :to_yield } else { @steps[number - 1] }
}

internal fn Recipe.slowest_speed(self) -> Speed {
  min(@finding_speed, min(@rundown_speed, @tightening_speed))
}

// Whether a spindle's samples come often enough for the recipe's speeds. From one to the next it
// may turn 16 point spacings, which is one window of the slope, and just 2 while it's tightening.
pub fn Recipe.suits_rate(self, rate: SampleRate) -> Bool {
  max(@finding_speed, @rundown_speed) * one_rpm <= 16 * @point_spacing * rate
    and @tightening_speed * one_rpm <= 2 * @point_spacing * rate
}
