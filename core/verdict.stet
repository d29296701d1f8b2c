// The verdict on an attempt, and which fault it names when there are several.
//
// An attempt keeps one fault as it runs, which `prevailing` picks. Once the spindle has stopped,
// `Findings.worst_fault` ranks that with those that only show then.
import ./knees { Knees, has_collapsed }
import ./measurements {
  Measurements, has_done, has_held, is_under_limits, is_within, is_within_allowance,
}
import ./recipe { Recipe, Step, StepNumber }

pub table Fault  | meaning: Str {
  torque_low     | "the bolt ended below the recipe's torque"
  torque_high    | "the torque went above the recipe's"
  angle_low      | "the bolt ended too soon after seating"
  angle_high     | "the bolt turned too far after seating"
  crossed        | "the thread bound before the bolt seated"
  stripped       | "the torque fell away after the bolt seated"
  yielded        | "the bolt yielded before it reached the step's torque"
  loosened       | "the bolt had lost its torque since the step before"
  never_seated   | "the bolt is missing, or its hole has no thread left"
  stuck          | "the bolt wouldn't turn back, and may be tight already"
  timed_out      | "the attempt took too long"
  bad_reading    | "a sample was lost, or its angle or torque was impossible"
  brake_failed   | "the spindle didn't stop in time"
  command_failed | "the spindle didn't take a command"
  seat_unclear   | "the torque rose too suddenly for the samples to place the seat"
}

// Whether it's the spindle that needs attention, and not the bolt.
pub fn Fault.blames_spindle(self) -> Bool { self is :bad_reading | :brake_failed | :command_failed }

// A bolt passes at its last step. An earlier step that goes well is just done.
pub type Verdict = passed | step_done | rejected(Fault)

Verdict is Shown {
  fn text(self) -> Text {
    match self {
      :passed => "passed"
      :step_done => "done, with more steps to come"
      :rejected(fault) => "{fault.name}: {fault.meaning}"
    }
  }
}

// The fault that an attempt keeps when it finds a later one. A spindle's takes the place of a
// bolt's, since the measurements can no longer be trusted. But a failed command doesn't replace an
// earlier fault of the spindle's, which is nearer the cause.
pub fn prevailing(earlier: Fault?, later: Fault) -> Fault {
  kept = earlier else return later
  match later {
    :bad_reading | :brake_failed => later
    :command_failed if not kept.blames_spindle() => later
    else => kept
  }
}

// All that an attempt has found, once the spindle has stopped.
pub data Findings {
  recipe: Recipe,
  step: StepNumber = 1,

  // What it found as it ran. There's none if it was stopped at the end of its step, or because the
  // bolt had yielded, and nothing went wrong under the brake.
  fault: Fault? = none,
  measured: Measurements,
  knees: Knees = Knees.new(),
}

// The attempt was at one of its recipe's steps, and only ended without a fault for a good reason.
pub spec fn Findings.is_complete(self) -> Bool {
  @step <= @recipe.step_count()
    and (@fault is not none
      or (@measured.seated_at is not none
        and (has_done(@measured, @recipe.step(@step))
          or has_yielded_early(@measured, @recipe.step(@step)))))
}

// The measurements agree with each other, and with what was learned of the slope.
pub spec fn Findings.is_consistent(self) -> Bool {
  (if @knees.last_unloaded is some(foot) { foot.torque <= @recipe.free_torque })
    and (@measured.seated_at is none
      or (@measured.loaded_at is not none and @knees.seated_at is not none))
    and (@measured.yielded_at is none or @measured.peak_torque > @recipe.safe_torque)
}

pub fn Findings.verdict(self) -> Verdict {
  proved require @is_complete() and @is_consistent()

  spec goal = @recipe.step(@step)
  spec is_last = @step == @recipe.step_count()
  spec is_intact = @fault is none and @knees.ending != :stripped
  spec is_sound = is_intact and has_done(@measured, goal) and has_held(@measured)
  spec has_seat = @step > 1 or not @knees.is_seat_unclear(@recipe)

  claim (result is :passed) == (is_sound and has_seat and is_last and is_within(@measured, @recipe))
  claim (result is :step_done)
    == (is_sound and has_seat and not is_last and is_under_limits(@measured, @recipe))
  claim if is_intact and has_held(@measured) {
    (result == :rejected(:yielded)) == has_yielded_early(@measured, goal)
  }

  claim if @fault is some(fault) { is_rejected_for(result, fault, @measured, @recipe) }
  claim if @fault is none and @knees.ending == :stripped { result == :rejected(:stripped) }
  claim if is_intact {
    (result == :rejected(:crossed)) == (is_sound and is_over_allowance(@measured, @recipe))
  }

  if @worst_fault() is some(fault) { return :rejected(fault) }
  if @is_last_step() { :passed } else { :step_done }
}

// The first of these wins. A thread that bound puts out both the torque and the angle, so it comes
// before their faults, even one that put the brake on.
fn Findings.worst_fault(self) -> Fault? {
  proved require @is_complete()

  if @fault is some(fault) {
    is_out_of_range = fault is :torque_low | :torque_high | :angle_low | :angle_high
    return if is_out_of_range and @is_loaded_too_far_ahead() { :crossed } else { fault }
  }

  Measurements { final, peak_torque, yielded_at, .. } = @measured
  angle = @measured.angle_after_seating() else panic("a step can't end before its bolt seats")
  if @knees.ending == :stripped { return :stripped }
  if has_collapsed(final.torque, @measured.clamping_peak()) { return :stripped }
  if @recipe.step(@step) is :to_torque(_) and yielded_at is not none { return :yielded }
  if @is_loaded_too_far_ahead() { return :crossed }
  if max(peak_torque, final.torque) > @recipe.torque.max { return :torque_high }
  if @is_last_step() and final.torque < @recipe.torque.min { return :torque_low }
  if angle > @recipe.angle.max { return :angle_high }
  if @is_last_step() and angle < @recipe.angle.min { return :angle_low }
  if @step == 1 and @knees.is_seat_unclear(@recipe) { return :seat_unclear }
  none
}

fn Findings.is_last_step(self) -> Bool { @step == @recipe.step_count() }

// The seat can move for as long as the bolt turns, even under the brake, so the allowance can't be
// judged any sooner.
fn Findings.is_loaded_too_far_ahead(self) -> Bool {
  @recipe.seating_allowance is some(allowance)
    and @measured.loaded_ahead() is some(ahead)
    and ahead > allowance
}

pub spec fn is_over_allowance(measured: Measurements, recipe: Recipe) -> Bool {
  measured.seated_at is not none and not is_within_allowance(measured, recipe)
}

pub spec fn is_about_ranges(fault: Fault) -> Bool {
  fault is :torque_low | :torque_high | :angle_low | :angle_high
}

// The fault that cut an attempt short is its verdict, unless a thread that bound outranks it.
pub spec fn is_rejected_for(
  verdict: Verdict,
  fault: Fault,
  measured: Measurements,
  recipe: Recipe,
) -> Bool {
  is_outranked = is_about_ranges(fault) and is_over_allowance(measured, recipe)
  verdict == :rejected(if is_outranked { :crossed } else { fault })
}

spec fn has_yielded_early(measured: Measurements, step: Step) -> Bool {
  step is :to_torque(_) and measured.yielded_at is not none
}
