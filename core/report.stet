// The record of one attempt on a bolt.
import ../spindle { Sample, Torque }
import ./knees { Knees }
import ./measurements {
  Measurements, has_done, has_held, is_under_limits, is_within, is_within_allowance,
}
import ./recipe { Recipe, Step, StepNumber }
import ./retry { Evidence, Start }
import ./verdict { Fault, Verdict }

pub type Report {
  pub readonly position: Text,
  pub readonly step: StepNumber,
  pub readonly verdict: Verdict,
  pub readonly recipe: Recipe,
  pub readonly measured: Measurements,

  // At most 64 points of torque against angle, from the start of the thread or of a later step, to
  // the final sample.
  pub readonly curve: List<Sample>,

  // What was learned of the curve's slope, for the next step to go on from.
  internal readonly knees: Knees,

  // What `may_retry` needs to know, beyond the verdict and the measurements.
  internal readonly evidence: Evidence,
}
  claim if @evidence.lone_loss is not none { @verdict == :rejected(:bad_reading) }
  claim if @knees.last_unloaded is some(foot) { foot.torque <= @recipe.free_torque }
  claim @measured.seated_at is none
    or (@measured.loaded_at is not none and @knees.seated_at is not none)
  claim @step <= @recipe.step_count()
  claim if @verdict is :passed {
    @step == @recipe.step_count() and is_within(@measured, @recipe)
  }
  claim if @verdict is :step_done {
    @step < @recipe.step_count() and is_under_limits(@measured, @recipe)
  }

  claim @verdict is :rejected(_)
    or (has_done(@measured, @recipe.step(@step)) and has_held(@measured))

  claim if @step == 1 and @knees.is_seat_unclear(@recipe) { @verdict is :rejected(_) }

  // A thread that bound is never blamed on the bolt's torque or angle.
  claim if @verdict is :rejected(fault) and is_over_allowance(@measured, @recipe) {
    not is_about_ranges(fault)
  }

  // A bolt that never carried more than the safe torque isn't said to have yielded.
  claim @measured.yielded_at is none or @measured.peak_torque > @recipe.safe_torque

// Callers can compare reports, though they can't see every field.
Report is Equal

spec fn is_over_allowance(measured: Measurements, recipe: Recipe) -> Bool {
  measured.seated_at is not none and not is_within_allowance(measured, recipe)
}

spec fn is_about_ranges(fault: Fault) -> Bool {
  fault is :torque_low | :torque_high | :angle_low | :angle_high
}

// The fault that cut an attempt short is its verdict. But a thread that bound puts out both the
// torque and the angle, so it comes before their faults.
pub spec fn is_rejected_for(report: Report, fault: Fault) -> Bool {
  is_outranked = is_about_ranges(fault) and is_over_allowance(report.measured, report.recipe)
  report.verdict == :rejected(if is_outranked { :crossed } else { fault })
}

// The number of the step that follows `done`.
pub spec fn step_after(done: Report?) -> Int {
  if done is some(report) { report.step + 1 } else { 1 }
}

spec fn has_yielded_early(measured: Measurements, step: Step) -> Bool {
  step is :to_torque(_) and measured.yielded_at is not none
}

// Whether a torque is so far below an earlier one that the thread or the bolt must have given way.
internal fn has_collapsed(torque: Torque, highest: Torque) -> Bool { 4 * torque < 3 * highest }

// Judges an attempt once the spindle has stopped. `fault` is whatever cut it short, and is none if
// it was stopped at the end of its step, or because the bolt had yielded.
internal fn Report.new(
  position: Str,
  recipe: Recipe,
  step: StepNumber,
  fault: Fault?,
  measured: Measurements,
  take curve: List<Sample>,
  knees: Knees = Knees.new(),
  evidence: Evidence = Evidence.new(Start {}),
) -> Report {
  proved require evidence.lone_loss is none or fault == :bad_reading
  proved require if knees.last_unloaded is some(foot) { foot.torque <= recipe.free_torque }
  proved require step <= recipe.step_count()
  proved require fault is not none
    or (measured.seated_at is not none
      and (has_done(measured, recipe.step(step)) or has_yielded_early(measured, recipe.step(step))))
  proved require measured.seated_at is none
    or (measured.loaded_at is not none and knees.seated_at is not none)
  proved require measured.yielded_at is none or measured.peak_torque > recipe.safe_torque

  spec is_sound = fault is none and has_done(measured, recipe.step(step)) and has_held(measured)
  spec has_seat = step > 1 or not knees.is_seat_unclear(recipe)

  claim (result.verdict is :passed)
    == (is_sound and has_seat and step == recipe.step_count() and is_within(measured, recipe))
  claim (result.verdict is :step_done)
    == (is_sound and has_seat and step < recipe.step_count() and is_under_limits(measured, recipe))
  claim if fault is none and has_held(measured) {
    (result.verdict == :rejected(:yielded)) == has_yielded_early(measured, recipe.step(step))
  }

  claim if fault is some(cause) { is_rejected_for(result, cause) }
  claim if fault is none {
    (result.verdict == :rejected(:crossed)) == (is_sound and is_over_allowance(measured, recipe))
  }

  claim result.position == position and result.recipe == recipe and result.step == step
  claim result.measured == measured and result.curve == old curve and result.evidence == evidence

  var found = fault else final_fault(recipe, step, measured)
  if found is none | some(:torque_low | :torque_high | :angle_low | :angle_high)
      and has_bound(recipe, measured) {
    found = :crossed
  }

  if found is none and step == 1 and knees.is_seat_unclear(recipe) { found = :seat_unclear }
  verdict: Verdict = match found {
    some(cause) => :rejected(cause)
    none => if step == recipe.step_count() { :passed } else { :step_done }
  }

  Report { position, step, verdict, recipe, measured, curve, knees, evidence }
}

// The seat can move until the brake goes on, so this can't be judged any sooner.
fn has_bound(recipe: Recipe, measured: Measurements) -> Bool {
  recipe.seating_allowance is some(allowance)
    and measured.loaded_ahead() is some(ahead)
    and ahead > allowance
}

fn final_fault(recipe: Recipe, step: StepNumber, measured: Measurements) -> Fault? {
  angle = measured.angle_after_seating() else panic("a step can't end before its bolt seats")
  is_last = step == recipe.step_count()
  if has_collapsed(measured.final.torque, measured.clamping_peak()) { return :stripped }
  if recipe.step(step) is :to_torque(_) and measured.yielded_at is not none { return :yielded }
  if max(measured.peak_torque, measured.final.torque) > recipe.torque.max { return :torque_high }
  if is_last and measured.final.torque < recipe.torque.min { return :torque_low }
  if angle > recipe.angle.max { return :angle_high }
  if is_last and angle < recipe.angle.min { return :angle_low }
  none
}

// Whether the driver may back the bolt out and try again by itself.
pub fn Report.may_retry(self) -> Bool {
  claim if result { is_unstretched(self) }

  @evidence.allows_retry(@verdict, @measured, @recipe)
}

// The bolt wasn't seen to yield, and can't have done so unseen.
pub spec fn is_unstretched(report: Report) -> Bool {
  report.measured.yielded_at is none
    and report.measured.seated_at is none
    and report.measured.peak_torque <= report.recipe.safe_torque
}
