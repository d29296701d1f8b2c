// The record of one attempt on a bolt.
import ../spindle { Sample }
import ./knees { Knees }
import ./measurements { Measurements, has_done, has_held, is_under_limits, is_within }
import ./recipe { Recipe, StepNumber }
import ./retry { Evidence, Start }
import ./verdict { Findings, Verdict, is_about_ranges, is_over_allowance }

pub type Report {
  pub readonly position: Text,
  pub readonly step: StepNumber,
  pub readonly verdict: Verdict,
  pub readonly recipe: Recipe,
  pub readonly measured: Measurements,

  // At most 64 points of torque against angle, from the start of the thread or of a later step, to
  // the final sample.
  pub readonly curve: List<Sample>,

  // What was learned of the curve's slope, for the next step to go on from.
  internal readonly knees: Knees,

  // What `may_retry` needs to know, beyond the verdict and the measurements.
  internal readonly evidence: Evidence,
}
  claim if @evidence.lone_loss is not none { @verdict == :rejected(:bad_reading) }
  claim if @knees.last_unloaded is some(foot) { foot.torque <= @recipe.free_torque }
  claim @measured.seated_at is none
    or (@measured.loaded_at is not none and @knees.seated_at is not none)
  claim @step <= @recipe.step_count()
  claim if @verdict is :passed {
    @step == @recipe.step_count() and is_within(@measured, @recipe)
  }
  claim if @verdict is :step_done {
    @step < @recipe.step_count() and is_under_limits(@measured, @recipe)
  }

  claim @verdict is :rejected(_)
    or (has_done(@measured, @recipe.step(@step)) and has_held(@measured))

  claim if @step == 1 and @knees.is_seat_unclear(@recipe) { @verdict is :rejected(_) }

  // A thread that bound is never blamed on the bolt's torque or angle.
  claim if @verdict is :rejected(fault) and is_over_allowance(@measured, @recipe) {
    not is_about_ranges(fault)
  }

  // A bolt that never carried more than the safe torque isn't said to have yielded.
  claim @measured.yielded_at is none or @measured.peak_torque > @recipe.safe_torque

// Callers can compare reports, though they can't see every field.
Report is Equal

// The number of the step that follows `done`.
pub spec fn step_after(done: Report?) -> Int {
  if done is some(report) { report.step + 1 } else { 1 }
}

internal fn Report.new(
  position: Str,
  take findings: Findings,
  take curve: List<Sample>,
  evidence: Evidence = Evidence.new(Start {}),
) -> Report {
  proved require findings.is_complete() and findings.is_consistent()
  proved require evidence.lone_loss is none or findings.fault == :bad_reading

  claim result.verdict == (old findings).verdict()
  claim result.position == position and result.recipe == old findings.recipe
  claim result.step == old findings.step and result.measured == old findings.measured
  claim result.curve == old curve and result.evidence == evidence

  verdict = findings.verdict()
  Findings { recipe, step, measured, knees, .. } = take findings
  Report { position, step, verdict, recipe, measured, curve, knees, evidence }
}

// Whether the driver may back the bolt out and try again by itself.
pub fn Report.may_retry(self) -> Bool {
  claim if result { is_unstretched(self) }

  @evidence.allows_retry(@verdict, @measured, @recipe)
}

// The bolt wasn't seen to yield, and can't have done so unseen.
pub spec fn is_unstretched(report: Report) -> Bool {
  report.measured.yielded_at is none
    and report.measured.seated_at is none
    and report.measured.peak_torque <= report.recipe.safe_torque
}
