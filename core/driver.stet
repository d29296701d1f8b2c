// Runs the spindle. Nothing else in the package calls its port.
import ../spindle { Spindle }
import ./attempt { Attempt, is_turning }
import ./recipe { Recipe }
import ./report { Measurements, Report, is_unstretched }

// Whether every sample so far has arrived, and had no more torque than this.
spec fn stayed_under(limit: Int) -> Bool {
  every Spindle.read() returned reading { reading is some(sample) and sample.torque <= limit }
}

// Tightens the bolt at a position, with any retries, and returns a report for each attempt.
pub fn run_bolt(position: Str, recipe: Recipe) -> List<Report> {
  proved require recipe.problem() is none

  // A bolt that has yielded is never retried.
  claim before run_attempt(_, _, _) {
    every run_attempt returned earlier { is_unstretched(earlier) }
  }

  // The same from the bolt's side: no attempt follows a torque that could have stretched it.
  claim before Spindle.begin(_) { stayed_under(recipe.safe_torque) }

  claim before Spindle.begin(place) { place == position }
  claim 1 <= result.size <= Int(recipe.retries) + 1
  claim last run_attempt returned latest and result.last() == latest
  claim every report in result { report.position == position and report.recipe == recipe }

  var reports = List<Report>(), crossed: Measurements? = none
  loop {
    invariant reports.size <= recipe.retries
    invariant every report in reports { report.position == position and report.recipe == recipe }
    invariant stayed_under(recipe.safe_torque)
    invariant every run_attempt returned earlier { is_unstretched(earlier) }

    report = run_attempt(position, recipe, crossed)
    is_final = not report.may_retry() or reports.size == recipe.retries
    crossed = report.measured
    reports.push(report)
    if is_final { return reports }
  }
}

fn run_attempt(position: Str, recipe: Recipe, crossed: Measurements?) -> Report {
  proved require recipe.problem() is none

  // The spindle is never driven after a sample that's lost or too high, and never left running.
  claim before Spindle.drive(command) { command is :brake or stayed_under(recipe.torque.max) }
  claim last Spindle.drive(command) returned _ and command is :brake
  claim terminates

  // Each sample goes to the state machine, and its answer goes to the spindle before the next one.
  claim before Attempt.step(_, reading) { last Spindle.read returned latest and latest == reading }
  claim before Spindle.drive(command) { last Attempt.step returned answer and answer == command }
  claim before Spindle.read() {
    Attempt.step.calls.size == Spindle.read.calls.size
      and Spindle.drive.calls.size == Spindle.read.calls.size
  }

  // A pass rests on what the spindle read at this position, and on this recipe.
  claim Spindle.begin.calls.size == 1 and Spindle.begin(position) called
  claim result.position == position and result.recipe == recipe
  claim if result.verdict is :passed { stayed_under(recipe.torque.max) }
  claim if result.verdict is :passed { Spindle.read returned some(result.measured.final) }

  claim if result.verdict == :rejected(:crossed) { stayed_under(result.measured.peak_torque) }

  // No torque that was read is left out of the report.
  claim every Spindle.read() returned reading {
    if reading is some(sample) { sample.torque <= result.measured.peak_torque }
  }

  var attempt = Attempt.new(recipe, Spindle.begin(position), crossed)
  while attempt.stage is not :stopped {
    decreases attempt.samples_left()
    invariant attempt.recipe == recipe
    invariant if is_turning(attempt.stage) { stayed_under(recipe.torque.max) }
    invariant is_turning(attempt.stage)
      or (last Spindle.drive(command) returned _ and command is :brake)
    invariant every Spindle.read() returned reading {
      if reading is some(sample) {
        sample.torque <= attempt.peak_torque
      } else {
        attempt.fault is some(:bad_reading | :brake_failed)
      }
    }

    invariant attempt.stage is :backing
      or attempt.fault is not none
      or Spindle.read returned some(attempt.final)

    Spindle.drive(attempt.step(Spindle.read()))
  }

  attempt.report(position)
}
