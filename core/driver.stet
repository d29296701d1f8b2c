// Runs the spindle. Nothing else in the package calls its port.
import ../spindle { Spindle }
import ./attempt { Attempt, is_turning }
import ./recipe { Recipe }
import ./report { Measurements, Report, is_unstretched }

// Whether every sample so far has arrived, and had no more torque than this.
spec fn stayed_under(limit: Int) -> Bool {
  every Spindle.read() returned reading { reading is :ok(sample) and sample.torque <= limit }
}

// Tightens the bolt at a position, with any retries, and returns a report for each attempt.
pub fn run_bolt(position: Str, recipe: Recipe) -> List<Report> {
  proved require recipe.problem() is none

  // A bolt that has yielded is never retried.
  claim before run_attempt(_, _, _) {
    every run_attempt returned earlier { is_unstretched(earlier) }
  }

  // The same from the bolt's side: no attempt follows a torque that could have stretched it.
  claim before Spindle.begin(_) { stayed_under(recipe.safe_torque) }

  claim before Spindle.begin(place) { place == position }
  claim 1 <= result.size <= Int(recipe.retries) + 1
  claim last run_attempt returned latest and result.last() == latest
  claim every report in result { report.position == position and report.recipe == recipe }

  var reports = List<Report>(), crossed: Measurements? = none
  loop {
    invariant reports.size <= recipe.retries
    invariant every report in reports { report.position == position and report.recipe == recipe }
    invariant stayed_under(recipe.safe_torque)
    invariant every run_attempt returned earlier { is_unstretched(earlier) }

    report = run_attempt(position, recipe, crossed)
    is_final = not report.may_retry() or reports.size == recipe.retries
    crossed = report.measured
    reports.push(report)
    if is_final { return reports }
  }
}

fn run_attempt(position: Str, recipe: Recipe, crossed: Measurements?) -> Report {
  proved require recipe.problem() is none

  // The spindle is never driven after a sample that's lost or too high, and never left running.
  claim before Spindle.drive(command) { command is :brake or stayed_under(recipe.torque.max) }
  claim last Spindle.drive(command) returned _ and command is :brake

  // Every attempt ends. It takes no more readings than fit in the recipe's two time limits and the
  // 10 ms of rest, give or take their rounding.
  claim before Spindle.read() {
    last Spindle.begin returned rate
      and Spindle.read.calls.size
        <= (recipe.time_limit.micros() + recipe.braking_limit.micros() + 10_000) * rate / 1_000_000
          + 4
  }

  // Each sample goes to the state machine, and its answer goes to the spindle before the next one.
  claim before Attempt.step(_, reading) {
    last Spindle.read returned latest
      and if reading is some(sample) { latest == :ok(sample) } else { latest is not :ok(_) }
  }

  claim before Spindle.drive(command) { last Attempt.step returned answer and answer == command }
  claim before Spindle.read() {
    Attempt.step.calls.size == Spindle.read.calls.size
      and Spindle.drive.calls.size == Spindle.read.calls.size
  }

  // A pass rests on what the spindle read at this position, and on this recipe.
  claim Spindle.begin.calls.size == 1 and Spindle.begin(position) called
  claim result.position == position and result.recipe == recipe
  claim if result.verdict is :passed { stayed_under(recipe.torque.max) }
  claim if result.verdict is :passed { Spindle.read returned :ok(result.measured.final) }

  claim if result.verdict == :rejected(:crossed) { stayed_under(result.measured.peak_torque) }

  // No torque that was read is left out of the report.
  claim every Spindle.read() returned reading {
    if reading is :ok(sample) { sample.torque <= result.measured.peak_torque }
  }

  var attempt = Attempt.new(recipe, Spindle.begin(position), crossed)
  spec allowed = attempt.samples_left()
  while attempt.stage is not :stopped {
    invariant Spindle.read.calls.size + attempt.samples_left() <= allowed
    invariant attempt.recipe == recipe
    invariant if is_turning(attempt.stage) { stayed_under(recipe.torque.max) }
    invariant is_turning(attempt.stage)
      or (last Spindle.drive(command) returned _ and command is :brake)
    invariant every Spindle.read() returned reading {
      if reading is :ok(sample) {
        sample.torque <= attempt.peak_torque
      } else {
        attempt.fault is some(:bad_reading | :brake_failed)
      }
    }

    invariant attempt.stage is :backing
      or attempt.fault is not none
      or Spindle.read returned :ok(attempt.final)

    // A cancel loses a sample, and so puts the brake on. It mustn't end the wait for rest too.
    reading = if is_turning(attempt.stage) {
      Spindle.read()
    } else {
      as_cleanup(() => Spindle.read())
    }

    Spindle.drive(attempt.step(if reading is :ok(sample) { sample } else { none }))
    if reading is :timed_out | :canceled | :cut_short(_) { attempt.count_late_wait() }
  }

  attempt.report(position)
}
