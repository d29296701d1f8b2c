// Runs the spindle. Nothing else in the package calls its port.
import ../spindle { Spindle }
import ./attempt { Attempt, is_turning }
import ./recipe { Recipe }
import ./report { Report }

// Whether every sample so far has arrived, and had no more torque than this.
spec fn stayed_under(limit: Int) -> Bool {
  every Spindle.read() returned reading { reading is some(sample) and sample.torque <= limit }
}

// Makes one attempt on the bolt at a position.
pub fn run_attempt(position: Str, recipe: Recipe) -> Report {
  proved require recipe.problem() is none

  // The spindle is never driven after a sample that's lost or too high, and never left running.
  claim before Spindle.drive(command) { command is :brake or stayed_under(recipe.torque.max) }
  claim last Spindle.drive(command) returned _ and command is :brake
  claim terminates

  // A pass rests on what the spindle read at this position, and on this recipe.
  claim Spindle.begin.calls.size == 1 and Spindle.begin(position) called
  claim result.recipe == recipe
  claim if result.verdict is :passed { stayed_under(recipe.torque.max) }
  claim if result.verdict is :passed { Spindle.read returned some(result.measured.final) }

  // No torque that was read is left out of the report.
  claim every Spindle.read() returned reading {
    if reading is some(sample) { sample.torque <= result.measured.peak_torque }
  }

  var attempt = Attempt.new(recipe, Spindle.begin(position))
  while attempt.stage is not :stopped {
    decreases attempt.samples_left()
    invariant attempt.recipe == recipe
    invariant if is_turning(attempt.stage) { stayed_under(recipe.torque.max) }
    invariant is_turning(attempt.stage)
      or (last Spindle.drive(command) returned _ and command is :brake)
    invariant every Spindle.read() returned reading {
      if reading is some(sample) {
        sample.torque <= attempt.peak_torque
      } else {
        attempt.fault is not none
      }
    }

    invariant attempt.stage is :backing
      or attempt.fault is not none
      or Spindle.read returned some(attempt.final)

    Spindle.drive(attempt.step(Spindle.read()))
  }

  attempt.report()
}
