// Runs the spindle. Nothing else in the package calls its port.
import ../spindle { Command, SampleRate, Spindle }
import ./attempt { Attempt, Stage, is_turning }
import ./measurements { goes_on_from }
import ./recipe { Recipe }
import ./report { Report, is_unstretched, step_after }
import ./retry { Start }
import ./shelter { Shelter, sheltered }
import ./standstill { encoder_jitter }

// Why an attempt couldn't begin. It turned nothing, and has no report.
pub table NotStarted | meaning: Str {
  no_socket          | "the socket couldn't be put on the bolt"
  rate_too_low       | "the spindle's samples are too far apart for the recipe's speeds"
}

NotStarted is Shown {
  fn text(self) -> Text { @meaning }
}

// The request was canceled before the socket was on.
data Canceled {}

// A report on each attempt that was made, and why the next one wasn't, if it was due.
pub data Run { reports: List<Report>, not_started: NotStarted? = none }

// Whether every sample so far has arrived, and had no more torque than this.
spec fn stayed_under(limit: Int) -> Bool {
  every Spindle.read() returned reading { reading is :ok(sample) and sample.torque <= limit }
}

// The same, of just the samples that have arrived.
spec fn has_read_no_more_than(limit: Int) -> Bool {
  every Spindle.read() returned reading {
    if reading is :ok(sample) { sample.torque <= limit }
  }
}

spec fn has_read_angle(angle: Int) -> Bool {
  any Spindle.read() returned reading { reading is :ok(sample) and sample.angle == angle }
}

// Whether a sample had this torque, at an angle in this range.
spec fn has_read_torque(torque: Int, from: Int, to: Int) -> Bool {
  any Spindle.read() returned reading {
    reading is :ok(sample) and sample.torque == torque and from <= sample.angle <= to
  }
}

// Whether a sample at this angle had nine tenths of this torque.
spec fn has_read_load(angle: Int, torque: Int) -> Bool {
  any Spindle.read() returned reading {
    reading is :ok(sample) and sample.angle == angle and 10 * sample.torque >= 9 * torque
  }
}

// Whether the spindle has been further from its start than play could take it, with no load.
spec fn has_left_play(recipe: Recipe) -> Bool {
  any Spindle.read() returned reading {
    reading is :ok(sample)
      and sample.angle.abs() > recipe.take_up
      and sample.torque <= recipe.free_torque
  }
}

// Whether the spindle has taken every command so far.
spec fn has_obeyed() -> Bool {
  every Spindle.drive(_) returned answer { answer is :done }
}

// Whether no reading and no command has failed so far.
spec fn has_worked() -> Bool {
  has_obeyed() and every Spindle.read() returned reading { reading is :ok(_) }
}

// Whether the spindle has taken every command, and any sample that it lost was followed by a new
// attempt.
pub spec fn has_recovered() -> Bool {
  has_obeyed()
    and after Spindle.read() returned reading { reading is :ok(_) or Spindle.begin called }
}

spec fn has_lost_at_most_one() -> Bool {
  after Spindle.read() returned reading {
    reading is :ok(_) or every Spindle.read() returned later { later is :ok(_) }
  }
}

// Whether every sample so far has left the attempt without a fault.
spec fn has_seen_no_fault() -> Bool {
  every Attempt.step(attempt, _) returned _ {
    attempt.fault is none and attempt.knees.ending != :stripped
  }
}

pub spec fn was_told_to_brake() -> Bool {
  last Spindle.drive(command) returned _ and command is :brake
}

pub spec fn only_tightened(recipe: Recipe) -> Bool {
  every Spindle.drive(command) returned _ {
    command is :brake or command == :forward(recipe.tightening_speed)
  }
}

// Runs the step after `done` on the bolt at a position, or else its first step, with any retries.
pub fn run_bolt(position: Str, recipe: Recipe, done: Report? = none) -> Run {
  proved require recipe.problem() is none
  proved require if done is some(report) {
    report.verdict is :step_done and report.recipe == recipe
  }

  // A bolt that has yielded is never retried.
  claim before run_attempt(_, _, _, _, _) {
    every run_attempt returned earlier { is_unstretched(earlier) }
  }

  // The same from the bolt's side: no attempt follows a torque that could have stretched it.
  claim before Spindle.begin(_) { has_read_no_more_than(recipe.safe_torque) }

  // Until a bolt has been seen to run free, it may have been snug from the start. No attempt
  // follows any load on such a bolt, and none backs it out.
  claim before Spindle.begin(_) {
    has_left_play(recipe) or has_read_no_more_than(recipe.free_torque)
  }

  claim before run_attempt(_, _, _, start, _) { has_left_play(recipe) or start == Start {} }

  // No attempt follows a command that failed.
  claim before Spindle.begin(_) { has_obeyed() }

  // Each attempt that's retried crossed its thread, or had one lost sample as its only fault.
  claim before run_attempt(_, _, _, _, _) {
    every run_attempt returned earlier {
      earlier.verdict == :rejected(:crossed) or earlier.evidence.lone_loss is not none
    }
  }

  // A later step is never retried, and never turns the bolt back.
  claim if done is not none { run_attempt.calls.size <= 1 and only_tightened(recipe) }

  // Each attempt has the socket put on this bolt first, and runs at the rate that came back.
  claim before Spindle.begin(place) { place == position }
  claim before run_attempt(_, _, rate, _, _) {
    last Spindle.begin returned :ok(rate)
      and recipe.suits_rate(rate)
      and Spindle.begin.calls.size == run_attempt.calls.size + 1
  }

  claim never uses Spindle except [Spindle.begin, run_attempt]

  claim result.reports.size == run_attempt.calls.size <= Int(recipe.retries) + 1
  claim every run_attempt returned report { result.reports.has(report) }
  claim every report in result.reports { report.position == position and report.recipe == recipe }
  claim if result.reports.last() is some(latest) {
    last run_attempt returned latest
      and latest.step == step_after(done)
      and (if done is some(earlier) { goes_on_from(latest.measured, earlier.measured) })
      and was_told_to_brake()
      and (has_recovered() or (latest.verdict is :rejected(fault) and fault.blames_spindle()))
  } else {
    result.not_started is not none and Spindle.drive never called
  }

  var reports = List<Report>(), start = Start {}
  loop {
    invariant reports.size <= recipe.retries
    invariant if reports.last() is some(latest) {
      last run_attempt returned latest and was_told_to_brake() and done is none and latest.step == 1
    } else {
      Spindle.drive never called
    }

    invariant every report in reports { report.position == position and report.recipe == recipe }
    invariant has_read_no_more_than(recipe.safe_torque) and has_obeyed()
    invariant has_left_play(recipe)
      or (start == Start {} and has_read_no_more_than(recipe.free_torque))
    invariant every run_attempt returned earlier { is_unstretched(earlier) }
    invariant every run_attempt returned earlier {
      earlier.verdict == :rejected(:crossed) or earlier.evidence.lone_loss is not none
    }

    rate = begin(position, recipe) catch failure {
      // A cancel can look like a late sample, and only shows here. That sample's fault then stands.
      not_started: NotStarted? = match failure {
        NotStarted(cause) => cause
        Canceled(_) => if reports.last()?.evidence.lone_loss is none { :no_socket } else { none }
      }

      return Run { reports, not_started }
    }

    report = run_attempt(position, recipe, rate, start, done)
    is_final = not report.may_retry() or reports.size == recipe.retries
    start = start.after(report.evidence, report.measured)
    reports.push(report)
    if is_final { return Run { reports } }
  }
}

// A canceled task's call doesn't reach the spindle. Asking `tasks` about that instead would need a
// grant from every program that imports the package.
fn begin(position: Str, recipe: Recipe) -> SampleRate fails NotStarted | Canceled {
  answer = Spindle.begin(position)
  if answer is :canceled { fail Canceled {} }
  :ok(rate) = answer else fail NotStarted.no_socket
  if not recipe.suits_rate(rate) { fail NotStarted.rate_too_low }
  rate
}

fn run_attempt(
  position: Str,
  recipe: Recipe,
  rate: SampleRate,
  start: Start,
  done: Report? = none,
) -> Report {
  proved require recipe.problem() is none
  proved require if done is some(report) {
    report.verdict is :step_done and report.recipe == recipe
  }

  // The spindle is never driven after a sample that's lost or too high, and never left running.
  claim before Spindle.drive(command) { command is :brake or stayed_under(recipe.torque.max) }
  claim was_told_to_brake()

  // A cancel can't keep the brake from the spindle, since it can only be sent from a shelter.
  claim never uses Spindle.drive except [send_brake, send_motion]

  // After a command fails, the brake is sent before anything else, and the bolt is rejected.
  claim before Spindle.drive(command) { command is :brake or has_obeyed() }
  claim before Spindle.read() { has_obeyed() or was_told_to_brake() }
  claim has_worked() or (result.verdict is :rejected(fault) and fault.blames_spindle())

  // A loss that may be retried was the only one, and every command was taken.
  claim if result.evidence.lone_loss is not none { has_obeyed() and has_lost_at_most_one() }

  claim if result.evidence.has_run_free { start.has_run_free or has_left_play(recipe) }

  // Every attempt ends. It takes no more readings than fit in the recipe's two time limits and the
  // time to see it at rest, give or take their rounding.
  spec rest_micros = if recipe.slowest_speed() < 3 { 30_000 } else { 10_000 }

  claim before Spindle.read() {
    Spindle.read.calls.size
      <= (recipe.time_limit.micros() + recipe.braking_limit.micros() + rest_micros) * rate
          / 1_000_000
        + 4
  }

  // Each sample goes to the state machine, and its answer goes to the spindle before the next one.
  claim before Attempt.step(_, reading) {
    last Spindle.read returned latest
      and if reading is some(sample) { latest == :ok(sample) } else { latest is not :ok(_) }
  }

  claim before Spindle.drive(command) {
    (last Attempt.step returned answer and answer == command) or not has_obeyed()
  }

  claim before Spindle.read() {
    Attempt.step.calls.size == Spindle.read.calls.size
      and Spindle.drive.calls.size == Spindle.read.calls.size + Attempt.lose_command.calls.size
  }

  // A later step only turns forward, and adds to the angle from a reading that had the load.
  claim result.step == step_after(done)
  claim if done is some(earlier) {
    only_tightened(recipe)
      and goes_on_from(result.measured, earlier.measured)
      and if result.measured.taken_up_at is some(angle) {
        angle <= recipe.take_up and has_read_load(angle, earlier.measured.load())
      }
  }

  // A step that goes well rests on what the spindle read at this position, and on this recipe.
  claim Spindle.begin never called
  claim result.position == position and result.recipe == recipe
  claim if result.verdict is not :rejected(_) { stayed_under(recipe.torque.max) }

  // The torque that's judged was read at most 0.4° before the final angle, which was read too.
  claim if result.verdict is not :rejected(_) {
    final = result.measured.final
    has_read_angle(final.angle) and has_read_torque(final.torque, final.angle - 40, final.angle)
  }

  claim if result.verdict is not :rejected(_) {
    last Spindle.read returned :ok(at_rest)
      and at_rest.angle - result.measured.final.angle <= encoder_jitter
  }

  claim if result.verdict == :rejected(:crossed) { stayed_under(result.measured.peak_torque) }

  // The seat and the load's start that a first step finds are those that stood once the brake was
  // on and the bolt had stopped turning.
  claim every Attempt.step(attempt, _) returned command {
    if command is :brake
        and done is none
        and attempt.furthest.sample.angle == result.measured.final.angle {
      attempt.knees.seated_at == result.measured.seated_at
        and attempt.knees.loaded_at == result.measured.loaded_at
    }
  }

  // A thread that was seen to cross or strip at any sample doesn't pass, nor does any other fault.
  claim if result.verdict is not :rejected(_) { has_seen_no_fault() }

  // No torque that was read is left out of the report.
  claim every Spindle.read() returned reading {
    if reading is :ok(sample) { sample.torque <= result.measured.peak_torque }
  }

  var attempt = if done is some(report) {
    Attempt.after(report, rate)
  } else {
    Attempt.new(recipe, rate, start)
  }

  spec allowed = attempt.samples_left()
  while attempt.stage is not :stopped {
    invariant Spindle.read.calls.size + attempt.samples_left() <= allowed
    invariant attempt.recipe == recipe and attempt.number == step_after(done)
    invariant if attempt.evidence.has_run_free { start.has_run_free or has_left_play(recipe) }
    invariant attempt.take_up?.earlier == done?.measured
      and (done is none or only_tightened(recipe))
    invariant if attempt.take_up?.at is some(angle) and done is some(earlier) {
      angle <= recipe.take_up and has_read_load(angle, earlier.measured.load())
    }

    invariant every Attempt.step(earlier, _) returned command {
      if command is :brake {
        not is_turning(attempt.stage)
          and earlier.furthest.sample.angle <= attempt.furthest.sample.angle
          and if earlier.furthest.sample.angle == attempt.furthest.sample.angle {
            earlier.knees.seated_at == attempt.knees.seated_at
              and earlier.knees.loaded_at == attempt.knees.loaded_at
          }
      }
    }

    invariant attempt.fault is not none
      or (has_seen_no_fault() and attempt.knees.ending != :stripped)
    invariant if is_turning(attempt.stage) { stayed_under(recipe.torque.max) }
    invariant is_turning(attempt.stage) or was_told_to_brake()
    invariant if attempt.evidence.lone_loss is not none or is_turning(attempt.stage) {
      has_obeyed() and has_lost_at_most_one()
    }

    invariant has_obeyed() or (attempt.fault is some(fault) and fault.blames_spindle())
    invariant every Spindle.read() returned reading {
      if reading is :ok(sample) {
        sample.torque <= attempt.peaks.highest
      } else {
        attempt.fault is some(fault) and fault.blames_spindle()
      }
    }

    invariant attempt.stage is :backing | :taking_up
      or attempt.fault is not none
      or (has_read_angle(attempt.furthest.sample.angle)
        and has_read_torque(
          attempt.furthest.sample.torque,
          attempt.furthest.leg.angle - 4 * encoder_jitter,
          attempt.furthest.sample.angle,
        )
        and has_read_torque(
          attempt.furthest.leg.torque, attempt.furthest.leg.angle, attempt.furthest.sample.angle,
        )
        and (attempt.furthest.doubts == 0
          or Spindle.read returned :ok(attempt.furthest.first_doubt)))

    invariant if attempt.stage is :stopped and attempt.fault is none {
      last Spindle.read returned :ok(at_rest)
        and at_rest.angle - attempt.furthest.sample.angle <= encoder_jitter
    }

    reading = read(attempt.stage)
    answer = drive(attempt.step(if reading is :ok(sample) { sample } else { none }))
    if answer is not :done {
      attempt.lose_command()
      _ = drive(:brake)  // The attempt is at fault already, so a second failure adds nothing.
    }

    is_late = reading is :timed_out | :canceled | :cut_short(_)
      or answer is :timed_out | :canceled | :cut_short(_)
    if is_late { attempt.count_late_wait() }
  }

  attempt.report(position)
}

// A cancel loses a sample, and so puts the brake on. It mustn't end the wait for rest too.
fn read(stage: Stage) -> Spindle.read {
  if is_turning(stage) { Spindle.read() } else { as_cleanup(() => Spindle.read()) }
}

fn drive(command: Command) -> Spindle.drive {
  if command is :brake { sheltered(shelter => send_brake(shelter)) } else { send_motion(command) }
}

fn send_brake(_shelter: Shelter) -> Spindle.drive { Spindle.drive(:brake) }

fn send_motion(command: Command) -> Spindle.drive {
  proved require command is not :brake

  Spindle.drive(command)
}
