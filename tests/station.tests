// Runs one simulated bolt. Call `fasten` to run all its steps, or make a `Station` to run one at a
// time, or to look at a failure. Either takes a `Tap`, to make the spindle go wrong.
import random
import sim
import wrench { Part, Position, Recipe, Record, Report, Step, Verdict }
import ../core/samples { m10 }
import ../simulator { Bolt, Joint, Simulator }
import ../spindle { SampleRate, Spindle, Torque }
import ./tap { Tap }

// Whether the report has this torque to 0.5 N·m, and this angle after seating to 2°.
pub fn ended_at(report: Report, torque: F64, degrees: F64) -> Bool {
  (F64(report.measured.final.torque) / 1000.0 - torque).abs() <= 0.5
    and report.measured.angle_after_seating() is some(angle)
    and (F64(angle) / 100.0 - degrees).abs() <= 2.0
}

// Whether the report has a yield point, within 2° of this angle after seating.
pub fn yields_at(report: Report, degrees: F64) -> Bool {
  report.measured.yielded_at is some(knee)
    and report.measured.seated_at is some(seat)
    and (F64(knee - seat) / 100.0 - degrees).abs() <= 2.0
}

pub fn m10_with(take steps: List<Step>) -> Recipe { Recipe { ..m10, steps } }

pub fn to_torque(newton_meters: F64) -> Step {
  :to_torque(Torque((1000.0 * newton_meters).to_int() else panic("not a torque")))
}

// A part with one bolt, at the position "a".
pub data Station { part: Part, simulator: Simulator, tap: Tap }

pub fn Station.new(
  joint: Joint = Joint {},
  recipe: Recipe = m10,
  seed: Int = 0,
  rate: SampleRate = 4000,
  noise: F64 = 0.05,
  take tap: Tap = Tap {},
) -> Station {
  sim.set_max_delay(0ms)  // So that a cancel or a limit falls on an exact call.
  var simulator = Simulator.new(seed, noise, rate)
  simulator.insert("a", joint)
  Station { part: Part.new([Position { name: "a", recipe }]), simulator, tap }
}

// Forgets all that has been done to the bolt, as a station does when it restarts.
pub fn Station.restart(edit self) {
  @part = Part.new([Position { name: "a", recipe: @record().recipe }])
}

pub fn Station.fasten(edit self) -> Verdict {
  with Spindle = edit @simulator {
    with Spindle = edit @tap { @part.fasten("a") }
  }
}

// The same, but returns the last attempt's whole report.
pub fn Station.run_step(edit self) -> Report {
  verdict = @fasten()
  expect @report().verdict == verdict
  @report()
}

pub fn Station.record(self) -> Record { @part.records.get("a") else panic("no such position") }
pub fn Station.report(self) -> Report { @record().reports.last() else panic("no report") }
pub fn Station.bolt(self) -> Bolt { @simulator.bolts.get("a") else panic("no bolt") }

// The verdict on each attempt so far.
pub fn Station.verdicts(self) -> List<Verdict> { @record().reports.map(report => report.verdict) }

// Whether the position was rejected after just these attempts, and its spindle is at rest.
pub fn Station.gave_up_after(self, verdicts: [Verdict]) -> Bool {
  @record().status is :rejected
    and @verdicts() == verdicts
    and @bolt().attempts == verdicts.size
    and @simulator.speed == 0.0
}

// Runs steps until one isn't just done, and returns its report.
pub fn Station.finish(edit self) -> Report {
  loop {
    report = @run_step()
    if report.verdict is not :step_done { return report }
  }
}

// Finishes a new station's bolt. Returns the last report, and the bolt as it was left.
pub fn fasten(
  joint: Joint = Joint {},
  recipe: Recipe = m10,
  seed: Int = 0,
  rate: SampleRate = 4000,
  noise: F64 = 0.05,
  take tap: Tap = Tap {},
) -> (Report, Bolt) {
  var station = Station.new(joint, recipe, seed, rate, noise, tap)
  report = station.finish()
  (report, station.bolt())
}

// One of forty such bolts, which have different noise, and seats 0.1° apart.
pub fn one_of_forty(number: Int, joint: Joint, recipe: Recipe, rate: SampleRate = 4000) -> Station {
  Station.new(
    Joint { ..joint, seats_at: joint.seats_at + F64(number) / 10.0 },
    recipe,
    number,
    rate,
  )
}

pub fn between(edit rng: random.Rng, low: F64, high: F64) -> F64 {
  low + (high - low) * rng.float()
}
