// Runs one simulated bolt. Call `fasten` to run all its steps, or make a `Station` to run one at a
// time, or to look at a failure. Either takes a `Tap`, to make the spindle go wrong.
import sim
import wrench { Part, Position, Recipe, Record, Report, Verdict }
import ../core/samples { m10 }
import ../simulator { Bolt, Joint, Simulator }
import ../spindle { SampleRate, Spindle }
import ./tap { Tap }

// A part with one bolt, at the position "a".
pub data Station { part: Part, simulator: Simulator, tap: Tap }

pub fn Station.new(
  joint: Joint = Joint {},
  recipe: Recipe = m10,
  seed: Int = 0,
  rate: SampleRate = 4000,
  noise: F64 = 0.05,
  take tap: Tap = Tap {},
) -> Station {
  sim.set_max_delay(0ms)  // So that a cancel or a limit falls on an exact call.
  var simulator = Simulator.new(seed, noise, rate)
  simulator.insert("a", joint)
  Station { part: Part.new([Position { name: "a", recipe }]), simulator, tap }
}

// Forgets all that has been done to the bolt, as a station does when it restarts.
pub fn Station.restart(edit self) {
  @part = Part.new([Position { name: "a", recipe: @record().recipe }])
}

pub fn Station.fasten(edit self) -> Verdict {
  with Spindle = edit @simulator {
    with Spindle = edit @tap { @part.fasten("a") }
  }
}

// The same, but returns the last attempt's whole report.
pub fn Station.run_step(edit self) -> Report {
  verdict = @fasten()
  expect @report().verdict == verdict
  @report()
}

pub fn Station.record(self) -> Record { @part.records.get("a") else panic("no such position") }
pub fn Station.report(self) -> Report { @record().reports.last() else panic("no report") }
pub fn Station.bolt(self) -> Bolt { @simulator.bolts.get("a") else panic("no bolt") }

// The verdict on each attempt so far.
pub fn Station.verdicts(self) -> List<Verdict> { @record().reports.map(report => report.verdict) }

// Whether the position was rejected after just these attempts, and its spindle is at rest.
pub fn Station.gave_up_after(self, verdicts: [Verdict]) -> Bool {
  @record().status is :rejected
    and @verdicts() == verdicts
    and @bolt().attempts == verdicts.size
    and @simulator.speed == 0.0
}

// Runs steps until one isn't just done, and returns its report.
pub fn Station.finish(edit self) -> Report {
  loop {
    report = @run_step()
    if report.verdict is not :step_done { return report }
  }
}

// Finishes a new station's bolt. Returns the last report, and the bolt as it was left.
pub fn fasten(
  joint: Joint = Joint {},
  recipe: Recipe = m10,
  seed: Int = 0,
  rate: SampleRate = 4000,
  noise: F64 = 0.05,
  take tap: Tap = Tap {},
) -> (Report, Bolt) {
  var station = Station.new(joint, recipe, seed, rate, noise, tap)
  report = station.finish()
  (report, station.bolt())
}

// One of forty such bolts, which have different noise, and seats 0.1° apart.
pub fn one_of_forty(number: Int, joint: Joint, recipe: Recipe, rate: SampleRate = 4000) -> Station {
  Station.new(
    Joint { ..joint, seats_at: joint.seats_at + F64(number) / 10.0 },
    recipe,
    number,
    rate,
  )
}
