// Runs one simulated bolt a step at a time, for the tests of recipes that have steps.
import random
import wrench { Part, Position, Recipe, Report, Step }
import ../core/samples { m10 }
import ../simulator { Bolt, Joint, Simulator }
import ../spindle { Command, Sample, SampleRate, Spindle, Torque }

// Whether the report has this torque to 0.5 N·m, and this angle after seating to 2°.
pub fn ended_at(report: Report, torque: F64, degrees: F64) -> Bool {
  (F64(report.measured.final.torque) / 1000.0 - torque).abs() <= 0.5
    and report.measured.angle_after_seating() is some(angle)
    and (F64(angle) / 100.0 - degrees).abs() <= 2.0
}

// Whether the report has a yield point, within 2° of this angle after seating.
pub fn yields_at(report: Report, degrees: F64) -> Bool {
  report.measured.yielded_at is some(knee)
    and report.measured.seated_at is some(seat)
    and (F64(knee - seat) / 100.0 - degrees).abs() <= 2.0
}

pub fn m10_with(take steps: List<Step>) -> Recipe { Recipe { ..m10, steps } }

pub fn to_torque(newton_meters: F64) -> Step {
  :to_torque(Torque((1000.0 * newton_meters).to_int() else panic("not a torque")))
}

// Stands between the driver and the simulator, and keeps what passed since the socket went on.
pub data Tap {
  is_reversed: Bool = false,

  // Every angle is off by up to this much, either way.
  flicker: Int = 0,
  rng: random.Rng = random.new(0),

  // One sample is lost, once this many have come.
  loses_after: Int? = none,

  // Each command is obeyed this many samples late.
  delay: Int = 0,

  samples: List<Sample> = [],
  commands: List<Command> = [],

  // This is kept from one attempt to the next.
  has_turned_back: Bool = false,
}

pub Tap is Spindle {
  fn begin(edit self, position: Str) -> Spindle.begin {
    @samples.clear()
    @commands.clear()
    Spindle.begin(position)
  }

  fn read(edit self) -> Spindle.read {
    :ok(real) = Spindle.read() else return :failed
    sample = Sample {
      angle: real.angle + @rng.between(-@flicker, @flicker),
      torque: if @is_reversed { -real.torque } else { real.torque },
    }

    is_lost = @loses_after == @samples.size
    @samples.push(sample)
    if not is_lost { return :ok(sample) }
    @loses_after = none
    :failed
  }

  fn drive(edit self, command: Command) -> Spindle.drive {
    @commands.push(command)
    if command is :backward(_) { @has_turned_back = true }
    due = @commands.get(@commands.size - 1 - @delay) else return :done
    Spindle.drive(due)
  }
}

// One bolt, whose steps are run one at a time.
pub data Station { part: Part, simulator: Simulator, tap: Tap = Tap {} }

pub fn Station.new(
  joint: Joint,
  recipe: Recipe,
  seed: Int = 0,
  rate: SampleRate = 4000,
) -> Station {
  var simulator = Simulator.new(seed, rate: rate)
  simulator.insert("a", joint)
  Station { part: Part.new([Position { name: "a", recipe }]), simulator }
}

pub fn Station.run_step(edit self) -> Report {
  verdict = with Spindle = edit @simulator {
    with Spindle = edit @tap { @part.fasten("a") }
  }

  report = @part.records.get("a")?.reports.last() else panic("no report")
  expect report.verdict == verdict
  report
}

pub fn Station.bolt(self) -> Bolt { @simulator.bolts.get("a") else panic("no bolt") }

// Runs steps until one isn't just done, and returns its report.
pub fn Station.finish(edit self) -> Report {
  loop {
    report = @run_step()
    if report.verdict is not :step_done { return report }
  }
}

// One of forty such bolts, which have different noise, and seats 0.1° apart.
pub fn one_of_forty(number: Int, joint: Joint, recipe: Recipe, rate: SampleRate = 4000) -> Station {
  Station.new(
    Joint { ..joint, seats_at: joint.seats_at + F64(number) / 10.0 },
    recipe,
    number,
    rate,
  )
}
