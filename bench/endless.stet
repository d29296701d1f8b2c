// Fastens a bolt that stays in one stage for a given number of samples, so that test/work.py can
// count the work. Run it as `endless STAGE SAMPLES`.
import wrench { AngleRange, Part, Position, Recipe, TorqueRange }
import ../spindle { Command, Sample, Spindle, degree, newton_meter, turn }

type Stage = backing | running_down | tightening | braking

const recipe = Recipe {
  torque: TorqueRange { min: 3000 * newton_meter, max: 4000 * newton_meter },
  angle: AngleRange { min: degree, max: 1000 * turn },
  rundown: AngleRange { min: 0, max: 1000 * turn },
  free_torque: 3 * newton_meter,
  safe_torque: 25 * newton_meter,
  seating_slope: 10,
  back_angle: 0,
  start_angle: 0,
  time_limit: 1h,
  braking_limit: 1h,
  retries: 0,
}

// Turns a quarter of a degree a sample, so that each one is a point, and then loses a sample.
type Endless { stage: Stage, samples: Int, taken: Int = 0 }

Endless is Spindle {
  fn begin(self, _position: Str) -> Spindle.begin { :ok(4000) }
  fn drive(self, _command: Command) -> Spindle.drive { :done }

  fn read(edit self) -> Spindle.read {
    count = @taken
    @taken += 1
    if count == @samples { return :failed }
    if count > @samples { return :ok(Sample { angle: 25 * @samples, torque: 0 }) }
    match @stage {
      :backing => :ok(Sample { angle: 25 * (count + 1), torque: 0 })
      :running_down => :ok(Sample { angle: 25 * count, torque: 500 })
      :tightening => :ok(Sample { angle: 25 * count, torque: 10 * count })
      :braking => if count == 0 { :failed } else { :ok(Sample { angle: 25 * count, torque: 0 }) }
    }
  }
}

fn main() {
  [name, number] = Env.args() else panic("name a stage and a number of samples")
  stage = Stage.all.first_where(each => name == each.name) else panic("there's no such stage")
  var spindle = Endless { stage, samples: number.to_int() else panic("that isn't a number") }
  var part = Part.new([Position { name: "a", recipe }])
  with Spindle = edit spindle {
    _ = part.fasten("a") catch _ {}
  }

  report = part.records.get("a")?.reports.last() else panic("there's no report")
  if spindle.taken <= spindle.samples { panic("the attempt ended early, as {report.verdict}") }
  if (report.measured.seated_at is none) == (stage is :tightening) { panic("wrong stage") }
}
