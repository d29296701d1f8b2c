// Runs a part on a spindle whose torque sensor reads wrongly.
import random
import wrench { Part, Position, Recipe, SpindleFault, Verdict }
import ../core/samples { m10 }
import ../simulator { Bolt, Joint, Simulator }
import ../spindle { Command, Sample, SampleRate, Speed, Spindle, Torque, max_torque }
import ./bolts { between }

// Stands between the driver and the simulator.
type Sensor {
  is_reversed: Bool = false,

  // It reads no more than this, either way.
  range: Torque = max_torque,

  // Every angle is off by up to this much, either way.
  flicker: Int = 0,
  rng: random.Rng = random.new(0),

  last_command: Command? = none,
}

Sensor is Spindle {
  forward begin

  fn read(edit self) -> Spindle.read {
    :ok(real) = Spindle.read() else return :failed
    torque = real.torque.clamp(-@range, @range)
    :ok(Sample {
      angle: real.angle + @rng.between(-@flicker, @flicker),
      torque: if @is_reversed { -torque } else { torque },
    })
  }

  fn drive(edit self, command: Command) -> Spindle.drive {
    @last_command = command
    Spindle.drive(command)
  }
}

// Each attempt's verdict, what the caller was told of the spindle, and the bolt as it was left.
data Outcome { verdicts: List<Verdict>, spindle_fault: SpindleFault?, bolt: Bolt }

fn outcome(
  take sensor: Sensor,
  joint: Joint = Joint {},
  recipe: Recipe = m10,
  rate: SampleRate = 4000,
) -> Outcome {
  var simulator = Simulator.new(rate: rate), part = Part.new([Position { name: "a", recipe }])
  var spindle_fault: SpindleFault? = none
  simulator.insert("a", joint)
  with Spindle = edit simulator {
    with Spindle = edit sensor {
      _ = part.fasten("a") catch SpindleFault(fault) { spindle_fault = fault }
    }
  }

  expect sensor.last_command == :brake and simulator.speed == 0.0
  record = part.records.get("a") else panic("no record")
  bolt = simulator.bolts.get("a") else panic("no bolt")
  Outcome { verdicts: record.reports.map(report => report.verdict), spindle_fault, bolt }
}

test "a reversed sensor stops the spindle and the caller, within 30° of the seat" {
  Outcome { verdicts, spindle_fault, bolt } = outcome(Sensor { is_reversed: true })
  expect verdicts == [:rejected(:bad_reading)]
  expect spindle_fault == SpindleFault { fault: :bad_reading }
  expect bolt.deepest < 2880.0 + 30.0
}

test "a reversed sensor stretches no bolt, at any speed or rate, and with any flicker" (seed: Int) {
  set_time_limit(120s)
  var rng = random.new(seed)
  joint = Joint {
    seats_at: between(edit rng, 10.0, 100.0),
    drag: between(edit rng, 0.0, 2.5),
    stiffness: between(edit rng, 0.5, 2.0),
    seating: between(edit rng, 0.0, 20.0),
  }

  // At the lower speeds, the bolt turns less from one sample to the next than its angle flickers.
  speed = Speed(each(rng.between(5, 20), rng.between(20, 600)))
  recipe = Recipe { ..m10, back_angle: 500, finding_speed: speed, rundown_speed: speed }
  rate = SampleRate(rng.between(900, 5000))
  sensor = Sensor { is_reversed: true, flicker: rng.between(0, 5), rng }
  Outcome { verdicts, spindle_fault, bolt } = outcome(sensor, joint, recipe, rate)
  expect verdicts == [:rejected(:bad_reading)] and spindle_fault is not none
  expect bolt.stretch() == 0.0
}

// README.md gives these as limits.
test "a dead sensor looks like a missing bolt, and one that saturates looks like a flat curve" {
  (range, verdict) = each(
    (0, Verdict.rejected(:never_seated)),
    (20_000, Verdict.rejected(:angle_high)),
    (40_000, Verdict.rejected(:torque_low)),
    (60_000, Verdict.passed),
  )

  expect outcome(Sensor { range: Torque(range) }).verdicts == [verdict]
}
