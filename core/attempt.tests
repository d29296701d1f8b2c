import ../simulator { Bolt, Joint, Simulator }
import ../spindle { Spindle }
import ../tests/measures { overstated_by }
import ./recipe { AngleRange, TorqueRange }
import ./samples { lenient_m10 }
import ./verdict { Verdict }

data Run { report: Report, bolt: Bolt, stages: List<Stage> }

fn run(
  joint: Joint,
  recipe: Recipe = lenient_m10,
  seed: Int = 0,
  rate: SampleRate = 4000,
  noise: F64 = 0.05,
) -> Run {
  require recipe.problem() is none

  var simulator = Simulator.new(seed, noise, rate), stages = List<Stage>()
  simulator.insert("a", joint)
  report = with Spindle = edit simulator {
    expect Spindle.begin("a") == :ok(rate)
    var attempt = Attempt.new(recipe, rate)
    while attempt.stage is not :stopped {
      :ok(sample) = Spindle.read() else panic("no sample")
      expect Spindle.drive(attempt.step(sample)) is :done
      if stages.last() != attempt.stage { stages.push(attempt.stage) }
    }

    attempt.report("a")
  }

  expect simulator.speed == 0.0
  Run { report, bolt: simulator.bolts.get("a") else panic("no bolt"), stages }
}

test "a sound bolt goes through every stage, and stops just after it yields" {
  joint = Joint { stiffness: each(0.75, 1.0, 1.25), drag: each(0.2, 2.0) }
  Run { report, bolt, stages } = run(joint, seed: each(0..3), rate: each(2000, 4000, 10_000))
  expect report.verdict == :passed
  expect stages == Stage.all.filter(stage => stage is not :taking_up)
  expect 2.0 < bolt.stretch() < 10.0

  // Both knees are placed to within a degree or two of where they really are.
  measured = report.measured
  knee = (joint.strength - joint.drag) / joint.stiffness
  expect measured.seated_at is some(seat) and (seat - measured.started_at - 288_000).abs() < 150
  expect measured.seated_at is some(seat)
    and measured.yielded_at is some(yield)
    and (F64(yield - seat) / 100.0 - knee).abs() < 1.0
}

fn fault_of(joint: Joint) -> Fault? {
  if run(joint).report.verdict is :rejected(fault) { fault } else { none }
}

test fault_of {
  Joint { seats_at: 2521.0 }    => none
  Joint { seats_at: 3235.0 }    => none
  Joint { flaw: :burr(4.0) }    => none
  Joint { flaw: :crosses(1) }   => :crossed
  Joint { seats_at: 2500.0 }    => :crossed
  Joint { stiffness: 0.1 }      => :crossed
  Joint { flaw: :strips(15.0) } => :stripped
  Joint { flaw: :strips(40.0) } => :stripped
  Joint { flaw: :strips(62.0) } => :stripped
  Joint { flaw: :no_thread }    => :never_seated
  Joint { seats_at: 3250.0 }    => :never_seated
  Joint { drag: 4.0 }           => :stuck
  Joint { strength: 50.0 }      => :torque_low
  Joint { strength: 90.0 }      => :torque_high
  Joint { stiffness: 1.8 }      => :angle_low
  Joint { stiffness: 0.5 }      => :angle_high
}

test "a crossed thread is stopped before it's ruined" {
  expect run(Joint { flaw: :crosses(1) }).report.measured.peak_torque < 3300
}

test "a bolt that would have passed is rejected for what braking adds" {
  unlimited = run(Joint {}).report.measured.angle_after_seating() else panic("not seated")
  recipe = Recipe { ..lenient_m10, angle: AngleRange { min: 5000, max: Angle(unlimited - 1) } }
  report = run(Joint {}, recipe).report
  expect report.measured.yielded_at is not none
  expect report.verdict == :rejected(:angle_high)
}

test "the curve is short, in order, and shows both the rundown and the tightening" {
  report = run(Joint {}).report
  curve = report.curve
  expect 32 <= curve.size <= 64 and curve.map(point => point.angle).is_sorted()
  expect curve[0].angle - report.measured.started_at < 100 and curve.last() == report.measured.final
  expect curve.count(point => point.torque < 1000) >= 10
  expect curve.count(point => point.torque > 3000) >= 20
  expect curve.count(point => 1000 < point.torque < 15_000) >= 3
}

test "a sensor that's ten times as noisy changes no verdict" {
  (joint, verdict) = each(
    (Joint {}, Verdict.passed),
    (Joint { flaw: :crosses(1) }, Verdict.rejected(:crossed)),
    (Joint { flaw: :strips(62.0) }, Verdict.rejected(:stripped)),
  )

  recipe = Recipe { ..lenient_m10, free_torque: 4000 }
  expect run(joint, recipe, seed: each(0..20), noise: 0.5).report.verdict == verdict
}

test "a small bolt in a soft joint is stopped at yield" {
  joint = Joint { drag: 0.1, stiffness: 0.02, strength: 12.0, seating: each(0.0, 40.0, 150.0) }
  recipe = Recipe {
    ..lenient_m10,
    torque: TorqueRange { min: 10_000, max: 14_000 },
    angle: AngleRange { min: 50_000, max: 75_000 },
    free_torque: 600,
    safe_torque: 5000,
    seating_slope: 4,
    point_spacing: 240,
    tightening_speed: 100,
  }

  Run { report, bolt, .. } = run(joint, recipe, seed: each(0..20))
  expect report.verdict == :passed
  expect 0.0 < bolt.stretch() < 75.0
  expect report.measured.seated_at is some(seat)
    and (seat - report.measured.started_at - 288_000).abs() < 500
  expect overstated_by(report, bolt, joint).abs() <= 2.0
}

fn seat_of(report: Report) -> Int { Int(report.measured.seated_at else panic("not seated")) }

test "a bolt that seats gradually passes, with the seat of one that seats at once" {
  report = run(Joint { seating: each(30.0, 40.0, 60.0) }).report
  expect (seat_of(report) - seat_of(run(Joint {}).report)).abs() <= 200
  expect report.verdict == :passed
}

test "a bolt that seats gradually is judged by its 73° after the true seat" {
  (angle, verdict) = each(
    (AngleRange { min: 8000, max: 10_000 }, Verdict.rejected(:angle_low)),
    (AngleRange { min: 6000, max: 8000 }, Verdict.passed),
  )

  expect run(Joint { seating: 40.0 }, Recipe { ..lenient_m10, angle }).report.verdict == verdict
}

test "what's proved of flicker applies to a real bolt, from the moment that its spindle stops"
    with Spindle = Simulator.new() {
  Spindle.insert("a")
  _ = Spindle.begin("a")
  var attempt = Attempt.new(lenient_m10, 4000)
  while attempt.stage is not :braking or Spindle.speed != 0.0 {
    :ok(sample) = Spindle.read() else panic("no sample")
    _ = Spindle.drive(attempt.step(sample))
  }

  rest = attempt.sensors.last_angle
  samples = List.filled_by(300, i => Sample { angle: rest - 5 + 10 * (i % 2), torque: 50 })
  attempt.flicker_at_rest(rest, samples)
  expect attempt.stage is :stopped and attempt.report("a") == run(Joint {}).report
}

// The fault after these samples, on an attempt that goes forward from the first.
fn fault_after(samples: [(Angle, Torque)]) -> Fault? {
  var attempt = Attempt.new(Recipe { ..lenient_m10, back_angle: 0 }, 4000)
  for (angle, torque) in samples { _ = attempt.step(Sample { angle, torque }) }
  attempt.fault
}

test fault_after {
  [(0, 0), (50, -3000)]                              => none
  [(0, 0), (50, -3001)]                              => :bad_reading
  [(0, 0), (50, 0), (51, -3001)]                     => :bad_reading
  [(0, 0), (50, 0), (50, -3001)]                     => none
  [(0, 0), (50, 0), (20, -3001)]                     => none
  [(0, 0), (-40, -9000), (-55, -9000), (-45, -9000)] => none
  [(0, 0), (-40, -9000), (-55, -9000), (-44, -9000)] => :bad_reading
}

test "flicker doesn't make a bound thread a bad reading while the spindle still turns back" (
  steps: List<(Stride, Flicker)>,
) {
  var angle = 0, samples: List<(Angle, Torque)> = [(0, 0)]
  for (step, flicker) in steps {
    angle -= step
    samples.push((Angle(angle + flicker), -9000))
  }

  expect fault_after(samples) is none
}

type Stride = Int where 0 <= it <= 12
type Flicker = Int where -5 <= it <= 5

// The second of these steps, after a first that ended at 30 N·m and 29.5°, with these samples.
fn later_attempt(goal: Step, samples: [(Angle, Torque)]) -> Attempt {
  recipe = Recipe { ..lenient_m10, steps: [:to_torque(30_000), goal], take_up: 100 }
  first = run(Joint {}, recipe).report
  measured = Measurements {
    loaded_at: 250,
    seated_at: 0,
    final: Sample { angle: 2950, torque: 30_000 },
    peak_torque: 30_000,
  }

  done = Report.new("a", Findings { recipe, measured, knees: first.knees }, [])
  var attempt = Attempt.after(done, 4000)
  for (angle, torque) in samples { _ = attempt.step(Sample { angle, torque }) }
  attempt
}

fn taking_up(samples: [(Angle, Torque)]) -> (Stage, Fault?, Int?) {
  attempt = later_attempt(:to_yield, samples)
  (attempt.stage, attempt.fault, attempt.seat())
}

test taking_up {
  [(0, 27_000)]                                => (:tightening, none, -2950)
  [(50, 26_999), (100, 26_999)]                => (:taking_up, none, -2850)
  [(50, 26_999), (100, 27_000), (150, 27_000)] => (:tightening, none, -2850)
  [(50, 26_999), (101, 27_000)]                => (:braking, :loosened, -2849)
  [(50, 75_001)]                               => (:braking, :torque_high, -2900)
}

expect later_attempt(:to_torque(60_000), [(0, 27_000), (1, 59_999)]).stage is :tightening
expect later_attempt(:to_torque(60_000), [(0, 27_000), (1, 60_000)]).stage is :braking
expect later_attempt(:by_angle(100), [(50, 27_000), (149, 28_000)]).stage is :tightening
expect later_attempt(:by_angle(100), [(50, 27_000), (150, 28_000)]).stage is :braking

// An attempt after these readings, of which none is a lost sample. Its bolt can seat from 2° on.
fn after_readings(back_angle: Angle, readings: [(Angle, Torque)?]) -> Attempt {
  rundown = AngleRange { min: 200, max: 10_000 }
  var attempt = Attempt.new(Recipe { ..lenient_m10, back_angle, start_angle: 0, rundown }, 4000)
  for reading in readings {
    _ = attempt.step(reading.map(((angle, torque)) => Sample { angle, torque }))
  }

  attempt
}

fn loss_going_forward(readings: [(Angle, Torque)?]) -> Loss? {
  after_readings(0, readings).evidence.lone_loss
}

// One sample may be 1.9° from the one before.
test loss_going_forward {
  [(0, 0), (90, 500)]                                 => none
  [(0, 0), (90, 500), none]                           => :going_forward
  [(0, 0), (90, 500), none, none]                     => none
  [(0, 0), (90, 500), none, (270, 500), none]         => none
  [(0, 0), (191, 500)]                                => none
  [(0, 0), (90, 3001), none]                          => none
  [(0, 0), none, (380, 500), (570, 500)]              => :going_forward
  [(0, 0), none, (381, 500)]                          => none
  [(0, 0), none, (180, 500), (371, 500)]              => none
  [(0, 0), none, (199, 3001)]                         => :going_forward
  [(0, 0), none, (200, 3000)]                         => :going_forward
  [(0, 0), none, (200, 3001), (200, 0)]               => none
  [(0, 0), none, (100, -3000)]                        => :going_forward
  [(0, 0), none, (100, -3001), (100, 0)]              => none
  [(0, 0), (150, 500), (300, 3001), none, (300, 0)]   => none
  [(0, 0), (150, 500), (300, 3001), (450, 500), none] => :going_forward
}

fn loss_backing(readings: [(Angle, Torque)?]) -> Loss? {
  after_readings(36_000, readings).evidence.lone_loss
}

test loss_backing {
  [none]                       => :backing
  [(0, 0), none, (-20, -3000)] => :backing
  [(0, 0), none, (-20, -3001)] => none
  [(0, 0), none, (-20, 3001)]  => none
  [(0, 0), (-20, -3001), none] => none
}

test "a loss isn't alone if a command then fails, or the spindle isn't seen at rest" {
  lost = after_readings(0, [(0, 0), none])
  var attempt = copy lost
  attempt.lose_command()
  expect attempt.evidence.lone_loss is none

  attempt = copy lost
  while attempt.stage is not :stopped { attempt.count_late_wait() }
  expect attempt.evidence.lone_loss is none

  attempt = copy lost
  while attempt.stage is not :stopped {
    _ = attempt.step(Sample { angle: attempt.sensors.last_angle + 1, torque: 500 })
  }

  expect attempt.fault == :brake_failed and attempt.evidence.lone_loss is none

  attempt = copy lost
  while attempt.stage is not :stopped { _ = attempt.step(Sample { angle: 0, torque: 0 }) }
  expect attempt.fault == :bad_reading and attempt.evidence.lone_loss == :going_forward
}
