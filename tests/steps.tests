// Tightens bolts in steps.
import random
import wrench { Recipe, SpindleFault, Step, Verdict }
import ../core/samples { m10_with, to_45, to_torque, wide_m10 }
import ../simulator { Bend, Joint }
import ../spindle { SampleRate, Torque }
import ./measures { between, ended_at, overstated_by, true_angle, yields_at }
import ./station { Station, fasten }
import ./tap { Sensor }

test "a bolt that's tightened to a torque passes without stretching" {
  (report, bolt) = fasten(Joint {}, to_45)
  expect report.verdict == :passed and report.step == 1 and ended_at(report, 45.0, 44.5)
  expect report.measured.yielded_at is none and bolt.stretch() == 0.0
}

test "a step to a torque is judged by its angle too" {
  soft = fasten(Joint { stiffness: 0.7 }, to_45).0
  expect soft.verdict == :rejected(:angle_high) and ended_at(soft, 39.0, 55.0)
  stiff = fasten(Joint { stiffness: 1.5 }, to_45).0
  expect stiff.verdict == :rejected(:angle_low) and ended_at(stiff, 45.0, 30.0)
}

test "a bolt that yields or strips before its torque is rejected, even within the ranges" {
  (report, bolt) = fasten(Joint { strength: 42.0 }, to_45)
  expect report.verdict == :rejected(:yielded) and ended_at(report, 42.5, 50.0)
  expect report.measured.yielded_at is not none and bolt.attempts == 1
  expect fasten(Joint { flaw: :strips(42.0) }, to_45).0.verdict == :rejected(:stripped)
}

test "a first step is retried, and has its allowance judged" {
  (report, bolt) = fasten(Joint { flaw: :crosses(1) }, to_45)
  expect report.verdict == :passed and bolt.attempts == 2

  (seating_allowance, verdict) = each((2500, Verdict.step_done), (100, Verdict.rejected(:crossed)))
  recipe = Recipe {
    ..m10_with([:to_torque(50_000), :to_yield]),
    seating_allowance: spindle.Angle(seating_allowance),
  }

  var station = Station.new(Joint { seating: 40.0 }, recipe)
  expect station.run_step().verdict == verdict
}

test "a low torque doesn't end a step until the bolt has been seen to seat" {
  recipe = m10_with([:to_torque(3500), :to_yield])
  var station = Station.new(Joint { flaw: each(:sound, :burr(5.0)) }, recipe)
  report = station.run_step()
  torque = F64(report.measured.final.torque) / 1000.0
  expect report.verdict == :step_done and 3.5 < torque < 25.0
  expect ended_at(report, torque, torque - 0.5)
  expect fasten(Joint { stiffness: 0.1 }, recipe).0.verdict == :rejected(:crossed)
}

test "a step to a torque ends there, unless the bolt is 10° past yield by then" (seed: Int) {
  var rng = random.new(seed)
  torque = between(edit rng, 40.0, 60.0)
  joint = Joint {
    stiffness: between(edit rng, 0.8, 1.2),
    strength: each(65.0, between(edit rng, torque - 5.0, torque + 1.0)),
  }

  rate = SampleRate(rng.between(2000, 5000))
  var station = Station.new(joint, m10_with([to_torque(torque), :to_yield]), seed, rate)
  report = station.run_step()
  bolt = station.bolt()
  expect bolt.stretch() < 10.0
  if report.verdict == :rejected(:yielded) {
    expect bolt.stretch() > 0.0
  } else {
    expect report.verdict == :step_done and ended_at(report, torque, true_angle(bolt, joint))
  }
}

// The socket turns 8° with no load, and then winds up at 10 N·m a degree.
const with_play = Joint { play: 8.0, socket_stiffness: 10.0 }

test "a later step takes up the play, and only turns forward" {
  (first, settling, degrees) = each((30.0, 0.0, 73.0), (60.0, 0.0, 73.0), (30.0, 8.0, 76.0))
  var station =
    Station.new(Joint { ..with_play, settling }, m10_with([to_torque(first), :to_yield]))
  done = station.run_step()
  expect done.verdict == :step_done and ended_at(done, first, first - 0.5)
  expect station.part.release() fails wrench.Unfinished { positions: ["a"] }

  report = station.run_step()
  expect report.verdict == :passed and report.step == 2 and ended_at(report, 65.5, degrees)
  expect station.tap.sent.all(sent => sent.command is :forward(20) | :brake)
  expect report.measured.loaded_ahead() == done.measured.loaded_ahead()
  station.part.release()

  // The angle counts from exactly that reading, and the curve is this step's own.
  start = station.tap.samples.first_where(it => 10 * it.torque >= 9 * done.measured.final.torque)
    else panic("no load")
  expect report.measured.taken_up_at == i32(start.angle)
  expect report.measured.angle_after_seating() == done.measured.angle_after_seating()
    .map(angle => angle + report.measured.final.angle - start.angle)
  expect report.curve[0].torque < 1000 and report.curve.last() == report.measured.final
}

test "a bolt that was undone is loosened, and needs a new one" {
  (take_up, degrees) = each((3000, 30), (1000, 10))
  recipe = Recipe { ..m10_with([:to_torque(30_000), :to_yield]), take_up: spindle.Angle(take_up) }
  var station = Station.new(Joint {}, recipe)
  done = station.run_step()
  station.simulator.undo("a", 90.0)
  report = station.run_step()
  expect report.verdict == :rejected(:loosened) and station.bolt().attempts == 2
  expect report.measured.travel() / 100 == degrees and report.measured.taken_up_at is none
  expect report.measured.angle_after_seating() == done.measured.angle_after_seating()
  expect station.run_step() fails :needs_new_bolt

  station.simulator.insert("a")
  station.part.replace_bolt("a")
  expect station.run_step().verdict == :step_done and station.run_step().verdict == :passed
}

test "a later step to a torque passes there, or rejects a bolt that yields or strips first" {
  recipe = m10_with([:to_torque(30_000), :to_torque(each(45_000, 56_000)), :to_torque(60_000)])
  (report, bolt) = fasten(with_play, recipe)
  expect report.verdict == :passed and ended_at(report, 60.0, 60.5) and bolt.stretch() == 0.0
  expect fasten(Joint { ..with_play, strength: 57.0 }, recipe).0.verdict == :rejected(:yielded)
  expect fasten(Joint { ..with_play, flaw: :strips(57.0) }, recipe).0.verdict
    == :rejected(:stripped)
}

test "a step whose torque was overshot by the one before is done without turning the bolt" {
  var station =
    Station.new(with_play, m10_with([:to_torque(4000), :to_torque(8000), :to_yield]), rate: 900)
  expect station.run_step().measured.final.torque > 15_000
  depth = station.bolt().depth
  expect station.run_step().verdict == :step_done and station.bolt().depth == depth
  expect station.run_step().verdict == :passed
}

test "a sensor that's reversed between steps stops the spindle before the bolt turns" {
  var station = Station.new(with_play, m10_with([:to_torque(30_000), :to_yield]))
  _ = station.run_step()
  depth = station.bolt().depth
  station.tap.sensor.is_reversed = true
  expect station.run_step() fails SpindleFault { fault: :bad_reading }
  expect station.bolt().depth == depth
}

fn lax(take steps: List<Step>) -> Recipe { Recipe { ..wide_m10, steps } }

fn any_play(edit rng: random.Rng) -> Joint {
  Joint {
    play: between(edit rng, 0.0, 10.0),
    socket_stiffness: between(edit rng, 8.0, 50.0),
    settling: between(edit rng, 0.0, 8.0),
  }
}

test "a thread that strips is never taken to yield, wherever the steps cut its curve" (seed: Int) {
  set_time_limit(120s)
  var rng = random.new(seed)
  joint = Joint {
    ..any_play(edit rng),
    stiffness: between(edit rng, 0.8, 1.3),
    flaw: :strips(62.0),
    rounding: between(edit rng, 0.0, 60.0),
    bend: each(Bend.all),
    fall: between(edit rng, 0.3, 2.0),
  }

  first = between(edit rng, 40.0, 60.0)
  recipe = lax([to_torque(first), to_torque(first + between(edit rng, 0.1, 4.0)), :to_yield])
  report = fasten(joint, recipe, seed, SampleRate(rng.between(1000, 5000))).0
  expect report.verdict == :rejected(:stripped)
}

// Its slope is then between halfway and flattened, which is the stretch that's timed.
test "a thread doesn't pass because the first step ended in the midst of its fall" {
  (first, rounding) = each((51.6, 55.0), (54.0, 42.0))
  joint = Joint {
    ..with_play,
    settling: each(0.0, 7.0),
    flaw: :strips(62.0),
    rounding,
    bend: :early,
    fall: 0.32,
    stiffness: 0.9,
  }

  report = fasten(joint, lax([to_torque(first), :to_yield]), each(0..100), 1200, 0.15).0
  expect report.verdict == :rejected(:stripped)
}

test "a sound bolt is stopped soon after yield, wherever its first step ends" (seed: Int) {
  set_time_limit(120s)
  var rng = random.new(seed)
  joint = Joint { ..any_play(edit rng), stiffness: between(edit rng, 0.8, 1.2) }
  first = each(between(edit rng, 4.0, 60.0), between(edit rng, 60.0, 65.0))
  rate = SampleRate(rng.between(1000, 5000))
  (report, bolt) = fasten(joint, lax([to_torque(first), :to_yield]), seed, rate)
  expect report.verdict == :passed and 0.0 < bolt.stretch() < 20.0

  // A recipe without steps goes up to 11.7° past yield too, at rates near 1 kHz.
  if first < 58.0 { expect bolt.stretch() < 12.0 }
}

test "a step by an angle turns on through yield, and reports it" {
  var station = Station.new(Joint {}, m10_with([:to_torque(30_000), :by_angle(6000)]))
  done = station.run_step()
  expect done.verdict == :step_done and ended_at(done, 30.0, 29.5)
  expect station.part.release() fails wrench.Unfinished { .. }

  report = station.run_step()
  expect report.verdict == :passed and ended_at(report, 66.3, 89.5)
  expect yields_at(report, 64.5)
}

test "the recipe's highest angle stops a step by an angle" {
  report = fasten(Joint {}, m10_with([:to_torque(30_000), :by_angle(8000)])).0
  expect report.verdict == :rejected(:angle_high) and ended_at(report, 66.8, 100.0)
}

test "a curve that falls after yield is stripped" {
  report = fasten(Joint { flaw: :necks(76.0) }, m10_with([:to_torque(30_000), :by_angle(6000)])).0
  expect report.verdict == :rejected(:stripped) and yields_at(report, 64.5)
}

test "four steps add up their angles" {
  recipe = m10_with([:to_torque(30_000), :to_torque(50_000), :by_angle(2000), :by_angle(2000)])
  report = fasten(Joint {}, recipe).0
  expect report.verdict == :passed and report.step == 4 and ended_at(report, 66.3, 89.5)
  expect report.measured.yielded_at is not none
}

test "a yield that began too late in one step is reported by the next" {
  joint = Joint { ..with_play, settling: each(0.0, 8.0) }
  recipe = m10_with([to_torque(each(64.0, 64.5, 65.0, 65.3)), :by_angle(1800)])
  report = fasten(joint, recipe, each(0..5)).0
  expect report.verdict == :passed and report.measured.yielded_at is not none
}

test "a yield point stays in the reports of later steps" {
  recipe = m10_with([:to_torque(30_000), :by_angle(5000), :by_angle(each(100, 1500))])
  report = fasten(with_play, recipe).0
  expect report.verdict == :passed and yields_at(report, 65.0)
}

test "the lowest torque and angle are only judged after the last step" {
  (degrees, verdict) = each((500, Verdict.rejected(:torque_low)), (2500, Verdict.passed))
  recipe = m10_with([:to_torque(30_000), :by_angle(500), :by_angle(spindle.Angle(degrees))])
  report = fasten(Joint {}, recipe).0
  expect report.step == 3 and report.verdict == verdict
}

test "steps by an angle are judged by what happened to the bolt" (seed: Int) {
  set_time_limit(120s)
  var rng = random.new(seed)
  necks_at = between(edit rng, 70.0, 100.0)
  necks = each(false, true)
  joint = Joint {
    ..any_play(edit rng),
    settling: 0.0,
    stiffness: between(edit rng, 0.95, 1.2),
    flaw: if necks { :necks(necks_at) } else { :sound },
  }

  angles =
    [rng.between(100, 4000), rng.between(1200, 4000)].map(it => Step.by_angle(spindle.Angle(it)))
  recipe = m10_with([to_torque(between(edit rng, 25.0, 50.0))] + angles)
  (report, bolt) = fasten(joint, recipe, seed, SampleRate(rng.between(1000, 5000)))

  // Each later step counts the last tenth of the socket's wind-up, which is under 0.9° here.
  turned = true_angle(bolt, joint)
  expect -1.0 < overstated_by(report, bolt, joint) < 2.5
  expect turned < 101.0

  has_fallen = necks and turned > necks_at
  if report.verdict == :passed {
    expect turned > 48.0 and report.measured.final.torque >= 55_000
    expect not has_fallen or turned < necks_at + 5.0
  }

  if report.verdict == :rejected(:stripped) { expect has_fallen }
  if not necks and 58.0 < turned < 97.0 { expect report.verdict == :passed }
}

// These fall before the spindle moves, in the play, in the wind-up and in the tightening.
test "a sample that's lost in a later step brakes at once, and the step isn't run again" {
  var station = Station.new(with_play, m10_with([:to_torque(30_000), :to_yield]))
  _ = station.run_step()
  sample = each(1, 101, 321, 1001)
  station.tap.lose(sample)
  expect station.run_step() fails SpindleFault { fault: :bad_reading }
  expect station.tap.braked_at[1] == sample and station.simulator.speed == 0.0
  expect station.run_step() fails :needs_new_bolt
}

test "each step has the whole time limit, which the take-up counts toward" {
  slow = Recipe { ..m10_with([:to_torque(30_000), :to_yield]), tightening_speed: 2, time_limit: 5s }
  report = fasten(with_play, slow).0
  expect report.verdict == :passed
  report_with_play = fasten(Joint { play: 25.0 }, slow).0
  expect report_with_play.step == 2 and report_with_play.verdict == :rejected(:timed_out)
}

test "flicker of up to 0.05° changes no step's verdict, and hides no torque" (seed: Int) {
  set_time_limit(120s)
  var rng = random.new(seed)
  joint = any_play(edit rng)
  last = each(Step.to_torque(60_000), :by_angle(3500), :to_yield)
  recipe = m10_with([:to_torque(30_000), :to_torque(45_000), last])
  var steady = Station.new(joint, recipe, seed, SampleRate(rng.between(1000, 5000)))
  var shaky = Station { ..Station.new(joint, recipe), simulator: steady.simulator }
  shaky.tap.sensor = Sensor { flicker: rng.between(1, 5), rng }
  for verdict in [Verdict.step_done, :step_done, :passed] {
    expected = steady.run_step()
    report = shaky.run_step()
    expect expected.verdict == verdict and report.verdict == verdict
    expect (report.measured.final.torque - expected.measured.final.torque).abs() < 1000
  }
}

// README.md gives these as limits.
test "yield and stripping are seen unless they begin in a step's last 9° and 6°" {
  yielding = fasten(with_play, lax([:to_torque(30_000), :by_angle(each(4200, 4500))])).0
  turned = yielding.measured.angle_after_seating() else panic("no seat")
  expect (yielding.measured.yielded_at is not none) == (turned > 6450 + 900)

  (angle, verdict) = each((3500, Verdict.passed), (3850, Verdict.rejected(:stripped)))
  recipe = lax([:to_torque(30_000), :by_angle(spindle.Angle(angle))])
  expect fasten(Joint { ..with_play, flaw: :strips(62.0) }, recipe).0.verdict == verdict
}

test "a first step that ends before the straight part leaves the seat early" {
  (first, early_by) = each((30_000, 7.0), (40_000, 0.0))
  joint = Joint { seating: 60.0 }
  (report, bolt) = fasten(joint, lax([:to_torque(Torque(first)), :to_yield]))
  expect (overstated_by(report, bolt, joint) - early_by).abs() <= 2.0
}

// README.md warns of this.
test "a bolt that's tightened by hand between steps passes on a wrong angle" {
  var station = Station.new(Joint {}, m10_with([:to_torque(30_000), :by_angle(6000)]))
  expect station.run_step().verdict == :step_done
  station.simulator.undo("a", -25.0)
  report = station.run_step()
  expect report.verdict == :passed and ended_at(report, 67.5, 89.5)
  expect (true_angle(station.bolt(), Joint {}) - 114.5).abs() <= 2.0
}
