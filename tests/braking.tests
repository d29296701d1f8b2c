// Runs spindles that are so fast, or so late, that they turn a bolt a long way under the brake.
import random
import wrench { AngleRange, Recipe, Step, TorqueRange, Verdict }
import ../core/samples { m10_with, to_torque }
import ../simulator { Joint }
import ../spindle { SampleRate, Speed }
import ./measures { between, ended_at, yields_at }
import ./station { Station, one_of_forty }

fn to_60_at(rundown_speed: Speed) -> Recipe {
  Recipe { ..m10_with([:to_torque(60_000)]), rundown_speed }
}

test "a bolt that strips or yields after the brake has gone on is rejected for that" {
  (joint, verdict) = each(
    (Joint { flaw: :strips(62.0) }, Verdict.rejected(:stripped)),
    (Joint { stiffness: 1.5, strength: 58.8 }, Verdict.rejected(:yielded)),
  )

  (speed, delay) = each((1200, 0), (600, 60))
  var station = one_of_forty(each(0..40), joint, to_60_at(Speed(speed)))
  station.tap.delay = delay
  expect station.run_step().verdict == verdict and station.bolt().attempts == 1
}

test "a sound bolt that a fast rundown carries past its torque has yielded" {
  var station = Station.new(Joint {}, to_60_at(1200))
  report = station.run_step()
  expect report.verdict == :rejected(:yielded) and station.bolt().attempts == 1
  expect ended_at(report, 65.6, 76.0) and yields_at(report, 64.5)
}

test "a bolt that stays straight under the brake passes" {
  var station = Station.new(Joint { stiffness: 0.9, strength: 90.0 }, to_60_at(1200))
  var report = station.run_step()
  expect report.verdict == :passed and ended_at(report, 68.8, 76.0)
  expect report.measured.yielded_at is none

  station = Station.new(Joint {}, to_60_at(600))
  report = station.run_step()
  expect report.verdict == :passed and ended_at(report, 60.0, 59.5)
}

// The ranges are too wide to reject a bolt that the slope lets through.
test "every step judges all that it turns, however fast or late the spindle" (seed: Int) {
  set_time_limit(120s)
  var rng = random.new(seed)
  strips = each(false, true)
  limit = between(edit rng, 50.0, 100.0)
  joint = Joint {
    stiffness: between(edit rng, 0.75, 1.5),
    strength: if strips { 500.0 } else { limit },
    flaw: if strips { :strips(limit) } else { :sound },
    rounding: between(edit rng, 0.0, 4.0),
  }

  goal = to_torque(limit - between(edit rng, 2.0, 18.0))
  steps: List<Step> = match rng.below(3) {
    0 => [goal]
    1 => [:to_torque(30_000), goal]
    else => [goal, :by_angle(1000)]
  }

  rate = SampleRate(each(rng.between(900, 4000), rng.between(4000, 6000)))
  recipe = Recipe {
    ..m10_with(steps),
    torque: TorqueRange { min: 26_000, max: 400_000 },
    angle: AngleRange { min: 1000, max: 40_000 },
    rundown_speed: Speed(rng.between(300, min(1300, rate * 2 / 3))),
    tightening_speed: Speed(rng.between(20, rate / 20)),
  }

  var station = Station.new(joint, recipe, seed, rate)
  station.tap.delay = rng.between(0, rate / 50)
  var report = station.run_step(), start = 0.0
  if report.verdict is :step_done and steps[1] == goal {
    start = station.bolt().deepest
    report = station.run_step()
  }

  // A later step has to fill its window first.
  knee = joint.seats_at + (limit - joint.drag) / joint.stiffness
  past_knee = station.bolt().deepest - max(knee, start)
  may_miss = (if strips { 11.0 } else { 17.0 }) + if report.step > 1 { 4.0 } else { 0.0 }
  if past_knee < 0.0 { expect report.verdict is :passed | :step_done }
  if past_knee <= may_miss { return }

  // With few samples, a thread may only be seen to flatten, or may strip before it's seen to seat.
  if strips and rate < 4000 {
    expect report.verdict is :rejected(:stripped | :yielded | :crossed)
  } else {
    expect report.verdict == :rejected(if strips { :stripped } else { :yielded })
  }
}

test "a bolt is stripped if it necks under the brake, after its angle or its yield" (seed: Int) {
  set_time_limit(120s)
  var rng = random.new(seed)
  necks_at = between(edit rng, 74.0, 100.0)
  recipe = Recipe {
    ..m10_with([:to_torque(30_000), each(Step.by_angle(4000), :to_yield)]),
    angle: AngleRange { min: 5000, max: 20_000 },
    tightening_speed: Speed(rng.between(100, 300)),
  }

  var station = Station.new(Joint { flaw: :necks(necks_at) }, recipe, seed)
  expect station.run_step().verdict == :step_done
  station.tap.delay = rng.between(0, 80)
  verdict = station.run_step().verdict
  fell_for = station.bolt().deepest - 2880.0 - necks_at
  if fell_for < 0.0 { expect verdict == :passed }
  if fell_for > 11.0 { expect verdict == :rejected(:stripped) }
}
