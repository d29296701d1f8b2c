// Runs a part on a spindle whose torque sensor reads wrongly.
import random
import wrench { Recipe, SpindleFault, Verdict }
import ../core/samples { m10 }
import ../simulator { Joint }
import ../spindle { SampleRate, Speed, Torque }
import ./measures { between }
import ./station { Station }
import ./tap { Sensor, Tap }

test "a reversed sensor stops the spindle and the caller, within 30° of the seat" {
  var station = Station.new(tap: Tap { sensor: Sensor { is_reversed: true } })
  expect station.fasten() fails SpindleFault { fault: :bad_reading }
  expect station.gave_up_after([:rejected(:bad_reading)]) and station.tap.is_braking
  expect station.bolt().deepest < 2880.0 + 30.0
}

test "a reversed sensor stretches no bolt, at any speed or rate, and with any flicker" (seed: Int) {
  set_time_limit(120s)
  var rng = random.new(seed)
  joint = Joint {
    seats_at: between(edit rng, 10.0, 100.0),
    drag: between(edit rng, 0.0, 2.5),
    stiffness: between(edit rng, 0.5, 2.0),
    seating: between(edit rng, 0.0, 20.0),
  }

  // At the lower speeds, the bolt turns less from one sample to the next than its angle flickers.
  speed = Speed(each(rng.between(5, 20), rng.between(20, 600)))
  recipe = Recipe { ..m10, back_angle: 500, finding_speed: speed, rundown_speed: speed }
  rate = SampleRate(rng.between(900, 5000))
  sensor = Sensor { is_reversed: true, flicker: rng.between(0, 5), rng }
  var station = Station.new(joint, recipe, rate: rate, tap: Tap { sensor })
  expect station.fasten() fails SpindleFault { fault: :bad_reading }
  expect station.gave_up_after([:rejected(:bad_reading)]) and station.tap.is_braking
  expect station.bolt().stretch() == 0.0
}

// README.md gives these as limits.
test "a dead sensor looks like a missing bolt, and one that saturates looks like a flat curve" {
  (range, verdict) = each(
    (0, Verdict.rejected(:never_seated)),
    (20_000, Verdict.rejected(:angle_high)),
    (40_000, Verdict.rejected(:torque_low)),
    (60_000, Verdict.passed),
  )

  var station = Station.new(tap: Tap { sensor: Sensor { range: Torque(range) } })
  expect station.fasten() == verdict and station.verdicts() == [verdict]
  expect station.tap.is_braking and station.simulator.speed == 0.0
}
