// Runs bolts that pass a burr on their way down, and then have a first step to a lower torque.
import random
import wrench { AngleRange, Recipe, SpindleFault }
import ../core/samples { m10_with, to_torque }
import ../simulator { Joint }
import ../spindle { SampleRate }
import ./measures { between, ended_at }
import ./station { Station }

const to_10_and_yield = m10_with([:to_torque(10_000), :to_yield])

test "a burr that's higher than the first step's end isn't a stripped thread" {
  var station = Station.new(Joint { flaw: :burr(35.0) }, to_10_and_yield)
  done = station.run_step()
  expect done.verdict == :step_done and ended_at(done, 22.0, 21.5)
  report = station.run_step()
  expect report.verdict == :passed and ended_at(report, 65.5, 73.0)

  station = Station.new(Joint { flaw: :burr(16.0), seating: 60.0 }, to_10_and_yield)
  expect station.run_step().verdict == :step_done and station.run_step().verdict == :passed
}

test "a burr is in its step's peak torque, but not in the clamping peak" {
  var station = Station.new(Joint { flaw: :burr(35.0) }, to_10_and_yield)
  first = station.run_step().measured
  expect first.peak_torque > 30_000 and (first.clamping_peak() - 22_000).abs() <= 500
  second = station.run_step().measured
  expect (second.peak_torque - 65_500).abs() <= 500 and second.clamping_peak() == second.peak_torque
}

test "a thread that strips before it's seen to seat is stripped in the first step" {
  var station = Station.new(Joint { flaw: :strips(12.0) }, to_10_and_yield)
  expect station.run_step().verdict == :rejected(:stripped)
}

test "a burr counts against the recipe's highest torque" {
  var station = Station.new(Joint { flaw: :burr(90.0) }, to_10_and_yield)
  expect station.run_step().verdict == :rejected(:torque_high)
}

test "a burr over the safe torque rules out a retry" {
  (height, attempts) = each((20.0, 2), (35.0, 1))
  var station = Station.new(Joint { flaw: :burr(height) }, to_10_and_yield)
  station.tap.lose(6751)
  _ = station.run_step() catch SpindleFault(_) {}
  expect station.bolt().attempts == attempts
}

test "a burr before the seat changes no step's verdict or end, however high" (seed: Int) {
  set_time_limit(120s)
  var rng = random.new(seed)
  smooth = Joint {
    seats_at: between(edit rng, 2800.0, 3100.0),
    stiffness: between(edit rng, 0.8, 1.2),
    strength: between(edit rng, 45.0, 70.0),
    seating: each(0.0, between(edit rng, 0.0, 60.0)),
  }

  torque = between(edit rng, 4.0, 40.0)
  recipe = Recipe {
    ..m10_with([to_torque(torque), :to_yield]),
    angle: AngleRange { min: 2000, max: 20_000 },
  }

  burred = Joint { ..smooth, flaw: :burr(between(edit rng, 3.0, 74.0)) }
  var station = Station.new(burred, recipe, seed, SampleRate(rng.between(1000, 4000)))
  done = station.run_step()
  expect done.verdict == :step_done
    and station.bolt().deepest > smooth.seats_at - smooth.seating / 2.0
  expect F64(done.measured.final.torque) / 1000.0 > torque - 0.5

  verdict = station.run_step().verdict
  if smooth.strength > 55.5 { expect verdict == :passed }
  if smooth.strength < 53.5 { expect verdict == :rejected(:torque_low) }
}
