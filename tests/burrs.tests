// Runs bolts that pass a burr on their way down, and then have a first step to a lower torque.
import wrench { SpindleFault }
import ../simulator { Joint }
import ./station { Station, ended_at, m10_with }

const to_10_and_yield = m10_with([:to_torque(10_000), :to_yield])

test "a burr that's higher than the first step's end isn't a stripped thread" {
  var station = Station.new(Joint { flaw: :burr(35.0) }, to_10_and_yield)
  done = station.run_step()
  expect done.verdict == :step_done and ended_at(done, 22.0, 21.5)
  report = station.run_step()
  expect report.verdict == :passed and ended_at(report, 65.5, 73.0)

  station = Station.new(Joint { flaw: :burr(16.0), seating: 60.0 }, to_10_and_yield)
  expect station.run_step().verdict == :step_done and station.run_step().verdict == :passed
}

test "a thread that strips before it's seen to seat is stripped in the first step" {
  var station = Station.new(Joint { flaw: :strips(12.0) }, to_10_and_yield)
  expect station.run_step().verdict == :rejected(:stripped)
}

test "a burr counts against the recipe's highest torque" {
  var station = Station.new(Joint { flaw: :burr(90.0) }, to_10_and_yield)
  expect station.run_step().verdict == :rejected(:torque_high)
}

test "a burr over the safe torque rules out a retry" {
  (height, attempts) = each((20.0, 2), (35.0, 1))
  var station = Station.new(Joint { flaw: :burr(height) }, to_10_and_yield)
  station.tap.loses_after = 6750
  _ = station.run_step() catch SpindleFault(_) {}
  expect station.bolt().attempts == attempts
}
