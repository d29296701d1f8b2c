// Runs steps to a torque that the step before has overshot, so that they only wind up the socket.
import random
import wrench { AngleRange, Recipe, Step }
import ../core/samples { m10_with }
import ../simulator { Joint }
import ../spindle { SampleRate, Torque }
import ./measures { between, ended_at, overstated_by }
import ./station { Station, one_of_forty }

test "a step that doesn't turn the bolt is done and reported, and the next one passes" {
  recipe = m10_with([:to_torque(5000), :to_torque(10_000), :to_torque(60_000)])
  var station = Station.new(Joint { socket_stiffness: 5.0 }, recipe)
  expect station.run_step().verdict == :step_done and station.run_step().verdict == :step_done
  report = station.run_step()
  expect report.verdict == :passed and ended_at(report, 60.0, 59.5)
  expect report.measured.yielded_at is none
  expect station.verdicts().size == 3
}

test "a step that only winds up the socket leaves the bolt's load and angle as they were" {
  recipe = m10_with([:to_torque(5000), :to_torque(10_000), :to_torque(60_000)])
  var station = Station.new(Joint { socket_stiffness: 5.0 }, recipe)
  first = station.run_step().measured
  second = station.run_step().measured
  expect (second.final.torque - 10_000).abs() <= 500 and second.taken_up_at is none
  expect second.load() == first.final.torque and (second.load() - 22_000).abs() <= 500
  expect second.angle_after_seating() == first.angle_after_seating()
}

test "steps that don't turn the bolt don't make up a stiff joint's angle" {
  recipe = m10_with([:to_torque(10_000), :to_torque(15_000), :to_torque(20_000), :to_yield])
  var station = one_of_forty(each(0..40), Joint { stiffness: 2.0, socket_stiffness: 3.0 }, recipe)
  report = station.finish()
  expect report.verdict == :rejected(:angle_low)
  expect report.measured.angle_after_seating() is some(angle) and (angle - 4200).abs() <= 200
}

test "a bolt is really stretched after a step that didn't turn it" {
  recipe = m10_with([:to_torque(5000), :to_torque(10_000), :to_torque(40_000), :to_yield])
  var station = one_of_forty(each(0..40), Joint { stiffness: 1.3, socket_stiffness: 3.0 }, recipe)
  report = station.finish()
  expect report.verdict == :passed and ended_at(report, 65.7, 60.0)
  expect station.bolt().stretch() > 0.0
}

test "steps to torques that the bolt already has change nothing for the last" (seed: Int) {
  set_time_limit(120s)
  compare_with_fewer_steps(seed)
}

// Its third step is to 0.84 N·m under the load, and brakes to a reading just over it.
test "such a step only counts the socket's wind-up if it ends over the load" {
  compare_with_fewer_steps(429_496_733_600)
}

fn compare_with_fewer_steps(seed: Int) {
  var rng = random.new(seed)
  joint = Joint {
    stiffness: between(edit rng, 0.8, 1.4),
    flaw: if rng.below(4) == 0 { :strips(55.0) } else { :sound },
    play: between(edit rng, 0.0, 10.0),
    socket_stiffness: between(edit rng, 3.0, 20.0),
  }

  first = Step.to_torque(4000)
  last = each(Step.to_torque(62_000), :to_yield)
  recipe = Recipe { ..m10_with([first, last]), angle: AngleRange { min: 2000, max: 20_000 } }
  rate = SampleRate(rng.between(900, 4000))
  var plain = Station.new(joint, recipe, seed, rate)
  load = plain.run_step().measured.final.torque
  expected = plain.run_step()

  // The higher of these is often in the load's last tenth.
  higher = Torque(each(rng.between(4002, load), rng.between(load * 9 / 10, load)))
  lower = Torque(rng.between(4001, higher - 1))
  steps: List<Step> = [first, :to_torque(lower), :to_torque(higher), last]
  var station = Station.new(joint, Recipe { ..recipe, steps }, seed, rate)
  expect station.run_step().verdict == :step_done
  depth = station.bolt().depth
  if rng.below(3) == 0 { station.tap.delay = rng.between(1, rate / 50) }
  overshot = [station.run_step(), station.run_step()]
  expect overshot.all(done => done.verdict == :step_done)
  station.tap.delay = 0

  // A late spindle may run on until it does turn the bolt, and noise can make it seem to. Each step
  // then counts the last tenth of the socket's wind-up, as any does that turns it.
  may_have_turned =
    station.bolt().depth > depth or overshot.any(done => done.measured.final.torque > load)
  wind_up = F64(load) / 10_000.0 / joint.socket_stiffness
  tolerance = 0.2 + if may_have_turned { 2.5 * wind_up } else { 0.0 }

  report = station.run_step()
  expect report.verdict == expected.verdict
  expect (report.measured.yielded_at is none) == (expected.measured.yielded_at is none)
  gained =
    overstated_by(report, station.bolt(), joint) - overstated_by(expected, plain.bolt(), joint)
  expect gained.abs() < tolerance
  if report.verdict is :passed {
    expect (report.measured.final.torque - expected.measured.final.torque).abs() <= 500
  }
}

// The first step ends 1° past the knee, and the second is obeyed so late that it turns 18°.
test "such a step is still judged if it does turn the bolt, though the load never comes back" {
  recipe = Recipe {
    ..m10_with([:to_torque(5000), :to_torque(10_000), :to_yield]),
    tightening_speed: 100,
  }

  var station =
    Station.new(Joint { flaw: :strips(21.0), fall: 0.1, socket_stiffness: 10.0 }, recipe)
  expect station.run_step().verdict == :step_done
  station.tap.delay = 120
  report = station.run_step()
  expect report.verdict == :rejected(:stripped) and report.measured.taken_up_at is not none
}
