// Runs steps to a torque that the step before has overshot, so that they only wind up the socket.
import ../simulator { Joint }
import ./station { Station, ended_at, m10_with, one_of_forty }

test "a step that doesn't turn the bolt is done and reported, and the next one passes" {
  recipe = m10_with([:to_torque(5000), :to_torque(10_000), :to_torque(60_000)])
  var station = Station.new(Joint { socket_stiffness: 5.0 }, recipe)
  expect station.run_step().verdict == :step_done and station.run_step().verdict == :step_done
  report = station.run_step()
  expect report.verdict == :passed and ended_at(report, 60.0, 59.5)
  expect report.measured.yielded_at is none
  expect station.part.records.get("a")?.reports.size == 3
}

test "steps that don't turn the bolt don't make up a stiff joint's angle" {
  recipe = m10_with([:to_torque(10_000), :to_torque(15_000), :to_torque(20_000), :to_yield])
  var station = one_of_forty(each(0..40), Joint { stiffness: 2.0, socket_stiffness: 3.0 }, recipe)
  report = station.finish()
  expect report.verdict == :rejected(:angle_low)
  expect report.measured.angle_after_seating() is some(angle) and (angle - 4200).abs() <= 200
}

test "a bolt is really stretched after a step that didn't turn it" {
  recipe = m10_with([:to_torque(5000), :to_torque(10_000), :to_torque(40_000), :to_yield])
  var station = one_of_forty(each(0..40), Joint { stiffness: 1.3, socket_stiffness: 3.0 }, recipe)
  report = station.finish()
  expect report.verdict == :passed and ended_at(report, 65.7, 60.0)
  expect station.bolt().stretch() > 0.0
}
