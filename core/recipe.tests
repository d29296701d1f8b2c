import ./samples { m10 }

expect m10.problem() is none
expect Recipe { ..m10, free_torque: 0 }.problem() == :torques_out_of_order
expect Recipe { ..m10, free_torque: 25_000 }.problem() == :torques_out_of_order
expect Recipe { ..m10, safe_torque: 55_000 }.problem() == :torques_out_of_order

expect Recipe { ..m10, torque: TorqueRange { min: 60_000, max: 59_999 } }.problem()
  == :torques_out_of_order

expect Recipe { ..m10, angle: AngleRange { min: 9, max: 8 } }.problem() == :angles_out_of_order
expect Recipe { ..m10, start_angle: 8 * turn }.problem() == :rundown_out_of_order
expect Recipe { ..m10, back_angle: -1 }.problem() == :negative_back_angle
expect Recipe { ..m10, back_angle: 0, start_angle: 0 }.problem() is none
expect Recipe { ..m10, seating_slope: 0 }.problem() == :slope_not_positive
expect Recipe { ..m10, point_spacing: 0 }.problem() == :spacing_not_positive
expect Recipe { ..m10, seating_allowance: -1 }.problem() == :negative_allowance
expect Recipe { ..m10, seating_allowance: 0 }.problem() is none

expect m10.suits_rate(900) and not m10.suits_rate(899)

test "slower speeds suit a slower spindle, until the tightening sets the limit" {
  slow = Recipe { ..m10, finding_speed: 60, rundown_speed: 60 }
  expect slow.suits_rate(240) and not slow.suits_rate(239)
  expect Recipe { ..slow, tightening_speed: 8 }.suits_rate(100)
  expect not Recipe { ..slow, tightening_speed: 8, finding_speed: 120 }.suits_rate(100)
}
