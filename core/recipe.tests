import ./samples { m10 }

expect m10.problem() is none
expect Recipe { ..m10, free_torque: 0 }.problem() == :torques_out_of_order
expect Recipe { ..m10, free_torque: 25_000 }.problem() == :torques_out_of_order
expect Recipe { ..m10, safe_torque: 55_000 }.problem() == :torques_out_of_order

expect Recipe { ..m10, torque: TorqueRange { min: 60_000, max: 59_999 } }.problem()
  == :torques_out_of_order

expect Recipe { ..m10, angle: AngleRange { min: 9, max: 8 } }.problem() == :angles_out_of_order
expect Recipe { ..m10, start_angle: 8 * turn }.problem() == :rundown_out_of_order
expect Recipe { ..m10, back_angle: -1 }.problem() == :negative_back_angle
expect Recipe { ..m10, back_angle: 0, start_angle: 0 }.problem() is none
expect Recipe { ..m10, seating_slope: 0 }.problem() == :slope_not_positive
expect Recipe { ..m10, point_spacing: 0 }.problem() == :spacing_not_positive
expect Recipe { ..m10, seating_allowance: -1 }.problem() == :negative_allowance
expect Recipe { ..m10, seating_allowance: 0 }.problem() is none
expect Recipe { ..m10, take_up: -1 }.problem() == :negative_take_up
expect Recipe { ..m10, take_up: 0 }.problem() is none and m10.take_up == 3000

expect m10.step_count() == 1 and m10.step(1) == :to_yield

fn problem_with(steps: List<Step>) -> RecipeProblem? { Recipe { ..m10, steps }.problem() }

test problem_with {
  [:to_yield]                                      => none
  [:to_torque(55_000)]                             => none
  [:to_torque(3001), :to_torque(75_000)]           => none
  [:to_torque(30_000), :to_torque(50_000), :by_angle(2000), :by_angle(2000)] => none
  [:by_angle(6000)]                                => :steps_out_of_order
  [:to_torque(30_000), :to_torque(30_000)]         => :bad_step_torque
  [:to_yield, :to_torque(60_000)]                  => :steps_out_of_order
  [:to_torque(30_000), :by_angle(2000), :to_yield] => :steps_out_of_order
  [:to_torque(30_000), :by_angle(0)]               => :bad_step_angle
  [:to_torque(3000), :to_yield]                    => :bad_step_torque
  [:to_torque(80_000), :by_angle(1000)]            => :bad_step_torque
  [:to_torque(45_000)]                             => :last_torque_too_low
}

expect problem_with([30, 40, 50, 60, 70].map(it => Step.to_torque(Torque(1000 * it))))
  == :too_many_steps

// README.md's rule for M10's steps, in a plain version that splits the list where the steps to a
// torque end.
fn is_good_list(steps: [Step]) -> Bool {
  if steps is [] | [:to_yield] { return true }
  torques = steps.filter_map(step => if step is :to_torque(torque) { some(torque) } else { none })
  highest = torques.last() else return false
  rest = steps[torques.size..]
  steps.size <= 4
    and torques.is_sorted()
    and Set.of(torques).size == torques.size
    and torques.all(torque => 3000 < torque <= 75_000)
    and match rest {
      [] => highest >= 55_000
      [:to_yield] => true
      else => rest.all(step => step is :by_angle(angle) and angle > 0)
    }
}

test "every short list of steps is judged as a plain version does" {
  choices: List<Step> = [3000, 3001, 54_999, 55_000, 75_000, 75_001].map(
    it => Step.to_torque(Torque(it))
  ) + [Step.by_angle(-1), :by_angle(0), :by_angle(1), :to_yield]

  var lists: List<List<Step>> = [[]]
  for _ in 1..=5 {
    lists = lists.flat_map(list => choices.map(step => list + [step]))
    for list in lists { expect (problem_with(list) is none) == is_good_list(list) }
  }
}

expect m10.suits_rate(900) and not m10.suits_rate(899)

test "slower speeds suit a slower spindle, until the tightening sets the limit" {
  slow = Recipe { ..m10, finding_speed: 60, rundown_speed: 60 }
  expect slow.suits_rate(240) and not slow.suits_rate(239)
  expect Recipe { ..slow, tightening_speed: 8 }.suits_rate(100)
  expect not Recipe { ..slow, tightening_speed: 8, finding_speed: 120 }.suits_rate(100)
}
