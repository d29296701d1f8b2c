// Runs bolts whose curves flatten too soon to be yield, as when a washer gives way.
import wrench { AngleRange, Recipe }
import ../core/samples { strict_m10 }
import ../simulator { Joint }
import ./bolts { fasten }

test "a bolt whose washer flattens passes, with the angle of its straight part" {
  (washer_strength, flattening) = each((10.5, 8.0), (10.5, 20.0), (20.5, 10.0))
  report = fasten(Joint { washer_strength, flattening }, strict_m10).0
  expect report.verdict == :passed
  expect report.measured.angle_after_seating() is some(angle) and 7100 <= angle <= 7500
}

test "a washer's 8° don't count toward the recipe's angle" {
  recipe = Recipe { ..strict_m10, angle: AngleRange { min: 7800, max: 10_000 } }
  expect fasten(Joint { flattening: 8.0 }, recipe).0.verdict == :rejected(:angle_low)
}

test "a bolt that stays flat at 15 N·m is stopped at the highest angle, and hasn't yielded" {
  (report, bolt) = fasten(Joint { strength: 15.0 }, strict_m10)
  expect report.verdict == :rejected(:angle_high) and bolt.attempts == 1
  expect report.measured.yielded_at is none
}

test "a curve that flattens over the safe torque has yielded, and one that falls is stripped" {
  joint = each(Joint { washer_strength: 30.5, flattening: 20.0 }, Joint { strength: 40.0 })
  expect fasten(joint, strict_m10).0.verdict == :rejected(:torque_low)
  expect fasten(Joint { flaw: :strips(15.0) }, strict_m10).0.verdict == :rejected(:stripped)
}
