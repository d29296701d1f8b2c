// Runs bolts whose curves flatten too soon to be yield, as when a washer gives way.
import random
import wrench { AngleRange, Recipe }
import ../core/samples { lenient_m10, m10 }
import ../simulator { Joint }
import ../spindle { SampleRate }
import ./measures { between, overstated_by, true_angle }
import ./station { fasten }

test "a bolt whose washer flattens passes, with the angle of its straight part" {
  (washer_strength, flattening) = each((10.5, 8.0), (10.5, 20.0), (20.5, 10.0))
  report = fasten(Joint { washer_strength, flattening }, m10).0
  expect report.verdict == :passed
  expect report.measured.angle_after_seating() is some(angle) and 7100 <= angle <= 7500
}

test "a washer's 8° don't count toward the recipe's angle" {
  recipe = Recipe { ..m10, angle: AngleRange { min: 7800, max: 10_000 } }
  expect fasten(Joint { flattening: 8.0 }, recipe).0.verdict == :rejected(:angle_low)
}

test "a bolt that stays flat at 15 N·m is stopped at the highest angle, and hasn't yielded" {
  (report, bolt) = fasten(Joint { strength: 15.0 }, m10)
  expect report.verdict == :rejected(:angle_high) and bolt.attempts == 1
  expect report.measured.yielded_at is none
}

test "a curve that flattens over the safe torque has yielded, and one that falls is stripped" {
  joint = each(Joint { washer_strength: 30.5, flattening: 20.0 }, Joint { strength: 40.0 })
  expect fasten(joint, m10).0.verdict == :rejected(:torque_low)
  expect fasten(Joint { flaw: :strips(15.0) }, m10).0.verdict == :rejected(:stripped)
}

test "a washer that takes 6° or more changes neither a bolt's verdict nor its angle" (seed: Int) {
  set_time_limit(120s)
  var rng = random.new(seed)
  strips = each(false, true)
  joint = Joint {
    seats_at: between(edit rng, 2700.0, 3100.0),
    drag: between(edit rng, 0.0, 2.5),
    stiffness: between(edit rng, 0.8, 1.2),
    flaw: if strips { :strips(65.0) } else { :sound },
    washer_strength: between(edit rng, 4.0, 25.0),
    flattening: each(6.0, between(edit rng, 6.0, 30.0)),
  }

  (report, bolt) = fasten(joint, lenient_m10, seed, SampleRate(rng.between(1000, 5000)))
  expect report.verdict == if strips { :rejected(:stripped) } else { :passed }
  expect (overstated_by(report, bolt, joint) + joint.flattening).abs() <= 2.0
  if not strips { expect 0.0 < bolt.stretch() < 13.0 }
}

test "a weak bolt is said to have yielded only if that was over the safe torque" (seed: Int) {
  set_time_limit(120s)
  var rng = random.new(seed)
  is_low = each(false, true)
  strength = if is_low { between(edit rng, 10.0, 24.7) } else { between(edit rng, 25.3, 50.0) }
  joint = Joint { stiffness: between(edit rng, 0.8, 1.2), strength }
  (report, bolt) = fasten(joint, m10, seed)
  expect report.verdict == :rejected(if is_low { :angle_high } else { :torque_low })
  expect (report.measured.yielded_at is none) == is_low and bolt.attempts == 1
  expect true_angle(bolt, joint) < 102.0
}
