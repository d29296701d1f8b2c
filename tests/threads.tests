// Runs threads that strip in many ways, beside good bolts whose curves round off as theirs do.
import random
import wrench { Percent, Recipe }
import ../core/samples { lenient_m10, wide_m10 }
import ../simulator { Bend, Joint }
import ../spindle { SampleRate }
import ./measures { between }
import ./station { fasten }

const lax = Recipe { ..wide_m10, free_torque: 4000, seating_allowance: none }

test "a thread that strips slowly isn't taken to have yielded, even by a noisy sensor" {
  (rounding, noise) = each((20.0, 0.5), (40.0, 0.15), (40.0, 0.5), (60.0, 0.05))
  joint = Joint { flaw: :strips(62.0), rounding }
  expect fasten(joint, lenient_m10, each(0..20), noise: noise).0.verdict is :rejected(_)
}

test "a thread is stripped, whatever the shape of its curve" (seed: Int) {
  var rng = random.new(seed)
  joint = Joint {
    stiffness: between(edit rng, 0.7, 1.3),
    flaw: :strips(between(edit rng, 58.0, 72.0)),
    rounding: between(edit rng, 0.0, 60.0),
    bend: each(Bend.all),
    fall: between(edit rng, 0.3, 2.0),
  }

  recipe = Recipe { ..lax, yield_percent: Percent(rng.between(30, 70)) }
  rate = SampleRate(rng.between(1000, 5000))
  noise = each(0.0, 0.05, 0.15)
  expect fasten(joint, recipe, seed, rate, noise).0.verdict == :rejected(:stripped)
}

test "a bolt that yields slowly passes, and is stopped soon after its slope settles" (seed: Int) {
  var rng = random.new(seed)
  joint = Joint { rounding: between(edit rng, 0.0, 40.0), bend: each(Bend.all) }
  (report, bolt) = fasten(joint, lax, seed)
  expect report.verdict == :passed
  expect 0.0 < bolt.stretch() < 12.0 + joint.rounding
}

test "M10 has room for a bolt that takes 20° to yield" {
  joint = Joint { rounding: 20.0, bend: each(Bend.all) }
  expect fasten(joint, lenient_m10, each(0..5), noise: each(0.05, 0.15)).0.verdict == :passed
}

// With few samples to a point, the first one over `free_torque` can also be the one that seats.
test "a thread that binds turns too early is crossed, however much it looks like seating" {
  recipe = Recipe { ..lenient_m10, free_torque: each(3000, 8000, 12_000), rundown_speed: 150 }
  joint = Joint { seats_at: 500.0 + F64(each(0..8)) / 7.0, seating: each(0.0, 60.0) }
  expect fasten(joint, recipe, rate: each(240, 900)).0.verdict == :rejected(:crossed)
}
