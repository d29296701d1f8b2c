// Runs joints so stiff that only a few samples fall on their straight parts.
import random
import wrench { AngleRange, Recipe, Step, TorqueRange }
import ../core/samples { m10_with, to_45 }
import ../simulator { Joint }
import ../spindle { SampleRate, Speed, Torque }
import ./measures { between, ended_at, overstated_by, true_angle }
import ./station { fasten, one_of_forty }

const to_60 = m10_with([:to_torque(60_000)])
const to_30_and_yield = m10_with([:to_torque(30_000), :to_yield])

test "a joint that's far too stiff doesn't pass, at any rate" {
  joint = Joint { stiffness: each(5.0, 8.0) }
  var station =
    one_of_forty(each(0..40), joint, each(to_60, to_30_and_yield), each(900, 1000, 2000))
  expect station.finish().verdict is :rejected(_)
}

test "the sound bolt passes in steps at 900 samples a second" {
  (recipe, torque, degrees) = each((to_60, 60.0, 59.5), (to_30_and_yield, 65.5, 73.0))
  report = fasten(Joint {}, recipe, rate: 900).0
  expect report.verdict == :passed and ended_at(report, torque, degrees)
}

test "a stiff joint that yields as it's seen to seat doesn't pass, where the sound bolt does" {
  joint = Joint { stiffness: 2.2, strength: 46.0, rounding: 0.0 }
  var station = one_of_forty(each(0..40), joint, to_45, 900)
  expect station.finish().verdict is :rejected(_)

  report = fasten(Joint {}, to_45, rate: 900).0
  expect report.verdict == :passed and ended_at(report, 45.0, 44.5)
}

// The range of angles is too wide to reject a bolt whose seat is wrong.
test "a bolt only passes on its true angle, however stiff its joint" (seed: Int) {
  set_time_limit(120s)
  var rng = random.new(seed)
  least = Torque(rng.between(40_000, 70_000))
  is_stiff = each(false, true)
  joint = Joint {
    seats_at: between(edit rng, 2800.0, 2900.0),
    stiffness: if is_stiff { between(edit rng, 1.5, 12.0) } else { between(edit rng, 0.7, 1.5) },
    strength: F64(least) / 1000.0 * between(edit rng, 1.1, 1.4),
    rounding: between(edit rng, 0.0, 4.0),
  }

  steps: List<Step> = match rng.below(3) {
    0 => [:to_torque(least + 1000)]
    1 => [:to_torque(Torque(rng.between(4000, 35_000))), :to_yield]
    else => []
  }

  recipe = Recipe {
    ..m10_with(steps),
    torque: TorqueRange { min: least, max: least * 2 },
    angle: AngleRange { min: 100, max: 40_000 },
    rundown_speed: Speed(rng.between(300, 600)),
  }

  rate = SampleRate(each(rng.between(900, 1200), rng.between(1200, 4000)))
  (report, bolt) = fasten(joint, recipe, seed, rate)
  if report.verdict is :passed or not is_stiff {
    expect report.verdict == :passed
    expect overstated_by(report, bolt, joint).abs() <= 2.0
  }
}

test "a stiff joint's seat is unclear only if the samples miss its straight part" {
  recipe = Recipe { ..m10_with([]), angle: AngleRange { min: 1000, max: 40_000 } }
  joint = Joint { stiffness: 5.0 }
  (report, bolt) = fasten(joint, recipe)
  expect report.verdict == :passed and ended_at(report, 67.0, true_angle(bolt, joint))
  expect fasten(Joint { stiffness: 10.0 }, recipe, rate: 900).0.verdict == :rejected(:seat_unclear)
}
