// Runs joints so stiff that only a few samples fall on their straight parts.
import wrench { AngleRange, Recipe, TorqueRange }
import ../simulator { Joint }
import ./bolts { fasten }
import ./station { ended_at, m10_with, one_of_forty }

const to_60 = m10_with([:to_torque(60_000)])
const to_30_and_yield = m10_with([:to_torque(30_000), :to_yield])

test "a joint that's far too stiff doesn't pass, at any rate" {
  joint = Joint { stiffness: each(5.0, 8.0) }
  var station =
    one_of_forty(each(0..40), joint, each(to_60, to_30_and_yield), each(900, 1000, 2000))
  expect station.finish().verdict is :rejected(_)
}

test "the sound bolt passes in steps at 900 samples a second" {
  (recipe, torque, degrees) = each((to_60, 60.0, 59.5), (to_30_and_yield, 65.5, 73.0))
  report = fasten(Joint {}, recipe, rate: 900).0
  expect report.verdict == :passed and ended_at(report, torque, degrees)
}

test "a stiff joint that yields as it's seen to seat doesn't pass, where the sound bolt does" {
  recipe = Recipe {
    ..m10_with([:to_torque(45_000)]),
    torque: TorqueRange { min: 40_000, max: 50_000 },
    angle: AngleRange { min: 3500, max: 5500 },
  }

  joint = Joint { stiffness: 2.2, strength: 46.0, rounding: 0.0 }
  var station = one_of_forty(each(0..40), joint, recipe, 900)
  expect station.finish().verdict is :rejected(_)

  report = fasten(Joint {}, recipe, rate: 900).0
  expect report.verdict == :passed and ended_at(report, 45.0, 44.5)
}
