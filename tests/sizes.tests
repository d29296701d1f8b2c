// Runs screws and bolts of every size, whose curves differ only in their scale.
import random
import wrench { AngleRange, Recipe, TorqueRange }
import ../core/samples { lenient_m10 }
import ../simulator { Bend, Joint }
import ./measures { between, overstated_by }
import ./station { fasten }

// Suits a soft joint that takes 600° from its seat to this torque.
fn soft_recipe(strength: Int) -> Recipe {
  Recipe {
    ..lenient_m10,
    torque: TorqueRange { min: strength * 8 / 10, max: strength * 12 / 10 },
    angle: AngleRange { min: 50_000, max: 100_000 },
    free_torque: strength / 20,
    safe_torque: strength * 4 / 10,
    seating_slope: max(1, strength / 3000),
    point_spacing: 240,
    tightening_speed: 100,
  }
}

test "an M4 screw that strips at 3 N·m is stripped" {
  joint = Joint { drag: 0.025, stiffness: 0.005, flaw: :strips(3.0), rounding: 200.0 }
  expect fasten(joint, soft_recipe(3000), noise: 0.002).0.verdict == :rejected(:stripped)
}

test "a joint's size changes neither its verdict nor its seat" (seed: Int) {
  set_time_limit(120s)
  var rng = random.new(seed)
  size = each(rng.between(1800, 5000), rng.between(5000, 20_000), rng.between(20_000, 2_000_000))
  strength = F64(size) / 1000.0
  strips = each(false, true)
  joint = Joint {
    drag: strength / 120.0,
    stiffness: strength / between(edit rng, 550.0, 650.0),
    strength,
    flaw: if strips { :strips(strength) } else { :sound },
    rounding: between(edit rng, 0.0, 300.0),
    bend: rng.choice(Bend.all) else panic("there are no bends"),
  }

  (report, bolt) = fasten(joint, soft_recipe(size), seed, noise: strength / 1300.0)
  expect report.verdict == if strips { :rejected(:stripped) } else { :passed }
  expect overstated_by(report, bolt, joint).abs() <= 1.0
}
