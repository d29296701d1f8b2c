// Runs screws and bolts of every size, whose curves differ only in their scale.
import wrench { AngleRange, Recipe, TorqueRange }
import ../core/samples { m10 }
import ../simulator { Joint }
import ./bolts { fasten }

// Suits a soft joint that takes 600° from its seat to this torque.
fn soft_recipe(strength: Int) -> Recipe {
  Recipe {
    ..m10,
    torque: TorqueRange { min: strength * 8 / 10, max: strength * 12 / 10 },
    angle: AngleRange { min: 50_000, max: 100_000 },
    free_torque: strength / 20,
    safe_torque: strength * 4 / 10,
    seating_slope: max(1, strength / 3000),
    point_spacing: 240,
    tightening_speed: 100,
  }
}

test "an M4 screw that strips at 3 N·m is stripped" {
  joint = Joint { drag: 0.025, stiffness: 0.005, flaw: :strips(3.0), rounding: 200.0 }
  expect fasten(joint, soft_recipe(3000), noise: 0.002).0.verdict == :rejected(:stripped)
}
