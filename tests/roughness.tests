// Runs bolts whose torque ripples as they're tightened, and compares their seats with the true
// ones.
import random
import wrench { AngleRange, Recipe }
import ../core/samples { lenient_m10 }
import ../simulator { Joint }
import ../spindle { SampleRate }
import ./measures { between, overstated_by }
import ./station { fasten }

// The degrees by which the report overstates the angle after seating.
fn seat_error(joint: Joint, seed: Int = 0, rate: SampleRate = 4000) -> F64 {
  recipe = Recipe { ..lenient_m10, angle: AngleRange { min: 2000, max: 20_000 } }
  (report, bolt) = fasten(joint, recipe, seed, rate)
  overstated_by(report, bolt, joint)
}

test "a ripple of 0.2 N·m hardly moves a gradual seat, wherever its crests fall" {
  joint = Joint {
    seats_at: 2880.0 + F64(each(0..30)) / 2.0,
    seating: 40.0,
    ripple: 0.2,
    ripple_period: each(10.0, 15.0),
  }

  expect seat_error(joint).abs() <= 0.5
}

test "the seat is within 2° on a rough joint that seats within 40°" (seed: Int) {
  var rng = random.new(seed)
  joint = Joint {
    seats_at: between(edit rng, 2700.0, 3100.0),
    drag: between(edit rng, 0.0, 2.5),
    stiffness: between(edit rng, 0.75, 1.5),
    seating: between(edit rng, 0.0, 40.0),
    ripple: each(between(edit rng, 0.0, 0.2), 0.2),
    ripple_period: between(edit rng, 1.0, 40.0),
  }

  expect seat_error(joint, seed, SampleRate(rng.between(1000, 5000))).abs() <= 2.0
}

test "a point spacing of 0.5° copes with a ripple of 0.3 N·m every 5°" (seed: Int) {
  var rng = random.new(seed)
  recipe = Recipe { ..lenient_m10, point_spacing: 50 }
  good = Joint { seats_at: between(edit rng, 2700.0, 3100.0), ripple: 0.3, ripple_period: 5.0 }
  (report, bolt) = fasten(good, recipe, seed)
  expect report.verdict == :passed and 0.0 < bolt.stretch() < 17.0

  stripping = Joint { ..good, flaw: :strips(62.0), rounding: between(edit rng, 0.0, 60.0) }
  expect fasten(stripping, recipe, seed).0.verdict == :rejected(:stripped)
}
