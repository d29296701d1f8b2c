// Runs bolts whose rundowns are very long, or very short because they were put in by hand.
import random
import wrench { AngleRange, Recipe }
import ../core/samples { m10, short_m10 }
import ../simulator { Joint }
import ../spindle { SampleRate, turn }
import ./measures { between, ended_at, overstated_by }
import ./station { fasten }

const started = Recipe {
  ..short_m10,
  rundown: AngleRange { min: 0, max: turn },
  rundown_speed: 600,
}

// Checks that a good bolt passes just after it yields, by its angle after the true seat.
fn expect_pass(joint: Joint, recipe: Recipe, seed: Int, rate: SampleRate) {
  (report, bolt) = fasten(joint, recipe, seed, rate)
  expect report.verdict == :passed and 0.0 < bolt.stretch() < 13.0
  expect overstated_by(report, bolt, joint).abs() <= 2.0
}

test "a bolt that seats within its first 40° passes, with its true seat" {
  (seats_at, stiffness) = each((5.0, 1.3), (40.0, 0.75))
  expect_pass(Joint { seats_at, stiffness, drag: 2.5 }, started, 0, 900)
}

test "the drag is known even if the bolt seats before the fit's window is full" {
  joint = Joint { seats_at: each(2.0, 6.06), stiffness: 0.82, drag: 2.5 }
  expect_pass(joint, Recipe { ..started, back_angle: 500 }, 0, 1079)
}

test "a good bolt passes with its true seat, however soon after 2° it seats" (seed: Int) {
  var rng = random.new(seed)
  joint = Joint {
    seats_at: each(between(edit rng, 2.0, 20.0), between(edit rng, 20.0, 200.0)),
    drag: between(edit rng, 0.0, 2.5),
    stiffness: between(edit rng, 0.75, 1.3),
  }

  recipe = Recipe { ..started, back_angle: each(0, 500) }
  expect_pass(joint, recipe, seed, SampleRate(rng.between(900, 4000)))
}

// README.md gives this as a limit.
test "a bolt that seats after 100 turns passes, with five points of its curve past the seat" {
  recipe = Recipe { ..m10, rundown: AngleRange { min: 99 * turn, max: 101 * turn } }
  report = fasten(Joint { seats_at: 36_000.0 }, recipe).0
  expect report.verdict == :passed and ended_at(report, 65.5, 73.0)
  seat = report.measured.seated_at else panic("not seated")
  expect report.curve.size <= 64 and report.curve.count(point => point.angle > seat) == 5
}
