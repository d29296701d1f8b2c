// Tightens bolts in steps.
import random
import wrench { AngleRange, Recipe, Report, TorqueRange, Verdict }
import ../core/samples { strict_m10 }
import ../simulator { Joint }
import ../spindle { SampleRate, Torque }
import ./bolts { between, fasten }

// Whether the report has this torque to 0.5 N·m, and this angle after seating to 2°.
fn ended_at(report: Report, torque: F64, degrees: F64) -> Bool {
  (F64(report.measured.final.torque) / 1000.0 - torque).abs() <= 0.5
    and report.measured.angle_after_seating() is some(angle)
    and (F64(angle) / 100.0 - degrees).abs() <= 2.0
}

const to_45 = Recipe {
  ..strict_m10,
  torque: TorqueRange { min: 40_000, max: 50_000 },
  angle: AngleRange { min: 3500, max: 5500 },
  steps: [:to_torque(45_000)],
}

test "a bolt that's tightened to a torque passes without stretching" {
  (report, bolt) = fasten(Joint {}, to_45)
  expect report.verdict == :passed and report.step == 1 and ended_at(report, 45.0, 44.5)
  expect report.measured.yielded_at is none and bolt.stretch() == 0.0
}

test "a step to a torque is judged by its angle too" {
  soft = fasten(Joint { stiffness: 0.7 }, to_45).0
  expect soft.verdict == :rejected(:angle_high) and ended_at(soft, 39.0, 55.0)
  stiff = fasten(Joint { stiffness: 1.5 }, to_45).0
  expect stiff.verdict == :rejected(:angle_low) and ended_at(stiff, 45.0, 30.0)
}

test "a bolt that yields or strips before its torque is rejected, even within the ranges" {
  (report, bolt) = fasten(Joint { strength: 42.0 }, to_45)
  expect report.verdict == :rejected(:yielded) and ended_at(report, 42.5, 50.0)
  expect report.measured.yielded_at is not none and bolt.attempts == 1
  expect fasten(Joint { flaw: :strips(42.0) }, to_45).0.verdict == :rejected(:stripped)
}

test "a first step is retried, and has its allowance judged" {
  (report, bolt) = fasten(Joint { flaw: :crosses(1) }, to_45)
  expect report.verdict == :passed and bolt.attempts == 2

  recipe = Recipe { ..strict_m10, steps: [:to_torque(50_000), :to_yield] }
  expect fasten(Joint { seating: 40.0 }, recipe).0.verdict == :step_done
  tight = Recipe { ..recipe, seating_allowance: 100 }
  expect fasten(Joint { seating: 40.0 }, tight).0.verdict == :rejected(:crossed)
}

test "a low torque doesn't end a step until the bolt has been seen to seat" {
  recipe = Recipe { ..strict_m10, steps: [:to_torque(3500), :to_yield] }
  report = fasten(Joint { flaw: each(:sound, :burr(5.0)) }, recipe).0
  torque = F64(report.measured.final.torque) / 1000.0
  expect report.verdict == :step_done and 3.5 < torque < 25.0
  expect ended_at(report, torque, torque - 0.5)
  expect fasten(Joint { stiffness: 0.1 }, recipe).0.verdict == :rejected(:crossed)
}

test "a step to a torque ends there, unless the bolt is 10° past yield by then" (seed: Int) {
  var rng = random.new(seed)
  torque = between(edit rng, 40.0, 60.0)
  joint = Joint {
    stiffness: between(edit rng, 0.8, 1.2),
    strength: each(65.0, between(edit rng, torque - 5.0, torque + 1.0)),
  }

  recipe = Recipe {
    ..strict_m10,
    steps: [:to_torque(Torque((1000.0 * torque).to_int_clamped(0, 75_000))), :to_yield],
  }

  (report, bolt) = fasten(joint, recipe, seed, rate: SampleRate(rng.between(2000, 5000)))
  expect bolt.stretch() < 10.0
  if report.verdict == :rejected(:yielded) {
    expect bolt.stretch() > 0.0
  } else {
    expect report.verdict == :step_done and ended_at(report, torque, bolt.deepest - joint.seats_at)
  }
}
