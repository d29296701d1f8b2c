// Runs bolts whose friction changes along the way, which adds torque but no clamping.
import random
import wrench { AngleRange, Recipe, Report, Verdict }
import ../core/samples { lenient_m10, m10 }
import ../simulator { Bend, Bolt, Joint }
import ../spindle { Angle }
import ./measures { between }
import ./station { fasten }
import ./tap { Corner, Friction, Tap }

fn with_friction(
  joint: Joint,
  corners: [Corner],
  recipe: Recipe = lenient_m10,
  seed: Int = 0,
) -> (Report, Bolt) {
  fasten(joint, recipe, seed, tap: Tap { friction: Friction { corners: copy corners } })
}

// The torque is out by `height` in the middle of these degrees. A negative one is a slip.
fn burr(from: F64, width: F64, height: F64) -> List<Corner> {
  [(from, 0.0), (from + width / 2.0, height), (from + width, 0.0)]
}

test "a burr while tightening neither stops a bolt before it yields, nor overstretches it" {
  (from, height) = each((2925.0, 5.0), (2905.0, 2.0))
  (report, bolt) = with_friction(Joint { strength: 68.0 }, burr(from, 3.0, height))
  expect 2.0 < bolt.stretch() < 10.0
  expect report.verdict == :passed
}

test "a burr doesn't let a thread pass that's about to strip" {
  joint = Joint { flaw: :strips(62.0) }
  expect with_friction(joint, burr(2925.0, 3.0, 5.0)).0.verdict == :rejected(:stripped)
}

test "a burr or a slip in the straight part changes no verdict, and a bolt stops at yield" (
  seed: Int,
) {
  set_time_limit(120s)
  var rng = random.new(seed)
  strips = each(false, true)
  joint = Joint {
    stiffness: between(edit rng, 0.9, 1.2),
    flaw: if strips { :strips(65.0) } else { :sound },
    rounding: between(edit rng, 0.0, if strips { 40.0 } else { 16.0 }),
    bend: rng.choice(Bend.all) else panic("there are no bends"),
  }

  // It's shorter than the fit's window, and ends two windows before the curve can round off. A
  // quarter of the load would be a stripped thread.
  straight = 64.5 / joint.stiffness - joint.rounding * 2.0 / 3.0
  at = between(edit rng, 10.0, straight - 12.0)
  height = between(edit rng, -0.2, 0.2) * at * joint.stiffness
  corners = burr(joint.seats_at + at, between(edit rng, 0.1, 4.0), height)

  (report, bolt) = with_friction(joint, corners, seed: seed)
  expect report.verdict == if strips { :rejected(:stripped) } else { :passed }
  if not strips { expect 0.0 < bolt.stretch() < 8.0 + joint.rounding }
}

test "a thread that binds at 20 N·m for its last turn is crossed" {
  // Only 45 N·m of its 65 clamp, so it really turns just 46° after seating.
  joint = Joint { stiffness: 1.2, strength: 45.0 }
  expect with_friction(joint, [(2530.0, 0.0), (2750.0, 20.0)]).0.verdict == :rejected(:crossed)
}

test "a thread that binds for longer than a whole tightening is crossed, wherever" (seed: Int) {
  var rng = random.new(seed)
  from = between(edit rng, 2525.0, 2700.0)
  height = between(edit rng, 3.0, 24.0)
  top = from + height / between(edit rng, 0.1, 0.15)
  end = top + between(edit rng, 105.0, 150.0)

  // It either stays bound until the bolt seats, or runs free again first.
  frees = each(false, true)
  corners = [
    (from, 0.0),
    (top, height),
    (end, height),
    (end + 50.0, if frees { 0.0 } else { height }),
  ]
  joint = Joint {
    seats_at: if frees { end + 100.0 } else { end },
    strength: if frees { 65.0 } else { 65.0 - height },
  }

  (report, bolt) = with_friction(joint, corners, seed: seed)
  expect report.verdict == :rejected(:crossed) and bolt.attempts == 1
}

test "a gasket that takes less than a whole tightening to crush isn't a crossed thread" {
  corners = [(2880.0 - each(20.0, 60.0, 110.0), 0.0), (2880.0, 3.5)]
  expect with_friction(Joint {}, corners).0.verdict == :passed
  expect with_friction(Joint { strength: 55.0 }, [(2770.0, 0.0), (2880.0, 10.0)]).0.verdict
    == :passed
}

test "a bolt stops at yield even if a soft gasket gained most of its torque" (seed: Int) {
  var rng = random.new(seed)
  gain = each(40.0, between(edit rng, 10.0, 40.0))
  slope = between(edit rng, 0.22, 0.5)
  joint = Joint { stiffness: each(3.0, between(edit rng, 1.0, 3.0)), strength: 65.0 - gain }
  recipe = Recipe { ..lenient_m10, angle: AngleRange { min: 1000, max: 30_000 } }
  (report, bolt) =
    with_friction(joint, [(2880.0 - gain / slope, 0.0), (2880.0, gain)], recipe, seed)
  expect report.verdict == :passed and 0.0 < bolt.stretch() < 13.0
}

// The friction rises evenly to `height` over these last degrees before the seat, and stays.
fn binding(degrees: F64, height: F64) -> List<Corner> {
  [(2880.0 - degrees, 0.0), (2880.0, height)]
}

test "a thread that binds up to 18 N·m over its last 110° is crossed, and isn't retried" {
  // Only 38 N·m of its 56 clamp, so it really turns just 46° after seating.
  (report, bolt) = with_friction(Joint { strength: 38.0 }, binding(110.0, 18.0), m10)
  expect report.verdict == :rejected(:crossed) and bolt.attempts == 1
  expect report.measured.loaded_ahead() is some(ahead) and 7600 <= ahead <= 7800
}

test "a thread that binds up to 10 N·m over its last 60° passes only if 35° are allowed" {
  (recipe, verdict) = each(
    (m10, Verdict.rejected(:crossed)),
    (Recipe { ..lenient_m10, seating_allowance: 4500 }, Verdict.passed),
    (lenient_m10, Verdict.passed),
  )

  expect with_friction(Joint { strength: 55.0 }, binding(60.0, 10.0), recipe).0.verdict == verdict
}

test "friction that rises more steeply than clamping leaves the seat unclear" {
  (degrees, verdict) = each((20.0, Verdict.passed), (15.0, Verdict.rejected(:seat_unclear)))
  expect with_friction(Joint { strength: 45.0 }, binding(degrees, 20.0), m10).0.verdict == verdict
}

test "friction that's as steep as clamping can use up the angle before the seat has moved past it" {
  report = with_friction(Joint { strength: 50.0 }, binding(83.0, 18.0), m10).0
  expect report.verdict == :rejected(:angle_high)
}

test "a bolt that seats over 60° is loaded 13° ahead, which M10 allows" {
  joint = Joint { seating: 60.0 }
  expect with_friction(joint, [], m10).0.verdict == :passed
  tight = Recipe { ..lenient_m10, seating_allowance: 800 }
  expect with_friction(joint, [], tight).0.verdict == :rejected(:crossed)
}

test "a bolt is crossed if it's loaded further ahead than allowed, and else is left alone" (
  seed: Int,
) {
  set_time_limit(120s)
  var rng = random.new(seed)
  var joint = Joint { stiffness: between(edit rng, 0.8, 1.3) }, corners = List<Corner>()

  // The load begins where the drag has gained 2.5 N·m. Friction puts the seat early.
  ahead = if each(false, true) {
    joint.seating = between(edit rng, 30.0, 60.0)
    joint.seating / 2.0 - (5.0 * joint.seating / joint.stiffness).sqrt()
  } else {
    (degrees, height) = (between(edit rng, 45.0, 100.0), between(edit rng, 5.0, 18.0))
    joint.strength = between(edit rng, 50.0, 80.0) - height
    corners = binding(degrees, height)
    degrees * (1.0 - 2.5 / height) - height / joint.stiffness
  }

  // There's room to reach the straight part, even if the friction is taken for the seat at first.
  recipe = Recipe { ..lenient_m10, angle: AngleRange { min: 5000, max: 20_000 } }
  unlimited = with_friction(joint, corners, recipe, seed).0
  is_allowed = each(false, true)
  allowance = if is_allowed {
    ahead + between(edit rng, 2.0, 20.0)
  } else {
    between(edit rng, 0.0, ahead - 2.0)
  }

  seating_allowance = Angle((100.0 * allowance).to_int_clamped(0, 20_000))
  (report, bolt) = with_friction(joint, corners, Recipe { ..recipe, seating_allowance }, seed)
  expect report.verdict == if is_allowed { unlimited.verdict } else { :rejected(:crossed) }
  expect report.measured == unlimited.measured and bolt.attempts == 1
}
