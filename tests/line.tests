// Checks the driver's verdicts against what really happened to the simulated bolts, and a part
// against a plain model.
import random
import wrench { Part, Position, Recipe, Status, AngleRange }
import ../core/samples { lenient_m10, short_m10 }
import ../simulator { Flaw, Joint, Simulator }
import ../spindle { Angle, SampleRate, Spindle }
import ./measures { between, overstated_by, true_angle }
import ./station { Station }

// Good and bad joints of every kind, on both sides of each of the recipe's limits.
fn any_joint(edit rng: random.Rng) -> Joint {
  strength = between(edit rng, 45.0, 85.0)
  flaw: Flaw = match rng.below(8) {
    0 => :crosses(Size(rng.between(1, 2)))
    1 => :strips(between(edit rng, 5.0, strength))
    2 => :burr(between(edit rng, 1.0, 10.0))
    3 => :no_thread
    else => :sound
  }

  Joint {
    seats_at: between(edit rng, 2400.0, 3300.0),
    drag: between(edit rng, 0.0, 2.5),
    stiffness: between(edit rng, 0.5, 2.0),
    strength,
    flaw,
  }
}

test "the verdict agrees with what happened to the bolt" (seed: Int) {
  var rng = random.new(seed)
  joint = any_joint(edit rng)
  var station = Station.new(joint, lenient_m10, seed)
  verdict = station.fasten()
  bolt = station.bolt()
  expect station.simulator.speed == 0.0

  // No bolt is pulled far past yield, and one that passes has yielded, within the recipe. The
  // margins are for the sensor's noise, and for the little that a bolt hardens as it stretches.
  expect bolt.stretch() < 12.0
  if verdict is :passed {
    expect bolt.stretch() > 0.0
    expect 54.0 < joint.strength < 75.0
    expect 49.0 < true_angle(bolt, joint) < 101.0
  }

  to_yield = (joint.strength - joint.drag) / joint.stiffness
  is_good = joint.flaw is :sound | :crosses(1)
    and 2525.0 < joint.seats_at < 3230.0
    and 55.5 < joint.strength < 73.5
    and 48.0 < to_yield < 89.0
  if is_good { expect verdict == :passed }
}

test "a bolt is judged by its angle after the true seat, however it seats" (seed: Int) {
  var rng = random.new(seed)
  var joint = Joint {
    seats_at: between(edit rng, 2700.0, 3100.0),
    drag: between(edit rng, 0.0, 2.5),
    stiffness: between(edit rng, 0.55, 2.5),
    strength: between(edit rng, 58.0, 72.0),
  }

  // Yield starts to round the curve off 2° early, so this leaves at least 20° of it straight.
  widest = 2.0 * ((joint.strength - joint.drag) / joint.stiffness - 22.0)
  joint.seating = each(0.0, between(edit rng, 0.0, widest), widest)

  lowest = Angle(rng.between(2000, 11_000))
  recipe = Recipe { ..lenient_m10, angle: AngleRange { min: lowest, max: lowest + 3000 } }
  var station = Station.new(joint, recipe, seed, SampleRate(rng.between(1000, 5000)))
  verdict = station.fasten()
  bolt = station.bolt()

  // Only a load that begins further before the seat than the recipe's whole angle looks like
  // binding.
  report = station.record().reports[0]
  if report.measured.seated_at is none {
    expect verdict == :rejected(:crossed) and 100.0 * joint.seating / 2.0 > F64(recipe.angle.max)
    return
  }

  // A bolt that was stopped at its highest angle may not have reached its straight part.
  turned = true_angle(bolt, joint)
  if turned >= joint.seating / 2.0 + 20.0 { expect overstated_by(report, bolt, joint).abs() <= 2.0 }

  margin = min(100.0 * turned - F64(recipe.angle.min), F64(recipe.angle.max) - 100.0 * turned)
  if verdict is :passed { expect margin >= -200.0 }

  // Nor is a good bolt rejected, or cut short, if its range has room for 14° past yield.
  to_yield = 100.0 * (joint.strength - joint.drag) / joint.stiffness
  if margin > 200.0 and to_yield + 1400.0 < F64(recipe.angle.max) { expect verdict == :passed }
}

type Place = left | right
type Step = fasten(Place) | put_good_bolt(Place) | put_weak_bolt(Place) | release
type Steps = List<Step> where it.size <= 12

// A low sample rate keeps the runs quick.
test "a part agrees with a plain model" (steps: Steps) with Spindle = Simulator.new(rate: 1000) {
  var part = Part.new(Place.all.map(place => Position { name: place.name, recipe: short_m10 }))
  var statuses = [Status.waiting; 2], is_good = [true; 2], is_released = false
  for place in Place.all { Spindle.insert(place.name, Joint { seats_at: 30.0 }) }

  for step in steps {
    match step {
      :fasten(place) => {
        at = Int(place)
        if statuses[at] is :waiting {
          expect (part.fasten(place.name) is :passed) == is_good[at]
          statuses[at] = if is_good[at] { :passed } else { :rejected }
        } else {
          expect part.fasten(place.name) fails wrench.Refusal(_)
        }
      }
      :put_good_bolt(place) | :put_weak_bolt(place) => if is_released {
        expect part.replace_bolt(place.name) fails :already_released
      } else {
        at = Int(place)
        is_good[at] = step is :put_good_bolt(_)
        statuses[at] = :waiting
        Spindle.insert(place.name, Joint {
          seats_at: 30.0,
          strength: if is_good[at] { 65.0 } else { 45.0 },
        })

        part.replace_bolt(place.name)
      }
      :release => {
        is_released = statuses.all(status => status is :passed)
        if is_released {
          part.release()
        } else {
          expect part.release() fails wrench.Unfinished { .. }
        }
      }
    }

    expect part.is_released == is_released
    expect part.records.map((_, record) => record.status) == statuses
    expect Spindle.bolts.all((_, bolt) => bolt.attempts <= 1)
  }
}
