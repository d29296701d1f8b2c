// Runs good bolts on spindles that deliver few samples.
import random
import wrench { NotStarted, Part, Position, Recipe, Verdict }
import ../core/samples { lenient_m10, m10_with }
import ../simulator { Joint, Simulator }
import ../spindle { SampleRate, Speed, Spindle, Torque }
import ./measures { ended_at }
import ./station { Station }

// Returns none if the bolt was refused, which has to leave it unturned and still waiting.
fn verdict_at(rate: SampleRate, recipe: Recipe = lenient_m10, joint: Joint = Joint {}) -> Verdict? {
  var station = Station.new(joint, recipe, rate: rate)
  station.fasten() catch NotStarted(_) {
    expect not station.tap.has_driven
    expect station.record().status is :waiting and station.verdicts().is_empty()
    return none
  }
}

test "a slow spindle passes the sound bolt, or refuses it" {
  expect verdict_at(each(100, 250, 500)) is none | some(:passed)
  expect verdict_at(1000) == :passed
}

test "a good bolt passes or is refused, whatever the rate and the speeds" (seed: Int) {
  var rng = random.new(seed)
  recipe = Recipe {
    ..lenient_m10,
    safe_torque: Torque(rng.between(8000, 40_000)),
    finding_speed: Speed(rng.between(30, 120)),
    rundown_speed: Speed(rng.between(60, 600)),
    tightening_speed: Speed(rng.between(4, 40)),
  }

  joint = Joint {
    seats_at: each(F64(rng.between(2560, 3230)), 3230.0),
    stiffness: 0.9 + 0.3 * rng.float(),
    seating: each(0.0, 40.0),
  }

  rate = SampleRate(rng.between(100, 1200))
  expect verdict_at(rate, recipe, joint) is none | some(:passed)
}

test "at 1 kHz, a good bolt passes wherever it seats, and however low its safe torque" {
  recipe = Recipe { ..lenient_m10, safe_torque: each(8000, 25_000) }
  expect verdict_at(1000, recipe, Joint { seats_at: each(2525.0, 2880.0, 3235.0) }) == :passed
}

test "a refusal says why, and a recipe with lower speeds passes on the same spindle" {
  var station = Station.new(rate: 100)
  expect station.fasten() fails NotStarted.rate_too_low

  slow = Recipe { ..lenient_m10, finding_speed: 60, rundown_speed: 60, tightening_speed: 8 }
  expect verdict_at(100, slow) == :passed
}

expect verdict_at(899) is none and verdict_at(900) == :passed

test "a later step that's refused for the rate is still due, and then passes"
    with Spindle = Simulator.new() {
  Spindle.insert("a")
  var part = Part.new([Position { name: "a", recipe: m10_with([:to_torque(30_000), :to_yield]) }])
  expect part.fasten("a") == :step_done
  calls = (Spindle.read.calls.size, Spindle.drive.calls.size)

  Spindle.begin.answer_next(:ok(899))
  expect part.fasten("a") fails NotStarted.rate_too_low
  expect (Spindle.read.calls.size, Spindle.drive.calls.size) == calls
  expect part.next_position() == "a"
  expect part.records.get("a") is some(record)
    and record.steps_done == 1
    and record.reports.size == 1

  expect part.fasten("a") == :passed
  expect part.records.get("a")?.reports.last() is some(report) and ended_at(report, 65.5, 73.0)
}
