// Runs one simulated bolt, for the tests that compare a report with what really happened.
import random
import wrench { Part, Position, Recipe, Report }
import ../simulator { Bolt, Joint, Simulator }
import ../spindle { SampleRate, Spindle }

pub fn between(edit rng: random.Rng, low: F64, high: F64) -> F64 {
  low + (high - low) * rng.float()
}

// Runs steps until one isn't just done. Returns the last report, and the bolt as it was left.
pub fn fasten(
  joint: Joint,
  recipe: Recipe,
  seed: Int = 0,
  noise: F64 = 0.05,
  rate: SampleRate = 4000,
) -> (Report, Bolt) {
  var simulator = Simulator.new(seed, noise, rate)
  var part = Part.new([Position { name: "a", recipe }])
  simulator.insert("a", joint)
  with Spindle = edit simulator {
    while part.fasten("a") is :step_done {}
  }

  report = part.records.get("a")?.reports.last() else panic("no report")
  (report, simulator.bolts.get("a") else panic("no bolt"))
}
