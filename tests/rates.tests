// Runs good bolts on spindles that deliver few samples.
import wrench { NotStarted, Part, Position, Recipe, Verdict }
import ../core/samples { m10 }
import ../simulator { Joint, Simulator }
import ../spindle { SampleRate, Spindle }

// Returns none if the bolt was refused, which has to leave it unturned and still waiting.
fn verdict_at(rate: SampleRate, recipe: Recipe = m10, joint: Joint = Joint {}) -> Verdict? {
  var simulator = Simulator.new(rate: rate), part = Part.new([Position { name: "a", recipe }])
  simulator.insert("a", joint)
  with Spindle = take simulator {
    part.fasten("a") catch NotStarted(_) {
      expect Spindle.drive never called
      expect part.records.get("a") is some(record)
        and record.status is :waiting
        and record.reports.is_empty()
      return none
    }
  }
}

test "a slow spindle passes the sound bolt, or refuses it" {
  expect verdict_at(each(100, 250, 500)) is none | some(:passed)
  expect verdict_at(1000) == :passed
}
