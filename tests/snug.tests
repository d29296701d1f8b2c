// Restarts the station between steps, so that a bolt is snug already when its first step begins.
import wrench { Part, Position, Recipe }
import ../simulator { Joint }
import ../spindle { SampleRate }
import ./station { Station, ended_at, m10_with, to_torque }

// Finding the thread would show that such a bolt is stuck, so this recipe leaves that out.
fn forward_only(first: F64, retries: u8 = 1) -> Recipe {
  Recipe { ..m10_with([to_torque(first), :to_yield]), back_angle: 0, retries }
}

fn restarted(joint: Joint, recipe: Recipe, seed: Int = 0, rate: SampleRate = 4000) -> Station {
  var station = Station.new(joint, recipe, seed, rate)
  expect station.run_step().verdict == :step_done
  station.part = Part.new([Position { name: "a", recipe }])
  station
}

test "a snug bolt is crossed after one attempt, which only turns forward" {
  joint = each(Joint {}, Joint { play: 8.0, socket_stiffness: 10.0 })
  var station = restarted(joint, forward_only(each(20.0, 60.0), each(1, 3)))
  expect station.run_step().verdict == :rejected(:crossed)
  expect station.part.records.get("a")?.reports.size == 1 and not station.tap.has_turned_back
}

test "a thread that really crosses is retried, even with no back angle" {
  var station = Station.new(Joint { flaw: :crosses(1) }, Recipe { ..m10_with([]), back_angle: 0 })
  report = station.run_step()
  expect report.verdict == :passed and ended_at(report, 65.5, 73.0) and station.bolt().attempts == 2
}
