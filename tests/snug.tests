// Restarts the station between steps, so that a bolt is snug already when its first step begins.
import random
import wrench { Recipe, SpindleFault }
import ../core/samples { m10_with, to_torque }
import ../simulator { Joint }
import ../spindle { SampleRate, Speed }
import ./measures { between, ended_at }
import ./station { Station }

// Finding the thread would show that such a bolt is stuck, so this recipe leaves that out.
fn forward_only(first: F64, retries: u8 = 1) -> Recipe {
  Recipe { ..m10_with([to_torque(first), :to_yield]), back_angle: 0, retries }
}

fn restarted(joint: Joint, recipe: Recipe, seed: Int = 0, rate: SampleRate = 4000) -> Station {
  var station = Station.new(joint, recipe, seed, rate)
  expect station.run_step().verdict == :step_done
  station.restart()
  station
}

test "a snug bolt is crossed after one attempt, which only turns forward" {
  joint = each(Joint {}, Joint { play: 8.0, socket_stiffness: 10.0 })
  var station = restarted(joint, forward_only(each(20.0, 60.0), each(1, 3)))
  expect station.run_step().verdict == :rejected(:crossed)
  expect station.verdicts().size == 1 and not station.tap.has_turned_back
}

test "a thread that really crosses is retried, even with no back angle" {
  var station = Station.new(Joint { flaw: :crosses(1) }, Recipe { ..m10_with([]), back_angle: 0 })
  report = station.run_step()
  expect report.verdict == :passed and ended_at(report, 65.5, 73.0) and station.bolt().attempts == 2
}

test "a snug bolt is never turned back, even if a sample is lost in the socket's play" (seed: Int) {
  set_time_limit(120s)
  var rng = random.new(seed)
  joint = Joint {
    seating: between(edit rng, 0.0, 40.0),
    play: between(edit rng, 0.0, 28.0),
    socket_stiffness: between(edit rng, 3.0, 50.0),
  }

  recipe = Recipe {
    ..forward_only(between(edit rng, 4.0, 60.0), u8(rng.between(1, 3))),
    finding_speed: Speed(rng.between(30, 300)),
  }

  var station = restarted(joint, recipe, seed, SampleRate(rng.between(1000, 4000)))
  depth = station.bolt().depth
  is_lossy = each(false, true)
  if is_lossy { station.tap.lose(1 + rng.below(100)) }
  station.tap.delay = rng.between(0, 9)

  verdict = station.run_step().verdict catch SpindleFault(_) { :rejected(:bad_reading) }
  expect verdict == :rejected(:crossed) or (is_lossy and verdict == :rejected(:bad_reading))
  expect not station.tap.has_turned_back and station.bolt().depth >= depth
}

test "a bolt is taken to be snug if it binds within the recipe's take-up, and else to be crossed" {
  (play, attempts) = each((29.0, 1), (31.0, 2))
  var station = restarted(Joint { play }, forward_only(20.0))
  expect station.run_step().verdict == :rejected(:crossed)
  expect station.verdicts().size == attempts
}

test "a sample that's lost within the take-up is retried, with no backing out" {
  var station = Station.new(Joint {}, forward_only(20.0))
  station.tap.lose(101)
  expect station.finish().verdict == :passed and not station.tap.has_turned_back
  expect station.verdicts().size == 3
}
