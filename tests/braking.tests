// Runs spindles that are so fast, or so late, that they turn a bolt a long way under the brake.
import wrench { Recipe, Verdict }
import ../simulator { Joint }
import ../spindle { Speed }
import ./station { Station, ended_at, m10_with, one_of_forty }

fn to_60_at(rundown_speed: Speed) -> Recipe {
  Recipe { ..m10_with([:to_torque(60_000)]), rundown_speed }
}

test "a bolt that strips or yields after the brake has gone on is rejected for that" {
  (joint, verdict) = each(
    (Joint { flaw: :strips(62.0) }, Verdict.rejected(:stripped)),
    (Joint { stiffness: 1.5, strength: 58.8 }, Verdict.rejected(:yielded)),
  )

  (speed, delay) = each((1200, 0), (600, 60))
  var station = one_of_forty(each(0..40), joint, to_60_at(Speed(speed)))
  station.tap.delay = delay
  expect station.run_step().verdict == verdict and station.bolt().attempts == 1
}

test "a bolt that stays straight under the brake passes" {
  var station = Station.new(Joint { stiffness: 0.9, strength: 90.0 }, to_60_at(1200))
  var report = station.run_step()
  expect report.verdict == :passed and ended_at(report, 68.8, 76.0)
  expect report.measured.yielded_at is none

  station = Station.new(Joint {}, to_60_at(600))
  report = station.run_step()
  expect report.verdict == :passed and ended_at(report, 60.0, 59.5)
}
