// Runs a part on a spindle whose encoder flickers, and whose brake may be slow.
import random
import wrench { Recipe, Report, SpindleFault }
import ../core/samples { short_m10 }
import ../simulator { Joint }
import ../spindle { SampleRate, Speed }
import ./station { Station, fasten }
import ./tap { Sensor, Stopping, Tap, for_good }

fn flickering(
  flicker: Int,
  rng: random.Rng = random.new(0),
  stopping: Stopping = Stopping {},
) -> Tap {
  Tap { sensor: Sensor { flicker, rng }, stopping }
}

fn report_with(stopping: Stopping, rate: SampleRate = 4000) -> Report {
  fasten(rate: rate, tap: Tap { stopping }).0
}

test "one high angle at rest doesn't strip a good bolt" {
  report = report_with(Stopping { blip: each(1, 5) })
  expect report.verdict == :passed and 65_000 <= report.measured.final.torque <= 66_000
}

test "a thread that gives way under a slow brake is stripped" {
  report = report_with(Stopping { brake_delay: 50, weak_from: 10 })
  expect report.verdict == :rejected(:stripped) and report.measured.final.torque == 40_000
}

test "a torque that really sags under the brake is judged where it ends" {
  (brake_delay, weak_torque) = each((50, 63_000), (50, 60_000), (1, 60_000), (2, 60_000))
  report = report_with(Stopping { brake_delay, weak_from: 1, weak_torque })
  expect report.verdict == :passed and report.measured.final.torque == weak_torque
}

test "a blip at any moment of rest leaves the report as it was" {
  fade = each(4_000_000, 4000)
  report = report_with(Stopping { blip_at: each(3, 4, 6, 20, 41), blip: each(-5, 1, 5), fade })
  expect report == report_with(Stopping {})
}

test "flicker of up to 0.05° on every sample changes no verdict, and hides no torque" (seed: Int) {
  var rng = random.new(seed)
  joint = each(
    Joint {},
    Joint { strength: 50.0 },
    Joint { flaw: :strips(62.0) },
    Joint { flaw: :crosses(2) },
  )

  rate = SampleRate(rng.between(1000, 5000))
  steady = fasten(joint, rate: rate).0
  flicker = rng.between(1, 5)
  report = fasten(joint, rate: rate, tap: flickering(flicker, rng)).0
  expect report.verdict == steady.verdict
  expect (report.measured.final.torque - steady.measured.final.torque).abs()
    <= steady.measured.final.torque / 10
}

test "flicker doesn't reject a good bolt whose torque takes a few milliseconds to fade" {
  tap = flickering(5, random.new(each(0..30)), Stopping { fade: each(4000, 600) })
  report = fasten(tap: tap).0
  expect report.verdict == :passed and 65_000 <= report.measured.final.torque <= 66_000
}

test "flicker doesn't lower the reported torque, however slowly the torque fades" (seed: Int) {
  set_time_limit(120s)
  var rng = random.new(seed)
  fade = each(rng.between(1, 100), rng.between(100, 3000), rng.between(3000, 70_000))
  rate = SampleRate(rng.between(1000, 5000))
  stopping = Stopping { fade, brake_delay: each(0, rng.between(1, 20)) }
  steady = report_with(stopping, rate)
  flicker = rng.between(1, 5)
  report = fasten(rate: rate, tap: flickering(flicker, rng, stopping)).0

  // Flicker may move the stop by a few degrees, which with the noise is worth under 0.6 N·m.
  expect report.verdict == :passed
  expect (report.measured.final.torque - steady.measured.final.torque).abs() < 600
}

test "flicker isn't taken for a jump when the angle barely moves between samples" {
  expect fasten(rate: 100_000, tap: flickering(5)).0.verdict == :passed
}

test "a thread is stripped if it gives way, to any torque, and then turns more than 0.05°" {
  stopping = Stopping {
    brake_delay: each(1..=4),
    weak_from: 1,
    weak_torque: each(0, 10_000, 48_000),
  }

  var station = Station.new(tap: Tap { stopping })
  expect station.fasten() == :rejected(:stripped) and station.tap.stopping.turned_weak() > 5
}

// A short bolt, at speeds that suit the slowest spindle.
const slow = Recipe { ..short_m10, finding_speed: 30, rundown_speed: 30, tightening_speed: 8 }

const short_bolt = Joint { seats_at: 60.0 }
const dead_brake = Stopping { brake_delay: for_good }

test "flicker doesn't strip a good bolt when 10 ms is only a few samples" {
  tap = flickering(5, random.new(each(0..100)))
  expect fasten(short_bolt, slow, rate: each(100, 240, 500), tap: tap).0.verdict == :passed
}

test "a slow spindle still sees a thread give way, if it stays more than 0.05° further on" {
  tap = Tap { stopping: Stopping { weak_from: 1, weak_torque: 0 } }
  var station = Station.new(short_bolt, slow, rate: each(500, 600, 750), tap: tap)
  expect station.fasten() == :rejected(:stripped) and 5 < station.tap.stopping.turned_weak() <= 10
}

test "flicker doesn't hide a dead brake on a spindle that tightens at 1 rpm" {
  tap = flickering(5, stopping: dead_brake)
  recipe = Recipe { ..slow, tightening_speed: 1 }
  expect fasten(short_bolt, recipe, rate: 1000, tap: tap) fails SpindleFault {
    fault: :brake_failed,
  }
}

test "a spindle that's still turning is never taken to be at rest, at any speed" (seed: Int) {
  set_time_limit(120s)
  var rng = random.new(seed)
  recipe = Recipe { ..slow, tightening_speed: each(1, 2, 3, Speed(rng.between(4, 8))) }
  rate = SampleRate(rng.between(100, 600))
  flicker = rng.between(0, 5)
  tap = flickering(flicker, rng, dead_brake)
  expect fasten(short_bolt, recipe, rate: rate, tap: tap) fails SpindleFault {
    fault: :brake_failed,
  }
}
