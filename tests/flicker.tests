// Runs a part on a spindle whose encoder flickers, and whose brake may be slow.
import random
import wrench { AngleRange, Part, Position, Recipe, Report, SpindleFault }
import ../core/samples { m10 }
import ../simulator { Joint, Simulator }
import ../spindle { Command, SampleRate, Speed, Spindle, Torque }

// Stands between the driver and the simulator. The samples after the brake count from 1.
type Quirks {
  // This sample's angle reads too high by `blip`.
  blip_at: Int = 20,
  blip: Int = 0,

  // Every angle is off by up to this much, either way.
  flicker: Int = 0,
  rng: random.Rng = random.new(0),

  // The brake is obeyed this many samples late.
  brake_delay: Int = 0,

  // From this sample until the spindle stops, the bolt only takes `weak_torque`.
  weak_from: Int? = none,
  weak_torque: Torque = 40_000,

  // At rest, the torque loses this much in each sample, and doesn't vanish at once.
  fade: Int = 4_000_000,

  since_brake: Int? = none,
  torque: Torque = 0,

  // The true angles of the last sample that wasn't weakened, and of the last one of all.
  sound_to: Int = 0,
  angle: Int = 0,
}

Quirks is Spindle {
  forward begin

  fn read(edit self) -> Spindle.read {
    :ok(real) = Spindle.read() else return :failed
    var sample = real
    sample.angle += @rng.between(-@flicker, @flicker)
    @since_brake = @since_brake.map(count => count + 1)
    if @since_brake == @blip_at { sample.angle += @blip }
    if @since_brake is not none and real.torque.abs() < 300 {
      sample.torque = max(real.torque, @torque - @fade)
    } else if @since_brake is some(count) and @weak_from is some(first) and count >= first {
      sample.torque = @weak_torque
    } else {
      @sound_to = real.angle
    }

    @torque = sample.torque
    @angle = real.angle
    :ok(sample)
  }

  fn drive(edit self, command: Command) -> Spindle.drive {
    if command is :brake {
      @since_brake = @since_brake else 0
      if (@since_brake else 0) < @brake_delay { return :done }
    }

    Spindle.drive(command)
  }
}

fn Quirks.report(
  edit self,
  joint: Joint = Joint {},
  rate: SampleRate = 4000,
  recipe: Recipe = m10,
) -> Report {
  var simulator = Simulator.new(rate: rate)
  var part = Part.new([Position { name: "a", recipe }])
  simulator.insert("a", joint)
  with Spindle = take simulator {
    with Spindle = edit self { _ = part.fasten("a") }
  }

  part.records.get("a")?.reports.last() else panic("no report")
}

fn report_with(take quirks: Quirks, joint: Joint = Joint {}, rate: SampleRate = 4000) -> Report {
  quirks.report(joint, rate)
}

test "one high angle at rest doesn't strip a good bolt" {
  report = report_with(Quirks { blip: each(1, 5) })
  expect report.verdict == :passed and 65_000 <= report.measured.final.torque <= 66_000
}

test "a thread that gives way under a slow brake is stripped" {
  report = report_with(Quirks { brake_delay: 50, weak_from: 10 })
  expect report.verdict == :rejected(:stripped) and report.measured.final.torque == 40_000
}

test "a torque that really sags under the brake is judged where it ends" {
  (brake_delay, weak_torque) = each((50, 63_000), (50, 60_000), (1, 60_000), (2, 60_000))
  report = report_with(Quirks { brake_delay, weak_from: 1, weak_torque })
  expect report.verdict == :passed and report.measured.final.torque == weak_torque
}

test "a blip at any moment of rest leaves the report as it was" {
  fade = each(4_000_000, 4000)
  report = report_with(Quirks { blip_at: each(3, 4, 6, 20, 41), blip: each(-5, 1, 5), fade })
  expect report == report_with(Quirks {})
}

test "flicker of up to 0.05° on every sample changes no verdict, and hides no torque" (seed: Int) {
  var rng = random.new(seed)
  joint = each(
    Joint {},
    Joint { strength: 50.0 },
    Joint { flaw: :strips(62.0) },
    Joint { flaw: :crosses(2) },
  )

  rate = SampleRate(rng.between(1000, 5000))
  steady = report_with(Quirks {}, joint, rate)
  report = report_with(Quirks { flicker: rng.between(1, 5), rng }, joint, rate)
  expect report.verdict == steady.verdict
  expect (report.measured.final.torque - steady.measured.final.torque).abs()
    <= steady.measured.final.torque / 10
}

test "flicker doesn't reject a good bolt whose torque takes a few milliseconds to fade" {
  var quirks = Quirks { flicker: 5, fade: each(4000, 600), rng: random.new(each(0..30)) }
  report = quirks.report()
  expect report.verdict == :passed and 65_000 <= report.measured.final.torque <= 66_000
}

test "flicker doesn't lower the reported torque, however slowly the torque fades" (seed: Int) {
  set_time_limit(120s)
  var rng = random.new(seed)
  fade = each(rng.between(1, 100), rng.between(100, 3000), rng.between(3000, 70_000))
  rate = SampleRate(rng.between(1000, 5000))
  brake_delay = each(0, rng.between(1, 20))
  steady = report_with(Quirks { fade, brake_delay }, rate: rate)
  flicker = rng.between(1, 5)
  report = report_with(Quirks { fade, brake_delay, flicker, rng }, rate: rate)

  // Flicker may move the stop by a few degrees, which with the noise is worth under 0.6 N·m.
  expect report.verdict == :passed
  expect (report.measured.final.torque - steady.measured.final.torque).abs() < 600
}

test "flicker isn't taken for a jump when the angle barely moves between samples" {
  expect report_with(Quirks { flicker: 5 }, rate: 100_000).verdict == :passed
}

test "a thread is stripped if it gives way, to any torque, and then turns more than 0.05°" {
  var quirks = Quirks {
    brake_delay: each(1..=4),
    weak_from: 1,
    weak_torque: each(0, 10_000, 48_000),
  }

  report = quirks.report()
  expect quirks.angle - quirks.sound_to > 5
  expect report.verdict == :rejected(:stripped)
}

// A short bolt, at speeds that suit the slowest spindle.
const slow = Recipe {
  ..m10,
  rundown: AngleRange { min: 0, max: 9000 },
  back_angle: 0,
  start_angle: 0,
  finding_speed: 30,
  rundown_speed: 30,
  tightening_speed: 8,
}

test "flicker doesn't strip a good bolt when 10 ms is only a few samples" {
  var quirks = Quirks { flicker: 5, rng: random.new(each(0..100)) }
  expect quirks.report(Joint { seats_at: 60.0 }, each(100, 240, 500), slow).verdict == :passed
}

test "a slow spindle still sees a thread give way, if it stays more than 0.05° further on" {
  var quirks = Quirks { weak_from: 1, weak_torque: 0 }
  report = quirks.report(Joint { seats_at: 60.0 }, each(500, 600, 750), slow)
  expect 5 < quirks.angle - quirks.sound_to <= 10
  expect report.verdict == :rejected(:stripped)
}

test "flicker doesn't hide a dead brake on a spindle that tightens at 1 rpm" {
  var quirks = Quirks { flicker: 5, brake_delay: 1_000_000 }
  recipe = Recipe { ..slow, tightening_speed: 1 }
  expect quirks.report(Joint { seats_at: 60.0 }, 1000, recipe) fails SpindleFault {
    fault: :brake_failed,
  }
}

test "a spindle that's still turning is never taken to be at rest, at any speed" (seed: Int) {
  set_time_limit(120s)
  var rng = random.new(seed)
  recipe = Recipe { ..slow, tightening_speed: each(1, 2, 3, Speed(rng.between(4, 8))) }
  rate = SampleRate(rng.between(100, 600))
  var quirks = Quirks { flicker: rng.between(0, 5), brake_delay: 1_000_000, rng }
  expect quirks.report(Joint { seats_at: 60.0 }, rate, recipe) fails SpindleFault {
    fault: :brake_failed,
  }
}
