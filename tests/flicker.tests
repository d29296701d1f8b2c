// Runs a part on a spindle whose encoder flickers, and whose brake may be slow.
import wrench { Part, Position, Report }
import ../core/samples { m10 }
import ../simulator { Joint, Simulator }
import ../spindle { Command, Sample, Spindle, Torque }

// Stands between the driver and the simulator. The samples after the brake count from 1.
type Quirks {
  // This sample's angle reads too high by `blip`.
  blip_at: Int = 20,
  blip: Int = 0,

  // The brake is obeyed this many samples late.
  brake_delay: Int = 0,

  // From this sample until the spindle stops, the bolt only takes `weak_torque`.
  weak_from: Int? = none,
  weak_torque: Torque = 40_000,

  since_brake: Int? = none,
}

Quirks is Spindle {
  forward begin

  fn read(edit self) -> Spindle.read {
    :ok(real) = Spindle.read() else return :failed
    count = 1 + (@since_brake else return :ok(real))
    @since_brake = count
    var sample = real
    is_turning = real.torque > 1000
    if is_turning and @weak_from is some(first) and count >= first { sample.torque = @weak_torque }
    if count == @blip_at { sample.angle += @blip }
    :ok(sample)
  }

  fn drive(edit self, command: Command) -> Spindle.drive {
    if command is :brake {
      @since_brake = @since_brake else 0
      if (@since_brake else 0) < @brake_delay { return :done }
    }

    Spindle.drive(command)
  }
}

fn report_with(take quirks: Quirks) -> Report {
  var simulator = Simulator.new(), part = Part.new([Position { name: "a", recipe: m10 }])
  simulator.insert("a")
  with Spindle = take simulator {
    with Spindle = take quirks { _ = part.fasten("a") }
  }

  part.records.get("a")?.reports.last() else panic("no report")
}

test "one high angle at rest doesn't strip a good bolt" {
  report = report_with(Quirks { blip: each(1, 5) })
  expect report.verdict == :passed and 65_000 <= report.measured.final.torque <= 66_000
}

test "a thread that gives way under a slow brake is stripped" {
  report = report_with(Quirks { brake_delay: 50, weak_from: 10 })
  expect report.verdict == :rejected(:stripped) and report.measured.final.torque == 40_000
}
