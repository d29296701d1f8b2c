import ../simulator { Joint, Simulator }
import ../spindle { Command, Sample, SampleRate }
import ./report { Verdict }
import ./samples { m10 }

type Trouble = nothing | lost_sample | dead_sensor | encoder_jump | torque_spike | jam | dead_brake

// Passes everything on to the simulator, but goes wrong from one sample on.
type Troubled {
  trouble: Trouble,
  from: Int,
  samples: Int = 0,
  held: Sample? = none,
  braked_at: Int? = none,
}

Troubled is Spindle {
  forward begin

  fn read(edit self) -> Sample? {
    @samples += 1
    sample = try Spindle.read()
    if @samples <= @from { @held = sample }
    if @samples < @from { return sample }
    match @trouble {
      :lost_sample if @samples == @from => none
      :dead_sensor => none
      :encoder_jump => Sample { ..sample, angle: sample.angle + 500 }
      :torque_spike if @samples == @from => Sample { ..sample, torque: 75_001 }
      :jam => @held
      else => sample
    }
  }

  fn drive(edit self, command: Command) {
    if command is :brake {
      @braked_at = @braked_at else @samples
      if @trouble is :dead_brake { return }
    } else if @braked_at is not none {
      panic("the spindle was driven after its brake went on")
    }

    Spindle.drive(command)
  }
}

data Outcome { verdict: Verdict, braked_at: Int, samples: Int }

fn outcome(trouble: Trouble, from: Int = 1) -> Outcome {
  var simulator = Simulator.new(), troubled = Troubled { trouble, from }
  simulator.insert("a")
  report = with Spindle = take simulator {
    with Spindle = edit troubled { run_attempt("a", m10) }
  }

  braked_at = troubled.braked_at else panic("the spindle was left running")
  Outcome { verdict: report.verdict, braked_at, samples: troubled.samples }
}

// These samples fall in backing, starting, the rundown and the tightening.
const moments = [2, 1000, 3000, 5000, 8000]

expect outcome(:nothing).verdict == :passed

test "a bad reading brakes at once, and rejects the bolt" {
  from = each(moments)
  result = outcome(each(:lost_sample, :dead_sensor, :encoder_jump), from)
  expect result.verdict == :rejected(:bad_reading) and result.braked_at == from
}

test "one sample over the torque limit brakes at once" {
  (from, verdict) = each(
    (1000, Verdict.rejected(:stuck)),
    (3000, Verdict.rejected(:crossed)),
    (8000, Verdict.rejected(:torque_high)),
  )

  result = outcome(:torque_spike, from)
  expect result.verdict == verdict and result.braked_at == from
}

test "trouble under the brake still rejects a bolt that had yielded well" {
  from = outcome(:nothing).braked_at + 2
  expect outcome(:lost_sample, from).verdict == :rejected(:bad_reading)
  expect outcome(:torque_spike, from).verdict == :rejected(:torque_high)
}

test "a jammed spindle is braked when its 20 s are up" {
  result = outcome(:jam, each(moments))
  expect result.verdict == :rejected(:timed_out) and result.braked_at == 80_001
}

test "a spindle that doesn't stop is reported after 250 ms, and 10 ms to see it at rest" {
  result = outcome(:dead_brake)
  expect result.verdict == :rejected(:brake_failed)
  expect result.samples - result.braked_at == 1041
}
