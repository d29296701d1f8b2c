import ../simulator { Bolt, Joint, Simulator }
import ../spindle { Command, Sample, SampleRate }
import ./samples { m10 }
import ./verdict { Verdict }

type Trouble =
  | nothing
  | lost_sample
  | dead_sensor
  | encoder_jump
  | torque_spike
  | backward_spike
  | jam
  | dead_brake

// Passes everything on to the simulator, but goes wrong from one sample on.
type Troubled {
  trouble: Trouble,
  from: Int,
  samples: Int = 0,
  held: Sample = Sample { angle: 0, torque: 0 },
  braked_at: Int? = none,
}

Troubled is Spindle {
  forward begin

  fn read(edit self) -> Spindle.read {
    @samples += 1
    :ok(sample) = Spindle.read() else return :failed
    if @samples <= @from { @held = sample }
    if @samples < @from { return :ok(sample) }
    match @trouble {
      :lost_sample if @samples == @from => :failed
      :dead_sensor => :failed
      :encoder_jump => :ok(Sample { ..sample, angle: sample.angle + 500 })
      :torque_spike if @samples == @from => :ok(Sample { ..sample, torque: 75_001 })
      :backward_spike if @samples == @from => :ok(Sample { ..sample, torque: -3001 })
      :jam => :ok(@held)
      else => :ok(sample)
    }
  }

  fn drive(edit self, command: Command) -> Spindle.drive {
    if command is :brake {
      @braked_at = @braked_at else @samples
      if @trouble is :dead_brake { return :done }
    } else if @braked_at is not none {
      panic("the spindle was driven after its brake went on")
    }

    Spindle.drive(command)
  }
}

data Outcome { verdict: Verdict, braked_at: Int, samples: Int }

fn outcome(trouble: Trouble, from: Int = 1) -> Outcome {
  var simulator = Simulator.new(), troubled = Troubled { trouble, from }
  simulator.insert("a")
  report = with Spindle = take simulator {
    with Spindle = edit troubled { run_attempt("a", m10, begin("a", m10), Start {}) }
  }

  braked_at = troubled.braked_at else panic("the spindle was left running")
  Outcome { verdict: report.verdict, braked_at, samples: troubled.samples }
}

// These samples fall in backing, starting, the rundown and the tightening.
const moments = [2, 1000, 3000, 5000, 8000]

expect outcome(:nothing).verdict == :passed

test "a bad reading brakes at once, and rejects the bolt" {
  from = each(moments)
  result = outcome(each(:lost_sample, :dead_sensor, :encoder_jump), from)
  expect result.verdict == :rejected(:bad_reading) and result.braked_at == from
}

test "one sample over the torque limit brakes at once" {
  (from, verdict) = each(
    (1000, Verdict.rejected(:stuck)),
    (3000, Verdict.rejected(:crossed)),
    (8000, Verdict.rejected(:torque_high)),
  )

  result = outcome(:torque_spike, from)
  expect result.verdict == verdict and result.braked_at == from
}

test "one backward torque is a bad reading only from backing until the bolt seats" {
  (from, verdict) = each(
    (1000, Verdict.rejected(:stuck)),
    (3000, Verdict.rejected(:bad_reading)),
    (5000, Verdict.rejected(:bad_reading)),
    (8000, Verdict.passed),
  )

  expect outcome(:backward_spike, from).verdict == verdict
}

test "trouble under the brake still rejects a bolt that had yielded well" {
  from = outcome(:nothing).braked_at + 2
  expect outcome(:lost_sample, from).verdict == :rejected(:bad_reading)
  expect outcome(:torque_spike, from).verdict == :rejected(:torque_high)
}

test "a jammed spindle is braked when its 20 s are up" {
  result = outcome(:jam, each(moments))
  expect result.verdict == :rejected(:timed_out) and result.braked_at == 80_001
}

test "a spindle that doesn't stop is reported after 250 ms, and 10 ms to see it at rest" {
  result = outcome(:dead_brake)
  expect result.verdict == :rejected(:brake_failed)
  expect result.samples - result.braked_at == 1041
}

// Returns each attempt's verdict, and the bolt as it was left.
fn with_retries(joint: Joint, retries: u8 = 1) -> (List<Verdict>, Bolt) {
  var simulator = Simulator.new()
  simulator.insert("a", joint)
  reports = with Spindle = edit simulator { run_bolt("a", Recipe { ..m10, retries }).reports }
  (reports.map(report => report.verdict), simulator.bolts.get("a") else panic("no bolt"))
}

const crossed = Verdict.rejected(:crossed)

test "a crossed thread is backed out and retried, as often as the recipe says" {
  expect with_retries(Joint { flaw: :crosses(1) }).0 == [crossed, :passed]
  expect with_retries(Joint { flaw: :crosses(1) }, 0).0 == [crossed]
  expect with_retries(Joint { flaw: :crosses(2) }).0 == [crossed, crossed]
  expect with_retries(Joint { flaw: :crosses(2) }, 5).0 == [crossed, crossed, :passed]
}

test "a bolt that has carried a load gets one attempt" {
  joint = each(
    Joint { strength: 50.0 },
    Joint { strength: 74.0, stiffness: 2.0 },
    Joint { stiffness: 0.1, strength: 20.0 },
    Joint { flaw: :strips(15.0) },
    // This one seats so early that it counts as crossed, and yields before the spindle can stop.
    Joint { seats_at: 2000.0, stiffness: 5.0 },
  )

  (verdicts, bolt) = with_retries(joint, 5)
  expect verdicts.size == 1 and verdicts[0] != :passed and bolt.attempts == 1
}

test "a crossed thread isn't retried if a sample was lost under the brake" {
  var simulator = Simulator.new()
  simulator.insert("a", Joint { flaw: :crosses(1) })
  var clean = Troubled { trouble: :nothing, from: 1 }
  _ = with Spindle = copy simulator {
    with Spindle = edit clean { run_attempt("a", m10, begin("a", m10), Start {}) }
  }

  from = (clean.braked_at else panic("no brake")) + 2
  reports = with Spindle = take simulator {
    with Spindle = (Troubled { trouble: :lost_sample, from }) { run_bolt("a", m10).reports }
  }

  expect reports.map(report => report.verdict) == [:rejected(:bad_reading)]
}
