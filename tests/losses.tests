// Runs a part on a spindle that loses a sample now and then.
import random
import sim
import tasks
import wrench { NotStarted, Part, Position, Recipe, Record, SpindleFault, Verdict }
import ../core/samples { m10 }
import ../simulator { Bolt, Joint, Simulator }
import ../spindle { Command, Sample, Spindle, turn }
import ./bolts { between }

// `brake_lost` loses the sample, and then fails the command that follows it. A `slow` sample takes
// 50 ms, which is in time unless the request is canceled meanwhile.
type Mishap = lost | late | slow | turn_out | brake_lost

// Attempts count from 1, and so do the samples in each.
data Glitch { attempt: Int = 1, sample: Int, mishap: Mishap = :lost }

// Stands between the driver and the simulator.
type Cable {
  glitches: List<Glitch>,
  sockets: Int = Int.max_value(),  // how often the socket can be put on
  is_reversed: Bool = false,
  attempts: Int = 0,
  samples: Int = 0,

  // For each attempt that has braked, how many samples it had asked for by then.
  braked_at: List<Int> = [],
}

fn Cable.mishap(self) -> Mishap? {
  @glitches.first_where(glitch => glitch.attempt == @attempts and glitch.sample == @samples)?.mishap
}

Cable is Spindle {
  fn begin(edit self, position: Str) -> Spindle.begin {
    if @attempts == @sockets { return :failed }
    @attempts += 1
    @samples = 0
    Spindle.begin(position)
  }

  fn read(edit self) -> Spindle.read {
    @samples += 1
    :ok(real) = Spindle.read() else return :failed
    sample = Sample { ..real, torque: if @is_reversed { -real.torque } else { real.torque } }
    match @mishap() {
      none => :ok(sample)
      some(:lost | :brake_lost) => :failed
      some(:late) => if tasks.sleep(1h) is :woke { :ok(sample) } else { :canceled }
      some(:slow) => if tasks.sleep(50ms) is :woke { :ok(sample) } else { :canceled }
      some(:turn_out) => :ok(Sample { ..sample, angle: sample.angle + turn })
    }
  }

  fn drive(edit self, command: Command) -> Spindle.drive {
    if @braked_at.size == @attempts {
      if command is not :brake { panic("the spindle was driven after its brake went on") }
    } else if command is :brake {
      @braked_at.push(@samples)
    }

    if @mishap() == :brake_lost { :failed } else { Spindle.drive(command) }
  }
}

type Station { part: Part, simulator: Simulator, cable: Cable }

fn Station.new(
  take glitches: List<Glitch>,
  recipe: Recipe = m10,
  joint: Joint = Joint {},
) -> Station {
  sim.set_max_delay(0ms)
  var simulator = Simulator.new()
  simulator.insert("a", joint)
  Station { part: Part.new([Position { name: "a", recipe }]), simulator, cable: Cable { glitches } }
}

fn Station.fasten(edit self) -> Verdict {
  with Spindle = edit @simulator {
    with Spindle = edit @cable { @part.fasten("a") }
  }
}

fn Station.record(self) -> Record { @part.records.get("a") else panic("no such position") }
fn Station.verdicts(self) -> List<Verdict> { @record().reports.map(report => report.verdict) }
fn Station.bolt(self) -> Bolt { @simulator.bolts.get("a") else panic("no bolt") }

// Whether the latest attempt ended within 0.5 N·m and 2° of these.
fn Station.ended_at(self, newton_meters: F64, degrees: F64) -> Bool {
  measured = @record().reports.last()?.measured else return false
  (F64(measured.final.torque) / 1000.0 - newton_meters).abs() <= 0.5
    and measured.angle_after_seating() is some(angle)
    and (F64(angle) / 100.0 - degrees).abs() <= 2.0
}

// Whether the position was rejected after just these attempts, and its spindle is at rest.
fn Station.gave_up_after(self, verdicts: [Verdict]) -> Bool {
  @record().status is :rejected
    and @verdicts() == verdicts
    and @bolt().attempts == verdicts.size
    and @simulator.speed == 0.0
}

fn with_retries(retries: u8) -> Recipe { Recipe { ..m10, retries } }

const bad_reading = Verdict.rejected(:bad_reading)
const crossed = Verdict.rejected(:crossed)

// These samples fall in backing, starting and the rundown.
test "a bolt that loses one sample is backed out, and passes in the same request" {
  sample = each(1000, 3000, 5000)
  var station = Station.new([Glitch { sample, mishap: each(Mishap.lost, :late) }])
  expect station.fasten() == :passed and station.ended_at(65.5, 73.0)
  expect station.verdicts() == [bad_reading, :passed] and station.cable.braked_at[0] == sample
  station.part.release()
}

test "a lost sample fails the request when no retries are left" {
  var station = Station.new([Glitch { sample: 5000 }], with_retries(0))
  expect station.fasten() fails SpindleFault { fault: :bad_reading }
  expect station.gave_up_after([bad_reading])

  station = Station.new([Glitch { sample: 5000 }, Glitch { attempt: 2, sample: 1000 }])
  expect station.fasten() fails SpindleFault { fault: :bad_reading }
  expect station.gave_up_after([bad_reading, bad_reading])
}

test "a retry that's cut short while it backs the bolt out leaves the rest to the next" {
  glitches = [Glitch { sample: 5000 }, Glitch { attempt: 2, sample: 1000 }]
  var station = Station.new(glitches, with_retries(2))
  expect station.fasten() == :passed and station.ended_at(65.5, 73.0)
  expect station.verdicts() == [bad_reading, bad_reading, :passed]

  // The third turns back by what the second had left, and then by the recipe's one turn.
  [first, second, third] = station.record().reports.map(report => report.measured) else panic("no")
  left = first.travel() + second.final.angle
  expect (third.started_at + left + turn).abs() <= 20
}

test "lost samples and crossed threads share the retries" {
  glitch = Glitch { attempt: 2, sample: 1000 }
  var station = Station.new([glitch], with_retries(1), Joint { flaw: :crosses(1) })
  expect station.fasten() fails SpindleFault { fault: :bad_reading }
  expect station.gave_up_after([crossed, bad_reading])

  station = Station.new([glitch], with_retries(2), Joint { flaw: :crosses(1) })
  expect station.fasten() == :passed and station.verdicts() == [crossed, bad_reading, :passed]

  station = Station.new([Glitch { sample: 1000 }], with_retries(1), Joint { flaw: :crosses(1) })
  expect station.fasten() == crossed and station.gave_up_after([bad_reading, crossed])
}

test "an attempt with any other fault of the spindle's isn't retried" {
  var station = Station.new(
    each(
      [Glitch { sample: 5000 }, Glitch { sample: 5001 }],
      [Glitch { sample: 5000 }, Glitch { sample: 5060, mishap: :late }],
      [Glitch { sample: 5000, mishap: :turn_out }],
      [Glitch { sample: 5000 }, Glitch { sample: 5001, mishap: :turn_out }],
      [Glitch { sample: 5000, mishap: :brake_lost }],
    )
  )

  expect station.fasten() fails SpindleFault { fault: :bad_reading }
  expect station.gave_up_after([bad_reading])
}

test "a request that's canceled at a lost sample, or while it brakes, isn't retried" {
  var station = Station.new(
    each(
      [Glitch { sample: 5000, mishap: :slow }],
      [Glitch { sample: 5000 }, Glitch { sample: 5010, mishap: :slow }],
    )
  )

  if each(true, false) {
    expect tasks.limit_waits(20ms, () => station.fasten()) fails SpindleFault {
      fault: :bad_reading,
    }
  } else {
    expect tasks.cancel_when(
      () => station.fasten(),
      () => { _ = tasks.sleep(20ms) },
    ) fails SpindleFault { fault: :bad_reading }
  }

  expect station.gave_up_after([bad_reading])
}

test "a first step is started again, and the next goes on from it" {
  recipe = Recipe { ..m10, steps: [:to_torque(30_000), :by_angle(6000)] }
  var station = Station.new([Glitch { sample: 5000 }], recipe)
  expect station.fasten() == :step_done and station.ended_at(30.0, 29.5)
  expect station.record().reports.map(report => report.step) == [1, 1]
  expect station.fasten() == :passed and station.ended_at(66.3, 89.5)
}

test "if the socket can't be put on after a lost sample, its report is kept and the bolt rejected" {
  var station = Station.new([Glitch { sample: 5000 }])
  station.cable.sockets = 1
  expect station.fasten() fails NotStarted.no_socket
  expect station.gave_up_after([bad_reading])
}

// The station after a request whose first attempt lost this sample.
fn after_loss(sample: Int, joint: Joint, retries: u8 = 1, is_reversed: Bool = false) -> Station {
  var station = Station.new([Glitch { sample }], with_retries(retries), joint)
  station.cable.is_reversed = is_reversed
  _ = station.fasten() catch SpindleFault(_) {}
  station
}

// The spindle is at full speed as the bolt seats, at about sample 6,820, and takes 18° to stop.
test "a bolt is retried right up to its seat, and not once it has seated, even under the brake" {
  joint = Joint { stiffness: each(1.0, 5.0) }
  sample = each(6780..6860)
  first = after_loss(sample, joint, retries: 0).bolt()
  station = after_loss(sample, joint)

  // A load within `free_torque` can't be told from drag.
  load = joint.drag + (first.deepest - joint.seats_at) * joint.stiffness
  if load < 2.8 { expect station.bolt().attempts == 2 }
  if load > 3.2 {
    expect station.gave_up_after([bad_reading]) and station.bolt().depth == first.deepest
  }
}

test "wherever a sample is lost, a sound bolt either passes or is left where it stopped" (
  seed: Int,
) {
  var rng = random.new(seed)
  joint = Joint {
    seats_at: between(edit rng, 2600.0, 3200.0),
    drag: between(edit rng, 0.0, 2.5),
    seating: between(edit rng, 0.0, 40.0),
  }

  sample = rng.between(1, 8000)
  first = after_loss(sample, joint, retries: 0).bolt()
  station = after_loss(sample, joint)
  expect station.verdicts()[0] == bad_reading and station.cable.braked_at[0] == sample
  if first.deepest < joint.seats_at - joint.seating / 2.0 or station.bolt().attempts > 1 {
    expect first.deepest < joint.seats_at + 3.2
    expect station.verdicts() == [bad_reading, :passed] and station.ended_at(65.5, 73.0)
  } else {
    expect station.gave_up_after([bad_reading]) and station.bolt().depth == first.deepest
  }
}

test "a reversed sensor can't hide that a bolt seated under the brake" {
  sample = each(6780..6860)
  joint = Joint { stiffness: 5.0 }
  if after_loss(sample, joint, retries: 0).bolt().deepest > joint.seats_at + 1.0 {
    expect after_loss(sample, joint, is_reversed: true).gave_up_after([bad_reading])
  }
}

test "a burr that the bolt has passed doesn't stop its retry, or its backing out" {
  var station = Station.new([Glitch { sample: 6700 }], joint: Joint { flaw: :burr(8.0) })
  expect station.fasten() == :passed and station.verdicts() == [bad_reading, :passed]
  expect station.record().reports[0].measured.peak_torque > m10.free_torque
}

test "a thread that crosses as the sample is lost is backed out like any other" {
  joint = Joint { flaw: :crosses(1) }
  var clean = Station.new([], joint: joint)
  _ = clean.fasten()
  var station =
    Station.new([Glitch { sample: clean.cable.braked_at[0] - each(0..4) }], joint: joint)
  expect station.fasten() == :passed and station.verdicts() == [bad_reading, :passed]
}

test "a lost sample doesn't get a bolt that was snug already backed out" {
  snug = Recipe { ..m10, steps: [:to_torque(20_000), :to_yield] }
  sample = each(1..4)
  var station = Station.new([Glitch { attempt: 2, sample }], snug)
  expect station.fasten() == :step_done
  depth = station.bolt().depth

  // The station has restarted, and knows nothing of the first run.
  station.part = Part.new([Position { name: "a", recipe: snug }])
  if sample == 1 {
    // Nothing has turned, so it's the retry that finds the bolt tight.
    expect station.fasten() == :rejected(:stuck) and station.verdicts().size == 2
  } else {
    expect station.fasten() fails SpindleFault { fault: :bad_reading }
    expect station.verdicts() == [bad_reading]
  }

  expect depth - station.bolt().depth < 0.5
}

test "a request that loses a sample in every attempt uses the most retries, and reports on each" {
  glitches = List.filled_by(300, at => Glitch { attempt: at + 1, sample: 100 })
  var station = Station.new(glitches, with_retries(255))
  expect station.fasten() fails SpindleFault { fault: :bad_reading }
  expect station.gave_up_after(List.filled(256, bad_reading))
}
