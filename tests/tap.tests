// Stands between the driver and the simulator, to note what passes and to make things go wrong. A
// plain `Tap {}` changes nothing. Add any new kind of trouble here, and not in another provider.
import random
import tasks
import ../spindle { Command, Sample, Spindle, Torque, max_torque }

pub type Operation = begin | read | drive

pub type Mishap =
  | failed  // The call fails at once, and does nothing.
  | silent  // It does nothing, and never answers.
  | late    // It does its work after its limit, and answers then.

  // These are only for a read, and the spindle turns on meanwhile.
  | lost
  | takes(Duration)  // The sample takes this long to come, unless the wait is cut short.
  | jumps(Int)       // Its angle is out by this much.

// The ways in which any operation can go wrong.
pub const failures = [Mishap.failed, :silent, :late]

pub const for_good = Int.max_value()

// Calls that go wrong. Attempts count from 1, and so do an operation's calls in each.
pub data Glitch {
  of: Operation = :read,
  attempt: Int = 1,
  call: Int = 1,
  times: Int = 1,
  mishap: Mishap = :lost,
}

// What's wrong with every reading.
pub data Sensor {
  is_reversed: Bool = false,

  // It reads no more than this, either way.
  range: Torque = max_torque,

  // Every angle is off by up to this much, either way.
  flicker: Int = 0,
  rng: random.Rng = random.new(0),
}

fn Sensor.read(edit self, real: Sample) -> Sample {
  var sample = Sample { ..real, torque: real.torque.clamp(-@range, @range) }
  if @flicker > 0 { sample.angle += @rng.between(-@flicker, @flicker) }
  if @is_reversed { sample.torque = -sample.torque }
  sample
}

// A depth in degrees from the start of the thread, and the newton meters that are added there.
pub type Corner = (F64, F64)

// Adds to the torque of a bolt that's going forward, along lines between the corners.
pub data Friction { corners: List<Corner>, start: Int = 0, angle: Int = 0 }

fn Friction.add_to(edit self, real: Sample) -> Sample {
  @start = min(@start, real.angle)
  added = if real.angle > @angle { @at(F64(real.angle - @start) / 100.0) } else { 0.0 }
  @angle = real.angle
  Sample { ..real, torque: Torque(real.torque + (1000.0 * added).to_int_clamped(-99_000, 99_000)) }
}

fn Friction.at(self, depth: F64) -> F64 {
  last = @corners.last() else return 0.0
  next = @corners.find_where(corner => corner.0 > depth) else return last.1
  if next == 0 { return 0.0 }
  (from, from_torque) = @corners[next - 1]
  (to, to_torque) = @corners[next]
  from_torque + (to_torque - from_torque) * (depth - from) / (to - from)
}

// A command that reached the port, and how many readings its attempt had asked for by then.
pub data Sent { command: Command, after_reads: Int }

pub data Tap {
  glitches: List<Glitch> = [],
  sensor: Sensor = Sensor {},
  friction: Friction? = none,

  // Each command is obeyed this many samples late.
  delay: Int = 0,

  // How long each operation waits before it does its work.
  begin_time: Duration = 0s,
  sample_time: Duration = 0s,
  command_time: Duration = 0s,

  // The rest is what has passed. These three are only of the latest attempt.
  reads: Int = 0,
  samples: List<Sample> = [],
  sent: List<Sent> = [],

  attempts: Int = 0,
  has_driven: Bool = false,
  has_turned_back: Bool = false,

  // For each attempt that has braked, how many readings it had asked for by then.
  braked_at: List<Int> = [],
  is_braking: Bool = false,
}

// Loses this sample of the next attempt.
pub fn Tap.lose(edit self, sample: Int) {
  @glitches.push(Glitch { attempt: @attempts + 1, call: sample })
}

pub Tap is Spindle {
  fn begin(edit self, position: Str) -> Spindle.begin {
    @attempts += 1
    @reads = 0
    @samples.clear()
    @sent.clear()
    @is_braking = false
    if not waits_for(@begin_time) { return :canceled }
    if gets_through(@mishap(:begin, 1)) { Spindle.begin(position) } else { :failed }
  }

  fn read(edit self) -> Spindle.read {
    @reads += 1
    mishap = @mishap(:read, @reads)
    if not waits_for(@sample_time) { return :canceled }
    if not gets_through(mishap) { return :failed }
    answer = Spindle.read()
    :ok(real) = answer else return answer
    var sample = real
    if edit @friction is some(friction) { sample = friction.add_to(sample) }
    sample = @sensor.read(sample)
    match mishap {
      none | some(:failed | :silent | :late) => {}
      some(:lost) => return :failed
      some(:takes(time)) => if not waits_for(time) { return :canceled }
      some(:jumps(angle)) => sample.angle += angle
    }

    @samples.push(sample)
    :ok(sample)
  }

  fn drive(edit self, command: Command) -> Spindle.drive {
    @note(command)
    if not waits_for(@command_time) { return :canceled }
    if not gets_through(@mishap(:drive, @sent.size)) { return :failed }
    due = @sent.get(@sent.size - 1 - @delay) else return :done
    Spindle.drive(due.command)
  }
}

fn Tap.note(edit self, command: Command) {
  @sent.push(Sent { command, after_reads: @reads })
  @has_driven = true
  if command is :backward(_) { @has_turned_back = true }
  if @is_braking {
    if command is not :brake { panic("the spindle was driven after its brake went on") }
  } else if command is :brake {
    @is_braking = true
    @braked_at.push(@reads)
  }
}

fn Tap.mishap(self, operation: Operation, call: Int) -> Mishap? {
  for glitch in @glitches {
    if glitch.attempt == @attempts
        and glitch.of == operation
        and 0 <= call - glitch.call < glitch.times {
      return glitch.mishap
    }
  }

  none
}

// Returns false if the wait was cut short.
fn waits_for(time: Duration) -> Bool { time == 0s or tasks.sleep(time) is :woke }

// Waits as a call with this mishap would, and returns whether the spindle then carries it out.
fn gets_through(mishap: Mishap?) -> Bool {
  if mishap is some(:silent | :late) { _ = tasks.sleep(1h) }
  mishap is not some(:failed | :silent)
}
