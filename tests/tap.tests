// Stands between the driver and the simulator, to note what passes and to make things go wrong. A
// plain `Tap {}` changes nothing. Add any new kind of trouble here, and not in another provider.
import random
import tasks
import ../spindle { Command, Sample, Spindle, Torque, max_torque }

pub type Operation = begin | read | drive

pub type Mishap =
  | failed  // The call fails at once, and does nothing.
  | silent  // It does nothing, and never answers.
  | late    // It does its work after its limit, and answers then.

  // These are only for a read, and the spindle turns on meanwhile.
  | lost
  | takes(Duration)  // The sample takes this long to come, unless the wait is cut short.
  | jumps(Int)       // Its angle is out by this much.
  | reads(Torque)    // It has this torque.
  | repeats          // It's the same as the one before.

// The ways in which any operation can go wrong.
pub const failures = [Mishap.failed, :silent, :late]

pub const for_good = Int.max_value()

// Calls that go wrong. Attempts count from 1, and so do an operation's calls in each.
pub data Glitch {
  of: Operation = :read,
  attempt: Int = 1,
  call: Int = 1,
  times: Int = 1,
  mishap: Mishap = :lost,
}

// What's wrong with every reading.
pub data Sensor {
  is_reversed: Bool = false,

  // It reads no more than this, either way.
  range: Torque = max_torque,

  // Every angle is off by up to this much, either way.
  flicker: Int = 0,
  rng: random.Rng = random.new(0),
}

fn Sensor.read(edit self, real: Sample) -> Sample {
  var sample = Sample { ..real, torque: real.torque.clamp(-@range, @range) }
  if @flicker > 0 { sample.angle += @rng.between(-@flicker, @flicker) }
  if @is_reversed { sample.torque = -sample.torque }
  sample
}

// A depth in degrees from the start of the thread, and the newton meters that are added there.
pub type Corner = (F64, F64)

// Adds to the torque of a bolt that's going forward, along lines between the corners.
pub data Friction { corners: List<Corner>, start: Int = 0, angle: Int = 0 }

fn Friction.add_to(edit self, real: Sample) -> Sample {
  @start = min(@start, real.angle)
  added = if real.angle > @angle { @at(F64(real.angle - @start) / 100.0) } else { 0.0 }
  @angle = real.angle
  Sample { ..real, torque: Torque(real.torque + (1000.0 * added).to_int_clamped(-99_000, 99_000)) }
}

fn Friction.at(self, depth: F64) -> F64 {
  last = @corners.last() else return 0.0
  next = @corners.find_where(corner => corner.0 > depth) else return last.1
  if next == 0 { return 0.0 }
  (from, from_torque) = @corners[next - 1]
  (to, to_torque) = @corners[next]
  from_torque + (to_torque - from_torque) * (depth - from) / (to - from)
}

// What goes wrong once the brake is on. The samples after the brake count from 1.
pub data Stopping {
  // The brake alone is obeyed this many samples late.
  brake_delay: Int = 0,

  // This sample's angle reads too high by `blip`.
  blip_at: Int = 20,
  blip: Int = 0,

  // From this sample until the spindle stops, the bolt only takes `weak_torque`.
  weak_from: Int? = none,
  weak_torque: Torque = 40_000,

  // At rest, the torque loses this much in each sample, and doesn't vanish at once.
  fade: Int = max_torque,

  // The latest torque that was read, and the true angles of the last sample that wasn't weakened
  // and of the last one of all.
  torque: Torque = 0,
  sound_to: Int = 0,
  angle: Int = 0,
}

fn Stopping.read(edit self, real: Sample, since_brake: Int?) -> Sample {
  var sample = real
  if since_brake == @blip_at { sample.angle += @blip }
  if since_brake is not none and real.torque.abs() < 300 {
    sample.torque = max(real.torque, @torque - @fade)
  } else if since_brake is some(count) and @weak_from is some(first) and count >= first {
    sample.torque = @weak_torque
  } else {
    @sound_to = real.angle
  }

  @torque = sample.torque
  @angle = real.angle
  sample
}

// How far the spindle really turned once the bolt had weakened.
pub fn Stopping.turned_weak(self) -> Int { @angle - @sound_to }

// A command that reached the port, and how many readings its attempt had asked for by then.
pub data Sent { command: Command, after_reads: Int }

pub data Tap {
  glitches: List<Glitch> = [],
  sensor: Sensor = Sensor {},
  friction: Friction? = none,
  stopping: Stopping = Stopping {},

  // Each command is obeyed this many samples late.
  delay: Int = 0,

  // How long each operation waits before it does its work.
  begin_time: Duration = 0s,
  sample_time: Duration = 0s,
  command_time: Duration = 0s,

  // The rest is what has passed. These three are only of the latest attempt.
  reads: Int = 0,
  samples: List<Sample> = [],
  sent: List<Sent> = [],

  attempts: Int = 0,
  has_driven: Bool = false,
  has_turned_back: Bool = false,

  // For each attempt that has braked, how many readings it had asked for by then.
  braked_at: List<Int> = [],
  is_braking: Bool = false,
}

// Loses this sample of the next attempt.
pub fn Tap.lose(edit self, sample: Int) {
  @glitches.push(Glitch { attempt: @attempts + 1, call: sample })
}

pub Tap is Spindle {
  fn begin(edit self, position: Str) -> Spindle.begin {
    @attempts += 1
    @reads = 0
    @samples.clear()
    @sent.clear()
    @is_braking = false
    if not waits_for(@begin_time) { return :canceled }
    if gets_through(@mishap(:begin, 1)) { Spindle.begin(position) } else { :failed }
  }

  fn read(edit self) -> Spindle.read {
    @reads += 1
    mishap = @mishap(:read, @reads)
    if not waits_for(@sample_time) { return :canceled }
    if not gets_through(mishap) { return :failed }
    answer = Spindle.read()
    :ok(real) = answer else return answer
    var sample = @stopping.read(real, @since_brake())
    if edit @friction is some(friction) { sample = friction.add_to(sample) }
    sample = @sensor.read(sample)
    match mishap {
      none | some(:failed | :silent | :late) => {}
      some(:lost) => return :failed
      some(:takes(time)) => if not waits_for(time) { return :canceled }
      some(:jumps(angle)) => sample.angle += angle
      some(:reads(torque)) => sample.torque = torque
      some(:repeats) => sample = @samples.last() else sample
    }

    @samples.push(sample)
    :ok(sample)
  }

  fn drive(edit self, command: Command) -> Spindle.drive {
    @note(command)
    if not waits_for(@command_time) { return :canceled }
    if not gets_through(@mishap(:drive, @sent.size)) { return :failed }
    if @since_brake() is some(count) and count < @stopping.brake_delay { return :done }
    due = @sent.get(@sent.size - 1 - @delay) else return :done
    Spindle.drive(due.command)
  }
}

fn Tap.note(edit self, command: Command) {
  @sent.push(Sent { command, after_reads: @reads })
  @has_driven = true
  if command is :backward(_) { @has_turned_back = true }
  if @is_braking {
    if command is not :brake { panic("the spindle was driven after its brake went on") }
  } else if command is :brake {
    @is_braking = true
    @braked_at.push(@reads)
  }
}

// How many readings have been asked for since this attempt's brake went on, if it has.
pub fn Tap.since_brake(self) -> Int? {
  if @is_braking { @reads - try @braked_at.last() } else { none }
}

fn Tap.mishap(self, operation: Operation, call: Int) -> Mishap? {
  for glitch in @glitches {
    if glitch.attempt == @attempts
        and glitch.of == operation
        and 0 <= call - glitch.call < glitch.times {
      return glitch.mishap
    }
  }

  none
}

// Returns false if the wait was cut short.
fn waits_for(time: Duration) -> Bool { time == 0s or tasks.sleep(time) is :woke }

// Waits as a call with this mishap would, and returns whether the spindle then carries it out.
fn gets_through(mishap: Mishap?) -> Bool {
  if mishap is some(:silent | :late) { _ = tasks.sleep(1h) }
  mishap is not some(:failed | :silent)
}
