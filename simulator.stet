// A simulated spindle, and the bolts that it turns.
//
// The motor has inertia and obeys a command one sample late, and the torque sensor is noisy. Each
// bolt remembers how far it has been turned and stretched. This module works in degrees and newton
// meters, as floats, and shares no arithmetic with the driver.

pub module

import math { tau }
import random
import ./spindle { Angle, Command, Sample, SampleRate, Spindle, Torque }

// How fast the motor speeds up and brakes, in degrees a second squared. That's 600 rpm in 10 ms.
const acceleration = 360_000.0

// The defaults describe a sound M10 bolt in a hard joint.
pub data Joint {
  seats_at: F64 = 2880.0,  // degrees from the start of the thread
  drag: F64 = 0.5,         // the torque while it runs free
  stiffness: F64 = 1.0,    // newton meters for each degree after seating
  strength: F64 = 65.0,    // the torque at which it yields
  flaw: Flaw = :sound,
  seating: F64 = 0.0,  // degrees over which its slope rises, half before the seat and half after

  // The degrees over which the curve rounds off as the bolt yields or the thread strips, and how.
  rounding: F64 = 4.0,
  bend: Bend = :even,

  // A stripped thread or a necked bolt ends up losing this share of the stiffness in each degree.
  fall: F64 = 0.4,

  // The torque wavers by this much either way at the bolt's strength, and by less under less load.
  ripple: F64 = 0.0,
  ripple_period: F64 = 10.0,  // degrees

  // A washer holds the torque level once it's this high, for as many degrees as it takes to
  // flatten.
  washer_strength: F64 = 10.5,
  flattening: F64 = 0.0,

  // Each time that the socket is put on, it turns forward this many degrees with no load. It then
  // winds up, by this many newton meters in each degree, until the bolt turns.
  play: F64 = 0.0,
  socket_stiffness: F64 = F64.infinity(),

  // A bolt that's tight has lost this much torque whenever the socket comes back to it.
  settling: F64 = 0.0,
}

// Whether a slope makes its change evenly, mostly at the start or mostly at the end.
pub type Bend = even | early | late

pub type Flaw =
  | sound
  | crosses(Size)  // The thread starts crossed this many times, and then starts true.
  | strips(F64)    // The thread gives way at this torque, before the bolt can yield.
  | necks(F64)     // The bolt yields, and its torque falls from this many degrees after the seat.
  | burr(F64)      // Half a turn before seating, the torque rises by this much for a moment.
  | no_thread      // The bolt spins freely, and never seats.

// A bolt in its joint, as it really is, whatever the driver believes.
pub type Bolt {
  joint: Joint,
  pub readonly depth: F64 = 0.0,  // degrees from the start of the thread
  pub readonly deepest: F64 = 0.0,
  pub readonly attempts: Size = 0,  // how often the driver has begun on it
  back_outs: Size = 0,

  // The degrees of its depth that settling has taken, and what was left of its depth before it last
  // settled.
  settled: F64 = 0.0,
  settled_from: F64? = none,
}

// The degrees by which the bolt has been turned past its yield point.
pub fn Bolt.stretch(self) -> F64 {
  if @joint.flaw is :strips(_) | :no_thread { return 0.0 }
  furthest = max(@deepest - @settled, @settled_from else 0.0)
  max(0.0, @joint.without_washer(furthest) - @joint.knee(@joint.strength))
}

fn Joint.knee(self, torque: F64) -> F64 { @seats_at + (torque - @drag) / @stiffness }

// The depth that would give the same torque if there were no washer to flatten.
fn Joint.without_washer(self, depth: F64) -> F64 {
  depth - (depth - @knee(@washer_strength)).clamp(0.0, @flattening)
}

// The torque that it takes to turn the bolt at its present depth. What it lost by settling comes
// back at the joint's full stiffness, even if it had yielded.
fn Bolt.resistance(self) -> F64 {
  depth = @depth - @settled
  if @settled_from is some(before) and depth < before {
    return max(@joint.drag, @resistance_at(before) - @joint.stiffness * (before - depth))
  }

  @resistance_at(depth)
}

fn Bolt.resistance_at(self, depth: F64) -> F64 {
  joint = @joint
  clamping = joint.clamping(depth, joint.strength, 0.05)
  joint.drag + match joint.flaw {
    :sound => clamping
    :crosses(times) if @back_outs < times => 0.02 * max(0.0, depth - 90.0)
    :crosses(_) => clamping
    :strips(torque) => joint.clamping(depth, torque, -joint.fall)
    :necks(degrees) => {
      onset = joint.seats_at + degrees
      held = joint.clamping(min(depth, onset), joint.strength, 0.05)
      max(0.0, held - joint.fall * joint.stiffness * max(0.0, depth - onset))
    }
    :burr(torque) =>
      clamping + torque * max(0.0, 1.0 - (depth + 180.0 - joint.seats_at).abs() / 5.0)
    :no_thread => 0.0
  }
}

// The torque that comes from clamping. It rises in a straight line up to `limit`, and goes on from
// there with a slope that's `share_after` times as steep.
fn Joint.clamping(self, depth: F64, limit: F64, share_after: F64) -> F64 {
  net_depth = @without_washer(depth)
  past_seat = rounded(net_depth - @seats_at, @seating, :even)
  past_knee = rounded(net_depth - @knee(limit), @rounding, @bend)
  smooth = max(0.0, @stiffness * (past_seat - (1.0 - share_after) * past_knee))
  if @ripple == 0.0 { return smooth }
  smooth * (1.0 + @ripple / @strength * (tau * depth / @ripple_period).sin())
}

// This is `max(0, degrees)`, but its slope rises over `width` in place of the corner.
fn rounded(degrees: F64, width: F64, bend: Bend) -> F64 {
  share_before = match bend {
    :even => 1.0 / 2.0
    :early => 1.0 / 3.0
    :late => 2.0 / 3.0
  }

  into = degrees + share_before * width
  if into <= 0.0 { return 0.0 }
  if into >= width { return degrees }
  done = into / width
  into * done * match bend {
    :even => 1.0 / 2.0
    :early => 1.0 - done / 3.0
    :late => done / 3.0
  }
}

// A bolt that's turned back past the start of its thread just clicks round there.
fn Bolt.rotate(edit self, degrees: F64) {
  if @depth > 0.0 and @depth + degrees <= 0.0 { @back_outs += 1 }
  @depth = max(0.0, @depth + degrees)
  @deepest = max(@deepest, @depth)
}

fn Bolt.settle(edit self) {
  depth = @depth - @settled
  if @joint.settling == 0.0 or depth <= @joint.seats_at { return }
  @settled_from = max(depth, @settled_from else depth)
  @settled += @joint.settling / @joint.stiffness
}

pub type Simulator {
  pub readonly bolts: Map<Text, Bolt> = Map(),
  pub readonly speed: F64 = 0.0,  // degrees a second
  rate: SampleRate,
  noise: F64,
  rng: random.Rng,
  position: Text = "",
  angle: F64 = 0.0,
  slack: F64 = 0.0,  // how far the spindle has to turn forward before the bolt does
  command: Command = :brake,
  next_command: Command = :brake,
}

// `noise` is the torque sensor's standard deviation. The same seed always gives the same run.
pub fn Simulator.new(seed: Int = 0, noise: F64 = 0.05, rate: SampleRate = 4000) -> Simulator {
  Simulator { rate, noise, rng: random.new(seed) }
}

// Puts a new bolt at a position, in place of any that was there.
pub fn Simulator.insert(edit self, position: Str, joint: Joint = Joint {}) {
  @bolts[position] = Bolt { joint }
}

// Turns a bolt back, as a person might while the socket is off.
pub fn Simulator.undo(edit self, position: Str, degrees: F64) {
  edit bolt = @bolts.get(position) else panic("there's no bolt at {position}")
  bolt.rotate(-degrees)
}

pub Simulator is Spindle {
  fn begin(edit self, position: Str) -> Spindle.begin {
    if @speed != 0.0 { panic("the socket was moved while the spindle was turning") }
    @position = position
    @angle = 0.0
    if edit @bolts.get(position) is some(bolt) {
      bolt.attempts += 1
      bolt.settle()
      @slack = bolt.joint.play + bolt.resistance() / bolt.joint.socket_stiffness
    }

    :ok(@rate)
  }

  fn read(edit self) -> Spindle.read {
    if @advance() is some(sample) { :ok(sample) } else { :failed }
  }

  fn drive(edit self, command: Command) -> Spindle.drive {
    @next_command = command
    :done
  }
}

// Runs the motor until the next sample. There's none at a position that has no joint, or beyond a
// sensor's range.
fn Simulator.advance(edit self) -> Sample? {
  edit bolt = try @bolts.get(@position)
  seconds = 1.0 / F64(@rate)
  most = acceleration * seconds
  @speed += (target_speed(@command) - @speed).clamp(-most, most)
  @command = @next_command
  @angle += @speed * seconds
  taken_up = (@speed * seconds).clamp(0.0, @slack)
  @slack -= taken_up
  bolt.rotate(@speed * seconds - taken_up)

  // The spindle only feels the bolt while it turns it.
  direction = if @speed > 0.0 { 1.0 } else if @speed < 0.0 { -1.0 } else { 0.0 }
  var load = bolt.resistance()
  if @speed > 0.0 and @slack > 0.0 { load = max(0.0, load - @slack * bolt.joint.socket_stiffness) }
  torque = direction * load + @noise * @rng.normal()
  Sample {
    angle: try Angle.of(try (@angle * 100.0).round().to_int()),
    torque: try Torque.of(try (torque * 1000.0).round().to_int()),
  }
}

fn target_speed(command: Command) -> F64 {
  match command {
    :forward(rpm) => 6.0 * F64(rpm)
    :backward(rpm) => -6.0 * F64(rpm)
    :brake => 0.0
  }
}
