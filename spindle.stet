// The device that the driver runs, and the units that the whole package uses.

pub module

// These two limits are far beyond any bolt on a car, and keep a least-squares fit within 64 bits.
pub const max_torque = 4_000_000
pub const max_angle = 36_000_000

// In thousandths of a newton meter, up to 4,000 N·m. Tightening is positive.
pub type Torque = Int where -max_torque <= it <= max_torque

// In hundredths of a degree, up to 1,000 turns. Tightening is positive.
pub type Angle = Int where -max_angle <= it <= max_angle

// Multiply by these to write a quantity, as in `45 * newton_meter` or `8 * turn`.
pub const newton_meter = 1000
pub const degree = 100
pub const turn = 360 * degree

pub data Sample { angle: Angle, torque: Torque }

// In revolutions a minute.
pub type Speed = Int where 1 <= it <= 10_000

// The angle that's turned in a second, at a speed of 1.
internal const one_rpm = turn / 60

// In samples a second.
pub type SampleRate = Int where 100 <= it <= 1_000_000

pub type Command = forward(Speed) | backward(Speed) | brake

// How long the driver waits for a sample, or for a command to be taken. That's ten samples at the
// lowest rate.
pub const reply_limit = 100ms

// A spindle on a robot's arm. Provide this for your hardware, or use the simulator.
pub port Spindle {
  // Puts the socket on the bolt at this position, unless it's already there, and sets the angle to
  // zero. Returns the rate at which `read` will deliver samples. It mustn't turn the bolt.
  begin(position: Str) within 30s -> ok(SampleRate) | failed

  // Waits for the next sample. Returns `:failed` if it was lost, or if a sensor reports a fault.
  read() within reply_limit -> ok(Sample) | failed

  // The spindle follows a command until it's given another. Commands must reach it in order, so
  // that one which was late can't undo the brake that follows it.
  drive(command: Command) within reply_limit -> done | failed
}
