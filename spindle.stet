// What the driver reads from a spindle, in the units that the whole package uses.

pub module

// These two limits are far beyond any bolt on a car, and keep a least-squares fit within 64 bits.
pub const max_torque = 4_000_000
pub const max_angle = 36_000_000

// In thousandths of a newton meter, up to 4,000 N·m. Tightening is positive.
pub type Torque = Int where -max_torque <= it <= max_torque

// In hundredths of a degree, up to 1,000 turns. Tightening is positive.
pub type Angle = Int where -max_angle <= it <= max_angle

// Multiply by these to write a quantity, as in `45 * newton_meter` or `8 * turn`.
pub const newton_meter = 1000
pub const degree = 100
pub const turn = 360 * degree

pub data Sample { angle: Angle, torque: Torque }
