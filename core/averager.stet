// Turns samples, which are evenly spaced in time, into points that are evenly spaced in angle.
//
// Without this, the fit's window would shrink to a fraction of a degree at low speed, where noise
// swamps the slope. A fast spindle moves more than the spacing in one sample, and then each sample
// is a point.
import ../spindle { Angle, Sample, max_angle, max_torque }

// An attempt ends long before it has taken this many samples.
pub const max_samples = 1 << 34

pub type Averager {
  // The angle at which the last point was finished.
  edge: Angle,
  pub readonly count: Int = 0,
  angles: Int = 0,
  torques: Int = 0,
} where 0 <= count <= max_samples
  claim -max_angle * @count <= @angles <= max_angle * @count
  claim -max_torque * @count <= @torques <= max_torque * @count

Averager is Equal

pub fn Averager.new(start: Angle) -> Averager { Averager { edge: start } }

// The mean of the samples that are waiting has no more torque than this.
pub spec fn Averager.is_under(self, limit: Int) -> Bool { @torques <= limit * @count }

// Returns the mean of the samples since the last point, once the angle has advanced by `spacing`.
pub fn Averager.add(edit self, sample: Sample, spacing: Int) -> Sample? {
  require @count < max_samples

  claim @count <= old @count + 1
  claim never panics

  @count += 1
  @angles += sample.angle
  @torques += sample.torque
  if sample.angle - @edge < spacing { return none }

  point = Sample { angle: @angles / @count, torque: @torques / @count }
  self = Averager.new(sample.angle)
  point
}
