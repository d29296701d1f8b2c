// Tells whether a reading could have come from working sensors, given the readings before it.
import ../spindle { Angle, Sample, SampleRate, one_rpm }
import ./recipe { Recipe }
import ./standstill { encoder_jitter }

pub type Sensors {
  // No working encoder moves further than this from one sample to the next.
  pub readonly max_jump: Int,
  pub readonly last_angle: Angle = 0,

  // Whether the brake has just gone on for a lost sample, so that `last_angle` is two samples old.
  pub readonly has_gap: Bool = false,

  // A reading past this shows the spindle turning forward. The angle pushes it ahead, and drags it
  // back with enough slack that flicker can't get past it while the spindle is turning back.
  forward_mark: Int = 2 * encoder_jitter,
}
  claim @last_angle <= @forward_mark <= @last_angle + 2 * encoder_jitter

pub fn Sensors.new(recipe: Recipe, rate: SampleRate) -> Sensors {
  // Allow for twice the speed that was asked for.
  top_speed = max(recipe.rundown_speed, max(recipe.finding_speed, recipe.tightening_speed))
  Sensors { max_jump: (2 * top_speed * one_rpm).ceil_div(rate) + 2 * encoder_jitter }
}

pub fn Sensors.has_jumped(self, sample: Sample) -> Bool {
  distance = (sample.angle - @last_angle).abs()
  distance > @max_jump and not (@has_gap and distance.ceil_div(2) <= @max_jump)
}

// A thread resists being turned. So a backward torque is real just after backing, until the spindle
// has turned round, but from then on it means that the sensor is reversed.
pub fn Sensors.is_reversed(self, sample: Sample, recipe: Recipe) -> Bool {
  sample.torque < -recipe.free_torque and sample.angle > @forward_mark
}

// Takes every sample that arrives, whether or not it was believed.
pub fn Sensors.add(edit self, sample: Sample) {
  @last_angle = sample.angle
  @has_gap = false
  @forward_mark = @forward_mark.clamp(sample.angle, sample.angle + 2 * encoder_jitter)
}

// Takes the news that a sample was lost. A gap is only allowed for if the spindle was driven.
pub fn Sensors.skip(edit self, was_driven: Bool) { @has_gap = was_driven }
