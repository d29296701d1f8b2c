// Tells when a braking spindle has come to rest.
import ../spindle { Angle, SampleRate }

// An encoder at rest may flicker by this much, in hundredths of a degree.
pub const encoder_jitter = 5

// The spindle is at rest once it has kept to one angle for a hundredth of a second.
pub fn samples_to_rest(rate: SampleRate) -> Int { rate.ceil_div(100) }

pub type Standstill { angle: Angle? = none, needed: u32, seen: u32 = 0 }

pub fn Standstill.new(rate: SampleRate) -> Standstill {
  Standstill { needed: u32(samples_to_rest(rate)) }
}

// Takes the next sample's angle, and returns whether the spindle is now at rest.
pub fn Standstill.observe(edit self, angle: Angle) -> Bool {
  is_still = @angle is some(held) and (angle - held).abs() <= encoder_jitter
  if not is_still {
    @angle = angle
    @seen = 0
  } else if @seen < @needed {
    @seen += 1
  }

  @seen >= @needed
}
