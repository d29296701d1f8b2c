// Tells when a braking spindle has come to rest.
import ../spindle { Angle, SampleRate, Speed, one_rpm }

// An encoder at rest may flicker by this much either way, in hundredths of a degree.
pub const encoder_jitter = 5

// The spindle is at rest once it has kept to one angle for a hundredth of a second. Under 3 rpm it
// takes two or three of those, or flicker could hide that it's still turning.
pub fn samples_to_rest(rate: SampleRate, slowest: Speed) -> Int {
  // In that time, the slowest speed turns further than the hold's slack and the flicker of both
  // readings.
  claim result * slowest * one_rpm > 3 * encoder_jitter * rate
  claim rate.ceil_div(100) <= result <= (if slowest < 3 { 3 * rate } else { rate }).ceil_div(100)

  hundredths = if slowest < 3 { 4 - slowest } else { 1 }
  (hundredths * rate).ceil_div(100)
}

// Two readings that flicker opposite ways are twice the jitter apart. The wide hold allows for
// that, and lasts twice as long so that it lets no faster creep through.
pub type Standstill { narrow: Hold, wide: Hold }
  claim @wide.slack == 2 * encoder_jitter and @wide.seen <= @wide.needed

pub fn Standstill.new(rate: SampleRate, slowest: Speed) -> Standstill {
  claim result.patience() == 2 * samples_to_rest(rate, slowest)

  needed = u32(samples_to_rest(rate, slowest))
  Standstill {
    narrow: Hold { slack: encoder_jitter, needed },
    wide: Hold { slack: 2 * encoder_jitter, needed: 2 * needed },
  }
}

// How many samples the wide hold lasts, and how many of those are still to come.
pub spec fn Standstill.patience(self) -> Int { @wide.needed }
pub spec fn Standstill.remaining(self) -> Int { @wide.needed - @wide.seen }

// Whether the wide hold is on a reading that could have come from a spindle at `rest`. No flicker
// about that angle can then start it again.
pub spec fn Standstill.is_holding(self, rest: Int) -> Bool {
  @wide.angle is some(held) and (held - rest).abs() <= encoder_jitter
}

// Takes the next sample's angle, and returns whether the spindle is now at rest.
pub fn Standstill.observe(edit self, angle: Angle) -> Bool {
  @narrow.observe(angle)
  @wide.observe(angle)
  @narrow.seen >= @narrow.needed or @wide.seen >= @wide.needed
}

// Counts the samples in a row that have kept within `slack` of one angle.
type Hold { slack: Int, needed: u32, angle: Angle? = none, seen: u32 = 0 }

fn Hold.observe(edit self, angle: Angle) {
  is_still = @angle is some(held) and (angle - held).abs() <= @slack
  if not is_still {
    @angle = angle
    @seen = 0
  } else if @seen < @needed {
    @seen += 1
  }
}
