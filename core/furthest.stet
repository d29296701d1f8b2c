// Picks the sample that an attempt is judged by. That's the furthest one, but an encoder flickers,
// and a spindle that has stopped and let go mustn't seem to have turned on with no torque.
import ../spindle { Sample, SampleRate }
import ./standstill { encoder_jitter }

// Flicker can fall on the same side for a few samples in a row, so on a slow spindle 10 ms aren't
// enough to show that it has really turned further.
const least_doubts = 16

pub type Furthest {
  pub readonly sample: Sample = Sample { angle: 0, torque: 0 },

  // Where the latest short leg of braking began, and the highest torque in it.
  pub readonly leg: Sample = Sample { angle: 0, torque: 0 },

  // How many samples in a row have been more than the flicker past `sample`, without replacing it.
  pub readonly doubts: Size = 0,
  pub readonly first_doubt: Sample = Sample { angle: 0, torque: 0 },
  pub readonly max_doubts: Size,
}
  claim @leg.torque <= @sample.torque and 0 <= @sample.angle - @leg.angle <= 2 * encoder_jitter
  claim @doubts <= @max_doubts
  claim @doubts == 0 or encoder_jitter < @first_doubt.angle - @sample.angle <= 2 * encoder_jitter

pub fn Furthest.new(rate: SampleRate) -> Furthest {
  samples_in_10_ms = rate.ceil_div(100)
  Furthest { max_doubts: max(samples_in_10_ms, least_doubts) }
}

// Whether the spindle may be further on, so that it's too soon to call it at rest.
pub fn Furthest.is_in_doubt(self) -> Bool { @doubts > 0 }

// Takes this sample, wherever it is.
pub fn Furthest.move_to(edit self, sample: Sample) {
  @sample = sample
  @leg = sample
  @doubts = 0
}

pub fn Furthest.follow_driven(edit self, sample: Sample) {
  if sample.angle > @sample.angle { @move_to(sample) }
}

// Under the brake, a sample that's only a little further may have flickered while the torque faded.
// If it still carries the load, its angle is believed. If not, it has to be clear of both its own
// flicker and the furthest one's, or else the spindle has to stay past the first for `max_doubts`.
pub fn Furthest.follow_braking(edit self, sample: Sample) {
  gain = sample.angle - @sample.angle
  if gain > 2 * encoder_jitter {
    @move_to(sample)
  } else if gain > 0 and 20 * sample.torque >= 19 * @sample.torque.abs() {
    @edge_to(sample)
  } else if gain > encoder_jitter {
    if @doubts == 0 { @first_doubt = sample }
    if @doubts == @max_doubts { @move_to(@first_doubt) } else { @doubts += 1 }
  } else {
    @doubts = 0
  }
}

// The torque is the highest in this leg and the one before. A leg is wider than the flicker, so a
// spindle at rest can begin at most one more, and never loses the torque at which it stopped.
fn Furthest.edge_to(edit self, sample: Sample) {
  proved require 0 < sample.angle - @sample.angle <= 2 * encoder_jitter

  is_new_leg = sample.angle - @leg.angle > 2 * encoder_jitter
  earlier = if is_new_leg { @leg.torque } else { @sample.torque }
  @sample = Sample { angle: sample.angle, torque: max(earlier, sample.torque) }
  @leg = if is_new_leg {
    sample
  } else {
    Sample { ..@leg, torque: max(@leg.torque, sample.torque) }
  }

  @doubts = 0
}
