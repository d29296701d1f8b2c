// Proves that an encoder's flicker changes nothing once the spindle has stopped. The driver doesn't
// call this file, which runs the real state machine on any such readings.
part of attempt

// The wide hold may have to start again once, and each of the two may end in a run of doubts.
spec fn Attempt.samples_to_settle(self) -> Int {
  2 * (@standstill.patience() + @furthest.max_doubts + 1)
}

spec fn Attempt.settling_left(self, rest: Int) -> Int {
  this_hold = if @standstill.remaining() > 0 {
    @standstill.remaining() + @furthest.max_doubts + 1
  } else {
    @furthest.max_doubts - @furthest.doubts + 1
  }

  this_hold
    + if @standstill.is_holding(rest) {
      0
    } else {
      @standstill.patience() + @furthest.max_doubts + 1
    }
}

// The sample could have come from a spindle that's at the angle `rest`, and has begun to let go.
spec fn is_slack_at(sample: Sample, rest: Int, final: Sample) -> Bool {
  (sample.angle - rest).abs() <= encoder_jitter and 20 * sample.torque < 19 * final.torque
}

// How many samples in a row, at the end of these, are more than the flicker past the final one.
spec fn run_past(samples: [Sample], final: Sample) -> Int {
  last = samples.last() else return 0
  if last.angle - final.angle > encoder_jitter {
    1 + run_past(samples[..samples.size - 1], final)
  } else {
    0
  }
}

// The spindle has stopped at `rest`. Its latest reading and its final one may have flickered too.
pub fn Attempt.flicker_at_rest(edit self, rest: Angle, samples: [Sample]) {
  proved require @stage is :braking
    and @furthest.doubts == 0
    and @sensors.max_jump >= 2 * encoder_jitter
  proved require 0 < @furthest.sample.torque <= @peaks.highest
    and @furthest.sample.angle >= rest - encoder_jitter
  proved require (@sensors.last_angle - rest).abs() <= @sensors.max_jump - encoder_jitter
  proved require every sample in samples { is_slack_at(sample, rest, @furthest.sample) }
  proved require @braking_samples >= @samples_to_settle()

  // Flicker that stays on one side for longer than this can't be told from a thread giving way.
  proved require every i in 0..samples.size {
    run_past(samples[..i + 1], @furthest.sample) <= @furthest.max_doubts
  }

  // Everything that the verdict rests on stays as it was, and the spindle is seen to be at rest.
  claim @furthest.sample == old @furthest.sample
    and @peaks.highest == old @peaks.highest
    and @fault == old @fault
  claim identical(@knees, old @knees)
  claim if samples.size >= (old self).samples_to_settle() { @stage is :stopped }

  spec start = self
  for done, sample in samples {
    invariant @furthest.doubts == run_past(samples[..done], @furthest.sample)
    invariant done + @settling_left(rest) <= start.samples_to_settle()
    invariant @braking_samples >= @settling_left(rest)

    @flicker_once(rest, sample)
    if @stage is :stopped { return }
  }
}

fn Attempt.flicker_once(edit self, rest: Angle, sample: Sample) {
  proved require @stage is :braking and @braking_samples > 0
  proved require 0 < @furthest.sample.torque <= @peaks.highest
    and @furthest.sample.angle >= rest - encoder_jitter
  proved require is_slack_at(sample, rest, @furthest.sample)
    and (sample.angle - @sensors.last_angle).abs() <= @sensors.max_jump
  proved require @furthest.doubts < @furthest.max_doubts
    or sample.angle - @furthest.sample.angle <= encoder_jitter

  claim @furthest.sample == old @furthest.sample
    and @peaks.highest == old @peaks.highest
    and @fault == old @fault
  claim identical(@knees, old @knees) and @sensors.last_angle == sample.angle
  claim @sensors.max_jump == old @sensors.max_jump
    and @furthest.max_doubts == old @furthest.max_doubts
  claim @furthest.doubts
    == if sample.angle - @furthest.sample.angle > encoder_jitter {
      old @furthest.doubts + 1
    } else {
      0
    }

  claim @stage is :stopped
    or (@stage is :braking
      and @braking_samples == old @braking_samples - 1
      and @settling_left(rest) < (old self).settling_left(rest))

  _ = @step(sample)
}
