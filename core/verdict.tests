import ../spindle { Sample, Torque }
import ./samples { m10 }

// The verdict on a bolt that yielded, and ended at this torque and angle after seating.
fn verdict_at(torque: Torque, peak_torque: Torque, angle: u16) -> Verdict {
  final = Sample { angle: 250_000 + Int(angle), torque }
  measured = Measurements {
    loaded_at: 250_250,
    seated_at: 250_000,
    yielded_at: 254_000,
    final,
    peak_torque,
  }

  Findings { recipe: m10, measured }.verdict()
}

test verdict_at {
  55_000, 55_000, 5000   => :passed
  75_000, 75_000, 10_000 => :passed
  54_999, 56_000, 7000   => :rejected(:torque_low)
  74_000, 75_001, 7000   => :rejected(:torque_high)
  65_000, 65_000, 4999   => :rejected(:angle_low)
  65_000, 65_000, 10_001 => :rejected(:angle_high)
  55_500, 74_000, 7000   => :passed
  55_499, 74_000, 7000   => :rejected(:stripped)
}

// The verdict on a bolt that was loaded this far ahead of its seat, where 25° are allowed.
fn verdict_ahead(ahead: u16, fault: Fault?, torque: Torque, angle: u16) -> Verdict {
  measured = Measurements {
    loaded_at: 250_000 - i32(ahead),
    seated_at: 250_000,
    yielded_at: 254_000,
    final: Sample { angle: 250_000 + Int(angle), torque },
    peak_torque: max(torque, 60_000),
  }

  Findings { recipe: m10, fault, measured }.verdict()
}

test verdict_ahead {
  2500, none, 65_000, 7000            => :passed
  2501, none, 65_000, 7000            => :rejected(:crossed)
  2501, none, 50_000, 7000            => :rejected(:crossed)
  2501, none, 65_000, 4000            => :rejected(:crossed)
  2501, :torque_high, 76_000, 7000    => :rejected(:crossed)
  2501, :angle_high, 65_000, 10_100   => :rejected(:crossed)
  2500, :angle_high, 65_000, 10_100   => :rejected(:angle_high)
  2501, none, 40_000, 7000            => :rejected(:stripped)
  2501, :stripped, 65_000, 7000       => :rejected(:stripped)
  2501, :timed_out, 65_000, 7000      => :rejected(:timed_out)
  2501, :bad_reading, 65_000, 7000    => :rejected(:bad_reading)
  2501, :brake_failed, 65_000, 7000   => :rejected(:brake_failed)
  2501, :command_failed, 65_000, 7000 => :rejected(:command_failed)
}

expect Findings { recipe: m10, fault: :crossed, measured: Measurements {} }.verdict()
  == :rejected(:crossed)

test prevailing {
  none, :stripped                => :stripped
  :torque_high, :stripped        => :torque_high
  :crossed, :bad_reading         => :bad_reading
  :crossed, :command_failed      => :command_failed
  :bad_reading, :command_failed  => :bad_reading
  :brake_failed, :command_failed => :brake_failed
  :command_failed, :bad_reading  => :bad_reading
  :command_failed, :brake_failed => :brake_failed
}

expect "{Verdict.passed}" == "passed"
expect "{Verdict.step_done}" == "done, with more steps to come"
expect "{Verdict.rejected(:timed_out)}" == "timed_out: the attempt took too long"
