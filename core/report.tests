import ./samples { m10 }

// The verdict on a bolt that yielded, and ended at this torque and angle after seating.
fn verdict_at(torque: Torque, peak_torque: Torque, angle: u16) -> Verdict {
  final = Sample { angle: 250_000 + Int(angle), torque }
  measured = Measurements { seated_at: 250_000, yielded_at: 254_000, final, peak_torque }
  Report.new("a", m10, none, measured, []).verdict
}

test verdict_at {
  55_000, 55_000, 5000   => :passed
  75_000, 75_000, 10_000 => :passed
  54_999, 56_000, 7000   => :rejected(:torque_low)
  74_000, 75_001, 7000   => :rejected(:torque_high)
  65_000, 65_000, 4999   => :rejected(:angle_low)
  65_000, 65_000, 10_001 => :rejected(:angle_high)
  55_500, 74_000, 7000   => :passed
  55_499, 74_000, 7000   => :rejected(:stripped)
}

expect Report.new("a", m10, :crossed, Measurements {}, []).verdict == :rejected(:crossed)
expect "{Verdict.passed}" == "passed"
expect "{Verdict.rejected(:timed_out)}" == "timed_out: the attempt took too long"
