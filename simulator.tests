fn quiet(joint: Joint) -> Simulator {
  var simulator = Simulator.new(noise: 0.0)
  simulator.insert("a", joint)
  simulator
}

// Turns a bolt slowly to this angle, and returns the torque there in whole newton meters.
fn torque_at(degrees: Int, joint: Joint) -> Int {
  with Spindle = quiet(joint) {
    _ = Spindle.begin("a")
    _ = Spindle.drive(:forward(100))
    loop {
      :ok(sample) = Spindle.read() else panic("no sample")
      if sample.angle >= degrees * 100 { return sample.torque / 1000 }
    }
  }
}

test torque_at {
  2879, Joint {}                      => 0
  2910, Joint {}                      => 30
  2985, Joint {}                      => 67
  2860, Joint { seating: 40.0 }       => 0
  2880, Joint { seating: 40.0 }       => 5
  2910, Joint { seating: 40.0 }       => 30
  2910, Joint { stiffness: 0.25 }     => 8
  2895, Joint { flattening: 8.0 }     => 10
  2910, Joint { flattening: 8.0 }     => 22
  400, Joint { flaw: :crosses(1) }    => 6
  2960, Joint { flaw: :strips(40.0) } => 23
  2700, Joint { flaw: :burr(4.0) }    => 4
  2985, Joint { flaw: :no_thread }    => 0
}

// These threads would turn a sharp corner at 2,941.5°.
fn stripping_at(degrees: Int, bend: Bend, fall: F64) -> Int {
  torque_at(degrees, Joint { flaw: :strips(62.0), rounding: 40.0, bend, fall })
}

test stripping_at {
  2910, :even, 0.4  => 30
  2941, :even, 0.4  => 54
  2941, :early, 0.4 => 56
  2941, :late, 0.4  => 56
  2980, :even, 0.4  => 46
  2980, :early, 0.4 => 46
  2980, :late, 0.4  => 46
  2980, :even, 1.0  => 23
}

test "a ripple grows with the load" {
  rough = Joint { ripple: 13.0, ripple_period: 40.0 }
  expect [2870, 2890, 2910, 2930].map(at => torque_at(at, rough)) == [0, 12, 24, 60]
}

test "a fast spindle turns on for about 18 degrees under its brake" with Spindle = quiet(Joint {}) {
  expect Spindle.begin("a") == :ok(4000)
  _ = Spindle.drive(:forward(600))
  for _ in 0..100 { _ = Spindle.read() }
  :ok(before) = Spindle.read() else panic("no sample")
  _ = Spindle.drive(:brake)
  for _ in 0..41 { _ = Spindle.read() }
  :ok(after) = Spindle.read() else panic("no sample")
  expect Spindle.speed == 0.0
  expect 1800 <= after.angle - before.angle <= 1900
}

test "there's no reading where there's no joint" with Spindle = quiet(Joint {}) {
  _ = Spindle.begin("b")
  expect Spindle.read() is :failed
}
