fn quiet(joint: Joint) -> Simulator {
  var simulator = Simulator.new(noise: 0.0)
  simulator.insert("a", joint)
  simulator
}

// Turns a bolt slowly to this angle, and returns the torque there in whole newton meters.
fn torque_at(degrees: Int, joint: Joint) -> Int {
  with Spindle = quiet(joint) {
    _ = Spindle.begin("a")
    _ = Spindle.drive(:forward(100))
    loop {
      :ok(sample) = Spindle.read() else panic("no sample")
      if sample.angle >= degrees * 100 { return sample.torque / 1000 }
    }
  }
}

test torque_at {
  2879, Joint {}                      => 0
  2910, Joint {}                      => 30
  2985, Joint {}                      => 67
  2860, Joint { seating: 40.0 }       => 0
  2880, Joint { seating: 40.0 }       => 5
  2910, Joint { seating: 40.0 }       => 30
  2910, Joint { stiffness: 0.25 }     => 8
  400, Joint { flaw: :crosses(1) }    => 6
  2960, Joint { flaw: :strips(40.0) } => 23
  2700, Joint { flaw: :burr(4.0) }    => 4
  2985, Joint { flaw: :no_thread }    => 0
}

test "a fast spindle turns on for about 18 degrees under its brake" with Spindle = quiet(Joint {}) {
  expect Spindle.begin("a") == :ok(4000)
  _ = Spindle.drive(:forward(600))
  for _ in 0..100 { _ = Spindle.read() }
  :ok(before) = Spindle.read() else panic("no sample")
  _ = Spindle.drive(:brake)
  for _ in 0..41 { _ = Spindle.read() }
  :ok(after) = Spindle.read() else panic("no sample")
  expect Spindle.speed == 0.0
  expect 1800 <= after.angle - before.angle <= 1900
}

test "there's no reading where there's no joint" with Spindle = quiet(Joint {}) {
  _ = Spindle.begin("b")
  expect Spindle.read() is :failed
}
