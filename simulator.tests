fn quiet(joint: Joint) -> Simulator {
  var simulator = Simulator.new(noise: 0.0)
  simulator.insert("a", joint)
  simulator
}

// Turns a bolt slowly by this angle, and returns the torque there in whole newton meters.
fn turn_by(degrees: Int, speed: spindle.Speed = 100) -> Int {
  _ = Spindle.begin("a")
  _ = Spindle.drive(:forward(speed))
  loop {
    :ok(sample) = Spindle.read() else panic("no sample")
    if sample.angle >= degrees * 100 {
      _ = Spindle.drive(:brake)
      for _ in 0..10 { _ = Spindle.read() }
      return sample.torque / 1000
    }
  }
}

fn torque_at(degrees: Int, joint: Joint) -> Int {
  with Spindle = quiet(joint) { turn_by(degrees) }
}

test torque_at {
  2879, Joint {}                      => 0
  2910, Joint {}                      => 30
  2985, Joint {}                      => 67
  2860, Joint { seating: 40.0 }       => 0
  2880, Joint { seating: 40.0 }       => 5
  2910, Joint { seating: 40.0 }       => 30
  2910, Joint { stiffness: 0.25 }     => 8
  2895, Joint { flattening: 8.0 }     => 10
  2910, Joint { flattening: 8.0 }     => 22
  400, Joint { flaw: :crosses(1) }    => 6
  2960, Joint { flaw: :strips(40.0) } => 23
  2966, Joint { flaw: :necks(76.0) }  => 61
  2700, Joint { flaw: :burr(4.0) }    => 4
  2985, Joint { flaw: :no_thread }    => 0
}

// These threads would turn a sharp corner at 2,941.5°.
fn stripping_at(degrees: Int, bend: Bend, fall: F64) -> Int {
  torque_at(degrees, Joint { flaw: :strips(62.0), rounding: 40.0, bend, fall })
}

test stripping_at {
  2910, :even, 0.4  => 30
  2941, :even, 0.4  => 54
  2941, :early, 0.4 => 56
  2941, :late, 0.4  => 56
  2980, :even, 0.4  => 46
  2980, :early, 0.4 => 46
  2980, :late, 0.4  => 46
  2980, :even, 1.0  => 23
}

// The torque this far into a second visit, where the first went to `first` degrees after the seat.
fn torque_on_return(first: Int, degrees: Int, settling: F64) -> Int {
  with Spindle = quiet(Joint { seats_at: 10.0, play: 7.95, socket_stiffness: 10.0, settling }) {
    _ = turn_by(18 + first, 5)
    turn_by(degrees, 5)
  }
}

test torque_on_return {
  30, 7, 0.0  => 0
  30, 9, 0.0  => 10
  30, 10, 0.0 => 20
  30, 12, 0.0 => 31
  30, 21, 0.0 => 40
  30, 12, 8.0 => 24
  30, 21, 8.0 => 33

  // These have yielded.
  90, 18, 0.0 => 66
  90, 18, 8.0 => 62
  90, 30, 8.0 => 66
}

test "a bolt that's undone has to be turned that far again" with Spindle = quiet(Joint {}) {
  expect turn_by(2910, 20) == 30
  Spindle.undo("a", 90.0)
  expect turn_by(50, 5) == 0 and turn_by(40, 5) == 30
}

test "a ripple grows with the load" {
  rough = Joint { ripple: 13.0, ripple_period: 40.0 }
  expect [2870, 2890, 2910, 2930].map(at => torque_at(at, rough)) == [0, 12, 24, 60]
}

test "a fast spindle turns on for about 18 degrees under its brake" with Spindle = quiet(Joint {}) {
  expect Spindle.begin("a") == :ok(4000)
  _ = Spindle.drive(:forward(600))
  for _ in 0..100 { _ = Spindle.read() }
  :ok(before) = Spindle.read() else panic("no sample")
  _ = Spindle.drive(:brake)
  for _ in 0..41 { _ = Spindle.read() }
  :ok(after) = Spindle.read() else panic("no sample")
  expect Spindle.speed == 0.0
  expect 1800 <= after.angle - before.angle <= 1900
}

test "there's no reading where there's no joint" with Spindle = quiet(Joint {}) {
  _ = Spindle.begin("b")
  expect Spindle.read() is :failed
}
