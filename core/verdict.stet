// The verdict on an attempt, and the faults that it can name.
pub table Fault  | meaning: Str {
  torque_low     | "the bolt ended below the recipe's torque"
  torque_high    | "the torque went above the recipe's"
  angle_low      | "the bolt ended too soon after seating"
  angle_high     | "the bolt turned too far after seating"
  crossed        | "the thread bound before the bolt seated"
  stripped       | "the torque fell away after the bolt seated"
  yielded        | "the bolt yielded before it reached the step's torque"
  loosened       | "the bolt had lost its torque since the step before"
  never_seated   | "the bolt is missing, or its hole has no thread left"
  stuck          | "the bolt wouldn't turn back, and may be tight already"
  timed_out      | "the attempt took too long"
  bad_reading    | "a sample was lost, or its angle or torque was impossible"
  brake_failed   | "the spindle didn't stop in time"
  command_failed | "the spindle didn't take a command"
  seat_unclear   | "the torque rose too suddenly for the samples to place the seat"
}

// Whether it's the spindle that needs attention, and not the bolt.
pub fn Fault.blames_spindle(self) -> Bool { self is :bad_reading | :brake_failed | :command_failed }

// A bolt passes at its last step. An earlier step that goes well is just done.
pub type Verdict = passed | step_done | rejected(Fault)

Verdict is Shown {
  fn text(self) -> Text {
    match self {
      :passed => "passed"
      :step_done => "done, with more steps to come"
      :rejected(fault) => "{fault.name}: {fault.meaning}"
    }
  }
}
