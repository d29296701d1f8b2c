// Keeps an attempt's highest torque, both with and without any burr that came before the seat.
import ../spindle { Sample, Torque }
import ./knees { Knees }
import ./recipe { Recipe }

pub type Peaks {
  // The highest torque of any sample, which the recipe's limits are judged by.
  pub readonly highest: Torque = 0,

  // The same, but only since the start of the climb that seated the bolt, or may yet.
  pub readonly clamping: Torque = 0,
}
  claim @clamping <= @highest

pub fn Peaks.new() -> Peaks { Peaks {} }

pub fn Peaks.add(edit self, sample: Sample) {
  @highest = max(@highest, sample.torque)
  @clamping = max(@clamping, sample.torque)
}

// Until a bolt is seen to seat, any load so far was a burr's, unless the bolt is still loaded and
// its curve is steep.
pub fn Peaks.forget_burr(edit self, sample: Sample, knees: Knees, recipe: Recipe) {
  proved require sample.torque <= @clamping and knees.seated_at is none

  if sample.torque <= recipe.free_torque or not knees.may_be_seating() { @clamping = sample.torque }
}

// The clamping peak, if the bolt has seated and a burr's was higher.
pub fn Peaks.after_burr(self, knees: Knees) -> Torque? {
  if knees.seated_at is not none and @clamping < @highest { @clamping } else { none }
}
