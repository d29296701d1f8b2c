// Joins a later step to the one before. The spindle first turns through the socket's play and winds
// it up, and the step's angle only counts from where it has taken up the bolt's load.
import ../spindle { Angle, Sample }
import ./fit { window_size }
import ./measurements { Measurements }
import ./recipe { Recipe, Step }

pub type TakeUp {
  // What the step before measured.
  pub readonly earlier: Measurements,

  // Where this step took up the load, if it has.
  pub readonly at: Angle? = none,
}

pub type Progress = waiting | taken_up | loosened

pub fn TakeUp.new(earlier: Measurements) -> TakeUp { TakeUp { earlier } }

// Takes each sample until one has nine tenths of the load. A step that has ended sooner can still
// come to the load under the brake, but isn't blamed for coasting past the take-up without it.
pub fn TakeUp.follow(edit self, sample: Sample, is_driven: Bool, recipe: Recipe) -> Progress {
  proved require @at is none

  has_load = 10 * sample.torque >= 9 * @earlier.load()
  if sample.angle > recipe.take_up and (is_driven or has_load) { return :loosened }
  if not has_load { return :waiting }
  @at = sample.angle
  :taken_up
}

// Ends a step that has come to rest with no fault. One to a torque that the bolt already has may
// stop in the last tenth of the socket's wind-up, which the next step will count again, so it adds
// no angle. But if a whole window has passed, the bolt has given way.
pub fn TakeUp.finish(edit self, goal: Step, final: Sample, recipe: Recipe) {
  has_only_wound_up = goal is :to_torque(torque)
    and max(torque, final.torque) <= @earlier.load()
    and @at is some(start)
    and final.angle - start < window_size * recipe.point_spacing
  if has_only_wound_up { @at = none }
}

// Turns one of the earlier step's angles into this step's, as if the bolt had gone on from where it
// stopped. None of the turning before the load was taken up counts.
pub fn TakeUp.carry_over(self, angle: i32?, final: Sample) -> Int? {
  Int(try angle) - @earlier.final.angle + (@at else final.angle)
}

// Adds what the earlier steps found to this step's own measurements.
pub fn TakeUp.join(self, own: Measurements, recipe: Recipe) -> Measurements {
  // An attempt that never had the load back can't vouch for an earlier step's yield point.
  yielded_at = if own.peak_torque > recipe.safe_torque { @earlier.yielded_at } else { none }
  Measurements {
    ..own,
    taken_up_at: @at.map(angle => i32(angle)),
    kept_load: if @at is none { @earlier.load() } else { none },
    loaded_at: @carry_over(@earlier.loaded_at, own.final).map(angle => i32(angle)),
    seated_at: @carry_over(@earlier.seated_at, own.final).map(angle => i32(angle)),
    yielded_at: @carry_over(yielded_at, own.final).map(angle => i32(angle)) else own.yielded_at,
  }
}
