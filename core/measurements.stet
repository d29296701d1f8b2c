// What was measured in one attempt on a bolt, and the terms in which claims speak of that.
import ../spindle { Sample, Torque }
import ./recipe { Recipe, Step }

// Angles are the spindle's own, which are zero where the attempt began. Those that an earlier step
// found are as far behind `taken_up_at` as they were behind that step's end. If the load was never
// taken up, they're that far behind the final angle.
pub data Measurements {
  // Where the bolt began to turn forward.
  started_at: i32 = 0,

  // In a later step, where it took up the load that the one before left in the bolt. The step's
  // angle counts from here. If it only wound up the socket, the bolt has kept that load instead.
  taken_up_at: i32? = none,
  kept_load: Torque? = none,

  // Where its curve last rose above the recipe's `free_torque`, if it did.
  loaded_at: i32? = none,

  // Where its head met the part, if it did.
  seated_at: i32? = none,

  // Where it began to stretch, if it was seen to in this step or an earlier one.
  yielded_at: i32? = none,

  // The furthest angle that it reached, with the torque there, and the highest torque of any
  // sample. Both include braking, but the encoder's flicker at rest doesn't lower the final torque.
  final: Sample = Sample { angle: 0, torque: 0 },
  peak_torque: Torque = 0,

  // If the peak was a burr's, which was over before the seat, the highest torque since.
  peak_after_burr: Torque? = none,
}

// The highest torque that came of tightening the bolt.
pub fn Measurements.clamping_peak(self) -> Torque { @peak_after_burr else @peak_torque }

// How far the bolt turned forward in all.
pub fn Measurements.travel(self) -> Int { @final.angle - Int(@started_at) }

// The torque that the bolt was left with. Until the load is taken up, the spindle only feels its
// socket wind up.
pub fn Measurements.load(self) -> Torque { @kept_load else @final.torque }

// This includes the angle of any earlier steps.
pub fn Measurements.angle_after_seating(self) -> Int? { @final.angle - Int(try @seated_at) }

// How far ahead of its seat the bolt was loaded, which is negative if it seated sharply. This is
// what a recipe's `seating_allowance` limits.
pub fn Measurements.loaded_ahead(self) -> Int? { Int(try @seated_at) - Int(try @loaded_at) }

pub spec fn is_within(measured: Measurements, recipe: Recipe) -> Bool {
  is_under_limits(measured, recipe)
    and recipe.torque.min <= measured.final.torque
    and measured.seated_at is some(seat)
    and recipe.angle.min <= measured.final.angle - seat
}

// These limits hold at every step.
pub spec fn is_under_limits(measured: Measurements, recipe: Recipe) -> Bool {
  measured.final.torque <= recipe.torque.max
    and measured.peak_torque <= recipe.torque.max
    and measured.seated_at is some(seat)
    and measured.final.angle - seat <= recipe.angle.max
    and is_within_allowance(measured, recipe)
}

// The recipe has no allowance, or the seat is known to be no further than that past the load.
pub spec fn is_within_allowance(measured: Measurements, recipe: Recipe) -> Bool {
  allowance = recipe.seating_allowance else return true
  measured.seated_at is some(seat)
    and measured.loaded_at is some(start)
    and seat - start <= allowance
}

// The bolt did what the step asks.
pub spec fn has_done(measured: Measurements, step: Step) -> Bool {
  match step {
    :to_torque(torque) => measured.clamping_peak() >= torque and measured.yielded_at is none
    :by_angle(angle) =>
      measured.taken_up_at is some(start) and measured.final.angle - start >= angle
    :to_yield => measured.yielded_at is not none
  }
}

// The seat and the load's start are the earlier step's, and the angle after seating has grown by
// just what was turned once the load was taken up. If it never was, the load is as it was too.
pub spec fn goes_on_from(measured: Measurements, earlier: Measurements) -> Bool {
  turned = if measured.taken_up_at is some(start) { measured.final.angle - start } else { 0 }
  measured.loaded_ahead() == earlier.loaded_ahead()
    and earlier.angle_after_seating() is some(angle)
    and measured.angle_after_seating() is some(total)
    and total == angle + turned
    and measured.load()
      == if measured.taken_up_at is none { earlier.load() } else { measured.final.torque }
}

// The bolt still carried three quarters of its highest clamping torque at the end.
pub spec fn has_held(measured: Measurements) -> Bool {
  4 * measured.final.torque >= 3 * measured.clamping_peak()
}
