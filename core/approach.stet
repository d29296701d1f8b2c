// A bolt's way to its seat in its first step: back to find the thread, and then forward to run it
// down. A thread that's stuck, crossed or missing shows on the way.
import ../spindle { Angle, Sample, Torque }
import ./knees { Knees }
import ./recipe { Recipe }
import ./verdict { Fault }

pub data Approach {
  // Backing ends at this angle, and may take no more than this torque.
  back_to: Int,
  back_torque: Torque,

  // Where the bolt began to turn forward.
  started_at: Angle = 0,
}

pub fn Approach.travel(self, sample: Sample) -> Int { sample.angle - @started_at }

// For a bolt that's being turned back.
pub fn Approach.is_stuck(self, sample: Sample) -> Bool { sample.torque.abs() > @back_torque }

pub fn Approach.is_too_soon_to_seat(self, sample: Sample, recipe: Recipe) -> Bool {
  @travel(sample) < recipe.rundown.min
}

// A crossed thread takes torque before the bolt could have seated. That counts even if this very
// sample has made it look seated.
pub fn Approach.is_loaded_early(self, sample: Sample, recipe: Recipe) -> Bool {
  sample.torque > recipe.free_torque and @is_too_soon_to_seat(sample, recipe)
}

// Later on, it takes torque without the steep slope of a bolt that's clamping: either a great deal,
// or for longer than the recipe allows a whole tightening.
pub fn Approach.rundown_fault(self, sample: Sample, knees: Knees, recipe: Recipe) -> Fault? {
  is_loaded = sample.torque > recipe.free_torque
  loaded_for = sample.angle - (knees.last_unloaded?.angle else @started_at)
  is_binding = sample.torque > recipe.safe_torque or (is_loaded and loaded_for > recipe.angle.max)
  if not is_binding and @travel(sample) <= recipe.rundown.max { return none }

  // A bolt that seats at the very end of the rundown needs a few more degrees to show it.
  if knees.is_steep(recipe) { none } else if is_loaded { :crossed } else { :never_seated }
}
