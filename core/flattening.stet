// Follows a run of points whose slope has fallen to the recipe's share of the straight part's.
import ../spindle { Sample }
import ./fit { Slope, window_size }
import ./recipe { Recipe }

// The slope is checked once in this many points.
const check_interval = window_size / 2

// `is_fast` says that the points there were further apart than a tightening speed may put them.
pub data Knee { angle: i32, is_fast: Bool }

// Where the curve flattened. It's `too_low` if that was at a torque that can't stretch the bolt, as
// when a washer gives way, and stays so even if it goes on to creep past `safe_torque`.
type Onset = unplaced | too_low | at(Knee)

pub type Flattening {
  onset: Onset = :unplaced,
  points_since_check: Unchecked = 0,
  checked_slope: Slope? = none,
}

Flattening is Equal

type Unchecked = Int where 0 <= it < check_interval

pub fn Flattening.new() -> Flattening { Flattening {} }

// A later step looks for the knee afresh, but a curve that flattened too low still has to recover.
pub fn Flattening.for_next_step(self) -> Flattening {
  Flattening { onset: if @onset is :too_low { :too_low } else { :unplaced } }
}

pub fn Flattening.knee(self) -> Knee? {
  if @onset is :at(knee) { knee } else { none }
}

// Takes the latest point, and the center of the window that ends with it.
pub fn Flattening.add(edit self, point: Sample, center: Sample, recipe: Recipe) {
  if point.torque <= recipe.safe_torque {
    @onset = :too_low
  } else if @onset is :unplaced and center.torque > recipe.safe_torque {
    is_fast = point.angle - center.angle > window_size * recipe.point_spacing
    @onset = :at(Knee { angle: i32(center.angle), is_fast })
  }
}

// Takes each point's slope. Once the run has lasted for a whole window, and after each half window
// from then on, returns the slope of half a window earlier to compare it with.
pub fn Flattening.check(edit self, slope: Slope) -> Slope? {
  @points_since_check = (@points_since_check + 1) % check_interval
  if @points_since_check == 0 { replace(edit @checked_slope, slope) } else { none }
}
