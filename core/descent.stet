// Times the fall of the slope as a tightening curve rounds off, to tell whether it has stopped.
//
// A yielding bolt's slope settles, while a stripping thread's goes on down through zero. Over a few
// points, a slow fall is lost in the noise and looks settled. So the more slowly a curve has
// rounded off, the longer its slope has to hold.
import ../spindle { Angle }
import ./fit { Slope, window_size }
import ./recipe { Recipe }

// A smaller change in the slope is put down to noise.
pub fn slope_margin(straight: Slope) -> Slope { straight / 20 }

// Whether the slope has fallen to the recipe's share of the straight part's.
pub fn is_flattened(slope: Slope, straight: Slope, recipe: Recipe) -> Bool {
  i128(slope) * 100 <= i128(straight) * recipe.yield_percent
}

// Whether the curve is going down, by more than noise could account for.
pub fn is_falling(slope: Slope, straight: Slope) -> Bool { slope < -slope_margin(straight) }

pub type Descent {
  // The last angles at which the slope hadn't gone halfway to flattening, and hadn't flattened.
  halfway_at: Angle = 0,
  unflattened_at: Angle = 0,

  // Once it has gone halfway, it has to be back for this many more points before that's forgotten.
  // Otherwise a burr would make a slow fall look sudden.
  recovering: Size = 0,

  // Where it last fell by more than the margin, and to what.
  fell_at: Angle = 0,
  fell_to: Slope = 0,

  // How much of the fall was timed in earlier steps. This is never forgotten, since a joint that
  // has settled is steep again for a while, even if its thread is giving way.
  timed_earlier: i32 = 0,
}

Descent is Equal

pub fn Descent.new() -> Descent { Descent {} }

// No window spans two steps, so a slope that was on its way to flattening falls unseen for that
// long.
pub fn Descent.for_next_step(self, straight: Slope, recipe: Recipe) -> Descent {
  was_falling = i128(straight) - @fell_to > slope_margin(straight)
    and not is_flattened(@fell_to, straight, recipe)
  unseen = if was_falling { window_size * recipe.point_spacing } else { 0 }
  Descent { timed_earlier: i32(@timed_for() + unseen) }
}

fn Descent.timed_for(self) -> Int { @unflattened_at - @halfway_at + @timed_earlier }

pub fn Descent.follow(edit self, angle: Angle, slope: Slope, straight: Slope, recipe: Recipe) {
  claim never panics

  is_flat = is_flattened(slope, straight, recipe)
  is_halfway = i128(slope) * 200 <= i128(straight) * (100 + recipe.yield_percent)
  @recovering = if is_halfway { window_size } else { max(@recovering - 1, 0) }
  if @recovering == 0 { @halfway_at = angle }
  if not is_flat { @unflattened_at = angle }
  if not is_flat or i128(@fell_to) - slope > slope_margin(straight) {
    @fell_at = angle
    @fell_to = slope
  }
}

// Whether the slope has held for so long that, at the pace at which it flattened, it would have
// lost twice what it has left, and at least a quarter of the straight part's. The caller sees to it
// that the slope is steady over the last half window, so that much always counts.
pub fn Descent.has_stopped(self, angle: Angle, straight: Slope, recipe: Recipe) -> Bool {
  claim never panics

  held_for = max(angle - @fell_at, window_size / 2 * recipe.point_spacing)
  timed_loss = i128(straight) * (100 - recipe.yield_percent) / 200
  needed_loss = max(2 * i128(@fell_to), i128(straight) / 4)
  timed_loss * held_for >= needed_loss * @timed_for()
}
