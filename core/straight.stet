// Finds the straight part of a tightening curve, and extends it back to the seat.
//
// A joint may seat gradually, so the first steep stretch needn't be the straight one. Nor need the
// steepest, which may be a burr or noise. So the curve is cut wherever its slope changes, and the
// straight part is the stretch that gains the most torque.
import ../spindle { Angle, Sample, Torque, degree }
import ./averager { Averager, max_samples }
import ./recipe { Recipe }

// The curve is followed in steps of this many point spacings. Shorter steps would be noisier, and
// longer ones wouldn't fit in a short straight part.
const step_size = 12

// Two slopes count as the same if they differ by no more than this.
const tolerance_percent = 3

data Stretch { from: Sample, to: Sample }

fn Stretch.span(self) -> Int { @to.angle - @from.angle }
fn Stretch.rise(self) -> Int { @to.torque - @from.torque }

// A stretch of one point is parallel to any other.
fn Stretch.is_parallel(self, other: Stretch) -> Bool {
  expected = @rise() * other.span()
  100 * (other.rise() * @span() - expected).abs() <= tolerance_percent * expected
}

pub type Straight {
  drag: Torque,
  pub readonly averager: Averager,
  latest: Stretch? = none,

  // The steep stretch that has gained the most torque.
  best: Stretch? = none,

  // An early point that had the best stretch's slope. The line is drawn through this, so that a
  // later slip in the friction doesn't shift it.
  anchor: Sample = Sample { angle: 0, torque: 0 },

  // Where that line meets the drag.
  pub readonly seat: i32? = none,
}

// Begins at an angle where the bolt was still running free, with a torque of `drag`.
pub fn Straight.new(start: Angle, drag: Torque) -> Straight {
  Straight { drag, averager: Averager.new(start) }
}

pub fn Straight.add(edit self, point: Sample, recipe: Recipe) {
  proved require recipe.seating_slope > 0
  require @averager.count < max_samples

  claim @averager.count <= old @averager.count + 1
  claim never panics

  to = @averager.add(point, step_size * recipe.point_spacing) else return
  before = @latest else Stretch { from: to, to }
  step = Stretch { from: before.to, to }
  stretch = if before.is_parallel(step) { Stretch { from: before.from, to } } else { step }
  @latest = stretch

  span = stretch.span()
  rise = stretch.rise()
  is_steep = span > 0 and rise * degree >= span * recipe.seating_slope
  if not is_steep or rise <= (@best?.rise() else 0) { return }

  if @best?.is_parallel(stretch) != true { @anchor = to }
  @best = stretch
  @seat = i32(@anchor.angle - (@anchor.torque - @drag) * span / rise)
}
