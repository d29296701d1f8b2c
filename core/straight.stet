// Finds the straight part of a tightening curve, and extends it back to the seat.
//
// A joint may seat gradually, so the first steep stretch needn't be the straight one. Nor need the
// steepest, which may be a burr or noise. So the curve is cut wherever its slope changes, and the
// straight part is the stretch that gains the most torque.
//
// A rough curve is cut to pieces that way. So it's also followed in longer steps, which average a
// ripple out.
import ../spindle { Angle, Sample, Torque, degree }
import ./averager { Averager, max_samples }
import ./recipe { Recipe }

// The curve is followed in steps of at least this many point spacings. Shorter fine steps would be
// noisier, and longer ones wouldn't fit in a short straight part. A coarse step is about three.
const fine_step = 12
const coarse_step = 30

// Coarse steps reach further round a bend, so their stretch has to gain half as much again to win.
const fine_weight = 3
const coarse_weight = 2

// Two slopes count as the same if they differ by no more than this.
const tolerance_percent = 3

data Stretch { from: Sample, to: Sample }

fn Stretch.span(self) -> Int { @to.angle - @from.angle }
fn Stretch.rise(self) -> Int { @to.torque - @from.torque }

// A stretch of one point is parallel to any other.
fn Stretch.is_parallel(self, other: Stretch) -> Bool {
  expected = @rise() * other.span()
  100 * (other.rise() * @span() - expected).abs() <= tolerance_percent * expected
}

// Follows the curve in steps of one size.
type Tracer { averager: Averager, latest: Stretch? = none }

// Whenever a step ends, returns the stretch that it belongs to.
fn Tracer.add(edit self, point: Sample, step_size: Int) -> Stretch? {
  require @averager.count < max_samples

  to = try @averager.add(point, step_size)
  before = @latest else Stretch { from: to, to }
  step = Stretch { from: before.to, to }
  @latest = if before.is_parallel(step) { Stretch { from: before.from, to } } else { step }
  @latest
}

pub type Straight {
  drag: Torque,
  fine: Tracer,
  coarse: Tracer,

  // The steep stretch that has gained the most torque, and that gain times its weight.
  best: Stretch? = none,
  pub readonly score: Int = 0,

  // An early point that had the best stretch's slope. The line is drawn through this, so that a
  // later slip in the friction doesn't shift it.
  anchor: Sample = Sample { angle: 0, torque: 0 },

  // Where that line meets the drag.
  pub readonly seat: i32? = none,
}

// Begins at an angle where the bolt was still running free, with a torque of `drag`.
pub fn Straight.new(start: Angle, drag: Torque) -> Straight {
  tracer = Tracer { averager: Averager.new(start) }
  Straight { drag, fine: tracer, coarse: tracer }
}

// The most points that are waiting to be averaged into one step.
pub fn Straight.pending(self) -> Int { max(@fine.averager.count, @coarse.averager.count) }

pub fn Straight.add(edit self, point: Sample, recipe: Recipe) {
  proved require recipe.seating_slope > 0
  require @pending() < max_samples

  claim @pending() <= (old self).pending() + 1
  claim never panics

  fine = @fine.add(point, fine_step * recipe.point_spacing) else return
  @consider(fine, fine_weight, recipe)
  coarse = @coarse.add(fine.to, coarse_step * recipe.point_spacing) else return
  @consider(coarse, coarse_weight, recipe)
}

fn Straight.consider(edit self, stretch: Stretch, weight: u8, recipe: Recipe) {
  proved require recipe.seating_slope > 0

  span = stretch.span()
  rise = stretch.rise()
  is_steep = span > 0 and rise * degree >= span * recipe.seating_slope
  if not is_steep or rise * weight <= @score { return }

  if @best?.is_parallel(stretch) != true { @anchor = stretch.to }
  @best = stretch
  @score = rise * weight
  @seat = i32(@anchor.angle - (@anchor.torque - @drag) * span / rise)
}
