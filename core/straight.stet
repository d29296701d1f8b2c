// Finds the straight part of a tightening curve, and extends it back to the seat.
//
// A joint may seat gradually, so the first steep stretch needn't be the straight one. Nor need the
// steepest, which may be a burr or noise. So the curve is cut wherever its slope changes, and the
// straight part is the stretch that gains the most torque.
//
// A rough curve is cut to pieces that way. So it's also followed in longer steps, which average a
// ripple out.
import ../spindle { Angle, Sample, Torque, degree }
import ./averager { Averager, max_samples }
import ./fit { Slope, slope_span }
import ./plateau { Plateau }
import ./recipe { Recipe }

// The curve is followed in steps of at least this many point spacings. Shorter fine steps would be
// noisier, and longer ones wouldn't fit in a short straight part. A coarse step is about three.
const fine_step = 12
const coarse_step = 30

// Coarse steps reach further round a bend, so their stretch has to gain half as much again to win.
const fine_weight = 3
const coarse_weight = 2

// Two slopes count as the same if they differ by no more than this.
const tolerance_percent = 3

data Stretch { from: Sample, to: Sample }

fn Stretch.span(self) -> Int { @to.angle - @from.angle }
fn Stretch.rise(self) -> Int { @to.torque - @from.torque }

fn Stretch.slope(self) -> Slope { @rise() * slope_span / @span() }

// A stretch of one point is parallel to any other.
fn Stretch.is_parallel(self, other: Stretch) -> Bool {
  expected = @rise() * other.span()
  100 * (other.rise() * @span() - expected).abs() <= tolerance_percent * expected
}

// Follows the curve in steps of one size.
type Tracer { averager: Averager, latest: Stretch? = none }

Tracer is Equal

// Whenever a step ends, returns the stretch that it belongs to.
fn Tracer.add(edit self, point: Sample, step_size: Int) -> Stretch? {
  require @averager.count < max_samples

  to = try @averager.add(point, step_size)
  before = @latest else Stretch { from: to, to }
  step = Stretch { from: before.to, to }
  @latest = if before.is_parallel(step) { Stretch { from: before.from, to } } else { step }
  @latest
}

pub type Straight {
  pub readonly drag: Torque,
  fine: Tracer,
  coarse: Tracer,

  // The steep stretch that has gained the most torque, and that gain times its weight.
  best: Stretch? = none,
  pub readonly score: Int = 0,

  // The slope of the steepest coarse stretch, whatever it gained.
  steepest: Slope = 0,

  // An early point that had the best stretch's slope. The line is drawn through this, so that a
  // later slip in the friction doesn't shift it. A long plateau does, so it's then chosen afresh.
  anchor: Sample = Sample { angle: 0, torque: 0 },
  plateau: Plateau,

  // Where that line meets the drag.
  pub readonly seat: i32? = none,
}
  claim (@seat is none) == (@best is none)
  claim if @seat is some(seat) and @best is some(best) {
    best.to.angle > best.from.angle
      and (best.to.torque - best.from.torque) * degree >= best.to.angle - best.from.angle
      and meets_drag(
        seat,
        @anchor,
        @drag,
        best.to.torque - best.from.torque,
        best.to.angle - best.from.angle,
      )
  }

Straight is Equal

// A line through `point`, which gains `rise` in `span`, is at the torque `drag` within 0.01° of
// `seat`.
pub spec fn meets_drag(seat: Int, point: Sample, drag: Int, rise: Int, span: Int) -> Bool {
  -rise < (point.angle - seat) * rise - (point.torque - drag) * span < rise
}

// Begins at an angle where the bolt was still running free, with a torque of `drag`.
pub fn Straight.new(start: Angle, drag: Torque) -> Straight {
  tracer = Tracer { averager: Averager.new(start) }
  Straight {
    drag,
    fine: tracer,
    coarse: tracer,
    plateau: Plateau.new(Sample { angle: start, torque: drag }),
  }
}

// Follows the curve afresh from this angle, and keeps the stretches that it has found.
pub fn Straight.restart(edit self, start: Angle) {
  @fine = Tracer { averager: Averager.new(start) }
  @coarse = @fine
}

// The slope that yield is judged against, which is the best stretch's. But a bolt that's far
// stiffer than its gasket is still steeper than that once it yields. So it's at least half of the
// steepest coarse stretch's, which is more than a burr can add.
pub fn Straight.slope(self) -> Slope? {
  claim if result is some(slope) { slope > 0 }

  best = try @best
  max(best.slope(), @steepest / 2)
}

// The slope of the line that `seat` is on.
pub fn Straight.seat_slope(self) -> Slope? { @best?.slope() }

// The most points that are waiting to be averaged into one step.
pub fn Straight.pending(self) -> Int { max(@fine.averager.count, @coarse.averager.count) }

// The best stretch is as steep as the recipe says that a seated bolt is, and its gain is the score.
pub spec fn Straight.is_clamping(self, recipe: Recipe) -> Bool {
  best = @best else return false
  rise = best.to.torque - best.from.torque
  rise * degree >= (best.to.angle - best.from.angle) * recipe.seating_slope
    and (@score == fine_weight * rise or @score == coarse_weight * rise)
}

pub fn Straight.add(edit self, point: Sample, recipe: Recipe) {
  proved require recipe.seating_slope > 0
  require @pending() < max_samples

  // The seat only moves for a steep stretch that outscores every one before it.
  claim @score >= old @score and @drag == old @drag
  claim if @seat != old @seat { @score > old @score and @is_clamping(recipe) }
  claim @pending() <= (old self).pending() + 1
  claim never panics

  // Once the straight part is over the safe torque, no plateau can be low.
  if @best is some(best) and best.to.torque <= recipe.safe_torque {
    @plateau.follow(point, best.rise(), best.span(), recipe)
  }

  fine = @fine.add(point, fine_step * recipe.point_spacing) else return
  @consider(fine, fine_weight, recipe)
  if fine.span() > 0 and @best?.is_parallel(fine) == true { @plateau.restart(fine.to) }
  coarse = @coarse.add(fine.to, coarse_step * recipe.point_spacing) else return
  @consider(coarse, coarse_weight, recipe)
  if coarse.span() > 0 { @steepest = max(@steepest, coarse.slope()) }
}

fn Straight.consider(edit self, stretch: Stretch, weight: u8, recipe: Recipe) {
  proved require recipe.seating_slope > 0

  span = stretch.span()
  rise = stretch.rise()
  is_steep = span > 0 and rise * degree >= span * recipe.seating_slope
  if not is_steep or rise * weight <= @score { return }

  if @plateau.was_long or @best?.is_parallel(stretch) != true {
    @anchor = stretch.to
    @plateau.forget()
  }

  @best = stretch
  @score = rise * weight
  @seat = i32(@anchor.angle - (@anchor.torque - @drag) * span / rise)
}

// A joint as it really is: past its seat, it gains `stiffness` in each degree.
pub spec data TrueJoint { seat: Int, drag: Int, stiffness: Int }

// How far a point's torque is above the joint's straight part, times `degree`.
spec fn excess(point: Sample, joint: TrueJoint) -> Int {
  (point.torque - joint.drag) * degree - joint.stiffness * (point.angle - joint.seat)
}

// The seat is as true as the three points that it rests on, if the drag is right. Their error
// counts once as it is, and twice more for each time that the stretch's gain goes into the anchor's
// load. So at 1 N·m a degree, 0.2 N·m is worth at most 1.61° if those are 20 and 70 N·m.
pub proof fn seat_is_near_the_true_one(straight: Straight, joint: TrueJoint, error: Int) {
  require joint.stiffness > 0 and joint.drag == straight.drag

  claim if straight.seat is some(seat)
      and straight.best is some(best)
      and excess(best.from, joint).abs() <= error * degree
      and excess(best.to, joint).abs() <= error * degree
      and excess(straight.anchor, joint).abs() <= error * degree {
    rise = best.to.torque - best.from.torque
    load = (straight.anchor.torque - joint.drag).abs()
    ((seat - joint.seat).abs() - 1) * joint.stiffness * rise <= error * degree * (rise + 2 * load)
  }

  if straight.seat is some(seat) and straight.best is some(best) {
    anchor = straight.anchor
    rise = best.to.torque - best.from.torque
    load = anchor.torque - joint.drag
    rounding = (anchor.angle - seat) * rise - load * (best.to.angle - best.from.angle)
    tilt = excess(best.to, joint) - excess(best.from, joint)
    errors_add_up(
      seat - joint.seat,
      joint.stiffness,
      rise,
      load,
      excess(anchor, joint),
      tilt,
      rounding,
      error * degree,
    )
  }
}

// The seat misses by what the line's tilt, its lift and the rounding each add.
proof fn errors_add_up(
  miss: Int,
  stiffness: Int,
  rise: Int,
  load: Int,
  lift: Int,
  tilt: Int,
  rounding: Int,
  limit: Int,
) {
  require stiffness > 0 and rise > 0 and rounding.abs() < rise
  require miss * stiffness * rise == load * tilt - lift * rise - stiffness * rounding

  claim if lift.abs() <= limit and tilt.abs() <= 2 * limit {
    (miss.abs() - 1) * stiffness * rise <= limit * (rise + 2 * load.abs())
  }
}
