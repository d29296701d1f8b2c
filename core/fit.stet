// A least-squares line through the latest points of torque against angle.
//
// The fit keeps running sums, so a new point costs the same whatever the window's size. They're
// integers, so taking an old point out is exact, and they never drift.
import ../spindle { Sample, Torque, degree, max_angle, max_torque }

pub const window_size = 16

// A slope is the torque that's gained in this angle. A small screw in a soft joint gains only a few
// units in one degree, which is too coarse to show its slope fall by a twentieth.
const span_degrees = 64
pub const slope_span = span_degrees * degree

pub type Slope = Int

pub fn slope_of(per_degree: Torque) -> Slope { per_degree * span_degrees }

pub type Fit {
  // A ring whose unused slots are zero, so that they add nothing to the sums.
  points: [Sample; window_size] = [Sample { angle: 0, torque: 0 }; window_size],
  next: Slot = 0,
  pub readonly is_full: Bool = false,
  angles: Int = 0,
  torques: Int = 0,
  squares: Int = 0,
  products: Int = 0,
}
  claim @angles == @points.sum(point => point.angle)
  claim @torques == @points.sum(point => point.torque)
  claim @squares == @points.sum(point => point.angle * point.angle)
  claim @products == @points.sum(point => point.angle * point.torque)

Fit is Equal

type Slot = Int where 0 <= it < window_size

pub fn Fit.new() -> Fit { Fit {} }

// Adds a point in place of the oldest one.
pub fn Fit.add(edit self, point: Sample) {
  claim never panics

  oldest = @points[@next]
  @angles += point.angle - oldest.angle
  @torques += point.torque - oldest.torque
  @squares += point.angle * point.angle - oldest.angle * oldest.angle
  @products += point.angle * point.torque - oldest.angle * oldest.torque
  @points[@next] = point
  @next = (@next + 1) % window_size
  if @next == 0 { @is_full = true }
}

// Returns the line's slope, rounded toward zero. There's no line until the window is full, or
// while all of its points have the same angle.
pub fn Fit.slope(self) -> Slope? {
  claim never panics

  spread = window_size * @squares - @angles * @angles
  if not @is_full or spread <= 0 { return none }

  // Scaling the spread down keeps this in 64 bits, and loses nothing if the points are evenly
  // spaced.
  (window_size * @products - @angles * @torques) * degree / spread.ceil_div(span_degrees)
}

// The mean of the points, which the line passes through.
pub fn Fit.center(self) -> Sample {
  claim never panics

  Sample { angle: @angles / window_size, torque: @torques / window_size }
}
