// Measures how long a curve stays level at a torque too low to stretch the bolt, as it does while a
// washer flattens.
//
// The spindle may still be slowing down there, with its points degrees apart, so they can't just be
// counted. A plateau's length is the angle by which the curve falls behind its straight part.
import ../spindle { Sample, max_angle }
import ./recipe { Recipe }

// A plateau of this many point spacings is long. One of 24 has to be, and noise may hide a little.
const long_spacings = 22

// Noise alone doesn't set a curve back by this many.
const begun_spacings = 4

pub type Plateau {
  latest: Sample,

  // It's only measured until it's long.
  length: Length = 0,

  // Whether it has had a point at or under `safe_torque` since it clearly began.
  is_low: Bool = false,

  // Whether there has been a long one, since the last was forgotten.
  pub readonly was_long: Bool = false,
}

Plateau is Equal

type Length = Int where 0 <= it <= long_spacings * max_angle

pub fn Plateau.new(start: Sample) -> Plateau { Plateau { latest: start } }

// Measures afresh from a point on the straight part, so that separate slips don't add up.
pub fn Plateau.restart(edit self, point: Sample) {
  @latest = point
  @length = 0
  @is_low = false
}

pub fn Plateau.forget(edit self) { @was_long = false }

// Takes the next point of a curve whose straight part gains `rise` in `span`.
pub fn Plateau.follow(edit self, point: Sample, rise: Int, span: Int, recipe: Recipe) {
  proved require rise > 0 and 0 < span <= 2 * max_angle

  claim never panics

  // A sudden drop in the friction sets the curve back too, but isn't level. So a fall only counts
  // for about as much as noise could cause.
  turned = point.angle - @latest.angle
  climbed = max((point.torque - @latest.torque) * span / rise, -turned / 2)
  long = long_spacings * recipe.point_spacing
  @length = max(0, min(@length + turned - climbed, long))
  @latest = point

  has_begun = @length >= begun_spacings * recipe.point_spacing
  if has_begun and point.torque <= recipe.safe_torque { @is_low = true }
  if @is_low and @length == long { @was_long = true }
}
