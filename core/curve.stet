// Keeps a short, evenly thinned record of a series of points whose length isn't known beforehand.
//
// The recorder keeps every `stride`th point, and doubles the stride when it runs out of slots. The
// usual way then moves half of the points down, which makes one sample much slower than the rest.
// Here point number n always goes in slot n % slot_count. That count is odd, so the multiples of a
// power of two visit every slot before they repeat, and each new point lands on one that the
// doubling dropped. Nothing is ever moved.
import ../spindle { Sample }

const slot_count = 63

// No curve is longer than this, with its last point.
pub const max_curve_size = slot_count + 1

// A tightening ends long before it has made this many points.
const max_offered = 1 << 40

pub type Recorder {
  slots: [Sample; slot_count] = [Sample { angle: 0, torque: 0 }; slot_count],
  pub readonly offered: Int = 0,
  stride: Int = 1,
} where 0 <= offered <= max_offered and 1 <= stride <= max_offered
  claim @offered <= slot_count * @stride

pub fn Recorder.new() -> Recorder {
  claim result.offered == 0

  Recorder {}
}

pub fn Recorder.offer(edit self, point: Sample) {
  require @offered < max_offered

  claim @offered == old @offered + 1
  claim never panics

  if @offered == slot_count * @stride { @stride *= 2 }

  // The stride is a power of two, so this mask takes the place of a division.
  if (@offered & (@stride - 1)) == 0 { @slots[@offered % slot_count] = point }
  @offered += 1
}

// Returns the points that were kept, in order, and then `last`, unless they already end with it.
pub fn Recorder.curve(self, last: Sample) -> List<Sample> {
  claim 1 <= result.size <= max_curve_size
  claim result.last() == last
  claim never panics

  kept = @offered.ceil_div(@stride)
  var points = List.filled_by(kept, i => @slots[i * @stride % slot_count])
  if points.last() != last { points.push(last) }
  points
}
