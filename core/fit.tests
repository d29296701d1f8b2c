import ../spindle { max_angle, max_torque }

fn fit_of(points: [Sample]) -> Fit {
  var fit = Fit.new()
  for point in points { fit.add(point) }
  fit
}

// The textbook formula over every pair of points, worked out afresh in 128 bits.
fn plain_slope(points: [Sample]) -> Int? {
  if points.size < 16 { return none }
  window = points.last_items(16)
  var rise: i128 = 0, run: i128 = 0
  for a in window {
    for b in window {
      rise += i128(a.angle - b.angle) * i128(a.torque - b.torque)
      run += i128(a.angle - b.angle) * i128(a.angle - b.angle)
    }
  }

  // Each pair was counted twice. The slope is for 64°, and the run is rounded up to suit.
  if run == 0 { none } else { Int(rise / 2 * 100 / ((run / 2 + 63) / 64)) }
}

fn line(count: Size, torque_step: Int) -> List<Sample> {
  List.filled_by(count, i => Sample { angle: 5000 + 25 * i, torque: 700 + torque_step * i })
}

expect fit_of(line(15, 250)).slope() is none
expect fit_of(line(16, 250)).slope() == 64_000
expect fit_of(line(100, -50)).slope() == -12_800
expect fit_of(line(16, 200)).center() == Sample { angle: 5187, torque: 2200 }
expect fit_of(List.filled(16, Sample { angle: 7, torque: 9 })).slope() is none

test "the sliding slope is the plain one after every point" (more: List<Sample>) {
  var points = line(14, 250), fit = fit_of(line(14, 250))
  for point in more + more + more {
    points.push(point)
    fit.add(point)
    expect fit.slope() == plain_slope(points)
  }
}

test "the largest readings don't overflow" {
  sign = each(1, -1)
  period = each(1, 8, 15, 16)
  points = List.filled_by(48, i => {
    side = if i / period % 2 == 0 { 1 } else { -1 }
    Sample { angle: side * max_angle, torque: sign * side * max_torque }
  })

  for count in 16..=48 {
    expect fit_of(points[..count]).slope() == plain_slope(points[..count])
  }
}
