fn points_from(samples: [(Angle, Angle)]) -> List<Sample> {
  var averager = Averager.new(100), points = List<Sample>()
  for (angle, torque) in samples {
    if averager.add(Sample { angle, torque }, 25) is some(point) { points.push(point) }
  }

  points
}

test "slow samples are averaged, and fast ones are passed on" {
  points = points_from([(105, 10), (115, 20), (125, 60), (215, 7), (220, 9)])
  expect points == [Sample { angle: 115, torque: 30 }, Sample { angle: 215, torque: 7 }]
}

test "a spindle that's still, or turning back, makes no points" {
  expect points_from([(100, 1), (100, 2), (20, 3), (124, 4)]).is_empty()
}
