// Returns the index of the sample at which a spindle that's sampled at 1 kHz is found at rest.
fn rests_at(angles: [Angle]) -> Int? {
  var standstill = Standstill.new(1000, 20)
  for index, angle in angles {
    if standstill.observe(angle) { return index }
  }

  none
}

test "a flickering encoder is at rest after 10 ms" {
  expect rests_at(List.filled_by(50, i => Angle(if i < 3 { 90 * i } else { 200 + i % 2 }))) == 13
}

test "a spindle that creeps at 2 rpm isn't at rest" {
  expect rests_at(List.filled_by(500, i => Angle(i * 12 / 10))) is none
}

test "an encoder that flickers 0.05° both ways is at rest after 20 ms" {
  expect rests_at(List.filled_by(50, i => Angle(195 + 10 * (i % 2)))) == 20
}

test "a spindle that creeps at 1 rpm, the slowest speed, isn't at rest" {
  expect rests_at(List.filled_by(500, i => Angle(i * 6 / 10))) is none
}
