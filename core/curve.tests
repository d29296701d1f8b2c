fn numbered(number: Int) -> Sample { Sample { angle: number, torque: 0 } }

const end = Sample { angle: -1, torque: -1 }

test "the curve is what dropping every other point from a full list leaves" {
  var recorder = Recorder.new(), plain = List<Sample>(), stride = 1
  expect recorder.curve(end) == [end]
  for number in 0..9000 {
    recorder.offer(numbered(number))
    if number % stride == 0 { plain.push(numbered(number)) }
    if plain.size > 63 {
      stride *= 2
      plain.retain(point => point.angle % stride == 0)
    }

    expect recorder.curve(end) == plain + [end]
  }
}

test "the last point isn't repeated" {
  var recorder = Recorder.new()
  recorder.offer(end)
  expect recorder.curve(end) == [end]
}
