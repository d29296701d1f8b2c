import ./samples { m10 }

// Feeds in a point for each quarter of a degree, along straight lines between the corners. A corner
// is an angle in degrees and a torque in newton meters.
fn follow(corners: [(Int, Int)], take earlier: Knees = Knees.new()) -> Knees {
  var knees = earlier
  for i in 1..corners.size {
    (from_angle, from_torque) = corners[i - 1]
    (to_angle, to_torque) = corners[i]
    steps = 4 * (to_angle - from_angle)
    for step in 0..steps {
      torque = 1000 * from_torque + 1000 * (to_torque - from_torque) * step / steps
      knees.add(Sample { angle: 100 * from_angle + 25 * step, torque }, m10)
    }
  }

  knees
}

test "seating is placed where the rise began, whatever the drag and the stiffness" {
  drag = each(0, 2)
  knees = follow([(0, drag), (100, drag), (140, drag + each(10, 40, 200))])

  // The test's torques and the means of its points are rounded, which can move the seat a little.
  expect knees.seated_at is some(seat) and (seat - 10_000).abs() <= 4
  expect knees.ending is none and not knees.is_free
}

test "the load begins where the curve last rose above the free torque, even between two points" {
  expect follow([(0, 1), (100, 1), (120, 61)]).loaded_at == 10_067
  expect follow([(0, 1), (10, 1), (40, 4), (70, 1), (100, 1), (160, 61)]).loaded_at == 10_200
  expect follow([(5, 4), (65, 64)]).loaded_at == 500
  expect follow([(0, 1), (20, 3), (40, 3)]).loaded_at is none
}

test "a short bump isn't seating" {
  knees = follow([(0, 1), (100, 1), (101, 5), (102, 1), (200, 1)])
  expect knees.seated_at is none and knees.is_free
}

test "a gentle rise isn't seating, but it isn't free running" {
  knees = follow([(0, 1), (100, 1), (300, 20)])
  expect knees.seated_at is none and not knees.is_free
}

test "yield is placed at the knee, and is sure within 7 degrees" {
  knees = follow([(0, 1), (100, 1), (160, 61), (167, 61)])
  expect knees.ending == :yielded
  expect knees.flattened_at() is some(knee) and (knee - 16_000).abs() <= 25
}

test "a slip in the friction is neither yield nor stripping" {
  slip = each(1..=9)
  knees = follow([(0, 1), (100, 1), (140, 41), (141, 41 - slip), (161, 61 - slip)])
  expect knees.ending is none and knees.flattened_at() is none
}

test "a curve that rounds off and falls is stripped" {
  corners = [(0, 1), (100, 1), (160, 61), (164, 63), (168, 64), (172, 64), (176, 63), (190, 55)]
  expect follow(corners).ending == :stripped
}

test "a curve that falls after yield is stripped, and keeps its yield point" {
  knees = follow([(0, 1), (100, 1), (160, 61), (170, 61), (175, 59)])
  expect knees.ending == :stripped
  expect knees.yielded_at is some(knee) and (knee - 16_000).abs() <= 25
}

test "a bolt that snaps isn't taken to have yielded" {
  expect follow([(0, 1), (100, 1), (160, 61), (161, 0), (200, 0)]).ending == :stripped
}

// Each of these curves has a straight part that meets its drag at 100°.
test "only the straight part and the latest drag decide the seat" {
  corners: List<(Int, Int)> = each(
    // A gasket is crushed first, at a third of the slope.
    [(0, 1), (70, 1), (115, 16), (160, 61)],
    // A locking nut drags from some way down its thread.
    [(-100, 0), (30, 0), (40, 2), (100, 2), (160, 62)],
    // The torque creeps up past `free_torque`, too gently to be seating.
    [(-100, 1), (0, 1), (110, 11), (160, 61)],
    // A burr is steeper than the straight part, in its middle or at its end.
    [(0, 1), (100, 1), (130, 31), (131, 35), (134, 35), (160, 61)],
    [(0, 1), (100, 1), (155, 56), (156, 60), (159, 60), (160, 61)],
  )

  expect follow(corners).seated_at is some(seat) and (seat - 10_000).abs() <= 100
}

test "a slip in the friction doesn't move the seat" {
  at = each(12, 20, 40, 55)
  corners = [(0, 1), (100, 1), (100 + at, 1 + at), (101 + at, at - 1), (170, 68)]
  expect follow(corners).seated_at is some(seat) and (seat - 10_000).abs() <= 25
}

test "a plateau under the safe torque moves the seat if it lasts 6°" {
  (level, degrees, moves_by) = each((15, 5, 0), (15, 6, 6), (25, 6, 6), (15, 30, 30))
  end = 99 + level + degrees
  knees = follow([(0, 1), (100, 1), (99 + level, level), (end, level), (end + 45, level + 45)])
  expect knees.seated_at is some(seat) and (seat - 100 * (100 + moves_by)).abs() <= 25
  expect knees.ending is none
}

test "the seat stays if the part before a plateau gained more, or a slip is over the safe torque" {
  corners: List<(Int, Int)> = each(
    [(0, 1), (100, 1), (124, 25), (134, 25), (149, 40), (160, 40)],
    [(0, 1), (100, 1), (125, 26), (145, 38), (190, 83)],
  )

  expect follow(corners).seated_at is some(seat) and (seat - 10_000).abs() <= 25
}

test "two plateaus each move the seat, but two short slips don't add up to one" {
  (each_for, moves_by) = each((4, 0), (8, 16))
  at = 125 + each_for
  corners = [
    (0, 1),
    (100, 1),
    (112, 13),
    (112 + each_for, 13),
    (at - 1, 25),
    (at - 1 + each_for, 25),
  ]
  knees = follow(corners + [(at + 39 + each_for, 65)])
  expect knees.seated_at is some(seat) and (seat - 100 * (100 + moves_by)).abs() <= 25
}

test "a sudden drop in a soft joint's friction isn't a plateau, however long it takes to regain" {
  corners = [(0, 1), (100, 1), (160, 21), (161, 19), (281, 59)]
  expect follow(corners).seated_at is some(seat) and (seat - 10_000).abs() <= 25
}

test "a curve that flattens at the safe torque hasn't yielded, even if it creeps past that" {
  corners = [(0, 1), (100, 1), (124, 25), (134, 25), (174, 28)]
  expect follow(corners).ending is none and follow(corners).flattened_at() is none
  expect follow(corners + [(204, 58), (214, 58)]).ending == :yielded
  expect follow([(0, 1), (100, 1), (125, 26), (135, 26)]).ending == :yielded
}

test "a curve that falls after a plateau is stripped" {
  expect follow([(0, 1), (100, 1), (120, 21), (140, 21), (160, 18)]).ending == :stripped
}

test "a sudden load is steep at once, but not after it has stayed level for a window" {
  var knees = Knees.new()
  for i in 0..20 { knees.add(Sample { angle: 400 * i, torque: 500 }, m10) }
  knees.add(Sample { angle: 8000, torque: 9000 }, m10)
  expect knees.is_steep(m10)

  knees = Knees.new()
  for i in 0..36 {
    knees.add(Sample { angle: 25 * i, torque: if i < 20 { 500 } else { 40_000 } }, m10)
  }

  expect not knees.is_steep(m10)
}

// Follows a first step that climbs 1 N·m a degree to `torque`, and then these corners in a second.
fn follow_later(torque: Torque, corners: [(Int, Int)]) -> Knees {
  var knees = follow([(0, 1), (100, 1), (99 + torque, torque)]).for_next_step(m10)
  knees.take_up(Sample {
    angle: spindle.Angle(100 * corners[0].0),
    torque: Torque(1000 * corners[0].1),
  })

  follow(corners, knees)
}

test "in a later step, the end of the socket's wind-up isn't yield" {
  corners = [(10, 40), (11, 50), (36, 75)]
  expect follow_later(44, corners).ending is none
  expect follow_later(44, corners + [(43, 75)]).ending == :yielded
}

test "a later step sees yield or stripping, even with no straight part of its own" {
  expect follow_later(60, [(10, 54), (11, 60), (21, 60)]).ending == :yielded
  expect follow_later(60, [(10, 54), (11, 60), (21, 56)]).ending == :stripped
}

test "a later step sees a collapse before its window is full" {
  expect follow_later(60, [(10, 54), (11, 30), (12, 30)]).ending == :stripped
}

test "a curve that flattened at the safe torque can't yield in a later step, until it recovers" {
  var knees = follow([(0, 1), (100, 1), (124, 25), (134, 25)]).for_next_step(m10)
  knees.take_up(Sample { angle: 1000, torque: 26_000 })
  expect follow([(10, 26), (30, 26)], knees).ending is none
  expect follow([(10, 26), (40, 56), (50, 56)], knees).ending == :yielded
}
