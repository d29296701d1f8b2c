// Runs a part on a spindle that loses a sample now and then.
import random
import tasks
import wrench { NotStarted, Recipe, SpindleFault, Verdict }
import ../core/samples { m10 }
import ../simulator { Joint }
import ../spindle { turn }
import ./measures { between, ended_at }
import ./station { Station }
import ./tap { Glitch, Mishap, Tap }

fn glitchy(take glitches: List<Glitch>, recipe: Recipe = m10, joint: Joint = Joint {}) -> Station {
  Station.new(joint, recipe, tap: Tap { glitches })
}

fn with_retries(retries: u8) -> Recipe { Recipe { ..m10, retries } }

const bad_reading = Verdict.rejected(:bad_reading)
const crossed = Verdict.rejected(:crossed)

// These samples fall in backing, starting and the rundown.
test "a bolt that loses one sample is backed out, and passes in the same request" {
  sample = each(1000, 3000, 5000)
  var station = glitchy([Glitch { call: sample, mishap: each(Mishap.lost, :takes(1h)) }])
  expect station.fasten() == :passed and ended_at(station.report(), 65.5, 73.0)
  expect station.verdicts() == [bad_reading, :passed] and station.tap.braked_at[0] == sample
  station.part.release()
}

test "a lost sample fails the request when no retries are left" {
  var station = glitchy([Glitch { call: 5000 }], with_retries(0))
  expect station.fasten() fails SpindleFault { fault: :bad_reading }
  expect station.gave_up_after([bad_reading])

  station = glitchy([Glitch { call: 5000 }, Glitch { attempt: 2, call: 1000 }])
  expect station.fasten() fails SpindleFault { fault: :bad_reading }
  expect station.gave_up_after([bad_reading, bad_reading])
}

test "a retry that's cut short while it backs the bolt out leaves the rest to the next" {
  glitches = [Glitch { call: 5000 }, Glitch { attempt: 2, call: 1000 }]
  var station = glitchy(glitches, with_retries(2))
  expect station.fasten() == :passed and ended_at(station.report(), 65.5, 73.0)
  expect station.verdicts() == [bad_reading, bad_reading, :passed]

  // The third turns back by what the second had left, and then by the recipe's one turn.
  [first, second, third] = station.record().reports.map(report => report.measured) else panic("no")
  left = first.travel() + second.final.angle
  expect (third.started_at + left + turn).abs() <= 20
}

test "lost samples and crossed threads share the retries" {
  glitch = Glitch { attempt: 2, call: 1000 }
  var station = glitchy([glitch], with_retries(1), Joint { flaw: :crosses(1) })
  expect station.fasten() fails SpindleFault { fault: :bad_reading }
  expect station.gave_up_after([crossed, bad_reading])

  station = glitchy([glitch], with_retries(2), Joint { flaw: :crosses(1) })
  expect station.fasten() == :passed and station.verdicts() == [crossed, bad_reading, :passed]

  station = glitchy([Glitch { call: 1000 }], with_retries(1), Joint { flaw: :crosses(1) })
  expect station.fasten() == crossed and station.gave_up_after([bad_reading, crossed])
}

test "an attempt with any other fault of the spindle's isn't retried" {
  var station = glitchy(
    each(
      [Glitch { call: 5000 }, Glitch { call: 5001 }],
      [Glitch { call: 5000 }, Glitch { call: 5060, mishap: :takes(1h) }],
      [Glitch { call: 5000, mishap: :jumps(turn) }],
      [Glitch { call: 5000 }, Glitch { call: 5001, mishap: :jumps(turn) }],
      [Glitch { call: 5000 }, Glitch { of: :drive, call: 5000, times: 2, mishap: :failed }],
    )
  )

  expect station.fasten() fails SpindleFault { fault: :bad_reading }
  expect station.gave_up_after([bad_reading])
}

// A sample that takes 50 ms is in time, unless the request is canceled meanwhile.
test "a request that's canceled at a lost sample, or while it brakes, isn't retried" {
  var station = glitchy(
    each(
      [Glitch { call: 5000, mishap: :takes(50ms) }],
      [Glitch { call: 5000 }, Glitch { call: 5010, mishap: :takes(50ms) }],
    )
  )

  if each(true, false) {
    expect tasks.limit_waits(20ms, () => station.fasten()) fails SpindleFault {
      fault: :bad_reading,
    }
  } else {
    expect tasks.cancel_when(
      () => station.fasten(),
      () => { _ = tasks.sleep(20ms) },
    ) fails SpindleFault { fault: :bad_reading }
  }

  expect station.gave_up_after([bad_reading])
}

test "a first step is started again, and the next goes on from it" {
  recipe = Recipe { ..m10, steps: [:to_torque(30_000), :by_angle(6000)] }
  var station = glitchy([Glitch { call: 5000 }], recipe)
  expect station.fasten() == :step_done and ended_at(station.report(), 30.0, 29.5)
  expect station.record().reports.map(report => report.step) == [1, 1]
  expect station.fasten() == :passed and ended_at(station.report(), 66.3, 89.5)
}

test "if the socket can't be put on after a lost sample, its report is kept and the bolt rejected" {
  var station = glitchy([Glitch { call: 5000 }, Glitch { of: :begin, attempt: 2, mishap: :failed }])
  expect station.fasten() fails NotStarted.no_socket
  expect station.gave_up_after([bad_reading])
}

// The station after a request whose first attempt lost this sample.
fn after_loss(sample: Int, joint: Joint, retries: u8 = 1, is_reversed: Bool = false) -> Station {
  var station = glitchy([Glitch { call: sample }], with_retries(retries), joint)
  station.tap.sensor.is_reversed = is_reversed
  _ = station.fasten() catch SpindleFault(_) {}
  station
}

// The spindle is at full speed as the bolt seats, at about sample 6,820, and takes 18° to stop.
test "a bolt is retried right up to its seat, and not once it has seated, even under the brake" {
  joint = Joint { stiffness: each(1.0, 5.0) }
  sample = each(6780..6860)
  first = after_loss(sample, joint, retries: 0).bolt()
  station = after_loss(sample, joint)

  // A load within `free_torque` can't be told from drag.
  load = joint.drag + (first.deepest - joint.seats_at) * joint.stiffness
  if load < 2.8 { expect station.bolt().attempts == 2 }
  if load > 3.2 {
    expect station.gave_up_after([bad_reading]) and station.bolt().depth == first.deepest
  }
}

test "wherever a sample is lost, a sound bolt either passes or is left where it stopped" (
  seed: Int,
) {
  var rng = random.new(seed)
  joint = Joint {
    seats_at: between(edit rng, 2600.0, 3200.0),
    drag: between(edit rng, 0.0, 2.5),
    seating: between(edit rng, 0.0, 40.0),
  }

  sample = rng.between(1, 8000)
  first = after_loss(sample, joint, retries: 0).bolt()
  station = after_loss(sample, joint)
  expect station.verdicts()[0] == bad_reading and station.tap.braked_at[0] == sample
  if first.deepest < joint.seats_at - joint.seating / 2.0 or station.bolt().attempts > 1 {
    expect first.deepest < joint.seats_at + 3.2
    expect station.verdicts() == [bad_reading, :passed] and ended_at(station.report(), 65.5, 73.0)
  } else {
    expect station.gave_up_after([bad_reading]) and station.bolt().depth == first.deepest
  }
}

test "a reversed sensor can't hide that a bolt seated under the brake" {
  sample = each(6780..6860)
  joint = Joint { stiffness: 5.0 }
  if after_loss(sample, joint, retries: 0).bolt().deepest > joint.seats_at + 1.0 {
    expect after_loss(sample, joint, is_reversed: true).gave_up_after([bad_reading])
  }
}

test "a burr that the bolt has passed doesn't stop its retry, or its backing out" {
  var station = glitchy([Glitch { call: 6700 }], joint: Joint { flaw: :burr(8.0) })
  expect station.fasten() == :passed and station.verdicts() == [bad_reading, :passed]
  expect station.record().reports[0].measured.peak_torque > m10.free_torque
}

test "a thread that crosses as the sample is lost is backed out like any other" {
  joint = Joint { flaw: :crosses(1) }
  var clean = glitchy([], joint: joint)
  _ = clean.fasten()
  var station = glitchy([Glitch { call: clean.tap.braked_at[0] - each(0..4) }], joint: joint)
  expect station.fasten() == :passed and station.verdicts() == [bad_reading, :passed]
}

test "a lost sample doesn't get a bolt that was snug already backed out" {
  snug = Recipe { ..m10, steps: [:to_torque(20_000), :to_yield] }
  sample = each(1..4)
  var station = glitchy([Glitch { attempt: 2, call: sample }], snug)
  expect station.fasten() == :step_done
  depth = station.bolt().depth

  station.restart()
  if sample == 1 {
    // Nothing has turned, so it's the retry that finds the bolt tight.
    expect station.fasten() == :rejected(:stuck) and station.verdicts().size == 2
  } else {
    expect station.fasten() fails SpindleFault { fault: :bad_reading }
    expect station.verdicts() == [bad_reading]
  }

  expect depth - station.bolt().depth < 0.5
}

test "a request that loses a sample in every attempt uses the most retries, and reports on each" {
  glitches = List.filled_by(300, at => Glitch { attempt: at + 1, call: 100 })
  var station = glitchy(glitches, with_retries(255))
  expect station.fasten() fails SpindleFault { fault: :bad_reading }
  expect station.gave_up_after(List.filled(256, bad_reading))
}
