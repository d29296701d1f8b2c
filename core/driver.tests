import wrench { SpindleFault }
import ../simulator { Bolt, Joint }
import ../tests/station { Station }
import ../tests/tap { Glitch, Mishap, Stopping, Tap, for_good }
import ./samples { m10 }
import ./verdict { Verdict }

// The station after one attempt, in which this happens to one sample, or to several in a row.
fn after_mishap(mishap: Mishap, call: Int, times: Int = 1) -> Station {
  after_attempt(Tap { glitches: [Glitch { call, times, mishap }] })
}

fn after_attempt(take tap: Tap = Tap {}, joint: Joint = Joint {}) -> Station {
  var station = Station.new(joint, Recipe { ..m10, retries: 0 }, tap: tap)
  _ = station.fasten() catch SpindleFault(_) {}
  expect station.tap.is_braking
  station
}

// These samples fall in backing, starting, the rundown and the tightening.
const moments = [2, 1000, 3000, 5000, 8000]

expect after_attempt().verdicts() == [:passed]

test "a bad reading brakes at once, and rejects the bolt" {
  from = each(moments)
  (mishap, times) = each((Mishap.lost, 1), (Mishap.lost, for_good), (Mishap.jumps(500), for_good))
  station = after_mishap(mishap, from, times)
  expect station.report().verdict == :rejected(:bad_reading) and station.tap.braked_at == [from]
}

test "one sample over the torque limit brakes at once" {
  (from, verdict) = each(
    (1000, Verdict.rejected(:stuck)),
    (3000, Verdict.rejected(:crossed)),
    (8000, Verdict.rejected(:torque_high)),
  )

  station = after_mishap(:reads(75_001), from)
  expect station.report().verdict == verdict and station.tap.braked_at == [from]
}

test "one backward torque is a bad reading only from backing until the bolt seats" {
  (from, verdict) = each(
    (1000, Verdict.rejected(:stuck)),
    (3000, Verdict.rejected(:bad_reading)),
    (5000, Verdict.rejected(:bad_reading)),
    (8000, Verdict.passed),
  )

  expect after_mishap(:reads(-3001), from).report().verdict == verdict
}

test "trouble under the brake still rejects a bolt that had yielded well" {
  from = after_attempt().tap.braked_at[0] + 2
  expect after_mishap(:lost, from).report().verdict == :rejected(:bad_reading)
  expect after_mishap(:reads(75_001), from).report().verdict == :rejected(:torque_high)
}

test "a jammed spindle is braked when its 20 s are up" {
  station = after_mishap(:repeats, each(moments) + 1, for_good)
  expect station.report().verdict == :rejected(:timed_out) and station.tap.braked_at == [80_001]
}

test "a spindle that doesn't stop is reported after 250 ms, and 10 ms to see it at rest" {
  station = after_attempt(Tap { stopping: Stopping { brake_delay: for_good } })
  expect station.report().verdict == :rejected(:brake_failed)
  expect station.tap.since_brake() == 1041
}

// Returns each attempt's verdict, and the bolt as it was left.
fn with_retries(joint: Joint, retries: u8 = 1) -> (List<Verdict>, Bolt) {
  var station = Station.new(joint, Recipe { ..m10, retries })
  _ = station.fasten()
  (station.verdicts(), station.bolt())
}

const crossed = Verdict.rejected(:crossed)

test "a crossed thread is backed out and retried, as often as the recipe says" {
  expect with_retries(Joint { flaw: :crosses(1) }).0 == [crossed, :passed]
  expect with_retries(Joint { flaw: :crosses(1) }, 0).0 == [crossed]
  expect with_retries(Joint { flaw: :crosses(2) }).0 == [crossed, crossed]
  expect with_retries(Joint { flaw: :crosses(2) }, 5).0 == [crossed, crossed, :passed]
}

test "a bolt that has carried a load gets one attempt" {
  joint = each(
    Joint { strength: 50.0 },
    Joint { strength: 74.0, stiffness: 2.0 },
    Joint { stiffness: 0.1, strength: 20.0 },
    Joint { flaw: :strips(15.0) },
    // This one seats so early that it counts as crossed, and yields before the spindle can stop.
    Joint { seats_at: 2000.0, stiffness: 5.0 },
  )

  (verdicts, bolt) = with_retries(joint, 5)
  expect verdicts.size == 1 and verdicts[0] != :passed and bolt.attempts == 1
}

test "a crossed thread isn't retried if a sample was lost under the brake" {
  joint = Joint { flaw: :crosses(1) }
  glitch = Glitch { call: after_attempt(joint: joint).tap.braked_at[0] + 2 }
  var station = Station.new(joint, tap: Tap { glitches: [glitch] })
  expect station.fasten() fails SpindleFault { fault: :bad_reading }
  expect station.gave_up_after([:rejected(:bad_reading)])
}
