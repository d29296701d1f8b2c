// Runs a part on a spindle whose operations take time, and sometimes fail.
import tasks
import wrench { AngleRange, NotStarted, Recipe, SpindleFault }
import ../core/samples { m10 }
import ../simulator { Joint }
import ../spindle { Command }
import ./station { Station, fasten }
import ./tap { Glitch, Mishap, Operation, Sent, Tap, failures, for_good }

// This one call of the operation goes wrong.
fn once(of: Operation, mishap: Mishap, call: Int) -> Tap {
  Tap { glitches: [Glitch { of, call, mishap }] }
}

// Every call does, from this one on.
fn from(of: Operation, mishap: Mishap, call: Int) -> Tap {
  Tap { glitches: [Glitch { of, call, times: for_good, mishap }] }
}

test "a spindle that takes nearly its whole limit each time passes a sound bolt" {
  var station =
    Station.new(tap: Tap { begin_time: 29_999ms, sample_time: 99ms, command_time: 99ms })
  expect station.fasten() == :passed
}

test "neither a reading nor a command may take more than 100 ms" {
  var station = Station.new(tap: Tap { sample_time: 101ms })
  expect station.fasten() fails SpindleFault { fault: :bad_reading }
  station = Station.new(tap: Tap { command_time: 101ms })
  expect station.fasten() fails SpindleFault { fault: :command_failed }
}

test "a reading that fails or is late is a lost sample" {
  tap = once(:read, each(failures), 5000)
  var station = Station.new(recipe: Recipe { ..m10, retries: 0 }, tap: tap)
  expect station.fasten() fails SpindleFault { fault: :bad_reading }
  expect station.gave_up_after([:rejected(:bad_reading)])
  expect station.tap.braked_at == [5000]
}

test "a sensor that goes silent is given up on once its waits under the brake pass 250 ms" {
  var station = Station.new(tap: from(:read, :silent, 5000))
  expect station.fasten() fails SpindleFault { fault: :bad_reading }
  expect station.tap.braked_at == [5000] and station.tap.reads == 5003
}

// These times fall in backing, the rundown and the tightening.
test "a canceled reading is a lost sample, and the spindle is still brought to rest" {
  var station = Station.new(tap: Tap { sample_time: 2ms })
  deadline = each(1s, 10s, 16s) + 1ms
  expect tasks.limit_waits(deadline, () => station.fasten()) fails SpindleFault {
    fault: :bad_reading,
  }

  expect station.gave_up_after([:rejected(:bad_reading)])
  expect station.tap.braked_at == [deadline.ms() / 2 + 1]
}

// The number of the first such command in the first attempt, when nothing goes wrong.
fn number_of(command: Command, joint: Joint = Joint {}) -> Int {
  var station = Station.new(joint, Recipe { ..m10, retries: 0 })
  _ = station.fasten()
  1 + (station.tap.sent.find_where(sent => sent.command == command) else panic("it wasn't sent"))
}

test "a command that fails or is late is followed at once by the brake" {
  number = number_of(each(Command.backward(120), :forward(600), :forward(20), :brake))
  var station = Station.new(tap: once(:drive, each(failures), number))
  expect station.fasten() fails SpindleFault { fault: :command_failed }
  expect station.gave_up_after([:rejected(:command_failed)])
  expect station.tap.sent[number] == Sent { command: :brake, after_reads: number }
  expect station.tap.braked_at == [number]
}

test "a crossed thread isn't retried if its brake had to be sent twice" {
  joint = Joint { flaw: :crosses(1) }
  var station = Station.new(joint, tap: once(:drive, :failed, number_of(:brake, joint)))
  expect station.fasten() fails SpindleFault { fault: :command_failed }
  expect station.gave_up_after([:rejected(:command_failed)])
}

test "a spindle that takes no more commands is told to brake until the braking limit" {
  var station = Station.new(tap: from(:drive, :failed, 5000))
  expect station.fasten() fails SpindleFault { fault: :brake_failed }
  expect station.tap.braked_at == [5000] and station.tap.reads == 6041

  station = Station.new(tap: from(:drive, :silent, 5000))
  expect station.fasten() fails SpindleFault { fault: :command_failed }
  expect station.tap.braked_at == [5000] and station.tap.reads == 5003
}

test "a cancel in the middle of a command still lets the brake through" {
  var station = Station.new(tap: Tap { command_time: 2ms })
  expect tasks.limit_waits(10_001ms, () => station.fasten()) fails SpindleFault {
    fault: :command_failed,
  }

  expect station.tap.braked_at == [5001] and station.simulator.speed == 0.0
}

test "a cancel in the middle of braking doesn't interrupt it" {
  var station = Station.new(tap: Tap { command_time: 2ms })
  deadline = 2ms * number_of(:brake) - 1ms
  expect tasks.limit_waits(deadline, () => station.fasten()) == :passed
  expect station.simulator.speed == 0.0
}

// A bolt that takes under 500 samples, and still goes through every stage.
fn quick(take tap: Tap) -> Station {
  recipe = Recipe {
    ..m10,
    rundown: AngleRange { min: 2000, max: 20_000 },
    back_angle: 1000,
    start_angle: 1000,
    tightening_speed: 60,
  }

  Station.new(Joint { seats_at: 100.0 }, recipe, rate: 1000, tap: tap)
}

type Cancel = deadline | other_task

// Returns whether the bolt passed.
fn Station.fasten_until(edit self, time: Duration, cancel: Cancel) -> Bool {
  match cancel {
    :deadline => tasks.limit_waits(time, () => @fasten()) is :passed
    :other_task => tasks.cancel_when(() => @fasten(), () => { _ = tasks.sleep(time) }) is :passed
  }
}

test "whichever reading or command is canceled, the spindle gets the brake and comes to rest" {
  tap = Tap { sample_time: 2ms, command_time: 2ms }
  var uncanceled = quick(tap)
  expect uncanceled.fasten() == :passed
  braked_at = uncanceled.tap.braked_at[0]
  cancel = each(Cancel.all)
  for operation in 0..2 * uncanceled.tap.reads {
    var station = quick(tap)
    has_passed = station.fasten_until(2ms * operation + 1ms, cancel) catch SpindleFault(_) { false }
    expect has_passed == (operation >= 2 * braked_at - 1)
    expect station.tap.braked_at == [min(operation / 2 + 1, braked_at)]
    expect station.simulator.speed == 0.0
  }
}

test "if the socket can't be put on, nothing turns and the position can be run later" {
  var station = Station.new(tap: once(:begin, each(failures), 1))
  expect station.fasten() fails NotStarted.no_socket
  expect not station.tap.has_driven
  expect station.record().status is :waiting and station.verdicts().is_empty()
  expect station.fasten() == :passed
}

test "putting the socket on may not take more than 30 s, or outlast a cancel" {
  (begin_time, deadline) = each((30_001ms, 1h), (2s, 1s), (0s, 0s))
  var station = Station.new(tap: Tap { begin_time })
  expect tasks.limit_waits(deadline, () => station.fasten()) fails NotStarted.no_socket
  expect not station.tap.has_driven
  expect station.record().status is :waiting and station.verdicts().is_empty()
}

test "if the socket can't be put on for a retry, the first report is kept and the bolt rejected" {
  glitch = Glitch { of: :begin, attempt: 2, mishap: each(failures) }
  var station = Station.new(Joint { flaw: :crosses(1) }, tap: Tap { glitches: [glitch] })
  expect station.fasten() fails NotStarted.no_socket
  expect station.gave_up_after([:rejected(:crossed)])
  expect station.tap.braked_at[0] > 0
  expect station.fasten() fails :needs_new_bolt
}
