// Runs a part on a spindle whose operations take time, and sometimes fail.
import sim
import tasks
import wrench { AngleRange, NotStarted, Part, Position, Recipe, SpindleFault, Status, Verdict }
import ../core/samples { m10 }
import ../simulator { Joint, Simulator }
import ../spindle { Command, Spindle }

// A `late` operation does its work and answers after its limit. A `silent` one never does either.
type Mishap = failed | late | silent

// The calls of an operation that go wrong, counting from 1.
data Outage { mishap: Mishap = :failed, first: Int = 0, last: Int = 0 }

fn once(mishap: Mishap, call: Int) -> Outage { Outage { mishap, first: call, last: call } }

fn from(mishap: Mishap, call: Int) -> Outage {
  Outage { mishap, first: call, last: Int.max_value() }
}

// Waits as that call would, and returns whether the spindle then carries it out.
fn Outage.lets_through(self, call: Int) -> Bool {
  if not (@first <= call <= @last) { return true }
  if @mishap is not :failed { _ = tasks.sleep(1h) }
  @mishap is :late
}

// A command that reached the port, and how many readings had been asked for by then.
data Sent { command: Command, after_reads: Int }

// Stands between the driver and the simulator.
type Link {
  bad_begins: Outage = Outage {},
  bad_reads: Outage = Outage {},
  bad_commands: Outage = Outage {},
  begin_time: Duration = 0s,
  sample_time: Duration = 0s,
  command_time: Duration = 0s,
  begins: Int = 0,
  reads: Int = 0,
  sent: List<Sent> = [],
}

Link is Spindle {
  fn begin(edit self, position: Str) -> Spindle.begin {
    @begins += 1
    if @begin_time > 0s and tasks.sleep(@begin_time) is not :woke { return :canceled }
    if @bad_begins.lets_through(@begins) { Spindle.begin(position) } else { :failed }
  }

  fn read(edit self) -> Spindle.read {
    @reads += 1
    if @sample_time > 0s and tasks.sleep(@sample_time) is not :woke { return :canceled }
    if @bad_reads.lets_through(@reads) { Spindle.read() } else { :failed }
  }

  fn drive(edit self, command: Command) -> Spindle.drive {
    @sent.push(Sent { command, after_reads: @reads })
    if @command_time > 0s and tasks.sleep(@command_time) is not :woke { return :canceled }
    if @bad_commands.lets_through(@sent.size) { Spindle.drive(command) } else { :failed }
  }
}

type Station { part: Part, simulator: Simulator, link: Link }

fn Station.new(take link: Link, joint: Joint = Joint {}, recipe: Recipe = m10) -> Station {
  sim.set_max_delay(0ms)
  var simulator = Simulator.new()
  simulator.insert("a", joint)
  Station { part: Part.new([Position { name: "a", recipe }]), simulator, link }
}

fn Station.fasten(edit self) -> Verdict {
  with Spindle = edit @simulator {
    with Spindle = edit @link { @part.fasten("a") }
  }
}

// The position's status, and the verdict on each attempt.
fn Station.record(self) -> (Status, List<Verdict>) {
  record = @part.records.get("a") else panic("no such position")
  (record.status, record.reports.map(report => report.verdict))
}

// How many readings had been asked for when the brake went on, and stayed on.
fn Station.braked_at(self) -> Int {
  first = @link.sent.find_where(sent => sent.command is :brake) else panic("there was no brake")
  expect @link.sent[first..].all(sent => sent.command is :brake)
  @link.sent[first].after_reads
}

test "a spindle that takes nearly its whole limit each time passes a sound bolt" {
  var station = Station.new(Link { begin_time: 29_999ms, sample_time: 99ms, command_time: 99ms })
  expect station.fasten() == :passed
}

test "neither a reading nor a command may take more than 100 ms" {
  var station = Station.new(Link { sample_time: 101ms })
  expect station.fasten() fails SpindleFault { fault: :bad_reading }
  station = Station.new(Link { command_time: 101ms })
  expect station.fasten() fails SpindleFault { fault: :command_failed }
}

test "a reading that fails or is late is a lost sample" {
  link = Link { bad_reads: once(each(Mishap.all), 5000) }
  var station = Station.new(link, recipe: Recipe { ..m10, retries: 0 })
  expect station.fasten() fails SpindleFault { fault: :bad_reading }
  expect station.record() == (:rejected, [:rejected(:bad_reading)])
  expect station.braked_at() == 5000 and station.simulator.speed == 0.0
}

test "a sensor that goes silent is given up on once its waits under the brake pass 250 ms" {
  var station = Station.new(Link { bad_reads: from(:silent, 5000) })
  expect station.fasten() fails SpindleFault { fault: :bad_reading }
  expect station.braked_at() == 5000 and station.link.reads == 5003
}

// These times fall in backing, the rundown and the tightening.
test "a canceled reading is a lost sample, and the spindle is still brought to rest" {
  var station = Station.new(Link { sample_time: 2ms })
  deadline = each(1s, 10s, 16s) + 1ms
  expect tasks.limit_waits(deadline, () => station.fasten()) fails SpindleFault {
    fault: :bad_reading,
  }

  expect station.record() == (:rejected, [:rejected(:bad_reading)])
  expect station.braked_at() == deadline.ms() / 2 + 1 and station.simulator.speed == 0.0
}

// The number of the first such command, counting from 1, when nothing goes wrong.
fn number_of(command: Command, joint: Joint = Joint {}) -> Int {
  var station = Station.new(Link {}, joint)
  _ = station.fasten()
  1 + (station.link.sent.find_where(sent => sent.command == command) else panic("it wasn't sent"))
}

test "a command that fails or is late is followed at once by the brake" {
  number = number_of(each(Command.backward(120), :forward(600), :forward(20), :brake))
  var station = Station.new(Link { bad_commands: once(each(Mishap.all), number) })
  expect station.fasten() fails SpindleFault { fault: :command_failed }
  expect station.record() == (:rejected, [:rejected(:command_failed)])
  expect station.link.sent[number] == Sent { command: :brake, after_reads: number }
  expect station.braked_at() == number and station.simulator.speed == 0.0
}

test "a crossed thread isn't retried if its brake had to be sent twice" {
  joint = Joint { flaw: :crosses(1) }
  var station = Station.new(Link { bad_commands: once(:failed, number_of(:brake, joint)) }, joint)
  expect station.fasten() fails SpindleFault { fault: :command_failed }
  expect station.record() == (:rejected, [:rejected(:command_failed)])
}

test "a spindle that takes no more commands is told to brake until the braking limit" {
  var station = Station.new(Link { bad_commands: from(:failed, 5000) })
  expect station.fasten() fails SpindleFault { fault: :brake_failed }
  expect station.braked_at() == 5000 and station.link.reads == 6041

  station = Station.new(Link { bad_commands: from(:silent, 5000) })
  expect station.fasten() fails SpindleFault { fault: :command_failed }
  expect station.braked_at() == 5000 and station.link.reads == 5003
}

test "a cancel in the middle of a command still lets the brake through" {
  var station = Station.new(Link { command_time: 2ms })
  expect tasks.limit_waits(10_001ms, () => station.fasten()) fails SpindleFault {
    fault: :command_failed,
  }

  expect station.braked_at() == 5001 and station.simulator.speed == 0.0
}

test "a cancel in the middle of braking doesn't interrupt it" {
  var station = Station.new(Link { command_time: 2ms })
  deadline = 2ms * number_of(:brake) - 1ms
  expect tasks.limit_waits(deadline, () => station.fasten()) == :passed
  expect station.simulator.speed == 0.0
}

// A bolt that takes under 500 samples, and still goes through every stage.
fn Station.quick(take link: Link) -> Station {
  sim.set_max_delay(0ms)
  recipe = Recipe {
    ..m10,
    rundown: AngleRange { min: 2000, max: 20_000 },
    back_angle: 1000,
    start_angle: 1000,
    tightening_speed: 60,
  }

  var simulator = Simulator.new(rate: 1000)
  simulator.insert("a", Joint { seats_at: 100.0 })
  Station { part: Part.new([Position { name: "a", recipe }]), simulator, link }
}

type Cancel = deadline | other_task

// Returns whether the bolt passed.
fn Station.fasten_until(edit self, time: Duration, cancel: Cancel) -> Bool {
  match cancel {
    :deadline => tasks.limit_waits(time, () => @fasten()) is :passed
    :other_task => tasks.cancel_when(() => @fasten(), () => { _ = tasks.sleep(time) }) is :passed
  }
}

test "whichever reading or command is canceled, the spindle gets the brake and comes to rest" {
  link = Link { sample_time: 2ms, command_time: 2ms }
  var uncanceled = Station.quick(link)
  expect uncanceled.fasten() == :passed
  cancel = each(Cancel.all)
  for operation in 0..2 * uncanceled.link.reads {
    var station = Station.quick(link)
    has_passed = station.fasten_until(2ms * operation + 1ms, cancel) catch SpindleFault(_) { false }
    expect has_passed == (operation >= 2 * uncanceled.braked_at() - 1)
    expect station.braked_at() == min(operation / 2 + 1, uncanceled.braked_at())
    expect station.simulator.speed == 0.0
  }
}

test "if the socket can't be put on, nothing turns and the position can be run later" {
  var station = Station.new(Link { bad_begins: once(each(Mishap.all), 1) })
  expect station.fasten() fails NotStarted.no_socket
  expect station.link.sent.is_empty() and station.record() == (:waiting, [])
  expect station.fasten() == :passed
}

test "putting the socket on may not take more than 30 s, or outlast a cancel" {
  (begin_time, deadline) = each((30_001ms, 1h), (2s, 1s), (0s, 0s))
  var station = Station.new(Link { begin_time })
  expect tasks.limit_waits(deadline, () => station.fasten()) fails NotStarted.no_socket
  expect station.link.sent.is_empty() and station.record() == (:waiting, [])
}

test "if the socket can't be put on for a retry, the first report is kept and the bolt rejected" {
  link = Link { bad_begins: once(each(Mishap.all), 2) }
  var station = Station.new(link, Joint { flaw: :crosses(1) })
  expect station.fasten() fails NotStarted.no_socket
  expect station.record() == (:rejected, [:rejected(:crossed)])
  expect station.braked_at() > 0 and station.simulator.speed == 0.0
  expect station.fasten() fails :needs_new_bolt
}
