// Runs a part on a spindle whose operations take time, and sometimes fail.
import sim
import tasks
import wrench { Part, Position, SpindleFault, Status, Verdict }
import ../core/samples { m10 }
import ../simulator { Joint, Simulator }
import ../spindle { Command, Spindle }

// A `late` operation does its work and answers after its limit. A `silent` one never does either.
type Mishap = failed | late | silent

// The calls of an operation that go wrong, counting from 1.
data Outage { mishap: Mishap = :failed, first: Int = 0, last: Int = 0 }

fn once(mishap: Mishap, call: Int) -> Outage { Outage { mishap, first: call, last: call } }

fn from(mishap: Mishap, call: Int) -> Outage {
  Outage { mishap, first: call, last: Int.max_value() }
}

// Waits as that call would, and returns whether the spindle then carries it out.
fn Outage.lets_through(self, call: Int) -> Bool {
  if not (@first <= call <= @last) { return true }
  if @mishap is not :failed { _ = tasks.sleep(1h) }
  @mishap is :late
}

// A command that reached the port, and how many readings had been asked for by then.
data Sent { command: Command, after_reads: Int }

// Stands between the driver and the simulator.
type Link {
  bad_reads: Outage = Outage {},
  sample_time: Duration = 0s,
  reads: Int = 0,
  sent: List<Sent> = [],
}

Link is Spindle {
  forward begin

  fn read(edit self) -> Spindle.read {
    @reads += 1
    if @sample_time > 0s and tasks.sleep(@sample_time) is not :woke { return :canceled }
    if @bad_reads.lets_through(@reads) { Spindle.read() } else { :failed }
  }

  fn drive(edit self, command: Command) {
    @sent.push(Sent { command, after_reads: @reads })
    Spindle.drive(command)
  }
}

type Station { part: Part, simulator: Simulator, link: Link }

fn Station.new(take link: Link, joint: Joint = Joint {}) -> Station {
  sim.set_max_delay(0ms)
  var simulator = Simulator.new()
  simulator.insert("a", joint)
  Station { part: Part.new([Position { name: "a", recipe: m10 }]), simulator, link }
}

fn Station.fasten(edit self) -> Verdict {
  with Spindle = edit @simulator {
    with Spindle = edit @link { @part.fasten("a") }
  }
}

// The position's status, and the verdict on each attempt.
fn Station.record(self) -> (Status, List<Verdict>) {
  record = @part.records.get("a") else panic("no such position")
  (record.status, record.reports.map(report => report.verdict))
}

// How many readings had been asked for when the brake went on, and stayed on.
fn Station.braked_at(self) -> Int {
  first = @link.sent.find_where(sent => sent.command is :brake) else panic("there was no brake")
  expect @link.sent[first..].all(sent => sent.command is :brake)
  @link.sent[first].after_reads
}

test "a spindle that takes nearly its whole limit for each reading passes a sound bolt" {
  var station = Station.new(Link { sample_time: 99ms })
  expect station.fasten() == :passed
}

test "a reading may not take more than 100 ms" {
  var station = Station.new(Link { sample_time: 101ms })
  expect station.fasten() fails SpindleFault { fault: :bad_reading }
}

test "a reading that fails or is late is a lost sample" {
  var station = Station.new(Link { bad_reads: once(each(Mishap.all), 5000) })
  expect station.fasten() fails SpindleFault { fault: :bad_reading }
  expect station.record() == (:rejected, [:rejected(:bad_reading)])
  expect station.braked_at() == 5000 and station.simulator.speed == 0.0
}

test "a sensor that goes silent is given up on once its waits under the brake pass 250 ms" {
  var station = Station.new(Link { bad_reads: from(:silent, 5000) })
  expect station.fasten() fails SpindleFault { fault: :bad_reading }
  expect station.braked_at() == 5000 and station.link.reads == 5003
}

// These times fall in backing, the rundown and the tightening.
test "a canceled reading is a lost sample, and the spindle is still brought to rest" {
  var station = Station.new(Link { sample_time: 2ms })
  deadline = each(1s, 10s, 16s) + 1ms
  expect tasks.limit_waits(deadline, () => station.fasten()) fails SpindleFault {
    fault: :bad_reading,
  }

  expect station.record() == (:rejected, [:rejected(:bad_reading)])
  expect station.braked_at() == deadline.ms() / 2 + 1 and station.simulator.speed == 0.0
}
