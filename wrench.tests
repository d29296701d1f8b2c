import ./core/samples { m10 }
import ./simulator { Joint, Simulator }

fn part_with(names: [Str]) -> Part { Part.new(names.map(name => Position { name, recipe: m10 })) }

fn station(joints: [(Str, Joint)]) -> Simulator {
  var simulator = Simulator.new()
  for (name, joint) in joints { simulator.insert(name, joint) }
  simulator
}

fn verdicts(part: Part, name: Str) -> List<Verdict> {
  record = part.records.get(name) else panic("no such position")
  record.reports.map(report => report.verdict)
}

expect part_with([]) fails :no_positions
expect part_with(["a", "b", "a"]) fails :listed_twice("a")

expect Part.new([
  Position { name: "a", recipe: Recipe { ..m10, seating_slope: 0 } },
]) fails :bad_recipe("a", :slope_not_positive)

expect Part.new([
  Position { name: "a", recipe: Recipe { ..m10, seating_allowance: -100 } },
]) fails :bad_recipe("a", :negative_allowance)

test "a part is released once every position has passed, and not before"
    with Spindle = station([("a", Joint {}), ("b", Joint { flaw: :crosses(1) })]) {
  var part = part_with(["a", "b"])
  expect part.release() fails Unfinished { positions: ["a", "b"] }
  expect part.fasten("a") == :passed

  // Two hits on one bolt don't make two results.
  expect part.fasten("a") fails :already_passed
  expect part.fasten("c") fails :unknown_position
  expect part.release() fails Unfinished { positions: ["b"] }
  expect not part.is_released

  expect part.fasten("b") == :passed
  expect verdicts(part, "b") == [:rejected(:crossed), :passed]
  part.release()
  expect part.is_released
  expect part.replace_bolt("a") fails :already_released
}

test "a released part may be released again, and its bolt isn't turned"
    with Spindle = station([("a", Joint {})]) {
  var part = Part.new([Position { name: "a", recipe: m10 }])
  expect part.fasten("a") == :passed
  part.release()
  records = copy part.records
  commands = Spindle.drive.calls.size

  part.release()
  expect part.fasten("a") fails :already_passed
  expect Spindle.drive.calls.size == commands and part.records == records and part.is_released
}

test "a yielded bolt waits for a person to replace it"
    with Spindle = station([("a", Joint { strength: 50.0 })]) {
  var part = part_with(["a"])
  expect part.fasten("a") == :rejected(:torque_low)
  expect part.fasten("a") fails :needs_new_bolt
  expect Spindle.bolts.get("a")?.attempts == 1

  Spindle.insert("a")
  part.replace_bolt("a")
  expect part.fasten("a") == :passed
  expect verdicts(part, "a") == [:rejected(:torque_low), :passed]
}

test "replacing a bolt withdraws its pass" with Spindle = station([("a", Joint {})]) {
  var part = part_with(["a"])
  expect part.fasten("a") == :passed
  expect part.replace_bolt("b") fails :unknown_position
  part.replace_bolt("a")
  expect part.release() fails Unfinished { positions: ["a"] }
}

test "a bolt that's tight already is neither loosened, stretched again nor passed"
    with Spindle = station([("a", Joint {})]) {
  var part = part_with(["a"])
  expect part.fasten("a") == :passed
  before = Spindle.bolts.get("a") else panic("no bolt")

  // The station has restarted, and knows nothing of the first run.
  part = part_with(["a"])
  expect part.fasten("a") == :rejected(:stuck)
  after = Spindle.bolts.get("a") else panic("no bolt")
  expect after.deepest == before.deepest and before.depth - after.depth < 0.5
}

test "a spindle's fault is recorded, and stops the caller" with Spindle = station([]) {
  var part = part_with(["a"])
  expect part.fasten("a") fails SpindleFault { fault: :bad_reading }
  expect verdicts(part, "a") == [:rejected(:bad_reading)]
  expect part.fasten("a") fails :needs_new_bolt
}

expect "{ListError.listed_twice("a")}" == "position a is listed twice"

expect "{ListError.bad_recipe("a", :negative_back_angle)}"
  == "the recipe for a can't be used: back_angle can't be negative"

expect "{NotStarted.no_socket}" == "the socket couldn't be put on the bolt"
expect "{Refusal.already_passed}" == "that bolt has already passed"

expect "{SpindleFault { fault: :brake_failed }}"
  == "the spindle needs attention: the spindle didn't stop in time"
