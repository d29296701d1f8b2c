// Bolts a simulated subframe whose four positions each go differently, and draws one bolt's curve.
import wrench { AngleRange, Part, Position, Recipe, Report, TorqueRange }
import wrench/simulator { Joint, Simulator }
import wrench/spindle { Spindle, degree, newton_meter, turn }

const m10 = Recipe {
  torque: TorqueRange { min: 55 * newton_meter, max: 75 * newton_meter },
  angle: AngleRange { min: 50 * degree, max: 100 * degree },
  rundown: AngleRange { min: 7 * turn, max: 9 * turn },
  free_torque: 3 * newton_meter,
  safe_torque: 25 * newton_meter,
  seating_slope: newton_meter / 5,
  seating_allowance: 25 * degree,
}

const joints: List<(Text, Joint)> = [
  ("front left", Joint {}),
  ("front right", Joint { flaw: :crosses(1) }),
  ("rear left", Joint { flaw: :strips(60.0) }),
  ("rear right", Joint { strength: 48.0 }),
]

fn main() {
  var simulator = Simulator.new()
  for (name, joint) in joints { simulator.insert(name, joint) }
  var part = Part.new(joints.map(((name, _)) => Position { name, recipe: m10 }))

  run_shift(edit part, edit simulator)
  part.release() catch e { Console.print("Held: {e}.\n") }

  // This stands in for a person at the repair station.
  for name in part.unfinished() {
    Console.print("A person repairs {name}, and fits a new bolt.")
    simulator.insert(name)
    part.replace_bolt(name)
  }

  run_shift(edit part, edit simulator)
  part.release()
  Console.print("Released.\n")
  draw(reports_at(part, "front left")[0])
}

// Fastens every position that has no pass, and prints each attempt.
fn run_shift(edit part: Part, edit simulator: Simulator) {
  for name in part.unfinished() {
    earlier = reports_at(part, name).size
    _ = with Spindle = edit simulator { part.fasten(name) }
    for report in reports_at(part, name)[earlier..] { Console.print(summary(report)) }
  }
}

fn reports_at(part: Part, name: Str) -> [Report] {
  record = part.records.get(name) else panic("{name} isn't listed")
  record.reports
}

fn summary(report: Report) -> Text {
  torque = (F64(report.measured.final.torque) / F64(newton_meter)).to_fixed(1)
  angle = report.measured.angle_after_seating().map(it => (F64(it) / F64(degree)).to_fixed(1) + "°")
  "{report.position.pad_end(12)}{torque.pad_start(5)} N·m {(angle else "").pad_start(6)}  {report.verdict}"
}

// Draws the stored curve from just before seating, with a column for each degree.
fn draw(report: Report) {
  seat = Int(report.measured.seated_at else return)
  first = seat - 5 * degree
  band = 5 * newton_meter
  Console.print("{report.position}, from a curve of {report.curve.size} points:")
  for row in reverse 0..=report.measured.peak_torque / band {
    var line = ""
    for point in report.curve {
      if point.angle >= first and point.torque / band == row {
        line = line.pad_end((point.angle - first) / degree) + "*"
      }
    }

    Console.print("{"{row * 5}".pad_start(3)} N·m |{line}")
  }

  var axis = "     ^ seated"
  if report.measured.yielded_at is some(angle) {
    axis = axis.pad_end((Int(angle) - first) / degree) + "^ yield"
  }

  Console.print("         {axis}")
}
