#!/bin/sh
# Builds a separate program that imports the package, and whose spindle waits as a real one does.
set -eu
package=$PWD
station=$(mktemp -d)
trap 'rm -rf "$station"' EXIT
cd "$station"
mkdir src
echo 'stet 2' > package.stet
stet add "$package" plant/wrench

cat > src/main.stet <<'STET'
import clock { Timer }
import plant/wrench { AngleRange, Part, Position, Recipe, TorqueRange }
import plant/wrench/simulator { Simulator }
import plant/wrench/spindle { Command, Sample, SampleRate, Spindle, degree, newton_meter, turn }

const m10 = Recipe {
  torque: TorqueRange { min: 55 * newton_meter, max: 75 * newton_meter },
  angle: AngleRange { min: 50 * degree, max: 100 * degree },
  rundown: AngleRange { min: 7 * turn, max: 9 * turn },
  free_torque: 3 * newton_meter,
  safe_torque: 25 * newton_meter,
  seating_slope: newton_meter / 5,
}

// Waits before each operation, and then passes it on to the simulator.
type Waiting {}

fn Waiting.wait(self) { _ = Timer.sleep(250us) }

Waiting is Spindle {
  fn begin(self, position: Str) -> SampleRate {
    @wait()
    Spindle.begin(position)
  }

  fn read(self) -> Sample? {
    @wait()
    Spindle.read()
  }

  fn drive(self, command: Command) {
    @wait()
    Spindle.drive(command)
  }
}

fn main() {
  var simulator = Simulator.new(), part = Part.new([Position { name: "a", recipe: m10 }])
  simulator.insert("a")
  with Spindle = take simulator {
    with Spindle = (Waiting {}) { Log.line("{part.fasten("a")}") }
  }

  part.release()
}
STET

stet build src/main.stet -o station
./station
