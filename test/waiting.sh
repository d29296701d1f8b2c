#!/bin/sh
# Builds a separate program that imports the package, and whose spindle waits as a real one does: for
# a timer, for a pipe or for files. The sound bolt has to pass in each way.
set -eu
package=$PWD
station=$(mktemp -d)
trap 'rm -rf "$station"' EXIT
cd "$station"
mkdir src
echo 'stet 2' > package.stet
stet add "$package" plant/wrench

cat > src/main.stet <<'STET'
import clock { Timer }
import io
import plant/wrench { AngleRange, Part, Position, Recipe, TorqueRange }
import plant/wrench/simulator { Simulator }
import plant/wrench/spindle { Command, Spindle, degree, newton_meter, turn }

const m10 = Recipe {
  torque: TorqueRange { min: 55 * newton_meter, max: 75 * newton_meter },
  angle: AngleRange { min: 50 * degree, max: 100 * degree },
  rundown: AngleRange { min: 7 * turn, max: 9 * turn },
  free_torque: 3 * newton_meter,
  safe_torque: 25 * newton_meter,
  seating_slope: newton_meter / 5,
  seating_allowance: 25 * degree,
}

type Way = pause | pipe | files

// Waits before each operation, and then passes it on to the simulator.
type Waiting { way: Way }

fn Waiting.wait(self) {
  has_worked = match @way {
    :pause => Timer.sleep(250us) is not (:timed_out | :canceled)
    :pipe => echo() catch _ { false }
    :files => use_register() catch _ { false }
  }

  if not has_worked { panic("the {@way} didn't work") }
}

fn use_register() -> Bool {
  io.open_to_write("register").write_at(0, "x")
  io.read_text("register") == "x"
}

// Standard output leads back to standard input.
fn echo() -> Bool {
  io.write_stdout("x\n")
  io.read_stdin_line(10) is not none
}

Waiting is Spindle {
  fn begin(self, position: Str) -> Spindle.begin {
    @wait()
    Spindle.begin(position)
  }

  fn read(self) -> Spindle.read {
    @wait()
    Spindle.read()
  }

  fn drive(self, command: Command) -> Spindle.drive {
    @wait()
    Spindle.drive(command)
  }
}

fn main() {
  [word] = Env.args() else panic("name one way to wait")
  way = Way.all.first_where(each => word == each.name) else panic("there's no such way")
  var simulator = Simulator.new(), part = Part.new([Position { name: "a", recipe: m10 }])
  simulator.insert("a")
  with Spindle = take simulator {
    with Spindle = (Waiting { way }) { Log.line("{part.fasten("a")}") }
  }

  part.release()
}
STET

# An importer owes the package's claims of its provider, so those mustn't rule out waiting either.
stet needs src/main.stet --fix
stet prove
stet build src/main.stet -o station
./station pause
./station files
mkfifo pipe
./station pipe <>pipe >pipe
