// Times the driver's work for each sample, on a recording of a sound bolt. With the argument
// `longest`, it runs the longest attempt that a recipe allows, which is an hour at 1 MHz.
import clock { FineClock }
import ../core/attempt { Attempt }
import ../core/recipe { AngleRange, Recipe, TorqueRange }
import ../simulator { Simulator }
import ../spindle { Sample, SampleRate, Spindle, degree, newton_meter, turn }

const rate = 4000
const rounds = 10_000

const m10 = Recipe {
  torque: TorqueRange { min: 55 * newton_meter, max: 75 * newton_meter },
  angle: AngleRange { min: 50 * degree, max: 100 * degree },
  rundown: AngleRange { min: 7 * turn, max: 9 * turn },
  free_torque: 3 * newton_meter,
  safe_torque: 25 * newton_meter,
  seating_slope: newton_meter / 5,
  seating_allowance: 25 * degree,
}

fn main() {
  if Env.args() is [word] and word == "longest" { return time_longest() }
  samples = record()
  time_mean(samples)
  time_slowest(samples)
}

fn record() -> List<Sample> {
  var simulator = Simulator.new(rate: rate), samples = List<Sample>()
  simulator.insert("a")
  with Spindle = take simulator {
    _ = Spindle.begin("a")
    var attempt = Attempt.new(m10, rate)
    while attempt.stage is not :stopped {
      :ok(sample) = Spindle.read() else panic("the simulator lost a sample")
      samples.push(sample)
      _ = Spindle.drive(attempt.step(sample))
    }
  }

  samples
}

fn time_mean(samples: [Sample]) {
  var passes = 0
  start = FineClock.nanos()
  for _ in 0..rounds {
    var attempt = Attempt.new(m10, rate)
    for sample in samples {
      if attempt.stage is not :stopped { _ = attempt.step(sample) }
    }

    if attempt.stage is :stopped and attempt.report("a").verdict is :passed { passes += 1 }
  }

  mean = F64(FineClock.nanos() - start) / F64(rounds * samples.size)
  Console.print(
    "{passes} bolts of {samples.size} samples passed, at {mean.to_fixed(1)} ns a sample"
  )
}

// Each sample's best time over many rounds leaves out the machine's interruptions.
fn time_slowest(samples: [Sample]) {
  var best = List.filled(samples.size, Int.max_value()), brakes = 0
  for _ in 0..100 {
    var attempt = Attempt.new(m10, rate)
    for index, sample in samples {
      if attempt.stage is :stopped { break }
      start = FineClock.nanos()
      if attempt.step(sample) is :brake { brakes += 1 }
      best[index] = min(best[index], FineClock.nanos() - start)
    }
  }

  Console.print(
    "with the clock's own time, samples took {best.min() else 0} to {best.max() else 0} ns, and {brakes / 100} were under the brake"
  )
}

// The spindle finds the thread and then jams, so the averager has to sum every sample.
fn time_longest() {
  var attempt = Attempt.new(Recipe { ..m10, back_angle: 0, time_limit: 1h }, 1_000_000), count = 0
  start = Clock.monotonic()
  while attempt.stage is not :stopped {
    _ = attempt.step(Sample { angle: 0, torque: 3 * newton_meter })
    count += 1
  }

  Console.print("{count} samples in {Clock.monotonic() - start}: {attempt.report("a").verdict}")
}
