// The recipes that the tests share.
import ../spindle { Torque }
import ./recipe { AngleRange, Recipe, Step, TorqueRange }

// README.md's recipe. It suits the simulator's default joint, which seats after 8 turns and yields
// 64.5° later, at 65 N·m.
pub const m10 = Recipe {
  torque: TorqueRange { min: 55_000, max: 75_000 },
  angle: AngleRange { min: 5000, max: 10_000 },
  rundown: AngleRange { min: 7 * 36_000, max: 9 * 36_000 },
  free_torque: 3000,
  safe_torque: 25_000,
  seating_slope: 200,
  seating_allowance: 2500,
}

// The same with no seating allowance, for gaskets, washers and joints that seat slowly.
pub const lenient_m10 = Recipe { ..m10, seating_allowance: none }

// These ranges are too wide to reject a thread that the slope lets through.
pub const wide_m10 = Recipe {
  ..m10,
  torque: TorqueRange { min: 26_000, max: 90_000 },
  angle: AngleRange { min: 1000, max: 30_000 },
}

// For a bolt that seats within a quarter of a turn, and has no thread to find. Its runs are quick.
pub const short_m10 = Recipe {
  ..m10,
  rundown: AngleRange { min: 0, max: 9000 },
  back_angle: 0,
  start_angle: 0,
  rundown_speed: 100,
}

// Stops the default joint well short of yield.
pub const to_45 = Recipe {
  ..m10,
  torque: TorqueRange { min: 40_000, max: 50_000 },
  angle: AngleRange { min: 3500, max: 5500 },
  steps: [:to_torque(45_000)],
}

pub fn m10_with(take steps: List<Step>) -> Recipe { Recipe { ..m10, steps } }

pub fn to_torque(newton_meters: F64) -> Step {
  :to_torque(Torque((1000.0 * newton_meters).to_int() else panic("not a torque")))
}
