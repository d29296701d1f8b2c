// What the tests of several modules share.
import ./recipe { AngleRange, Recipe, TorqueRange }

// Suits the simulator's default joint, which seats after 8 turns and yields 64.5° later, at 65 N·m.
pub const m10 = Recipe {
  torque: TorqueRange { min: 55_000, max: 75_000 },
  angle: AngleRange { min: 5000, max: 10_000 },
  rundown: AngleRange { min: 7 * 36_000, max: 9 * 36_000 },
  free_torque: 3000,
  safe_torque: 25_000,
  seating_slope: 200,
}

// README.md's recipe. `m10` has no allowance, so that it suits gaskets too.
pub const strict_m10 = Recipe { ..m10, seating_allowance: 2500 }
