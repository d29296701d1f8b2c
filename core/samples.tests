// The recipes that the tests share.
import ./recipe { AngleRange, Recipe, TorqueRange }

// README.md's recipe. It suits the simulator's default joint, which seats after 8 turns and yields
// 64.5° later, at 65 N·m.
pub const m10 = Recipe {
  torque: TorqueRange { min: 55_000, max: 75_000 },
  angle: AngleRange { min: 5000, max: 10_000 },
  rundown: AngleRange { min: 7 * 36_000, max: 9 * 36_000 },
  free_torque: 3000,
  safe_torque: 25_000,
  seating_slope: 200,
  seating_allowance: 2500,
}

// The same with no seating allowance, for gaskets, washers and joints that seat slowly.
pub const lenient_m10 = Recipe { ..m10, seating_allowance: none }
