// Compares a report with what really happened to its bolt. Like the simulator, these work in
// degrees and newton meters.
import random
import wrench { Report }
import ../simulator { Bolt, Joint }

// How far the bolt really turned after its seat.
pub fn true_angle(bolt: Bolt, joint: Joint) -> F64 { bolt.deepest - joint.seats_at }

// How much more than that the report says it did.
pub fn overstated_by(report: Report, bolt: Bolt, joint: Joint) -> F64 {
  reported = report.measured.angle_after_seating() else panic("the report has no seat")
  F64(reported) / 100.0 - true_angle(bolt, joint)
}

// Whether the report has this torque to 0.5 N·m, and this angle after seating to 2°.
pub fn ended_at(report: Report, torque: F64, degrees: F64) -> Bool {
  (F64(report.measured.final.torque) / 1000.0 - torque).abs() <= 0.5
    and report.measured.angle_after_seating() is some(angle)
    and (F64(angle) / 100.0 - degrees).abs() <= 2.0
}

// Whether the report has a yield point, within 2° of this angle after seating.
pub fn yields_at(report: Report, degrees: F64) -> Bool {
  report.measured.yielded_at is some(knee)
    and report.measured.seated_at is some(seat)
    and (F64(knee - seat) / 100.0 - degrees).abs() <= 2.0
}

// Draws one of a joint's measures.
pub fn between(edit rng: random.Rng, low: F64, high: F64) -> F64 {
  low + (high - low) * rng.float()
}
