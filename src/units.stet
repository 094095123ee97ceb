// The units of whole-number lengths. Every length that's an F64 is in millimetres.

pub type Millimetres = Int

// The frame's sides and the faces of rails and uprights all fall on half millimetres, so in this
// unit they're compared with no rounding.
pub type HalfMm = distinct Int

pub fn in_half_mm(length: Millimetres) -> HalfMm { HalfMm(2 * length) }

// Returns half of a length, such as the distance from a rail's middle to its face.
pub fn half_of(length: Millimetres) -> HalfMm { HalfMm(length) }

pub fn HalfMm.in_mm(self) -> F64 { F64(self) / 2.0 }

// Gaps are measured at places that are whole steps from the origin. Any ball's centre is within
// 0.036 mm of a place, where a ball passes that's at most 0.071 mm narrower.
pub type Steps = distinct Int

pub const steps_per_mm = 20

pub fn in_steps(length: Millimetres) -> Steps { Steps(length * steps_per_mm) }

pub fn Steps.in_mm(self) -> F64 { F64(self) / F64(steps_per_mm) }
pub fn Steps.abs(self) -> Steps { max(self, -self) }

expect in_steps(7).in_mm() == 7.0 and Steps(-1).abs().in_mm() == 0.05
expect half_of(14) == in_half_mm(7) and half_of(19).in_mm() == 9.5
