// The units of whole-number lengths. Every length that's an F64 is in millimetres.

pub type Millimetres = Int

// The frame's sides and the faces of rails and uprights all fall on half millimetres, so in this
// unit they're compared with no rounding.
pub type HalfMm = distinct Int

pub fn in_half_mm(length: Millimetres) -> HalfMm { HalfMm(2 * length) }

// Returns half of a length, such as the distance from a rail's middle to its face.
pub fn half_of(length: Millimetres) -> HalfMm { HalfMm(length) }

pub fn HalfMm.in_mm(self) -> F64 { F64(self) / 2.0 }

expect half_of(14) == in_half_mm(7) and half_of(19).in_mm() == 9.5
