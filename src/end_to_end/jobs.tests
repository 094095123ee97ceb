// Orders that are spelled out field by field, so that a drawing can be measured against them.
import vectors { vec2 }
import /src/inspection/svg_reader { Dot }

// Each upright is X, LOW and HIGH. They and the rails are in the order that they should be listed.
pub data Job {
  width: Int,
  height: Int,
  arch: Int,
  bar: F64,
  gap: Int,
  sizes: Text,
  rails: List<Int> = [],
  rail_size: Int = 20,
  uprights: List<(Int, Int, Int)> = [],
  upright_size: Int = 12,
  seed: Int = 1,
}

// Returns the command line for one draft of the job.
pub fn Job.order(self) -> Text {
  var frame = "--width {@width} --height {@height} --arch {@arch}"
  frame.add(" --rail-size {@rail_size} --upright-size {@upright_size}")
  for y in @rails { frame.add(" --rail {y}") }
  for (x, low, high) in @uprights { frame.add(" --upright {x}:{low}-{high}") }
  "{frame} --bar {@bar} --gap {@gap} --seed {@seed} --drafts 1 {@sizes}"
}

// Returns how far a dot of the drawing is inside the frame that was ordered.
pub fn Job.inside_by(self, p: Dot) -> F64 {
  (half, up, rise) = (F64(@width) / 2.0, -p.y, F64(@arch))
  boxed = min(half - p.x.abs(), min(up, F64(@height) - up))
  if @arch == 0 { return boxed }
  radius = rise / 2.0 + half * half / rise / 2.0
  above_centre = up - F64(@height) + radius
  if above_centre < 0.0 { boxed } else { min(boxed, radius - vec2(p.x, above_centre).length()) }
}

pub const wicket = Job {
  width: 600,
  height: 700,
  arch: 0,
  bar: 6.0,
  gap: 80,
  sizes: "C240 S200 C100",
}

// Its rail and its upright are thinner than a collar's lip.
pub const wiry_wicket = Job {
  ..wicket,
  rails: [300],
  rail_size: 1,
  uprights: [(0, 0, 700)],
  upright_size: 1,
}

// It has dog bars under a lock rail, and a middle upright over it.
pub const dog_bar_wicket = Job {
  ..wicket,
  rails: [250],
  uprights: [(0, 250, 700), (60, 0, 250), (180, 0, 250)],
}
