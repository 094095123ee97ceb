// A small gate that's laid out by hand: C scrolls that each span half of the frame.
import math { pi }
import random
import ./arcs { point }
import ./collars { Collar, Support }
import ./frames { Frame, Upright }
import ./gates { Gate }
import ./layouts
import ./pairs { Fastening, Pair }
import ./plans { Plan }
import ./scrolls { Bar, Form, Shape }
import ./surveys { Gap }

pub fn upright(x: Int, low: Int, high: Int) -> Upright { Upright { x, low, high } }

pub fn smallest_form(shape: Shape, bar: Bar) -> Form {
  var form = Form { shape, size: 1 }
  while not form.can_bend(bar) { form.size += 1 }
  form
}

// A size that would be refused gives way to the smallest that isn't.
pub fn random_form(low: Int, high: Int, bar: Bar, edit rng: random.Rng) -> Form {
  shape = Shape.all[rng.below(2)]
  Form { shape, size: max(rng.between(low, high), smallest_form(shape, bar).size) }
}

// By default, it holds scrolls 1 and 3.
pub fn collar_at(x: F64, y: F64, scroll: Int = 1, support: Support = :pair(1)) -> Collar {
  Collar { at: point(x, y), across: point(1.0, 0.0), scroll, support }
}

const plain_frame = Frame { width: 600, height: 800 }

pub fn empty_gate() -> Gate { Gate.new(plain_frame, 6.0) }

// Returns a level C scroll at a height, fastened to its twin and to the side of the frame. It's
// bent for a slightly thicker bar, which leaves a hair of play at each end.
pub fn level_pair(y: F64, is_upside_down: Bool = false) -> Pair {
  var right = Form { shape: :c, size: 300 }.bend(6.1)
  right.move(if is_upside_down { pi } else { 0.0 }, point(150.0, y))
  Pair {
    right,
    fastenings: [
      Fastening { at: point(0.0, y), across: point(1.0, 0.0), support: :twin },
      Fastening { at: point(300.0, y), across: point(-1.0, 0.0), support: :frame },
    ],
  }
}

// Returns a pair that's back to back with `level_pair(400.0)`, with some play between them.
pub fn backing_pair(play: F64) -> Pair {
  back = level_pair(400.0).right.arcs[7].start().y
  at = point(150.0, back - 3.0 - play / 2.0)
  var pair = level_pair(2.0 * at.y - 400.0, true)
  pair.fastenings.push(Fastening { at, across: point(0.0, -1.0), support: :pair(0) })
  pair
}

// Returns a frame with an upright, and a level pair that's fastened to that and to the side.
pub fn beside_upright(x: Int, size: Int) -> (Frame, Pair) {
  frame = Frame {
    width: 600 + 2 * x + size,
    height: 800,
    uprights: [upright(x, 0, 800)],
    upright_size: size,
  }

  member = frame.members()[0]
  var pair = level_pair(400.0)
  pair.right.move(0.0, point(member.right, 0.0))
  for edit fastening in pair.fastenings { fastening.at.x += member.right }
  pair.fastenings[0].support = :member(member)
  (frame, pair)
}

pub fn middle_upright(size: Int) -> Support { :member(beside_upright(0, size).0.members()[0]) }

pub fn gate_of(pairs: [Pair], frame: Frame = plain_frame) -> Gate {
  var gate = Gate.new(frame, 6.0)
  for pair in pairs { expect gate.add(pair) is none }
  gate
}

pub fn two_pair_gate() -> Gate { gate_of([level_pair(400.0), backing_pair(0.1)]) }

pub fn plan_of(gate: Gate, marks: [Gap] = []) -> Plan { Plan { gate, gap_limit: 100, marks } }

// Tries so many rails and uprights at random places, and keeps those that can be built.
pub fn divided(take frame: Frame, tries: Int, edit rng: random.Rng) -> Frame {
  frame.rail_size = rng.between(1, [8, 30, 100][rng.below(3)])
  frame.upright_size = rng.between(1, [8, 30, 100][rng.below(3)])
  for _ in 0..tries {
    next = Frame { ..frame, rails: (frame.rails + [rng.below(frame.height)]).sorted() }
    if layouts.fault_in(next) is none { frame = next }
  }

  levels = [0] + frame.rails + [frame.height]
  for _ in 0..tries {
    (x, low) =
      (if rng.chance(0.4) { 0 } else { rng.below(frame.width / 2) }, rng.below(levels.size - 1))
    added = upright(x, levels[low], levels[rng.between(low + 1, levels.size - 1)])
    next = Frame {
      ..frame,
      uprights: (frame.uprights + [added]).sorted_by(one => (one.x, one.low)),
    }

    if layouts.fault_in(next) is none { frame = next }
  }

  frame
}
