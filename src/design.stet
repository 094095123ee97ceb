// Fills a frame with scrolls, a pair at a time, always working on the widest opening that's left.
import math { tau }
import parallel
import random
import ./arcs { heading, point }
import ./collars { Support }
import ./fitting
import ./frames { Frame }
import ./gaps
import ./gates { Gate }
import ./openings { Openings }
import ./pairs { Pair }
import ./scrolls { Bar, Form, Length, Scroll }
import ./surveys { Gap, Survey }
import ./units { Millimetres }

pub type Drafts = Int where it >= 1

// What the smith asks for.
pub data Order {
  frame: Frame,
  bar: Bar,
  forms: List<Form>,
  gap_limit: Length,
  seed: Int,
  drafts: Drafts,
} where forms.all(form => form.can_bend(bar))

const trials_per_form = 160

// How far apart the search looks as it walks across an opening, in millimetres.
const pace = 5.0

// Returns a place in the opening from which a scroll could reach the iron or its twin, by walking
// out from the middle in a random direction.
fn starting_place(survey: Survey, opening: Gap, reach: F64, edit rng: random.Rng) -> Gap {
  step = heading(rng.float() * tau) * pace
  near_enough = min(reach, F64(opening.width) / 2.0) * (0.5 + 0.5 * rng.float())
  var place = opening, at = opening.centre()
  while F64(place.width) / 2.0 > near_enough {
    at = at + step
    place = survey.nearest(at) else break
  }

  place
}

fn propose(gate: Gate, survey: Survey, opening: Gap, blank: Scroll, edit rng: random.Rng) -> Pair? {
  claim if result is some(pair) { pair.right.form == blank.form }

  start = starting_place(survey, opening, blank.reach, edit rng)
  clearance = min(F64(start.width / 2), start.centre().x)
  if clearance == 0.0 { return none }
  var scroll = if rng.chance(0.5) { blank.mirrored() } else { blank }
  scroll.move(rng.float() * tau, start.centre())
  fitting.fit(gate, scroll, clearance)
}

// How much a gap counts against the design.
fn excess(width: Millimetres, limit: Length) -> F64 {
  if width <= limit { 0.0 } else { 1.0 + (F64(width) / F64(limit)).ln() }
}

// How much less a gap would count against the design if the scroll were added.
fn relief(gap: Gap, scroll: Scroll, order: Order) -> F64 {
  if gap.width <= order.gap_limit { return 0.0 }
  excess(gap.width, order.gap_limit) - excess(gap.width_beside(scroll, order.bar), order.gap_limit)
}

// Estimates how much of the wide openings a scroll would close, on a coarse grid around it.
fn closed_by(scroll: Scroll, survey: Survey, opening: Gap, order: Order) -> F64 {
  cell = (scroll.reach + F64(order.gap_limit) / 2.0) / 12.0
  var closed = 0.0
  for row in -12..=12 {
    for column in -12..=12 {
      gap = survey.nearest(scroll.centre + point(F64(column), F64(row)) * cell) else continue
      closed += relief(gap, scroll, order)
    }
  }

  // An opening that's barely over the limit is so small that the grid can miss it, so its own gap
  // always counts.
  max(closed * cell * cell, relief(opening, scroll, order) * pace * pace)
}

// How much a fastening does to stiffen the gate.
table firmness(support: Support) -> F64 {
  :frame     => 1.8
  :member(_) => 1.8
  :pair(_)   => 1.0
  :twin      => 0.9
}

data Candidate { pair: Pair, merit: F64 }

// Tries a form many times in the opening, and returns the placements that close something.
fn try_form(
  form: Form,
  order: Order,
  gate: Gate,
  survey: Survey,
  opening: Gap,
  seed: u64,
) -> List<Candidate> {
  claim every found in result { found.pair.right.form == form }

  blank = form.bend(order.bar)

  // Each trial has its own random numbers, so that the design doesn't depend on the cores.
  trials = parallel.filled_by(trials_per_form, index => {
    var rng = random.stream(seed, index)
    propose(gate, survey, opening, blank, edit rng).map(pair => {
      grip = pair.fastenings.sum(fastening => firmness(fastening.support))
      Candidate { merit: closed_by(pair.right, survey, opening, order) * grip, pair }
    })
  })

  prove every trial in trials {
    if trial is some(found) { found.pair.right.form == form }
  }

  trials.filter_map(trial => trial).filter(trial => trial.merit > 0.0)
}

// A curl is wider than a quarter of its scroll's size.
fn might_fit(form: Form, opening: Gap) -> Bool { form.size <= 4 * opening.width }

// Adds the best pair that the gate accepts in the opening, and returns its right scroll.
fn fill(
  order: Order,
  edit gate: Gate,
  survey: Survey,
  opening: Gap,
  edit rng: random.Rng,
) -> Scroll? {
  claim if follows(old gate, order) { follows(gate, order) }
  claim gate.pairs.size == old gate.pairs.size + if result is none { 0 } else { 1 }

  var candidates = List<Candidate>()
  for form in order.forms {
    invariant every candidate in candidates { order.forms.has(candidate.pair.right.form) }

    if not might_fit(form, opening) { continue }

    // Without a whim, the form that closes most would win every time, and all seeds would look
    // alike.
    whim = 0.6 + 0.4 * rng.float()
    for found in take try_form(form, order, gate, survey, opening, rng.next()) {
      candidates.push(Candidate { ..found, merit: found.merit * whim })
    }
  }

  candidates.sort_by(candidate => -candidate.merit)
  for candidate in candidates {
    if gate.add(candidate.pair) is none { return candidate.pair.right }
  }

  none
}

// The widest gap is 0 if no gap is over the limit.
data Draft { gate: Gate, widest_gap: Millimetres }

spec fn bare_gap(order: Order) -> Millimetres {
  gaps.widest_mark(Gate.new(order.frame, order.bar), order.gap_limit)
}

fn draft(order: Order, edit rng: random.Rng) -> Draft {
  claim follows(result.gate, order)
  claim result.widest_gap == gaps.widest_mark(result.gate, order.gap_limit)

  // A frame with no gap over the limit stays empty, and no other is left empty without a gap.
  claim (result.gate.pairs.is_empty() and result.widest_gap == 0) == (bare_gap(order) == 0)

  var gate = Gate.new(order.frame, order.bar)
  var survey = Survey.of(gate)
  var openings = Openings.of(survey, order.gap_limit)
  while openings.widest(survey) is some(opening) {
    invariant bare_gap(order) != 0
      or gate.pairs.is_empty()
        and identical(survey, Survey.of(gate))
        and identical(openings, Openings.of(survey, order.gap_limit))

    if not order.forms.any(form => might_fit(form, opening)) { break }
    if fill(order, edit gate, survey, opening, edit rng) is some(scroll) {
      survey.add(scroll)
    } else {
      openings.pass_over(opening)
    }
  }

  Draft { widest_gap: gaps.widest_mark(gate, order.gap_limit), gate }
}

// Each mark is a hole that the smith has to close by hand. They're slow to count, so that's left
// until there's a tie.
fn is_better(a: Draft, b: Draft, limit: Length) -> Bool {
  claim result == outranks(a, b, limit)

  if a.gate.pairs.is_empty() != b.gate.pairs.is_empty() { return b.gate.pairs.is_empty() }
  if a.widest_gap != b.widest_gap { return a.widest_gap < b.widest_gap }
  gaps.marks_for(a.gate, limit).size < gaps.marks_for(b.gate, limit).size
}

spec fn outranks(a: Draft, b: Draft, limit: Length) -> Bool {
  not a.gate.pairs.is_empty() and b.gate.pairs.is_empty()
    or a.gate.pairs.is_empty() == b.gate.pairs.is_empty()
      and (a.widest_gap < b.widest_gap
        or a.widest_gap == b.widest_gap
          and gaps.marks_for(a.gate, limit).size < gaps.marks_for(b.gate, limit).size)
}

// Early scrolls can leave a hole that's too wide for the smith and too small for a pair, most often
// on the centre line. So this starts again a few times, and keeps the first of the best drafts.
fn best_draft(order: Order) -> Draft {
  claim follows(result.gate, order)
  claim any draft(_, _) returned made { identical(made, result) }

  // No draft is better than the one that's kept, and it's better than all that came before it.
  claim every draft(_, _) returned made { not outranks(made, result, order.gap_limit) }
  claim any at, kept in draft.calls {
    kept.result is some(same) and identical(same, result) and every earlier in draft.calls[..at] {
      earlier.result is some(made) and outranks(result, made, order.gap_limit)
    }
  }

  // The smith is never left with a wider gap than another design would have given him.
  claim every draft(_, _) returned made {
    made.gate.pairs.is_empty() or result.widest_gap <= made.widest_gap
  }

  // The gate is only left empty if no draft fastened a scroll.
  claim if result.gate.pairs.is_empty() {
    every draft(_, _) returned made { made.gate.pairs.is_empty() }
  }

  // It goes on just while gaps remain and it has drafts left.
  claim before draft(_, _) {
    every draft(_, _) returned made { made.widest_gap > order.gap_limit }
  }

  claim draft.calls.size <= order.drafts
  claim result.widest_gap <= order.gap_limit or draft.calls.size == order.drafts

  var rng = random.new(order.seed)
  var best = draft(order, edit rng)
  spec var kept_at = 0
  for _ in 1..order.drafts {
    // These say what `kept_at` is: the place of the best draft.
    invariant 0 <= kept_at < draft.calls.size
    invariant draft.calls[kept_at].result is some(same) and identical(same, best)

    // It beats all that came before it.
    invariant every earlier in draft.calls[..kept_at] {
      earlier.result is some(made) and outranks(best, made, order.gap_limit)
    }

    invariant every call in draft.calls {
      call.result is some(made) and not outranks(made, best, order.gap_limit)
    }

    if best.widest_gap <= order.gap_limit { break }
    next = draft(order, edit rng)
    if is_better(next, best, order.gap_limit) {
      best = next
      spec kept_at = draft.calls.size - 1
    }
  }

  best
}

pub fn design(order: Order) -> Gate {
  // The gate is the one that was ordered, and its scrolls come only off the smith's own forms.
  claim result.frame == order.frame and identical(result.bar, order.bar)
  claim every scroll in result.scrolls { order.forms.has(scroll.form) }

  best_draft(order).gate
}

spec fn follows(gate: Gate, order: Order) -> Bool {
  gate.frame == order.frame
    and identical(gate.bar, order.bar)
    and every scroll in gate.scrolls { order.forms.has(scroll.form) }
}
