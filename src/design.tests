import ./fixtures
import ./scrolls { Shape }

fn order_of(sizes: Str, gap_limit: Length = 100, seed: Int = 1) -> Order {
  forms = sizes.words().map(word => Form.read(word) else panic("it's a form"))
  Order {
    frame: Frame { width: 700, height: 800, rise: 150 },
    bar: 6.0,
    forms,
    gap_limit,
    seed,
    drafts: 4,
  }
}

// The widest ball that passes anywhere, measured afresh.
fn widest_in(gate: Gate) -> Int {
  survey = Survey.of(gate)
  var openings = Openings.of(survey, 1)
  (openings.widest(survey) else panic("no gate is solid")).width
}

test "with a small enough form, every gap is closed" {
  order = order_of("C300 S300 C180 C90", seed: each(1, 2, 3))
  gate = design(order)
  expect gaps.marks_for(gate, 100) == []
  expect gate.scrolls.all(scroll => order.forms.has(scroll.form))
}

test "a gap that's barely over the limit is closed too, if a scroll fits in it easily" {
  var rng = random.new(each(0..24))
  (width, height) = (rng.between(400, 800), rng.between(400, 800))
  frame = Frame { width, height, rise: rng.below(2) * rng.below(width / 2) }
  limit = widest_in(Gate.new(frame, 6.0)) - rng.between(1, 6)
  sizes = "{fixtures.random_form(100, 250, 6.0, edit rng)}"
  expect gaps.marks_for(design(Order { ..order_of(sizes, limit), frame }), limit) == []
}

test "the smallest form that's accepted fills a gate, to gaps of its own size" {
  set_time_limit(120s)
  (shape, bar) = (each(Shape.all), each(1, 6, 12))
  form = fixtures.smallest_form(shape, F64(bar))
  frame = Frame { width: 150 * bar, height: 200 * bar }
  order = Order { frame, bar: F64(bar), forms: [form], gap_limit: form.size, seed: 1, drafts: 4 }
  expect widest_in(design(order)) <= form.size
}

test "the first scroll is the one that closes more" {
  expect design(order_of("C100 C300", 250, each(1, 2, 3))).pairs[0].right.form.size == 300
}

test "a seed repeats its design, and another seed gives another" {
  first = design(order_of("C300 S200", 150))
  expect design(order_of("C300 S200", 150)) == first
  expect design(order_of("C300 S200", 150, 2)) != first
}

test "nothing is added if no gap is too wide, or no scroll fits" {
  expect design(each(order_of("C300", 700), order_of("C2000"))).pairs.is_empty()
}

test "the draft that's kept is the first that closes every gap, or else the first of the best" {
  set_time_limit(120s)
  (gap_limit, seed) = each((60, 2), (90, 4), (60, 9))
  small = Order { ..order_of("S160 C240"), frame: Frame { width: 500, height: 500 } }
  order = Order { ..small, gap_limit, seed, drafts: 6 }

  // This measures each finished draft afresh.
  var rng = random.new(order.seed), made = List<Gate>(), widest = List<Int>()
  for _ in 0..order.drafts {
    gate = draft(order, edit rng).gate
    widest.push(widest_in(gate))
    made.push(gate)
  }

  // These seeds were chosen so that neither the first draft nor the last is the one to keep.
  best = widest.find_min_by(width => max(width, order.gap_limit)) else panic("there are drafts")
  expect 0 < best < order.drafts - 1

  // Seed 4 closes every gap, and with seed 9 the last draft ties in both its gap and its marks.
  expect (widest[best] <= gap_limit) == (seed == 4)
  if seed == 9 {
    expect widest[5] == widest[best] and made[5] != made[best]
    expect gaps.marks_for(made[5], gap_limit).size == gaps.marks_for(made[best], gap_limit).size
  }

  expect design(order) == made[best]
}

// Returns the drafts for a narrow panel, each with its widest gap and its count of marks.
fn panel_drafts(seed: Int) -> (Order, List<Gate>, List<(Int, Int)>) {
  order = Order { ..order_of("S251", seed: seed), frame: Frame { width: 168, height: 1574 } }
  var rng = random.new(seed), made = List<Gate>()
  for _ in 0..order.drafts { made.push(draft(order, edit rng).gate) }
  scores = made.map(gate => (widest_in(gate), gaps.marks_for(gate, order.gap_limit).size))
  (order, made, scores)
}

test "a tie in the widest gap goes to the draft with fewest marks, and then to the earliest" {
  (order, made, scores) = panel_drafts(52)
  expect scores == [(168, 4), (168, 2), (168, 2), (168, 4)] and made[1] != made[2]
  expect design(order) == made[1]
}

test "a narrower gap counts for more than fewer marks" {
  (order, made, scores) = panel_drafts(1)
  expect scores == [(168, 2), (151, 3), (168, 2), (168, 2)]
  expect design(order) == made[1]
}

test "an empty draft gives way to one with scrolls, however many marks that has" {
  empty = Draft { gate: fixtures.empty_gate(), widest_gap: 600 }
  filled = Draft { gate: fixtures.gate_of([fixtures.level_pair(700.0)]), widest_gap: 600 }
  expect widest_in(filled.gate) == 600
  expect gaps.marks_for(filled.gate, 599).size >= gaps.marks_for(empty.gate, 599).size
  expect is_better(filled, empty, 599) and not is_better(empty, filled, 599)
}

fn narrows_wide_gap(scroll: Scroll, survey: Survey, patch: surveys.Patch, order: Order) -> Bool {
  if survey.bound(patch) <= order.gap_limit { return false }
  gap = survey.gap_at(patch.left, patch.bottom)
  if gap.width > order.gap_limit and gap.width_beside(scroll, order.bar) < gap.width { return true }

  // A scroll can only narrow a gap whose ball it reaches.
  range = F64(survey.bound(patch)) / 2.0 + order.bar + F64(patch.span()) / 10.0
  if scroll.distance_to(gap.centre()) > range { return false }
  (first, second) = patch.halves() else return false
  narrows_wide_gap(scroll, survey, first, order) or narrows_wide_gap(scroll, survey, second, order)
}

test "each pair narrows a gap that was over the limit" {
  set_time_limit(120s)
  order = order_of("C300 S200 C100", each(70, 150))
  var survey = Survey.of(Gate.new(order.frame, order.bar))
  for pair in design(order).pairs {
    expect narrows_wide_gap(pair.right, survey, surveys.right_half(order.frame), order)
    survey.add(pair.right)
  }
}

test "a placement that narrows no wide gap isn't a candidate" {
  (gap_limit, has_candidates) = each((100, true), (700, false))
  order = order_of("C300", gap_limit)
  gate = Gate.new(order.frame, order.bar)
  survey = Survey.of(gate)
  opening = survey.nearest(point(0.0, 400.0)) else panic("it's in the frame")
  expect (try_form(order.forms[0], order, gate, survey, opening, 1).size > 0) == has_candidates
}

test "README.md's gate has scrolls collared to a rail and a middle upright in all four panels" {
  set_time_limit(120s)
  uprights = [fixtures.upright(0, 0, 1400)]
  frame = Frame { width: 900, height: 1400, rise: 250, rails: [450], uprights }
  gate = design(Order { ..order_of("C110 C180 C300 S360"), frame })
  for member in frame.members() {
    var panels = Set<(Bool, Bool)>()
    for collar in gate.collars.filter(one => one.support == :member(member)) {
      for index in [collar.scroll, collar.other_scroll() else collar.scroll] {
        centre = gate.scrolls[index].centre
        panels.add((centre.x > 0.0, centre.y > 450.0))
      }
    }

    expect panels.size == 4
  }
}
