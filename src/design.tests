import ./scrolls { Shape }

fn order_of(sizes: Str, gap_limit: Length = 100, seed: Int = 1) -> Order {
  forms = sizes.words().map(word => Form.read(word) else panic("it's a form"))
  Order {
    frame: Frame { width: 700, height: 800, rise: 150 },
    bar: 6.0,
    forms,
    gap_limit,
    seed,
    drafts: 4,
  }
}

test "with a small enough form, every gap is closed" {
  order = order_of("C300 S300 C180 C100", seed: each(1, 2, 3))
  gate = design(order)
  expect gaps.marks_for(gate, 100) == []
  expect gate.scrolls.all(scroll => order.forms.has(scroll.form))
}

test "a gap that's barely over the limit is closed too, if a scroll fits in it easily" {
  var rng = random.new(each(0..24))
  (width, height) = (rng.between(400, 800), rng.between(400, 800))
  frame = Frame { width, height, rise: rng.below(2) * rng.below(width / 2) }
  widths = Survey.of(Gate.new(frame, 6.0)).samples.map(gap => gap.width)
  limit = (widths.max() else panic("it has samples")) - rng.between(1, 6)
  sizes = "{Shape.all[rng.below(2)].letter}{rng.between(100, 250)}"
  expect gaps.marks_for(design(Order { ..order_of(sizes, limit), frame }), limit) == []
}

test "the first scroll is the one that closes more" {
  expect design(order_of("C100 C300", 250, each(1, 2, 3))).pairs[0].right.form.size == 300
}

test "a seed repeats its design, and another seed gives another" {
  first = design(order_of("C300 S200", 150))
  expect design(order_of("C300 S200", 150)) == first
  expect design(order_of("C300 S200", 150, 2)) != first
}

test "nothing is added if no gap is too wide, or no scroll fits" {
  expect design(each(order_of("C300", 700), order_of("C2000"))).pairs.is_empty()
}

test "the draft that's kept is the first that closes every gap, or else the first of the best" {
  set_time_limit(120s)
  (gap_limit, seed) = each((60, 1), (90, 1), (60, 3))
  small = Order { ..order_of("S160 C240"), frame: Frame { width: 500, height: 500 } }
  order = Order { ..small, gap_limit, seed, drafts: 6 }

  // This measures each finished draft afresh.
  var rng = random.new(order.seed), made = List<Gate>(), widest = List<Int>()
  for _ in 0..order.drafts {
    gate = draft(order, edit rng).gate
    widest.push(Survey.of(gate).samples.map(gap => gap.width).max() else panic("it has samples"))
    made.push(gate)
  }

  // These seeds were chosen so that neither the first draft nor the last is the one to keep.
  best = widest.find_min_by(width => max(width, order.gap_limit)) else panic("there are drafts")
  expect 0 < best < order.drafts - 1
  if seed == 3 { expect widest[best + 1..].has(widest[best]) }  // This one has a tie.
  expect design(order) == made[best]
}

test "each pair narrows a gap that was over the limit" {
  order = order_of("C300 S200 C100", each(70, 150))
  var survey = Survey.of(Gate.new(order.frame, order.bar))
  for pair in design(order).pairs {
    before = copy survey.samples
    survey.add(pair.right)
    var narrowed = 0
    for i, gap in before {
      if gap.width > order.gap_limit and survey.samples[i].width < gap.width { narrowed += 1 }
    }

    expect narrowed > 0
  }
}

test "a placement that narrows no wide gap isn't a candidate" {
  (gap_limit, has_candidates) = each((100, true), (700, false))
  order = order_of("C300", gap_limit)
  gate = Gate.new(order.frame, order.bar)
  survey = Survey.of(gate)
  opening = survey.nearest(point(0.0, 400.0)) else panic("it's in the frame")
  expect (try_form(order.forms[0], order, gate, survey, opening, 1).size > 0) == has_candidates
}
