fn order_of(sizes: Str, gap_limit: Length = 100, seed: Int = 1) -> Order {
  forms = sizes.words().map(word => Form.read(word) else panic("it's a form"))
  Order {
    frame: Frame { width: 700, height: 800, rise: 150 },
    bar: 6.0,
    forms,
    gap_limit,
    seed,
    drafts: 4,
  }
}

test "with a small enough form, every gap is closed" {
  order = order_of("C300 S300 C180 C100", seed: each(1, 2, 3))
  gate = design(order)
  expect gaps.marks_for(gate, 100) == []
  expect gate.scrolls().all(scroll => order.forms.has(scroll.form))
}

test "the first scroll is the one that closes more" {
  expect design(order_of("C100 C300", 250, each(1, 2, 3))).pairs[0].right.form.size == 300
}

test "a seed repeats its design, and another seed gives another" {
  first = design(order_of("C300 S200", 150))
  expect design(order_of("C300 S200", 150)) == first
  expect design(order_of("C300 S200", 150, 2)) != first
}

test "nothing is added if no gap is too wide, or no scroll fits" {
  expect design(each(order_of("C300", 700), order_of("C2000"))).pairs.is_empty()
}
