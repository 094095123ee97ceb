// Inspects a saved drawing against the spec's rules, as if with dividers. This folder shares none
// of the program's geometry: it reads the SVG back, and treats each bar as a row of close dots.
import vectors { vec2 }
import /src/end_to_end/commands { Output }
import /src/end_to_end/jobs { Job }
import ./collar_checks { expect_good_collar }
import ./gap_checks { expect_gaps_marked, read_marks }
import ./looseness { loose_irons }
import ./svg_reader { Dot, Picture, apart, number, numbers, read_picture }
import ./tracing { Iron, Tracing, between, is_dark, is_pale, of_class }

// `left_out` is how many scrolls the list should say were left out.
pub fn inspect(job: Job, made: Output, left_out: Int = 0) {
  picture = read_picture(made.drawing)
  (gate, marks) = (Tracing.of(job, picture), read_marks(picture))

  expect_frame(job, picture)
  expect_members(gate, picture, made.list)

  expect gate.irons.size > 0
  expect_no_overlap(gate)
  expect_mirrored(gate.irons)
  for iron in gate.irons { expect_form(job, iron) }
  for band in gate.bands {
    expect_good_collar(gate, band)
    expect [band.low, band.high].all(corner => picture.shows(band.place(corner), 0.0))
    expect gate.bands.any(image => image.at == band.at * vec2(-1.0, 1.0))
  }

  expect loose_irons(gate) == []
  expect_gaps_marked(gate, marks)

  expect_caption(job, picture, made.list)
  expect_bars_listed(gate.irons, made.list)
  expect_summary(gate, marks, left_out, made.list)
}

// Each one is drawn solid, just where its strip is inside the frame, and is listed at that length.
fn expect_members(gate: Tracing, picture: Picture, list: Str) {
  Tracing { job, strips, .. } = gate
  drawn = of_class(picture, "rail") + of_class(picture, "upright")
  paragraphs = list.split_text("\n\n").list()
  expect drawn.size == strips.size and paragraphs.size == if strips.is_empty() { 3 } else { 4 }
  var lines = List<Text>()
  for i, strip in strips {
    expect drawn[i].get("class") == strip.class and drawn[i].get("d").ends_with("Z")
    expect is_dark(drawn[i].get("fill")) and drawn[i].get("stroke") == ""
    var low = strip.high, high = strip.low
    for dot in drawn[i].dots(1.0) {
      expect min(job.inside_by(dot), strip.inside_by(dot)).abs() < 0.002
      (low, high) = (low.min(dot), high.max(dot))
    }

    extent = high - low
    (length, size) = if strip.class == "rail" { (extent.x, extent.y) } else { (extent.y, extent.x) }
    listed = between(list, "\n{strip.label} x ", " mm")
    expect size == strip.size and length - 0.002 <= number(listed) <= length + 1.002
    lines.push_unique("{strip.label} x {listed} mm, {size} mm thick")
  }

  expect strips.is_empty() or paragraphs[2] == lines.join("\n")
}

fn expect_no_overlap(gate: Tracing) {
  Tracing { job, irons, strips, .. } = gate
  var dots = List<(Dot, Int)>()
  for owner, iron in irons { dots.append(iron.dots.map(dot => (dot, owner))) }
  dots.sort_by(((dot, _)) => dot.y)
  for i, (dot, owner) in dots {
    expect job.inside_by(dot) >= job.bar / 2.0
    expect strips.all(strip => strip.distance_to(dot) >= job.bar / 2.0)
    for (other, other_owner) in dots[i..] {
      if other.y - dot.y > job.bar { break }
      if owner != other_owner { expect apart(dot, other) >= job.bar }
    }
  }
}

fn expect_mirrored(irons: [Iron]) {
  for iron in irons {
    twins = irons.filter(
      other => other.name == iron.name
        and apart(other.dots[0], iron.dots[0] * vec2(-1.0, 1.0)) < 0.01
    )
    expect twins.size == 1
    for i, dot in iron.dots { expect apart(twins[0].dots[i], dot * vec2(-1.0, 1.0)) < 0.01 }
  }
}

// A scroll is one of the smith's forms, and has the size and the shape that its name says.
fn expect_form(job: Job, iron: Iron) {
  expect job.sizes.words().has(iron.name)

  // A C is its own reflection, and an S is the same after half a turn.
  (first, last) = (iron.dots[0], iron.dots[iron.dots.size - 1])
  (middle, axis) = ((first + last) / 2.0, (last - first).normalize_or_zero())
  for i in 0..iron.dots.size by 50 {
    offset = iron.dots[i] - middle
    image = if iron.name.starts_with("C") {
      offset - axis * (2.0 * offset.dot(axis))
    } else {
      -offset
    }

    expect iron.is_within(middle + image, job.bar / 12.0)
  }

  var end = first
  for _ in 0..20 { end = iron.farthest_from(end) }
  expect (apart(end, iron.farthest_from(end)) + job.bar - iron.size()).abs() < job.bar / 50.0
}

// Expects a row for each form that's drawn and no other, longest first, and then their totals.
fn expect_bars_listed(irons: [Iron], list: Str) {
  rows = between(list, "Total (mm)\n", "\nAll ").lines().map(line => line.words().list())
  var lengths = List<F64>(), total = 0.0
  for row in rows {
    [name, count, length, metal] = row else panic("a row has four columns")
    drawn = irons.filter(iron => iron.name == name)
    expect drawn.size > 0 and count == "{drawn.size}"
    expect number(metal) == number(count) * number(length)
    for iron in drawn {
      var measured = 0.0
      for i in 1..iron.dots.size { measured += apart(iron.dots[i - 1], iron.dots[i]) }
      expect measured - 0.1 <= number(length) <= measured + 1.1
    }

    lengths.push(number(length))
    total += number(metal)
  }

  expect irons.all(iron => rows.count(row => row[0] == iron.name) == 1)
  expect lengths.reversed().is_sorted()
  expect numbers(between(list, "\nAll ", "\n")) == [F64(irons.size), total]
}

fn expect_summary(gate: Tracing, marks: [(Dot, F64)], left_out: Int, list: Str) {
  Tracing { job, strips, bands, .. } = gate
  arch: Text = if job.arch > 0 { " arch {job.arch} mm," } else { "" }
  expect list.starts_with("Frame {job.width} x {job.height} mm,{arch} bar {job.bar} mm\n")

  on_frame = bands.count(band => band.is_on_frame)
  on_strips = bands.count(band => band.strip is not none)
  rest = bands.size - on_frame - on_strips
  part: Text = if strips.is_empty() { "" } else { "{on_strips} to rails and uprights, " }
  expect between(list, "\nCollars: ", "\n")
    == "{bands.size} ({on_frame} to the frame, {part}{rest} between scrolls)"

  gaps: Text = match marks.map(((_, radius)) => 2.0 * radius).max() {
    some(widest) => "{marks.size} marked, the widest {widest} mm"
    none => "none"
  }

  last: Text = if left_out == 0 { "" } else { "Left out: {left_out} scrolls\n" }
  expect list.ends_with("\nGaps over {job.gap} mm: {gaps}\n{last}")
}

// The frame is a wide line, whose inner half is painted over. That and the paper have to come
// first, and all other shapes have to be parts that are inspected, or they could hide the scrolls.
fn expect_frame(job: Job, picture: Picture) {
  [paper, line, inside, ..] = picture.elements else panic("it has no frame")
  expect vec2(paper.number("x"), paper.number("y")) == picture.corner
  expect vec2(paper.number("width"), paper.number("height")) == picture.size
  expect is_pale(paper.get("fill")) and is_dark(line.get("stroke")) and is_pale(inside.get("fill"))
  expect line.number("stroke-width") == 5.0 * job.bar
  expect inside.get("d") == line.get("d") and inside.get("stroke") == ""
  for element in picture.elements[3..] {
    expect element.tag == "text"
      or element.get("class") is "scroll" | "collar" | "gap" | "rail" | "upright"
  }

  outline = line.dots(1.0)
  expect line.get("d").ends_with("Z")
  expect outline.all(dot => job.inside_by(dot).abs() < 0.001 and picture.shows(dot, 2.5 * job.bar))

  // A sharp corner comes to a long point, unless that's over the mitre limit, which is 4 by
  // default.
  limit = line.get("stroke-miterlimit").to_float() else 4.0
  ring = outline + [outline[1]]
  for i in 1..ring.size - 1 {
    before = (ring[i] - ring[i - 1]).normalize_or_zero()
    after = (ring[i + 1] - ring[i]).normalize_or_zero()
    mitre = 2.0 / (before + after).length()
    tip = ring[i] + (before - after).normalize_or_zero() * (mitre * 2.5 * job.bar)
    if mitre <= limit { expect picture.shows(tip, 0.0) }
  }
}

// The list is under the frame, a line to a row. A letter is 0.6 of the font's size wide.
fn expect_caption(job: Job, picture: Picture, list: Str) {
  rows = picture.elements.filter(element => element.get("font-family") == "monospace")
  expect rows.map(row => "{row.text}\n").join("") == list
  var above = 2.5 * job.bar
  for row in rows {
    (start, size) = (vec2(row.number("x"), row.number("y")), row.number("font-size"))
    expect is_dark(row.get("fill")) and start.y - size >= above
    expect picture.shows(start, size / 2.0)
    expect picture.shows(start + vec2(0.6 * size * F64(row.text.size), 0.0), size / 2.0)
    above = start.y
  }
}
