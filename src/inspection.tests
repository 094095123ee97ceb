// Inspects a saved drawing against the spec's rules, as if with dividers. It shares none of the
// program's geometry: it reads the SVG back, and treats each bar as a row of closely spaced dots.
import vectors { vec2 }
import ./end_to_end/commands { Output }
import ./end_to_end/jobs { Job }
import ./svg_reader { Dot, Element, Picture, apart, number, numbers, read_picture }

// Where a rail or an upright should be, before the frame cuts it, and how its line should begin.
data Strip { class: Text, low: Dot, high: Dot, size: F64, label: Text }

data Iron { name: Text, dots: List<Dot> }

// A collar's rectangle. Its corners are measured from `at`, with x along the unit vector `axis`.
data Band { at: Dot, axis: Dot, low: Dot, high: Dot }

fn between(text: Str, before: Str, after: Str) -> Text {
  (text.cut_text(before).1 else panic("the drawing lacks a part")).cut_text(after).0
}

fn of_class(picture: Picture, class: Str) -> List<Element> {
  picture.elements.filter(element => element.get("class") == class)
}

// The dots only stand for the bar if it's drawn as a line of the bar's thickness, with round tips.
fn read_iron(element: Element, bar: F64) -> Iron {
  expect element.number("stroke-width") == bar and element.get("stroke-linecap") == "round"
  expect element.get("fill") == "none" and is_dark(element.get("stroke"))
  Iron { name: element.title, dots: element.dots(bar / 12.0) }
}

fn read_band(element: Element) -> Band {
  transform = element.get("transform")
  (place, turn) = (between(transform, "translate(", ")"), between(transform, "rotate(", ")"))
  expect transform == "translate({place}) rotate({turn})"
  expect not is_dark(element.get("fill")) and not is_pale(element.get("fill"))
  [x, y] = numbers(place) else panic("it isn't a place")
  angle = number(turn).to_radians()
  low = vec2(element.number("x"), element.number("y"))
  high = low + vec2(element.number("width"), element.number("height"))
  Band { at: vec2(x, y), axis: vec2(angle.cos(), angle.sin()), low, high }
}

fn Band.place(self, offset: Dot) -> Dot { @at + offset.rotate(@axis) }

fn Band.distance_to(self, p: Dot) -> F64 {
  offset = vec2(@axis.dot(p - @at), @axis.cross(p - @at))
  apart(offset, offset.max(@low).min(@high))
}

fn Band.distance_to_lips(self, p: Dot) -> F64 {
  back = Band { ..self, high: vec2(@low.x, @high.y) }
  front = Band { ..self, low: vec2(@high.x, @low.y) }
  min(back.distance_to(p), front.distance_to(p))
}

fn channels(colour: Str) -> List<Int> {
  expect colour.size == 7 and colour.starts_with("#")
  [1, 3, 5].map(at => colour[at..at + 2].parse_digits(16) else panic("it isn't a colour"))
}

fn is_dark(colour: Str) -> Bool { channels(colour).all(level => level < 80) }
fn is_pale(colour: Str) -> Bool { channels(colour).all(level => level > 220) }

fn Iron.size(self) -> F64 { number(@name[1..]) }
fn Iron.is_within(self, p: Dot, range: F64) -> Bool { @dots.any(dot => apart(dot, p) <= range) }

fn Iron.distance_to(self, p: Dot) -> F64 {
  @dots.map(dot => apart(dot, p)).min() else panic("a bar has dots")
}

fn Iron.farthest_from(self, p: Dot) -> Dot {
  @dots.max_by(dot => (dot - p).length_squared()) else panic("a bar has dots")
}

fn Job.inside_by(self, p: Dot) -> F64 {
  (half, up, rise) = (F64(@width) / 2.0, -p.y, F64(@arch))
  boxed = min(half - p.x.abs(), min(up, F64(@height) - up))
  if @arch == 0 { return boxed }
  radius = rise / 2.0 + half * half / rise / 2.0
  above_centre = up - F64(@height) + radius
  if above_centre < 0.0 { boxed } else { min(boxed, radius - vec2(p.x, above_centre).length()) }
}

fn Job.strips(self) -> List<Strip> {
  (rail, upright, side) = (F64(@rail_size), F64(@upright_size), F64(@width) / 2.0)
  var all = @rails.map(y => {
    (low, high) = (vec2(-side, -F64(y) - rail / 2.0), vec2(side, -F64(y) + rail / 2.0))
    Strip { class: "rail", low, high, size: rail, label: "Rail at {y}: 1" }
  })

  for (x, from, to) in @uprights {
    foot = F64(from) + if @rails.has(from) { rail / 2.0 } else { 0.0 }
    head = F64(to) - if @rails.has(to) { rail / 2.0 } else { 0.0 }
    middles = Set.of([x, -x])
    label: Text = "Upright at {x}, from {from} to {to}: {middles.size}"
    for middle in middles {
      low = vec2(F64(middle) - upright / 2.0, -head)
      all.push(Strip {
        class: "upright",
        low,
        high: vec2(low.x + upright, -foot),
        size: upright,
        label,
      })
    }
  }

  all
}

fn Strip.distance_to(self, p: Dot) -> F64 { apart(p, p.max(@low).min(@high)) }

fn Strip.inside_by(self, p: Dot) -> F64 {
  margin = (p - @low).min(@high - p)
  min(margin.x, margin.y)
}

// Each one is drawn solid, just where its strip is inside the frame, and is listed at that length.
fn expect_members(job: Job, picture: Picture, strips: [Strip], list: Str) {
  drawn = of_class(picture, "rail") + of_class(picture, "upright")
  paragraphs = list.split_text("\n\n").list()
  expect drawn.size == strips.size and paragraphs.size == if strips.is_empty() { 3 } else { 4 }
  var lines = List<Text>()
  for i, strip in strips {
    expect drawn[i].get("class") == strip.class and drawn[i].get("d").ends_with("Z")
    expect is_dark(drawn[i].get("fill")) and drawn[i].get("stroke") == ""
    var low = strip.high, high = strip.low
    for dot in drawn[i].dots(1.0) {
      expect min(job.inside_by(dot), strip.inside_by(dot)).abs() < 0.002
      (low, high) = (low.min(dot), high.max(dot))
    }

    extent = high - low
    (length, size) = if strip.class == "rail" { (extent.x, extent.y) } else { (extent.y, extent.x) }
    listed = between(list, "\n{strip.label} x ", " mm")
    expect size == strip.size and length - 0.002 <= number(listed) <= length + 1.002
    lines.push_unique("{strip.label} x {listed} mm, {size} mm thick")
  }

  expect strips.is_empty() or paragraphs[2] == lines.join("\n")
}

fn Band.is_on_frame(self, job: Job) -> Bool { job.inside_by(@at).abs() <= 0.1 }

fn Band.strip(self, strips: [Strip]) -> Strip? {
  strips.first_where(strip => strip.distance_to(@at) <= 0.1)
}

fn Band.is_anchor(self, job: Job, strips: [Strip]) -> Bool {
  @is_on_frame(job) or @strip(strips) is not none
}

// Returns where scrolls should touch inside the band. Round a middle upright, that's on both faces.
fn Band.touches(self, strips: [Strip]) -> List<Dot> {
  if @at.x == 0.0 and @strip(strips) is some(strip) {
    return [vec2(strip.low.x, @at.y), vec2(strip.high.x, @at.y)]
  }

  [@at]
}

fn irons_within(irons: [Iron], places: [Dot], range: F64) -> List<Iron> {
  irons.filter(iron => places.any(p => iron.is_within(p, range)))
}

fn expect_no_overlap(job: Job, irons: [Iron], strips: [Strip]) {
  var dots = List<(Dot, Int)>()
  for owner, iron in irons { dots.append(iron.dots.map(dot => (dot, owner))) }
  dots.sort_by(((dot, _)) => dot.y)
  for i, (dot, owner) in dots {
    expect job.inside_by(dot) >= job.bar / 2.0
    expect strips.all(strip => strip.distance_to(dot) >= job.bar / 2.0)
    for (other, other_owner) in dots[i..] {
      if other.y - dot.y > job.bar { break }
      if owner != other_owner { expect apart(dot, other) >= job.bar }
    }
  }
}

fn expect_mirrored(irons: [Iron]) {
  for iron in irons {
    twins = irons.filter(
      other => other.name == iron.name
        and apart(other.dots[0], iron.dots[0] * vec2(-1.0, 1.0)) < 0.01
    )
    expect twins.size == 1
    for i, dot in iron.dots { expect apart(twins[0].dots[i], dot * vec2(-1.0, 1.0)) < 0.01 }
  }
}

// A scroll is one of the smith's forms, and has the size and the shape that its name says.
fn expect_form(job: Job, iron: Iron) {
  expect job.sizes.words().has(iron.name)

  // A C is its own reflection, and an S is the same after half a turn.
  (first, last) = (iron.dots[0], iron.dots[iron.dots.size - 1])
  (middle, axis) = ((first + last) / 2.0, (last - first).normalize_or_zero())
  for i in 0..iron.dots.size by 50 {
    offset = iron.dots[i] - middle
    image = if iron.name.starts_with("C") {
      offset - axis * (2.0 * offset.dot(axis))
    } else {
      -offset
    }

    expect iron.is_within(middle + image, job.bar / 12.0)
  }

  var end = first
  for _ in 0..20 { end = iron.farthest_from(end) }
  expect (apart(end, iron.farthest_from(end)) + job.bar - iron.size()).abs() < job.bar / 50.0
}

fn expect_fastened(job: Job, irons: [Iron], strips: [Strip], bands: [Band]) {
  collars = bands.flat_map(band => band.touches(strips))
  collars_on = irons.map(iron => collars.filter(at => iron.is_within(at, job.bar / 2.0 + 0.1)))
  for band in bands {
    touches = band.touches(strips)

    // Two bars meet at each touch, and no other bar or collar is in its way.
    scroll_count = if band.is_anchor(job, strips) { 1 } else { 2 }
    expect irons_within(irons, touches, 2.0 * job.bar).size == scroll_count * touches.size
    for at in touches {
      expect collars_on.count(own => own.has(at)) == scroll_count
      expect collars.count(other => other == at) == 1
      expect collars.all(other => touches.has(other) or apart(at, other) >= 3.0 * job.bar)
    }
  }

  expect loose_irons(job, irons, strips, bands) == []
}

// Returns the scrolls that no chain leads from to an anchor, given the bands on each scroll.
fn unlinked(bands_on: [List<Band>], anchors: [Band], cut: Band?) -> List<Int> {
  var anchored = copy anchors, loose = List.filled_by(bands_on.size, i => i)
  while loose.find_where(i => bands_on[i].any(band => cut != band and anchored.has(band)))
      is some(next) {
    anchored.append(bands_on[loose.remove(next)])
  }

  loose
}

// Describes each scroll that isn't held firmly, as a refusal should. This cuts every band in turn.
fn loose_irons(job: Job, irons: [Iron], strips: [Strip], bands: [Band]) -> List<Text> {
  range = job.bar / 2.0 + 0.1
  bands_on = irons.map(
    iron => bands.filter(band => band.touches(strips).any(at => iron.is_within(at, range)))
  )
  anchors = bands.filter(band => band.is_anchor(job, strips))
  adrift = unlinked(bands_on, anchors, none)
  hanging = bands.flat_map(band => unlinked(bands_on, anchors, band))
  var phrases = List<Text>()
  for i, iron in irons {
    own = bands_on[i].flat_map(band => band.touches(strips)).filter(at => iron.is_within(at, range))
    name = "the {iron.name} at {iron.dots[0].x.abs().round()},{(-iron.dots[0].y).round()}"
    if not own.any(a => own.any(b => apart(a, b) >= iron.size() / 3.0)) {
      phrases.push_unique("{name} without two separate fastenings")
    } else if adrift.has(i) {
      phrases.push_unique("{name} without a link to the frame")
    } else if hanging.has(i) {
      phrases.push_unique("{name} hanging on one collar")
    }
  }

  phrases
}

// Expects the bar to pass once through the band, square to it, and returns how far along it passes.
fn crossing(band: Band, iron: Iron, bar: F64) -> F64 {
  nearest = iron.dots.find_min_by(dot => apart(dot, band.at)) else panic("a bar has dots")
  (before, after) = (max(nearest - 1, 0), min(nearest + 1, iron.dots.size - 1))
  heading = (iron.dots[after] - iron.dots[before]).normalize_or_zero()
  expect heading.dot(band.axis).abs() < 0.05

  // It comes out on both sides, or the band could slip off its end.
  run = iron.dots[max(nearest - 24, 0)..min(nearest + 25, iron.dots.size)]
  sideways = run.map(dot => band.axis.cross(dot - band.at))
  expect sideways.any(y => y < band.low.y) and sideways.any(y => y > band.high.y)

  // No other part of the curl is caught under the band, or within a quarter of a bar of either lip.
  // The drawing is rounded to 0.001 mm.
  for i, dot in iron.dots {
    if (i - nearest).abs() <= 24 { continue }
    expect band.distance_to(dot) >= bar / 2.0 - 0.002
    expect band.distance_to_lips(dot) - bar / 2.0 >= bar / 4.0 - 0.002
  }

  band.axis.dot(iron.dots[nearest] - band.at)
}

// A collar goes round all of the bars that it holds, and stands a little proud at each end.
fn expect_wrapped(job: Job, irons: [Iron], strips: [Strip], band: Band) {
  bar = job.bar
  held = irons_within(irons, band.touches(strips), bar / 2.0 + 0.1)
  middles = held.map(iron => crossing(band, iron, bar)).sorted_by(middle => middle)
  expect band.low.y == -band.high.y and bar / 2.0 <= band.high.y <= bar

  // Behind a lone scroll is a rail, an upright or the frame, which is two and a half bars thick.
  (back, front) = match middles {
    [only] => (-(band.strip(strips)?.size else (2.5 * bar)), only + bar / 2.0)
    [first, second] => (first - bar / 2.0, second + bar / 2.0)
    else => panic("a collar holds one scroll or two")
  }

  expect back - bar / 2.0 < band.low.x < back and front < band.high.x < front + bar / 2.0
  expect job.inside_by(band.place(vec2(band.high.x, 0.0))) > 0.0
  if held.size == 1 and band.strip(strips) is none {
    expect job.inside_by(band.place(vec2(band.low.x, 0.0))) < -2.5 * bar
  }
}

// Returns dots all round the band's edge.
fn Band.rim(self) -> List<Dot> {
  var dots = List<Dot>()
  for i in 0..=100 {
    p = @low.mix(@high, F64(i) / 100.0)
    dots.extend([vec2(p.x, @low.y), vec2(p.x, @high.y), vec2(@low.x, p.y), vec2(@high.x, p.y)])
  }

  dots.map(dot => @place(dot))
}

// A collar, as it's drawn, lies on no other collar and on no iron that it doesn't hold.
fn expect_room(job: Job, irons: [Iron], strips: [Strip], bands: [Band], band: Band) {
  (rim, own) = (band.rim(), band.strip(strips))
  inside = rim.filter(dot => job.inside_by(dot) > 0.0)  // A strip has no iron outside the frame.
  expect band.is_on_frame(job) or inside.size == rim.size
  expect strips.all(strip => own == strip or inside.all(dot => strip.distance_to(dot) > 0.0))
  expect bands.all(other => other == band or rim.all(dot => other.distance_to(dot) > 0.0))
  expect irons.count(iron => iron.dots.any(dot => band.distance_to(dot) < job.bar / 2.0))
    == irons_within(irons, band.touches(strips), job.bar / 2.0 + 0.1).size
}

// Beyond the middle of each lip, there's a quarter of a bar to spare from everything. One lip of a
// collar on the frame is outside the gate.
fn expect_spare(job: Job, irons: [Iron], strips: [Strip], bands: [Band], band: Band) {
  spare = job.bar / 4.0 - 0.002
  for end in [band.low.x, band.high.x] {
    if end == band.low.x and band.is_on_frame(job) { continue }
    lip = band.place(vec2(end, 0.0))
    expect job.inside_by(lip) >= spare
    expect not irons.any(iron => iron.is_within(lip, job.bar / 2.0 + spare))
    expect strips.all(strip => strip.distance_to(lip) >= spare)
    expect bands.all(other => other == band or other.distance_to(lip) >= spare)
  }
}

// Expects a row for each form that's drawn and no other, longest first, and then their totals.
fn expect_bars_listed(irons: [Iron], list: Str) {
  rows = between(list, "Total (mm)\n", "\nAll ").lines().map(line => line.words().list())
  var lengths = List<F64>(), total = 0.0
  for row in rows {
    [name, count, length, metal] = row else panic("a row has four columns")
    drawn = irons.filter(iron => iron.name == name)
    expect drawn.size > 0 and count == "{drawn.size}"
    expect number(metal) == number(count) * number(length)
    for iron in drawn {
      var measured = 0.0
      for i in 1..iron.dots.size { measured += apart(iron.dots[i - 1], iron.dots[i]) }
      expect measured - 0.1 <= number(length) <= measured + 1.1
    }

    lengths.push(number(length))
    total += number(metal)
  }

  expect irons.all(iron => rows.count(row => row[0] == iron.name) == 1)
  expect lengths.reversed().is_sorted()
  expect numbers(between(list, "\nAll ", "\n")) == [F64(irons.size), total]
}

fn expect_summary(job: Job, strips: [Strip], bands: [Band], marks: [(Dot, F64)], list: Str) {
  arch: Text = if job.arch > 0 { " arch {job.arch} mm," } else { "" }
  expect list.starts_with("Frame {job.width} x {job.height} mm,{arch} bar {job.bar} mm\n")

  on_frame = bands.count(band => band.is_on_frame(job))
  on_strips = bands.count(band => band.strip(strips) is not none)
  rest = bands.size - on_frame - on_strips
  part: Text = if strips.is_empty() { "" } else { "{on_strips} to rails and uprights, " }
  expect between(list, "\nCollars: ", "\n")
    == "{bands.size} ({on_frame} to the frame, {part}{rest} between scrolls)"

  gaps: Text = match marks.map(((_, radius)) => 2.0 * radius).max() {
    some(widest) => "{marks.size} marked, the widest {widest} mm"
    none => "none"
  }

  last: Text = if job.left_out == 0 { "" } else { "Left out: {job.left_out} scrolls\n" }
  expect list.ends_with("\nGaps over {job.gap} mm: {gaps}\n{last}")
}

// A mark can be seen, and has its diameter written in it, unless its mirror image has that.
fn read_mark(picture: Picture, index: Int) -> (Dot, F64) {
  (ball, label) = (picture.elements[index], picture.elements[index + 1])
  (centre, radius) = (vec2(ball.number("cx"), ball.number("cy")), ball.number("r"))
  expect not is_pale(ball.get("stroke")) and ball.number("stroke-width") > 0.0
  expect not is_pale(label.get("fill")) and ball.number("fill-opacity") > 0.1
  expect vec2(label.number("x"), label.number("y")) == centre
  expect label.text == "{2.0 * radius}" or label.text == "" and -radius / 2.0 < centre.x < 0.0
  (centre, radius)
}

// The diameter of the ball that passes at a point, given the dots that could be nearest to it.
fn Job.ball_at(self, p: Dot, dots: [Dot], strips: [Strip]) -> F64 {
  var least = F64.infinity()
  for dot in dots { least = min(least, (dot - p).length_squared()) }
  var radius = min(@inside_by(p), least.sqrt() - @bar / 2.0)
  for strip in strips { radius = min(radius, strip.distance_to(p)) }
  2.0 * radius
}

// Rolls a ball over a square that reaches `half` each way. It looks at each quarter in turn, until
// no ball there could be too wide for the limit or for its mark, or the square is a speck.
fn expect_square_marked(
  job: Job,
  strips: [Strip],
  middle: Dot,
  half: F64,
  dots: [Dot],
  marks: [(Dot, F64)],
) {
  (ball, range) = (job.ball_at(middle, dots, strips), 1.415 * half)
  if is_allowed(job, middle, range, ball + 2.0 * range, marks) { return }
  expect is_allowed(job, middle, 0.0, ball, marks)
  if half < 0.005 { return }

  near = dots.filter(dot => apart(dot, middle) <= (ball + job.bar) / 2.0 + 2.0 * range)
  over = marks.filter(((centre, radius)) => apart(centre, middle) <= radius + range)
  for corner in [vec2(-1.0, -1.0), vec2(-1.0, 1.0), vec2(1.0, -1.0), vec2(1.0, 1.0)] {
    expect_square_marked(job, strips, middle + corner * (half / 2.0), half / 2.0, near, over)
  }
}

// Whether a ball of this width may pass anywhere within `range` of a point. The measure may be out
// by 0.1 mm.
fn is_allowed(job: Job, p: Dot, range: F64, ball: F64, marks: [(Dot, F64)]) -> Bool {
  ball <= F64(job.gap) + 0.1
    or marks.any(
      ((centre, radius)) => ball <= 2.0 * radius + 0.1 and apart(centre, p) + range <= radius
    )
}

fn expect_gaps_marked(job: Job, irons: [Iron], strips: [Strip], marks: [(Dot, F64)]) {
  dots = irons.flat_map(iron => iron.dots)
  for i, (centre, radius) in marks {
    // A mark is a ball over the limit, with its diameter rounded up to a whole millimetre.
    ball = job.ball_at(centre, dots, strips)
    expect ball > F64(job.gap) and radius * 2.0 == (radius * 2.0).round()
    expect 2.0 * radius - 1.0 < ball <= 2.0 * radius + 0.1
    image = centre * vec2(-1.0, 1.0)
    expect marks.count(mark => mark == (image, radius)) == 1

    // It isn't heaped on one that covers it already.
    for j, (other, other_radius) in marks {
      if j != i and other != image and other_radius >= radius {
        expect apart(centre, other) > other_radius - 0.1
      }
    }
  }

  half = F64(max(job.width, job.height)) / 2.0
  expect_square_marked(job, strips, vec2(0.0, -half), half, dots, marks)
}

// The frame is a wide line, whose inner half is painted over. That and the paper have to come
// first, and all other shapes have to be parts that are inspected, or they could hide the scrolls.
fn expect_frame(job: Job, picture: Picture) {
  [paper, line, inside, ..] = picture.elements else panic("it has no frame")
  expect vec2(paper.number("x"), paper.number("y")) == picture.corner
  expect vec2(paper.number("width"), paper.number("height")) == picture.size
  expect is_pale(paper.get("fill")) and is_dark(line.get("stroke")) and is_pale(inside.get("fill"))
  expect line.number("stroke-width") == 5.0 * job.bar
  expect inside.get("d") == line.get("d") and inside.get("stroke") == ""
  for element in picture.elements[3..] {
    expect element.tag == "text"
      or element.get("class") is "scroll" | "collar" | "gap" | "rail" | "upright"
  }

  outline = line.dots(1.0)
  expect line.get("d").ends_with("Z")
  expect outline.all(dot => job.inside_by(dot).abs() < 0.001 and picture.shows(dot, 2.5 * job.bar))

  // A sharp corner comes to a long point, unless that's over the mitre limit, which is 4 by
  // default.
  limit = line.get("stroke-miterlimit").to_float() else 4.0
  ring = outline + [outline[1]]
  for i in 1..ring.size - 1 {
    before = (ring[i] - ring[i - 1]).normalize_or_zero()
    after = (ring[i + 1] - ring[i]).normalize_or_zero()
    mitre = 2.0 / (before + after).length()
    tip = ring[i] + (before - after).normalize_or_zero() * (mitre * 2.5 * job.bar)
    if mitre <= limit { expect picture.shows(tip, 0.0) }
  }
}

// The list is under the frame, a line to a row. A letter is 0.6 of the font's size wide.
fn expect_caption(job: Job, picture: Picture, list: Str) {
  rows = picture.elements.filter(element => element.get("font-family") == "monospace")
  expect rows.map(row => "{row.text}\n").join("") == list
  var above = 2.5 * job.bar
  for row in rows {
    (start, size) = (vec2(row.number("x"), row.number("y")), row.number("font-size"))
    expect is_dark(row.get("fill")) and start.y - size >= above
    expect picture.shows(start, size / 2.0)
    expect picture.shows(start + vec2(0.6 * size * F64(row.text.size), 0.0), size / 2.0)
    above = start.y
  }
}

// The scrolls and the collars of a drawing, just as they're written.
pub data Ironwork { scrolls: List<Element>, collars: List<Element> }

pub fn read_ironwork(source: Str) -> Ironwork {
  picture = read_picture(source)
  Ironwork { scrolls: of_class(picture, "scroll"), collars: of_class(picture, "collar") }
}

// Rubs out the scroll that's nearest each point, with its twin and their collars, as the smith
// would.
pub fn Ironwork.rubbed_out(self, job: Job, points: [(Int, Int)]) -> Ironwork {
  (irons, strips) = (@scrolls.map(element => read_iron(element, job.bar)), job.strips())
  var gone = List<Iron>()
  for (x, y) in points {
    for side in [1.0, -1.0] {
      p = vec2(side * F64(x), -F64(y))
      half = irons.filter(iron => side * iron.dots[0].x > 0.0)
      gone.push(half.min_by(iron => iron.distance_to(p)) else panic("it has no scrolls"))
    }
  }

  scrolls = @scrolls.filter(element => not gone.has(read_iron(element, job.bar)))
  collars = @collars.filter(
    element => irons_within(gone, read_band(element).touches(strips), job.bar / 2.0 + 0.1)
      .is_empty()
  )
  Ironwork { scrolls, collars }
}

pub fn Ironwork.loose(self, job: Job) -> List<Text> {
  irons = @scrolls.map(element => read_iron(element, job.bar))
  loose_irons(job, irons, job.strips(), @collars.map(read_band))
}

pub fn inspect(job: Job, made: Output) {
  (picture, list) = (read_picture(made.drawing), made.list)
  irons = of_class(picture, "scroll").map(element => read_iron(element, job.bar))
  bands = of_class(picture, "collar").map(read_band)
  collars = bands.map(band => band.at)
  strips = job.strips()
  var marks = List<(Dot, F64)>()
  for index, element in picture.elements {
    if element.get("class") == "gap" { marks.push(read_mark(picture, index)) }
  }

  expect irons.size > 0
  expect_frame(job, picture)
  expect_caption(job, picture, list)
  expect_members(job, picture, strips, list)
  expect_no_overlap(job, irons, strips)
  expect_mirrored(irons)
  for iron in irons { expect_form(job, iron) }
  expect_fastened(job, irons, strips, bands)
  for band in bands {
    expect_wrapped(job, irons, strips, band)
    expect_room(job, irons, strips, bands, band)
    expect_spare(job, irons, strips, bands, band)
    expect [band.low, band.high].all(corner => picture.shows(band.place(corner), 0.0))
    expect collars.has(band.at * vec2(-1.0, 1.0))
  }

  expect_bars_listed(irons, list)
  expect_summary(job, strips, bands, marks, list)
  expect_gaps_marked(job, irons, strips, marks)
}
