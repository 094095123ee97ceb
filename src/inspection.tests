// Inspects a saved drawing against the spec's rules, as if with dividers. It shares none of the
// program's geometry: it reads the SVG back, and treats each bar as a row of closely spaced dots.
import vectors { Vec2, vec2 }

type Dot = Vec2<F64>

pub data Job { width: Int, height: Int, arch: Int, bar: F64, gap: Int, sizes: Text }

data Iron { name: Text, dots: List<Dot> }

fn apart(a: Dot, b: Dot) -> F64 { (a - b).length() }
fn number(text: Str) -> F64 { text.to_float() else panic("it isn't a number") }

fn between(text: Str, before: Str, after: Str) -> Text {
  (text.cut_text(before).1 else panic("the drawing lacks a part")).cut_text(after).0
}

fn elements(picture: Str, class: Str) -> List<Text> {
  parts = picture.split_text("class='{class}'").map(part => "{part}")
  copy parts[1..]
}

fn read_iron(element: Str, bar: F64) -> Iron {
  path = between(element, " d='M ", "'")
  steps = path.split_text(" A ").map(step => step.words().map(word => number(word)))
  var dots: List<Dot> = [vec2(steps[0][0], steps[0][1])]
  for step in steps[1..] {
    (radius, from, to) = (step[0], dots[dots.size - 1], vec2(step[5], step[6]))
    angle = 2.0 * (apart(from, to) / 2.0 / radius).asin() * (2.0 * step[4] - 1.0)
    centre = (from + to) / 2.0 + (to - from).perpendicular() / (2.0 * (angle / 2.0).tan())
    count = (angle.abs() * radius / (bar / 12.0)).ceil().to_int() else panic("it isn't an arc")
    for i in 1..=count {
      turn = angle * F64(i) / F64(count)
      dots.push(centre + (from - centre).rotate(vec2(turn.cos(), turn.sin())))
    }
  }

  Iron { name: between(element, "<title>", "<"), dots }
}

fn Iron.size(self) -> F64 { number(@name[1..]) }
fn Iron.is_within(self, p: Dot, range: F64) -> Bool { @dots.any(dot => apart(dot, p) <= range) }

fn Job.inside_by(self, p: Dot) -> F64 {
  (half, up, rise) = (F64(@width) / 2.0, -p.y, F64(@arch))
  boxed = min(half - p.x.abs(), min(up, F64(@height) - up))
  if @arch == 0 { return boxed }
  radius = rise / 2.0 + half * half / rise / 2.0
  above_centre = up - F64(@height) + radius
  if above_centre < 0.0 { boxed } else { min(boxed, radius - vec2(p.x, above_centre).length()) }
}

fn expect_no_overlap(job: Job, irons: [Iron]) {
  var dots = List<(Dot, Int)>()
  for owner, iron in irons { dots.append(iron.dots.map(dot => (dot, owner))) }
  dots.sort_by(((dot, _)) => dot.y)
  for i, (dot, owner) in dots {
    expect job.inside_by(dot) >= job.bar / 2.0
    for (other, other_owner) in dots[i..] {
      if other.y - dot.y > job.bar { break }
      if owner != other_owner { expect apart(dot, other) >= job.bar }
    }
  }
}

fn expect_mirrored(irons: [Iron]) {
  for iron in irons {
    twins = irons.filter(
      other => other.name == iron.name
        and apart(other.dots[0], iron.dots[0] * vec2(-1.0, 1.0)) < 0.01
    )
    expect twins.size == 1
    for i, dot in iron.dots { expect apart(twins[0].dots[i], dot * vec2(-1.0, 1.0)) < 0.01 }
  }
}

fn expect_fastened(job: Job, irons: [Iron], collars: [Dot]) {
  collars_on = irons.map(iron => collars.filter(at => iron.is_within(at, job.bar / 2.0 + 0.1)))
  on_frame = collars.filter(at => job.inside_by(at).abs() <= 0.1)
  for collar in collars {
    // It holds two bars, and no third bar or other collar is in its way.
    scroll_count = if on_frame.has(collar) { 1 } else { 2 }
    expect collars_on.count(own => own.has(collar)) == scroll_count
    expect irons.count(iron => iron.is_within(collar, 2.0 * job.bar)) == scroll_count
    expect collars.count(other => apart(collar, other) < 3.0 * job.bar) == 1
  }

  for i, own in collars_on {
    expect own.any(a => own.any(b => apart(a, b) >= irons[i].size() / 3.0))
  }

  var anchored = on_frame, loose = collars_on
  while loose.find_where(own => own.any(collar => anchored.has(collar))) is some(next) {
    anchored.append(loose.remove(next))
  }

  expect loose.is_empty()
}

fn expect_listed(irons: [Iron], list: Str) {
  expect between(list, "\nAll ", "\n").words().first() == "{irons.size}"
  for iron in irons {
    row = between(list, "\n{iron.name} ", "\n").words().map(word => number(word))
    var length = 0.0
    for i in 1..iron.dots.size { length += apart(iron.dots[i - 1], iron.dots[i]) }
    expect row[0] == F64(irons.count(other => other.name == iron.name))
    expect length - 0.1 <= row[1] <= length + 1.1
  }
}

fn expect_gaps_marked(job: Job, irons: [Iron], marks: [(Dot, F64)]) {
  for (centre, radius) in marks {
    // A mark's diameter is rounded up, by less than a millimetre.
    expect 2.0 * radius > F64(job.gap) and job.inside_by(centre) >= radius - 0.51
    expect not irons.any(iron => iron.is_within(centre, radius - 0.51 + job.bar / 2.0))
  }

  ball = F64(job.gap) / 2.0 + 0.01  // The drawing is rounded, and dots aren't quite a curve.
  for column in -(job.width / 10)..=job.width / 10 {
    x = F64(5 * column)
    near = irons.flat_map(iron => iron.dots.filter(dot => (dot.x - x).abs() <= ball + job.bar))
    for y in 0..=job.height by 5 {
      p = vec2(x, F64(-y))
      expect job.inside_by(p) <= ball
        or marks.any(((centre, radius)) => apart(centre, p) <= radius)
        or near.any(dot => apart(dot, p) <= ball + job.bar / 2.0)
    }
  }
}

pub fn inspect(job: Job, picture: Str, list: Str) {
  irons = elements(picture, "scroll").map(element => read_iron(element, job.bar))
  collars = elements(picture, "collar").map(element => {
    place = between(element, "translate(", ")").words().map(word => number(word))
    vec2(place[0], place[1])
  })

  marks = elements(picture, "gap").map(
    element => (
      vec2(number(between(element, " cx='", "'")), number(between(element, " cy='", "'"))),
      number(between(element, " r='", "'")),
    )
  )

  expect irons.size > 0 and list.contains("Collars: {collars.size} ")
  expect_no_overlap(job, irons)
  expect_mirrored(irons)
  expect_fastened(job, irons, collars)
  expect_listed(irons, list)
  expect_gaps_marked(job, irons, marks)
}
