// Traces the parts of a gate from its drawing. A scroll becomes an Iron, a rail or an upright a
// Strip, and a collar a Band. Lengths are in millimetres, and y points down, as it does in SVG.
import vectors { vec2 }
import /src/end_to_end/jobs { Job }
import ./svg_reader { Dot, Element, Picture, apart, number, numbers }

// Where iron touches, the face of each bar is within this distance of one point.
const touching_range = 0.1

// A stretch of scroll that's as long as the bar is thick has at least this many dots.
pub const dots_per_bar = 12

pub data Tracing { job: Job, irons: List<Iron>, strips: List<Strip>, bands: List<Band> }

pub fn Tracing.of(job: Job, picture: Picture) -> Tracing {
  Tracing {
    job,
    irons: of_class(picture, "scroll").map(element => read_iron(element, job.bar)),
    strips: strips_of(job),
    bands: of_class(picture, "collar").map(element => read_band(element, job)),
  }
}

// The dots run along the middle of the bar, from one tip to the other.
pub data Iron { name: Text, bar: F64, dots: List<Dot> }

// The dots only stand for the bar if it's drawn as a line of the bar's thickness, with round tips.
pub fn read_iron(element: Element, bar: F64) -> Iron {
  expect element.number("stroke-width") == bar and element.get("stroke-linecap") == "round"
  expect element.get("fill") == "none" and is_dark(element.get("stroke"))
  Iron { name: element.title, bar, dots: element.dots(bar / F64(dots_per_bar)) }
}

pub fn Iron.size(self) -> F64 { number(@name[1..]) }
pub fn Iron.is_within(self, p: Dot, range: F64) -> Bool { @dots.any(dot => apart(dot, p) <= range) }

pub fn Iron.is_touched_at(self, p: Dot) -> Bool { @is_within(p, @bar / 2.0 + touching_range) }

pub fn Iron.distance_to(self, p: Dot) -> F64 {
  @dots.map(dot => apart(dot, p)).min() else panic("a bar has dots")
}

pub fn Iron.farthest_from(self, p: Dot) -> Dot {
  @dots.max_by(dot => (dot - p).length_squared()) else panic("a bar has dots")
}

// Where a rail or an upright should be, before the frame cuts it, and how its line should begin.
pub data Strip { class: Text, low: Dot, high: Dot, size: F64, label: Text }

fn strips_of(job: Job) -> List<Strip> {
  (rail, upright, side) = (F64(job.rail_size), F64(job.upright_size), F64(job.width) / 2.0)
  var all = job.rails.map(y => {
    (low, high) = (vec2(-side, -F64(y) - rail / 2.0), vec2(side, -F64(y) + rail / 2.0))
    Strip { class: "rail", low, high, size: rail, label: "Rail at {y}: 1" }
  })

  for (x, from, to) in job.uprights {
    foot = F64(from) + if job.rails.has(from) { rail / 2.0 } else { 0.0 }
    head = F64(to) - if job.rails.has(to) { rail / 2.0 } else { 0.0 }
    middles = Set.of([x, -x])
    label: Text = "Upright at {x}, from {from} to {to}: {middles.size}"
    for middle in middles {
      low = vec2(F64(middle) - upright / 2.0, -head)
      all.push(Strip {
        class: "upright",
        low,
        high: vec2(low.x + upright, -foot),
        size: upright,
        label,
      })
    }
  }

  all
}

pub fn Strip.distance_to(self, p: Dot) -> F64 { apart(p, p.max(@low).min(@high)) }

pub fn Strip.inside_by(self, p: Dot) -> F64 {
  margin = (p - @low).min(@high - p)
  min(margin.x, margin.y)
}

// A collar's rectangle. Its corners are measured from `at`, with x along the unit vector `axis`.
pub data Band {
  at: Dot,
  axis: Dot,
  low: Dot,
  high: Dot,
  is_on_frame: Bool,
  strip: Strip?,       // the rail or the upright that it goes round
  touches: List<Dot>,  // where scrolls should touch, which is on both faces of a middle upright
}

pub fn read_band(element: Element, job: Job) -> Band {
  transform = element.get("transform")
  (place, turn) = (between(transform, "translate(", ")"), between(transform, "rotate(", ")"))
  expect transform == "translate({place}) rotate({turn})"
  expect not is_dark(element.get("fill")) and not is_pale(element.get("fill"))
  [x, y] = numbers(place) else panic("it isn't a place")
  angle = number(turn).to_radians()
  low = vec2(element.number("x"), element.number("y"))
  high = low + vec2(element.number("width"), element.number("height"))
  (at, axis) = (vec2(x, y), vec2(angle.cos(), angle.sin()))

  is_on_frame = job.inside_by(at).abs() <= touching_range
  strips = strips_of(job)
  strip: Strip? = strips.first_where(one => one.distance_to(at) <= touching_range)
  touches: List<Dot> = if x == 0.0 and strip is some(middle) {
    [vec2(middle.low.x, y), vec2(middle.high.x, y)]
  } else {
    [at]
  }

  Band { at, axis, low, high, is_on_frame, strip, touches }
}

pub fn Band.is_on_fixed_iron(self) -> Bool { @is_on_frame or @strip is not none }
pub fn Band.holds(self, iron: Iron) -> Bool { @touches.any(touch => iron.is_touched_at(touch)) }

pub fn Band.place(self, offset: Dot) -> Dot { @at + offset.rotate(@axis) }

pub fn Band.distance_to(self, p: Dot) -> F64 {
  offset = vec2(@axis.dot(p - @at), @axis.cross(p - @at))
  apart(offset, offset.max(@low).min(@high))
}

pub fn Band.distance_to_lips(self, p: Dot) -> F64 {
  back = Band { ..self, high: vec2(@low.x, @high.y) }
  front = Band { ..self, low: vec2(@high.x, @low.y) }
  min(back.distance_to(p), front.distance_to(p))
}

// Returns dots all round the band's edge.
pub fn Band.rim(self) -> List<Dot> {
  var dots = List<Dot>()
  for i in 0..=100 {
    p = @low.mix(@high, F64(i) / 100.0)
    dots.extend([vec2(p.x, @low.y), vec2(p.x, @high.y), vec2(@low.x, p.y), vec2(@high.x, p.y)])
  }

  dots.map(dot => @place(dot))
}

pub fn between(text: Str, before: Str, after: Str) -> Text {
  (text.cut_text(before).1 else panic("the drawing lacks a part")).cut_text(after).0
}

pub fn of_class(picture: Picture, class: Str) -> List<Element> {
  picture.elements.filter(element => element.get("class") == class)
}

fn channels(colour: Str) -> List<Int> {
  expect colour.size == 7 and colour.starts_with("#")
  [1, 3, 5].map(at => colour[at..at + 2].parse_digits(16) else panic("it isn't a colour"))
}

pub fn is_dark(colour: Str) -> Bool { channels(colour).all(level => level < 80) }
pub fn is_pale(colour: Str) -> Bool { channels(colour).all(level => level > 220) }
