// Traces the parts of a gate from its drawing. A scroll becomes an Iron, a rail or an upright a
// Strip, and a collar a Band. Lengths are in millimetres, and y points down, as it does in SVG.
import vectors { vec2 }
import /src/end_to_end/jobs { Job }
import ./svg_reader { Dot, Element, Picture, apart, number, numbers }

// Where a rail or an upright should be, before the frame cuts it, and how its line should begin.
pub data Strip { class: Text, low: Dot, high: Dot, size: F64, label: Text }

pub data Iron { name: Text, dots: List<Dot> }

// A collar's rectangle. Its corners are measured from `at`, with x along the unit vector `axis`.
pub data Band { at: Dot, axis: Dot, low: Dot, high: Dot }

pub fn between(text: Str, before: Str, after: Str) -> Text {
  (text.cut_text(before).1 else panic("the drawing lacks a part")).cut_text(after).0
}

pub fn of_class(picture: Picture, class: Str) -> List<Element> {
  picture.elements.filter(element => element.get("class") == class)
}

// The dots only stand for the bar if it's drawn as a line of the bar's thickness, with round tips.
pub fn read_iron(element: Element, bar: F64) -> Iron {
  expect element.number("stroke-width") == bar and element.get("stroke-linecap") == "round"
  expect element.get("fill") == "none" and is_dark(element.get("stroke"))
  Iron { name: element.title, dots: element.dots(bar / 12.0) }
}

pub fn read_band(element: Element) -> Band {
  transform = element.get("transform")
  (place, turn) = (between(transform, "translate(", ")"), between(transform, "rotate(", ")"))
  expect transform == "translate({place}) rotate({turn})"
  expect not is_dark(element.get("fill")) and not is_pale(element.get("fill"))
  [x, y] = numbers(place) else panic("it isn't a place")
  angle = number(turn).to_radians()
  low = vec2(element.number("x"), element.number("y"))
  high = low + vec2(element.number("width"), element.number("height"))
  Band { at: vec2(x, y), axis: vec2(angle.cos(), angle.sin()), low, high }
}

pub fn Band.place(self, offset: Dot) -> Dot { @at + offset.rotate(@axis) }

pub fn Band.distance_to(self, p: Dot) -> F64 {
  offset = vec2(@axis.dot(p - @at), @axis.cross(p - @at))
  apart(offset, offset.max(@low).min(@high))
}

pub fn Band.distance_to_lips(self, p: Dot) -> F64 {
  back = Band { ..self, high: vec2(@low.x, @high.y) }
  front = Band { ..self, low: vec2(@high.x, @low.y) }
  min(back.distance_to(p), front.distance_to(p))
}

fn channels(colour: Str) -> List<Int> {
  expect colour.size == 7 and colour.starts_with("#")
  [1, 3, 5].map(at => colour[at..at + 2].parse_digits(16) else panic("it isn't a colour"))
}

pub fn is_dark(colour: Str) -> Bool { channels(colour).all(level => level < 80) }
pub fn is_pale(colour: Str) -> Bool { channels(colour).all(level => level > 220) }

pub fn Iron.size(self) -> F64 { number(@name[1..]) }
pub fn Iron.is_within(self, p: Dot, range: F64) -> Bool { @dots.any(dot => apart(dot, p) <= range) }

pub fn Iron.distance_to(self, p: Dot) -> F64 {
  @dots.map(dot => apart(dot, p)).min() else panic("a bar has dots")
}

pub fn Iron.farthest_from(self, p: Dot) -> Dot {
  @dots.max_by(dot => (dot - p).length_squared()) else panic("a bar has dots")
}

pub fn strips_of(job: Job) -> List<Strip> {
  (rail, upright, side) = (F64(job.rail_size), F64(job.upright_size), F64(job.width) / 2.0)
  var all = job.rails.map(y => {
    (low, high) = (vec2(-side, -F64(y) - rail / 2.0), vec2(side, -F64(y) + rail / 2.0))
    Strip { class: "rail", low, high, size: rail, label: "Rail at {y}: 1" }
  })

  for (x, from, to) in job.uprights {
    foot = F64(from) + if job.rails.has(from) { rail / 2.0 } else { 0.0 }
    head = F64(to) - if job.rails.has(to) { rail / 2.0 } else { 0.0 }
    middles = Set.of([x, -x])
    label: Text = "Upright at {x}, from {from} to {to}: {middles.size}"
    for middle in middles {
      low = vec2(F64(middle) - upright / 2.0, -head)
      all.push(Strip {
        class: "upright",
        low,
        high: vec2(low.x + upright, -foot),
        size: upright,
        label,
      })
    }
  }

  all
}

pub fn Strip.distance_to(self, p: Dot) -> F64 { apart(p, p.max(@low).min(@high)) }

pub fn Strip.inside_by(self, p: Dot) -> F64 {
  margin = (p - @low).min(@high - p)
  min(margin.x, margin.y)
}

pub fn Band.is_on_frame(self, job: Job) -> Bool { job.inside_by(@at).abs() <= 0.1 }

pub fn Band.strip(self, strips: [Strip]) -> Strip? {
  strips.first_where(strip => strip.distance_to(@at) <= 0.1)
}

pub fn Band.is_anchor(self, job: Job, strips: [Strip]) -> Bool {
  @is_on_frame(job) or @strip(strips) is not none
}

// Returns where scrolls should touch inside the band. Round a middle upright, that's on both faces.
pub fn Band.touches(self, strips: [Strip]) -> List<Dot> {
  if @at.x == 0.0 and @strip(strips) is some(strip) {
    return [vec2(strip.low.x, @at.y), vec2(strip.high.x, @at.y)]
  }

  [@at]
}

pub fn irons_within(irons: [Iron], places: [Dot], range: F64) -> List<Iron> {
  irons.filter(iron => places.any(p => iron.is_within(p, range)))
}

// Returns dots all round the band's edge.
pub fn Band.rim(self) -> List<Dot> {
  var dots = List<Dot>()
  for i in 0..=100 {
    p = @low.mix(@high, F64(i) / 100.0)
    dots.extend([vec2(p.x, @low.y), vec2(p.x, @high.y), vec2(@low.x, p.y), vec2(@high.x, p.y)])
  }

  dots.map(dot => @place(dot))
}
