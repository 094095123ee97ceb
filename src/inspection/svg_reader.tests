// Reads as much SVG as the drawings use. It refuses anything else, since an element or an attribute
// that it skipped could move or hide a part of the gate.
import vectors { Vec2, vec2 }

pub type Dot = Vec2<F64>

// The attributes include those that are inherited from the enclosing groups.
pub data Element { tag: Text, attributes: Map<Text, Text>, text: Text, title: Text = "" }

pub data Picture { corner: Dot, size: Dot, elements: List<Element> }

const styles = "fill stroke stroke-width stroke-linecap stroke-miterlimit font-size font-family"

table attributes_of(tag: Str) -> Text? {
  "svg"    => "xmlns viewBox"
  "title"  => ""
  "g"      => "{styles} text-anchor"
  "path"   => "{styles} class d"
  "rect"   => "{styles} class x y width height rx transform"
  "circle" => "{styles} class cx cy r fill-opacity"
  "text"   => "{styles} x y dy xml:space"
  else     => none
}

pub fn number(text: Str) -> F64 { text.to_float() else panic("it isn't a number") }
pub fn numbers(text: Str) -> List<F64> { text.words().map(word => number(word)) }
pub fn apart(a: Dot, b: Dot) -> F64 { (a - b).length() }

pub fn Element.get(self, name: Str) -> Text { @attributes.get(name) else "" }
pub fn Element.number(self, name: Str) -> F64 { number(@get(name)) }

fn read_element(source: Str, text: Str, group: Element?) -> Element {
  (tag, rest) = source.trim_suffix("/").cut(' ')
  known = attributes_of(tag) else panic("it has an unknown element")
  var attributes = if group is some(outer) and outer.tag == "g" { outer.attributes } else { Map() }
  parts = (rest else "").split('\'').list()
  for i in 1..parts.size by 2 {
    name = parts[i - 1].trim().trim_suffix("=")
    expect known.words().has(name)
    attributes[name] = parts[i]
  }

  Element { tag, attributes, text }
}

// Returns the view, and the shapes and texts in the order that they're painted.
pub fn read_picture(source: Str) -> Picture {
  var open = List<Element>(), painted = List<Element>(), view = List<F64>()
  for piece in source.split('<').list()[1..] {
    (markup, some(text)) = piece.cut('>') else panic("a tag isn't finished")
    is_closing = markup.starts_with("/")
    if not is_closing { open.push(read_element(markup, text, open.last())) }
    if not (is_closing or markup.ends_with("/")) { continue }

    element = open.pop() else panic("a tag is closed twice")
    if is_closing { expect markup == "/{element.tag}" }
    match element.tag {
      "svg" => {
        expect element.get("xmlns") == "http://www.w3.org/2000/svg"
        view = numbers(element.get("viewBox"))
      }
      "title" => open[open.size - 1].title = element.text
      "g" => {}
      else => painted.push(element)
    }
  }

  expect open.is_empty() and view.size == 4
  Picture { corner: vec2(view[0], view[1]), size: vec2(view[2], view[3]), elements: painted }
}

// Whether a disc is wholly in view.
pub fn Picture.shows(self, centre: Dot, radius: F64) -> Bool {
  p = centre - @corner
  radius <= p.x <= @size.x - radius and radius <= p.y <= @size.y - radius
}

fn dots_for(length: F64, spacing: F64) -> Int {
  (length / spacing).ceil().to_int() else panic("it has no length")
}

fn add_line(edit dots: List<Dot>, to: Dot, spacing: F64) {
  from = dots[dots.size - 1]
  count = dots_for(apart(from, to), spacing)
  for i in 1..=count { dots.push(from + (to - from) * (F64(i) / F64(count))) }
}

fn add_arc(edit dots: List<Dot>, values: [F64], spacing: F64) {
  [radius, other_radius, tilt, is_large, sweep, x, y] = values else panic("it isn't an arc")
  expect other_radius == radius and tilt == 0.0 and is_large == 0.0
  (from, to) = (dots[dots.size - 1], vec2(x, y))
  angle = 2.0 * (apart(from, to) / 2.0 / radius).asin() * (2.0 * sweep - 1.0)
  centre = (from + to) / 2.0 + (to - from).perpendicular() / (2.0 * (angle / 2.0).tan())
  count = dots_for(angle.abs() * radius, spacing)
  for i in 1..count {
    turn = angle * F64(i) / F64(count)
    dots.push(centre + (from - centre).rotate(vec2(turn.cos(), turn.sin())))
  }

  dots.push(to)
}

// Returns a row of dots along a path, which are no more than `spacing` apart.
pub fn Element.dots(self, spacing: F64) -> List<Dot> {
  path = @get("d")
  commands = path.words().filter(word => word.to_float() is none)
  operands = path.words().list().split_where(word => word.to_float() is none)
  var dots = List<Dot>()
  for i, command in commands {
    values = operands[i + 1].map(word => number(word))
    expect (command == "M") == dots.is_empty()
    match command {
      "M" => dots.push(vec2(values[0], values[1]))
      "L" => add_line(edit dots, vec2(values[0], values[1]), spacing)
      "H" => add_line(edit dots, vec2(values[0], dots[dots.size - 1].y), spacing)
      "V" => add_line(edit dots, vec2(dots[dots.size - 1].x, values[0]), spacing)
      "Z" => add_line(edit dots, dots[0], spacing)
      "A" => add_arc(edit dots, values, spacing)
      else => panic("it has an unknown command")
    }
  }

  dots
}
