// A model of --omit, which works on the drawing of the whole design.
import vectors { vec2 }
import /src/end_to_end/jobs { Job }
import ./svg_reader { Element, Picture }
import ./tracing { Iron, Tracing, of_class, read_band, read_iron }

// Returns the elements that draw the scrolls and the collars, just as they're written.
pub fn ironwork(picture: Picture) -> List<Element> {
  of_class(picture, "scroll") + of_class(picture, "collar")
}

// Rubs out the scroll that's nearest each point, with its twin and their collars, as the smith
// would.
pub fn rubbed_out(job: Job, picture: Picture, points: [(Int, Int)]) -> Picture {
  irons = Tracing.of(job, picture).irons
  var gone = List<Iron>()
  for (x, y) in points {
    for side in [1.0, -1.0] {
      p = vec2(side * F64(x), -F64(y))
      half = irons.filter(iron => side * iron.dots[0].x > 0.0)
      gone.push(half.min_by(iron => iron.distance_to(p)) else panic("it has no scrolls"))
    }
  }

  elements = picture.elements.filter(element => match element.get("class") {
    "scroll" => not gone.has(read_iron(element, job.bar))
    "collar" => not gone.any(iron => read_band(element, job).holds(iron))
    else => true
  })

  Picture { ..picture, elements }
}
