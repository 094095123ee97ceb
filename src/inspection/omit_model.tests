// A model of --omit, which works on the drawing of the whole design.
import vectors { vec2 }
import /src/end_to_end/jobs { Job }
import ./looseness { loose_irons }
import ./svg_reader { Element, read_picture }
import ./tracing { Iron, irons_within, of_class, read_band, read_iron, strips_of }

// The scrolls and the collars of a drawing, just as they're written.
pub data Ironwork { scrolls: List<Element>, collars: List<Element> }

pub fn read_ironwork(source: Str) -> Ironwork {
  picture = read_picture(source)
  Ironwork { scrolls: of_class(picture, "scroll"), collars: of_class(picture, "collar") }
}

// Rubs out the scroll that's nearest each point, with its twin and their collars, as the smith
// would.
pub fn Ironwork.rubbed_out(self, job: Job, points: [(Int, Int)]) -> Ironwork {
  (irons, strips) = (@scrolls.map(element => read_iron(element, job.bar)), strips_of(job))
  var gone = List<Iron>()
  for (x, y) in points {
    for side in [1.0, -1.0] {
      p = vec2(side * F64(x), -F64(y))
      half = irons.filter(iron => side * iron.dots[0].x > 0.0)
      gone.push(half.min_by(iron => iron.distance_to(p)) else panic("it has no scrolls"))
    }
  }

  scrolls = @scrolls.filter(element => not gone.has(read_iron(element, job.bar)))
  collars = @collars.filter(
    element => irons_within(gone, read_band(element).touches(strips), job.bar / 2.0 + 0.1)
      .is_empty()
  )
  Ironwork { scrolls, collars }
}

pub fn Ironwork.loose(self, job: Job) -> List<Text> {
  irons = @scrolls.map(element => read_iron(element, job.bar))
  loose_irons(job, irons, strips_of(job), @collars.map(read_band))
}
