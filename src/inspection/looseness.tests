// Finds the scrolls of a drawing that aren't held firmly.
import /src/end_to_end/jobs { Job }
import ./svg_reader { apart }
import ./tracing { Band, Iron, Strip }

// Returns the scrolls that no chain leads from to an anchor, given the bands on each scroll.
fn unlinked(bands_on: [List<Band>], anchors: [Band], cut: Band?) -> List<Int> {
  var anchored = copy anchors, loose = List.filled_by(bands_on.size, i => i)
  while loose.find_where(i => bands_on[i].any(band => cut != band and anchored.has(band)))
      is some(next) {
    anchored.append(bands_on[loose.remove(next)])
  }

  loose
}

// Describes each scroll that isn't held firmly, as a refusal should. This cuts every band in turn.
pub fn loose_irons(job: Job, irons: [Iron], strips: [Strip], bands: [Band]) -> List<Text> {
  range = job.bar / 2.0 + 0.1
  bands_on = irons.map(
    iron => bands.filter(band => band.touches(strips).any(at => iron.is_within(at, range)))
  )
  anchors = bands.filter(band => band.is_anchor(job, strips))
  adrift = unlinked(bands_on, anchors, none)
  hanging = bands.flat_map(band => unlinked(bands_on, anchors, band))
  var phrases = List<Text>()
  for i, iron in irons {
    own = bands_on[i].flat_map(band => band.touches(strips)).filter(at => iron.is_within(at, range))
    name = "the {iron.name} at {iron.dots[0].x.abs().round()},{(-iron.dots[0].y).round()}"
    if not own.any(a => own.any(b => apart(a, b) >= iron.size() / 3.0)) {
      phrases.push_unique("{name} without two separate fastenings")
    } else if adrift.has(i) {
      phrases.push_unique("{name} without a link to the frame")
    } else if hanging.has(i) {
      phrases.push_unique("{name} hanging on one collar")
    }
  }

  phrases
}
