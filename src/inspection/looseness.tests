// Finds the scrolls of a drawing that aren't held firmly.
import ./svg_reader { apart }
import ./tracing { Band, Tracing }

fn indexes_where(bands: [Band], test: fn(Band) -> Bool) -> List<Int> {
  List.filled_by(bands.size, i => i).filter(i => test(bands[i]))
}

// Returns the scrolls that no chain leads from to a band on fixed iron, given the bands on each
// scroll. Scrolls and bands are given by their indexes.
fn unlinked(bands_on: [List<Int>], fixed: [Int], cut: Int?) -> List<Int> {
  var linked = copy fixed, loose = List.filled_by(bands_on.size, i => i)
  while loose.find_where(i => bands_on[i].any(band => cut != band and linked.has(band)))
      is some(next) {
    linked.append(bands_on[loose.remove(next)])
  }

  loose
}

// Describes each scroll that isn't held firmly, as a refusal should. This cuts every band in turn.
pub fn loose_irons(gate: Tracing) -> List<Text> {
  Tracing { irons, bands, .. } = gate
  bands_on = irons.map(iron => indexes_where(bands, band => band.holds(iron)))
  fixed = indexes_where(bands, band => band.is_on_fixed_iron())
  adrift = unlinked(bands_on, fixed, none)
  var hanging = Set<Int>()
  for cut in 0..bands.size { hanging.extend(unlinked(bands_on, fixed, cut)) }

  var phrases = List<Text>()
  for i, iron in irons {
    touches = bands_on[i].flat_map(band => bands[band].touches).filter(at => iron.is_touched_at(at))
    name = "the {iron.name} at {iron.dots[0].x.abs().round()},{(-iron.dots[0].y).round()}"
    if not touches.any(a => touches.any(b => apart(a, b) >= iron.size() / 3.0)) {
      phrases.push_unique("{name} without two separate fastenings")
    } else if adrift.has(i) {
      phrases.push_unique("{name} without a link to the frame")
    } else if hanging.has(i) {
      phrases.push_unique("{name} hanging on one collar")
    }
  }

  phrases
}
