// Checks the collars of a drawing.
import vectors { vec2 }
import /src/end_to_end/jobs { Job }
import ./svg_reader { apart }
import ./looseness { loose_irons }
import ./tracing { Band, Iron, Strip, irons_within }

pub fn expect_fastened(job: Job, irons: [Iron], strips: [Strip], bands: [Band]) {
  collars = bands.flat_map(band => band.touches(strips))
  collars_on = irons.map(iron => collars.filter(at => iron.is_within(at, job.bar / 2.0 + 0.1)))
  for band in bands {
    touches = band.touches(strips)

    // Two bars meet at each touch, and no other bar or collar is in its way.
    scroll_count = if band.is_anchor(job, strips) { 1 } else { 2 }
    expect irons_within(irons, touches, 2.0 * job.bar).size == scroll_count * touches.size
    for at in touches {
      expect collars_on.count(own => own.has(at)) == scroll_count
      expect collars.count(other => other == at) == 1
      expect collars.all(other => touches.has(other) or apart(at, other) >= 3.0 * job.bar)
    }
  }

  expect loose_irons(job, irons, strips, bands) == []
}

// Expects the bar to pass once through the band, square to it, and returns how far along it passes.
fn crossing(band: Band, iron: Iron, bar: F64) -> F64 {
  nearest = iron.dots.find_min_by(dot => apart(dot, band.at)) else panic("a bar has dots")
  (before, after) = (max(nearest - 1, 0), min(nearest + 1, iron.dots.size - 1))
  heading = (iron.dots[after] - iron.dots[before]).normalize_or_zero()
  expect heading.dot(band.axis).abs() < 0.05

  // It comes out on both sides, or the band could slip off its end.
  run = iron.dots[max(nearest - 24, 0)..min(nearest + 25, iron.dots.size)]
  sideways = run.map(dot => band.axis.cross(dot - band.at))
  expect sideways.any(y => y < band.low.y) and sideways.any(y => y > band.high.y)

  // No other part of the curl is caught under the band, or within a quarter of a bar of either lip.
  // The drawing is rounded to 0.001 mm.
  for i, dot in iron.dots {
    if (i - nearest).abs() <= 24 { continue }
    expect band.distance_to(dot) >= bar / 2.0 - 0.002
    expect band.distance_to_lips(dot) - bar / 2.0 >= bar / 4.0 - 0.002
  }

  band.axis.dot(iron.dots[nearest] - band.at)
}

// A collar goes round all of the bars that it holds, and stands a little proud at each end.
pub fn expect_wrapped(job: Job, irons: [Iron], strips: [Strip], band: Band) {
  bar = job.bar
  held = irons_within(irons, band.touches(strips), bar / 2.0 + 0.1)
  middles = held.map(iron => crossing(band, iron, bar)).sorted_by(middle => middle)
  expect band.low.y == -band.high.y and bar / 2.0 <= band.high.y <= bar

  // Behind a lone scroll is a rail, an upright or the frame, which is two and a half bars thick.
  (back, front) = match middles {
    [only] => (-(band.strip(strips)?.size else (2.5 * bar)), only + bar / 2.0)
    [first, second] => (first - bar / 2.0, second + bar / 2.0)
    else => panic("a collar holds one scroll or two")
  }

  expect back - bar / 2.0 < band.low.x < back and front < band.high.x < front + bar / 2.0
  expect job.inside_by(band.place(vec2(band.high.x, 0.0))) > 0.0
  if held.size == 1 and band.strip(strips) is none {
    expect job.inside_by(band.place(vec2(band.low.x, 0.0))) < -2.5 * bar
  }
}

// A collar, as it's drawn, lies on no other collar and on no iron that it doesn't hold.
pub fn expect_room(job: Job, irons: [Iron], strips: [Strip], bands: [Band], band: Band) {
  (rim, own) = (band.rim(), band.strip(strips))
  inside = rim.filter(dot => job.inside_by(dot) > 0.0)  // A strip has no iron outside the frame.
  expect band.is_on_frame(job) or inside.size == rim.size
  expect strips.all(strip => own == strip or inside.all(dot => strip.distance_to(dot) > 0.0))
  expect bands.all(other => other == band or rim.all(dot => other.distance_to(dot) > 0.0))
  expect irons.count(iron => iron.dots.any(dot => band.distance_to(dot) < job.bar / 2.0))
    == irons_within(irons, band.touches(strips), job.bar / 2.0 + 0.1).size
}

// Beyond the middle of each lip, there's a quarter of a bar to spare from everything. One lip of a
// collar on the frame is outside the gate.
pub fn expect_spare(job: Job, irons: [Iron], strips: [Strip], bands: [Band], band: Band) {
  spare = job.bar / 4.0 - 0.002
  for end in [band.low.x, band.high.x] {
    if end == band.low.x and band.is_on_frame(job) { continue }
    lip = band.place(vec2(end, 0.0))
    expect job.inside_by(lip) >= spare
    expect not irons.any(iron => iron.is_within(lip, job.bar / 2.0 + spare))
    expect strips.all(strip => strip.distance_to(lip) >= spare)
    expect bands.all(other => other == band or other.distance_to(lip) >= spare)
  }
}
