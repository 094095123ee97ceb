// Checks that a collar, as it's drawn, holds its bars and has room.
import vectors { vec2 }
import ./svg_reader { apart }
import ./tracing { Band, Iron, Tracing, dots_per_bar }

// The drawing is rounded to 0.001 mm, so a distance between two of its parts may be out by this.
const rounding = 0.002

// This many dots each way count as the stretch of bar that a band holds. A band reaches one bar
// each way at most, so two take the stretch well out of it, but not round to the curl's next turn.
const held_dots = 2 * dots_per_bar

fn least_spare(bar: F64) -> F64 { bar / 4.0 - rounding }

pub fn expect_good_collar(gate: Tracing, band: Band) {
  held = gate.irons.filter(iron => band.holds(iron))
  expect_two_bars_meet_alone(gate, band)
  expect_wraps_its_bars(gate, band, held)
  for iron in held {
    expect_bar_runs_through(band, iron)
    expect_room_from_own_curl(band, iron)
  }

  expect_lies_on_nothing_else(gate, band, held)
  expect_room_beyond_lip_middles(gate, band)
}

// Two bars meet at each touch, with no other scroll within two bars of it, and no other band's
// touch within three.
fn expect_two_bars_meet_alone(gate: Tracing, band: Band) {
  Tracing { job, irons, bands, .. } = gate
  scrolls_per_touch = if band.is_on_fixed_iron() { 1 } else { 2 }
  expect irons.count(iron => band.touches.any(touch => iron.is_within(touch, 2.0 * job.bar)))
    == scrolls_per_touch * band.touches.size

  all_touches = bands.flat_map(other => other.touches)
  for touch in band.touches {
    expect irons.count(iron => iron.is_touched_at(touch)) == scrolls_per_touch
    expect all_touches.count(other => other == touch) == 1
    expect all_touches.all(other => band.touches.has(other) or apart(touch, other) >= 3.0 * job.bar)
  }
}

// Returns the index of the dot where the bar passes through the band.
fn nearest_dot(band: Band, iron: Iron) -> Int {
  iron.dots.find_min_by(dot => apart(dot, band.at)) else panic("a bar has dots")
}

// The band goes round all of the bars that it holds, and stands a little proud at each end.
fn expect_wraps_its_bars(gate: Tracing, band: Band, held: [Iron]) {
  (job, bar) = (gate.job, gate.job.bar)
  middles = held.map(iron => band.axis.dot(iron.dots[nearest_dot(band, iron)] - band.at))
  expect band.low.y == -band.high.y and bar / 2.0 <= band.high.y <= bar

  // Behind a lone scroll is a rail, an upright or the frame, which is two and a half bars thick.
  (back, front) = match middles.sorted_by(middle => middle) {
    [only] => (-(band.strip?.size else (2.5 * bar)), only + bar / 2.0)
    [first, second] => (first - bar / 2.0, second + bar / 2.0)
    else => panic("a collar holds one scroll or two")
  }

  expect back - bar / 2.0 < band.low.x < back and front < band.high.x < front + bar / 2.0
  expect job.inside_by(band.place(vec2(band.high.x, 0.0))) > 0.0
  if held.size == 1 and band.strip is none {
    expect job.inside_by(band.place(vec2(band.low.x, 0.0))) < -2.5 * bar
  }
}

// The bar is square to the band. It comes out on both sides, or the band could slip off its end.
fn expect_bar_runs_through(band: Band, iron: Iron) {
  nearest = nearest_dot(band, iron)
  (before, after) = (max(nearest - 1, 0), min(nearest + 1, iron.dots.size - 1))
  heading = (iron.dots[after] - iron.dots[before]).normalize_or_zero()
  expect heading.dot(band.axis).abs() < 0.05

  stretch = iron.dots[max(nearest - held_dots, 0)..min(nearest + held_dots + 1, iron.dots.size)]
  sideways = stretch.map(dot => band.axis.cross(dot - band.at))
  expect sideways.any(y => y < band.low.y) and sideways.any(y => y > band.high.y)
}

// No other part of the curl is caught under the band, or comes within a quarter of a bar of any
// part of a lip.
fn expect_room_from_own_curl(band: Band, iron: Iron) {
  nearest = nearest_dot(band, iron)
  for i, dot in iron.dots {
    if (i - nearest).abs() <= held_dots { continue }
    expect band.distance_to(dot) >= iron.bar / 2.0 - rounding
    expect band.distance_to_lips(dot) - iron.bar / 2.0 >= least_spare(iron.bar)
  }
}

// The band lies on no other band, and on no iron that it doesn't hold.
fn expect_lies_on_nothing_else(gate: Tracing, band: Band, held: [Iron]) {
  Tracing { job, irons, strips, bands } = gate
  rim = band.rim()
  inside = rim.filter(dot => job.inside_by(dot) > 0.0)  // A strip has no iron outside the frame.
  expect band.is_on_frame or inside.size == rim.size
  expect strips.all(strip => band.strip == strip or inside.all(dot => strip.distance_to(dot) > 0.0))
  expect bands.all(other => other == band or rim.all(dot => other.distance_to(dot) > 0.0))
  expect irons.count(iron => iron.dots.any(dot => band.distance_to(dot) < job.bar / 2.0))
    == held.size
}

// Beyond the middle of each lip, there's a quarter of a bar to spare from everything. One lip of a
// band on the frame is outside the gate.
fn expect_room_beyond_lip_middles(gate: Tracing, band: Band) {
  Tracing { job, irons, strips, bands } = gate
  spare = least_spare(job.bar)
  for end in [band.low.x, band.high.x] {
    if end == band.low.x and band.is_on_frame { continue }
    lip = band.place(vec2(end, 0.0))
    expect job.inside_by(lip) >= spare
    expect not irons.any(iron => iron.is_within(lip, job.bar / 2.0 + spare))
    expect strips.all(strip => strip.distance_to(lip) >= spare)
    expect bands.all(other => other == band or other.distance_to(lip) >= spare)
  }
}
