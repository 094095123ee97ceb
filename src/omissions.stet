// Leaves out the pairs that the smith points at.
import ./arcs { Point, point }
import ./firmness { Loose }
import ./frames { Frame, Position, position }
import ./gates { Gate }
import ./units { in_half_mm }

// A point of the right half, from the centre line and from the bottom.
pub data Spot { x: Position, y: Position }

pub Spot is Shown {
  fn text(self) -> Text { "{@x},{@y}" }
}

pub Spot is FromText {
  misfit = "must be X,Y, in whole millimetres from 0 to 10000, such as 370,1000"

  fn read(text: Str) -> Spot? {
    (x, y) = text.cut(',')
    Spot { x: try position(x), y: try position(try y) }
  }
}

fn Spot.point(self) -> Point { point(F64(@x), F64(@y)) }

pub fn Spot.is_outside(self, frame: Frame) -> Bool {
  frame.side_of(in_half_mm(@x), in_half_mm(@y)) is :outside
}

pub type Fault = no_scrolls | would_loosen(List<Loose>)

pub fn Fault.message(self) -> Text {
  match self {
    :no_scrolls => "--omit has nothing to leave out, since this design needs no scrolls"
    :would_loosen(loose) => {
      var phrases = loose.map(describe)
      phrases.dedup()  // Twins are described alike.
      "--omit would leave {phrases.join(", and ")}"
    }
  }
}

// A tip is inside its curl, so the smith can give this point to leave that pair out too.
fn describe(loose: Loose) -> Text {
  tip = loose.scroll.bar_ends()[0]
  plight = match loose.lack {
    :separate_fastenings => "without two separate fastenings"
    :link_to_frame => "without a link to the frame"
    :second_link => "hanging on one collar"
  }

  "the {loose.scroll.form} at {tip.x.abs().round()},{tip.y.round()} {plight}"
}

// Every scroll is of the same bar, so the nearest centre line has the nearest iron.
fn nearest_scroll(gate: Gate, spot: Spot) -> Int? {
  claim (result is none) == gate.scrolls.is_empty()

  // No scroll is nearer, and none that's drawn earlier is as near.
  claim if result is some(chosen) {
    every i, scroll in gate.scrolls {
      least = gate.scrolls[chosen].distance_to(spot.point())
      not (scroll.distance_to(spot.point()) < least)
        and (i >= chosen or scroll.distance_to(spot.point()) != least)
    }
  }

  gate.scrolls.find_min_by(scroll => scroll.distance_to(spot.point()))
}

spec fn is_chosen(pair: Int, gate: Gate, spots: [Spot]) -> Bool {
  any spot in spots {
    nearest_scroll(gate, spot) is some(index) and index / 2 == pair
  }
}

pub fn leave_out(gate: Gate, spots: [Spot]) -> Gate {
  spec staying = range_list(0, gate.pairs.size).filter(pair => not is_chosen(pair, gate, spots))

  // Just the pairs that are chosen in the whole design are left out, with their collars.
  claim if succeeds { gates.are_scrolls_of(result.scrolls, gate.scrolls, staying) }
  claim if succeeds {
    identical(result.collars, gates.collars_among(gate.collars, staying))
  }

  claim succeeds
    == ((spots.is_empty() or not gate.scrolls.is_empty()) and gate.holds_together(staying))

  chosen = spots.map(spot => (nearest_scroll(gate, spot) else fail Fault.no_scrolls) / 2)
  proof filter_same(
    range_list(0, gate.pairs.size),
    pair => not chosen.has(pair),
    pair => not is_chosen(pair, gate, spots),
  )
  gate.without(chosen) catch e { fail Fault.would_loosen(e.loose) }
}
