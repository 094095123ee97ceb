// Leaves out the pairs that the smith points at.
import ./arcs { Point, point }
import ./frames { Frame, Position, position }
import ./gates { Gate, Loose }

// A point of the right half, from the centre line and from the bottom.
pub data Spot { x: Position, y: Position }

pub Spot is Shown {
  fn text(self) -> Text { "{@x},{@y}" }
}

pub Spot is FromText {
  misfit = "must be X,Y, in whole millimetres from 0 to 10000, such as 370,1000"

  fn read(text: Str) -> Spot? {
    (x, y) = text.cut(',')
    Spot { x: try position(x), y: try position(try y) }
  }
}

fn Spot.point(self) -> Point { point(F64(@x), F64(@y)) }

pub fn Spot.is_outside(self, frame: Frame) -> Bool { frame.side_of(2 * @x, 2 * @y) is :outside }

pub type Fault = no_scrolls | would_loosen(List<Loose>)

pub fn Fault.message(self) -> Text {
  match self {
    :no_scrolls => "--omit has nothing to leave out, since this design needs no scrolls"
    :would_loosen(loose) => {
      var phrases = loose.map(describe)
      phrases.dedup()  // Twins are described alike.
      "--omit would leave {phrases.join(", and ")}"
    }
  }
}

// A tip is inside its curl, so the smith can give this point to leave that pair out too.
fn describe(loose: Loose) -> Text {
  tip = loose.scroll.bar_ends()[0]
  missing = match loose.lack {
    :separate_fastenings => "two separate fastenings"
    :link_to_frame => "a link to the frame"
  }

  "the {loose.scroll.form} at {tip.x.abs().round()},{tip.y.round()} without {missing}"
}

// Every scroll is of the same bar, so the nearest centre line has the nearest iron.
fn nearest_pair(gate: Gate, spot: Spot) -> Int {
  nearest = gate.scrolls.find_min_by(scroll => scroll.distance_to(spot.point()))
  (nearest else fail Fault.no_scrolls) / 2
}

pub fn leave_out(gate: Gate, spots: [Spot]) -> Gate {
  chosen = spots.map(spot => nearest_pair(gate, spot))
  gate.without(chosen) catch e { fail Fault.would_loosen(e.loose) }
}
