// Reads the smith's order from the command line, saves the drawing and prints the list.
import cli
import io
import system
import ./cut_list
import ./design { Drafts, Order }
import ./drawing
import ./frames { Frame, Position, Upright, position }
import ./gaps
import ./layouts
import ./members { Thickness }
import ./omissions { Spot }
import ./plans { Plan }
import ./scrolls { Bar, Form, Length }

// Fits mirrored pairs of iron scrolls into a gate's frame, saves a drawing, and prints the bars to
// cut. All lengths are in millimetres.
data Options {
  forms: Forms,                   // a shape and its overall length, such as C300 or S240
  width: Length,                  // the width inside the frame
  height: Length,                 // the height inside the frame, up to the top of any arch
  arch: Int = 0,                  // how much of that height is an arch
  rails: List<Position>,          // a level rail, with its middle this far above the inside bottom
  uprights: List<UprightOption>,  // a pair at X from the centre line, or X:LOW-HIGH between rails
  rail_size: Thickness = 20,      // the thickness of the rails, seen from the front
  upright_size: Thickness = 12,   // the thickness of the uprights, seen from the front
  gap: Length = 100,              // the widest ball that may pass through the gate
  bar: Bar = 6.0,                 // the thickness of the scrolls' bar, seen from the front
  seed: Int = 1,                  // another number gives another design
  drafts: Drafts = 4,             // how many designs to try while gaps remain
  spots: List<Spot>,              // leave out the pair of scrolls that's nearest this point
  out: cli.File,                  // where to save the SVG
}
  where 0 <= arch <= height and arch <= width / 2,
    "--arch must be from 0 to half the width, and no more than the height"

type Forms = List<Form> where it.size > 0

Options is cli.Cli {
  forms as "SCROLL",
  rails as "--rail Y",
  uprights as "--upright X",
  spots as "--omit X,Y",
  out as "-o --out"
}

// Without `ends`, an upright runs the whole height.
data UprightOption { x: Position, ends: (Position, Position)? }

UprightOption is Shown {
  fn text(self) -> Text {
    if @ends is some((low, high)) { "{@x}:{low}-{high}" } else { "{@x}" }
  }
}

UprightOption is FromText {
  misfit = "must be X or X:LOW-HIGH, in whole millimetres from 0 to 10000, such as 120:0-450"

  fn read(text: Str) -> UprightOption? {
    (x, range) = text.cut(':')
    (low, high) = range?.cut('-') else return UprightOption { x: try position(x), ends: none }
    UprightOption { x: try position(x), ends: (try position(low), try position(try high)) }
  }
}

// The frame doesn't depend on the order of the rails and uprights, or on one being given twice.
fn Options.frame(self) -> Frame {
  var rails = @rails.sorted()
  rails.dedup()
  var uprights = @uprights.map(option => {
    (low, high) = option.ends else (0, @height)
    Upright { x: option.x, low, high }
  })

  uprights.sort_by(upright => (upright.x, upright.low, upright.high))
  uprights.dedup()
  Frame {
    width: @width,
    height: @height,
    rise: @arch,
    rails,
    rail_size: @rail_size,
    uprights,
    upright_size: @upright_size,
  }
}

table Trouble  | exit_code: u8 {
  nothing_fits | 1
  wrong_order  | 2
  output_lost  | 3
}

data Failure { trouble: Trouble, message: LogLine }

fn wrong_order(message: Str) -> Failure {
  Failure { trouble: :wrong_order, message: system.unquoted_line(message) }
}

// Checks the options against each other, and returns the order that they give.
fn Options.checked_order(self) -> Order {
  if @forms.first_where(form => not form.can_bend(@bar)) is some(tight) {
    least = tight.shape.least_size(@bar)
    fail wrong_order("{tight} is too tight for this bar, which needs a size of {least} or more")
  }

  frame = @frame()
  if layouts.fault_in(frame) is some(fault) { fail wrong_order(fault.message()) }
  if @spots.first_where(spot => spot.is_outside(frame)) is some(stray) {
    fail wrong_order("--omit {stray} is outside the frame")
  }

  // The design doesn't depend on the order of the forms, or on one being named twice.
  var forms = @forms.sorted_by(form => (form.size, Int(form.shape)))
  forms.dedup()
  Order { frame, bar: @bar, forms, gap_limit: @gap, seed: @seed, drafts: @drafts }
}

fn plan_for(order: Order, spots: [Spot]) -> Plan {
  gate = design.design(order)
  if gate.pairs.is_empty() and gaps.widest_mark(gate, order.gap_limit) > 0 {
    fail Failure {
      trouble: :nothing_fits,
      message: "found no way to fasten a pair of these scrolls in this frame",
    }
  }

  Plan.of(gate, spots, order.gap_limit) catch fault { fail wrong_order(fault.message()) }
}

fn save_and_print(plan: Plan, out: Path) {
  list = cut_list.text(plan)
  io.save(out, drawing.svg(plan, caption: list)) catch e {
    fail Failure { trouble: :output_lost, message: "{e}" }
  }

  io.write_stdout(list) catch e {
    fail Failure { trouble: :output_lost, message: "the list was lost: {e}" }
  }
}

fn run(options: Options) {
  plan = plan_for(options.checked_order(), options.spots)
  save_and_print(plan, options.out.path())
}

pub fn main() -> u8 {
  options = cli.read<Options>("scrollwork") catch e { return cli.report(e) }
  run(options) catch e {
    return io.report(e.trouble.exit_code, "scrollwork: {e.message}")
  }

  0
}
