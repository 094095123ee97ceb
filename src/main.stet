// Reads the smith's order from the command line, saves the drawing and prints the list.
import cli
import io
import ./cut_list
import ./design { Drafts, Order }
import ./drawing
import ./frames { Frame }
import ./gaps
import ./scrolls { Bar, Form, Length }

// Fits mirrored pairs of iron scrolls into a gate's frame, saves a drawing, and prints the bars to
// cut. All lengths are in millimetres.
data Options {
  forms: Forms,        // a shape and its overall length, such as C300 or S240
  width: Length,       // the width inside the frame
  height: Length,      // the height inside the frame, up to the top of any arch
  arch: Int = 0,       // how much of that height is an arch
  gap: Length = 100,   // the widest ball that may pass through the gate
  bar: Bar = 6.0,      // the thickness of the scrolls' bar, seen from the front
  seed: Int = 1,       // another number gives another design
  drafts: Drafts = 4,  // how many designs to try while gaps remain
  out: cli.File,       // where to save the SVG
}
  where 0 <= arch <= height and arch <= width / 2,
    "--arch must be from 0 to half the width, and no more than the height"

type Forms = List<Form> where it.size > 0

Options is cli.Cli { forms as "SCROLL", out as "-o --out" }

fn main() -> u8 {
  options = cli.read<Options>("scrollwork") catch e { return cli.report(e) }
  if options.forms.first_where(form => not form.can_bend(options.bar)) is some(tight) {
    least = scrolls.least_size(options.bar)
    return io.report(
      2,
      "scrollwork: {tight} is too tight for this bar, which needs a size of {least} or more",
    )
  }

  // The design doesn't depend on the order of the forms, or on one being named twice.
  var forms = options.forms.sorted_by(form => (form.size, Int(form.shape)))
  forms.dedup()
  gate = design.design(Order {
    frame: Frame { width: options.width, height: options.height, rise: options.arch },
    bar: options.bar,
    forms,
    gap_limit: options.gap,
    seed: options.seed,
    drafts: options.drafts,
  })

  marks = gaps.marks_for(gate, options.gap)
  if gate.pairs.is_empty() and not marks.is_empty() {
    return io.report(1, "scrollwork: found no way to fasten a pair of these scrolls in this frame")
  }

  io.save(options.out.path(), drawing.svg(gate, marks, options.gap)) catch e {
    return io.report(3, "scrollwork: {e}")
  }

  io.write_stdout(cut_list.text(gate, marks, options.gap)) catch e {
    return io.report(3, "scrollwork: the list was lost: {e}")
  }

  0
}
