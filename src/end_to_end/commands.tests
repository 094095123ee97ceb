// Runs the real main on a simulated machine. Each run starts afresh, with an old drawing on disk.
import server/scenarios { CommandResult, read_file, run_command }
import /src/main as tool

const old_drawing = "old"

// Returns how the command ended, and what the drawing's file then holds.
fn run(order: Str) -> (CommandResult, Text) {
  var ended = CommandResult {}, drawing = ""
  scenarios.run(tool.main, autostart: false, files: [("gate.svg", old_drawing)], () => {
    ended = run_command("-o gate.svg {order}")
    drawing = read_file("gate.svg") else panic("a drawing is never removed")
  })

  (ended, drawing)
}

pub data Output { list: Text, drawing: Text }

// Expects the order to be carried out with no complaint.
pub fn make(order: Str) -> Output {
  (ended, drawing) = run(order)
  expect ended.exit_code == 0 and ended.stderr == "" and drawing != old_drawing
  Output { list: ended.stdout, drawing }
}

// Expects the order to print no list and to keep the old drawing, and returns its complaint.
pub fn refusal(order: Str, exit_code: Int = 2) -> Text {
  (ended, drawing) = run(order)
  expect ended.exit_code == exit_code and ended.stdout == "" and drawing == old_drawing
  ended.stderr
}
