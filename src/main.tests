// These tests run the real main on a simulated machine.
import server/scenarios { CommandResult, read_file, run_command }

fn with_tool(scene: fn()) {
  scenarios.run(main, autostart: false, files: [("gate.svg", "old")], scene)
}

fn run(rest: Str) -> CommandResult { run_command("--width 500 --height 500 -o gate.svg {rest}") }

test "it saves the drawing, and prints the list that's under it" with scenarios {
  with_tool(() => {
    done = run("C240 S200 C110")
    expect done.exit_code == 0 and done.stderr == ""
    expect done.stdout.starts_with("Frame 500 x 500 mm, bar 6 mm\n")
    picture = read_file("gate.svg") else panic("it was saved")
    expect done.stdout.lines().all(line => picture.contains(">{line}</text>"))

    expect run("c110 S200 C240 C110") == done
    expect read_file("gate.svg") == picture
  })
}

test "a frame with no wide gap stays empty" with scenarios {
  with_tool(() => { expect run("C240 --gap 500").stdout.contains("Collars: 0 ") })
}

test "if no scroll fits, it says so and keeps the old drawing" with scenarios {
  with_tool(() => {
    stderr = "scrollwork: found no way to fasten a pair of these scrolls in this frame\n"
    expect run("C900") == CommandResult { exit_code: 1, stderr }
    expect read_file("gate.svg") == "old"
  })
}

test "a wrong order is refused, with the reason" with scenarios {
  with_tool(() => {
    for (rest, reason) in [
      ("", "SCROLL"),
      ("Q240", "must be C or S and a size"),
      ("C240 C89", "C89 is too tight for this bar, which needs a size of 90 or more"),
      ("C240 --arch 251", "--arch must be"),
      ("C240 --arch -1", "--arch must be"),
      ("C240 --gap 0", "--gap"),
      ("C240 --bar 0", "--bar"),
      ("C240 --bar nan", "--bar"),
      ("C240 --drafts 0", "--drafts"),
      ("C240 --height 10001", "--height"),
    ] {
      refused = run(rest)
      expect refused.exit_code == 2 and refused.stdout == "" and refused.stderr.contains(reason)
    }

    expect read_file("gate.svg") == "old"
  })
}

test "no list is printed for a drawing that wasn't saved" with scenarios {
  with_tool(() => {
    lost = run("C240 -o missing/gate.svg")
    expect lost.exit_code == 3 and lost.stdout == ""
  })
}
