// Gives the command whole orders, and looks at what it prints and saves. end_to_end/ has the orders
// whose drawings are inspected, and those that leave pairs out.
import server/scenarios
import ./end_to_end/commands { make, refusal }

const square = "--width 500 --height 500"
const nothing_fits = "scrollwork: found no way to fasten a pair of these scrolls in this frame\n"

test "it saves the drawing, and prints the list that's under it" with scenarios {
  made = make("{square} C240 S200 C110")
  expect made.list.starts_with("Frame 500 x 500 mm, bar 6 mm\n")
  expect made.list.lines().all(line => made.drawing.contains(">{line}</text>"))
  expect make("{square} c110 S200 C240 C110") == made
}

test "README.md's gate has the list that's shown, however its forms are given" with scenarios {
  set_time_limit(120s)
  order = "--width 900 --height 1400 --arch 250 c110 C180 s360 C300 C110"
  expect make(order).list == """
    Frame 900 x 1400 mm, arch 250 mm, bar 6 mm

    Scroll  Count  Each (mm)  Total (mm)
    C300       12       1009       12108
    S360       10        934        9340
    C180        4        597        2388
    C110       34        357       12138
    All        60                  35974

    Collars: 167 (36 to the frame, 131 between scrolls)
    Gaps over 100 mm: none

    """
}

test "each seed gives its own design, and the default is 1" with scenarios {
  set_time_limit(120s)
  order = "{square} C240 S160 --drafts 1"
  seeds = [1, 2, 3, 0, -1, 4_294_967_297, Int.max_value(), Int.min_value()]
  drawings = seeds.map(seed => make("{order} --seed {seed}").drawing)
  expect Set.of(drawings).size == seeds.size
  expect make(order).drawing == drawings[0]
}

// With these seeds, the fourth or the fifth draft is better than all before it.
test "it makes as many drafts as it's asked for, and the default is 4" with scenarios {
  set_time_limit(120s)
  (seed, better) = each((4, 4), (10, 5))
  order = "{square} C240 S160 --gap 60 --seed {seed}"
  widest = [better - 1, better].map(drafts => {
    line = make("{order} --drafts {drafts}").list.cut_text("the widest ").1 else ""
    line.trim_suffix(" mm\n").to_int() else panic("gaps remain")
  })

  expect widest[1] < widest[0]
  expect make(order) == make("{order} --drafts 4")
}

// This C only just fits. The first three drafts are empty, and the fourth has a pair that leaves
// the widest gap as it was.
test "a draft with scrolls is kept, though an empty one has no wider gap" with scenarios {
  order = "--width 372 --height 1807 --arch 183 --seed 17 C349"
  expect refusal("{order} --drafts 3", exit_code: 1) == nothing_fits
  expect make(order).list.ends_with("the widest 372 mm\n")
}

test "of drafts with the same widest gap, the one with fewest marks is listed" with scenarios {
  set_time_limit(120s)
  order = "--width 168 --height 1574 --seed 52 S251"
  expect make(order).list == """
    Frame 168 x 1574 mm, bar 6 mm

    Scroll  Count  Each (mm)  Total (mm)
    S251       10        646        6460
    All        10                   6460

    Collars: 23 (14 to the frame, 9 between scrolls)
    Gaps over 100 mm: 2 marked, the widest 168 mm

    """
}

test "a frame with no wide gap stays empty" with scenarios {
  expect make("{square} C240 --gap 500").list.contains("Collars: 0 ")
}

// The whole list of a gate that needs no scrolls. `members` has the line of each rail and upright.
fn bare_list(frame: Str, members: [Str] = [], limit: Int = 100) -> Text {
  paragraph: Text = if members.is_empty() { "" } else { members.join("\n") + "\n\n" }
  on_members = if members.is_empty() { "" } else { " 0 to rails and uprights," }
  """
    Frame {frame}, bar 6 mm

    Scroll  Count  Each (mm)  Total (mm)
    All         0                      0

    {paragraph}Collars: 0 (0 to the frame,{on_members} 0 between scrolls)
    Gaps over {limit} mm: none

    """
}

test "a frame that passes a ball of just the limit has no gap over it" with scenarios {
  (order, frame, limit) = each(
    ("--width 1000 --height 100", "1000 x 100 mm", 100),
    ("--width 1000 --height 104", "1000 x 104 mm", 104),
    ("--width 206 --height 103 --arch 103", "206 x 103 mm, arch 103 mm", 103),
  )
  expect make("{order} --gap {limit} C90").list == bare_list(frame, limit: limit)
}

test "a gap that's barely over the limit is refused if no scroll fits" with scenarios {
  order = each(
    "--width 1000 --height 104 --gap 100 C2000",
    "--width 1000 --height 101 --gap 100 C2000",
    "--width 206 --height 103 --arch 103 --gap 102 C2000",
    "--width 104 --height 104 --gap 103 C300",
  )
  expect refusal(order, exit_code: 1) == nothing_fits
}

test "if no scroll fits, it says so and keeps the old drawing" with scenarios {
  expect refusal("{square} C900", exit_code: 1) == nothing_fits
}

test "a wrong order is refused, with the reason" with scenarios {
  for (rest, reason) in [
    ("", "SCROLL"),
    ("Q240", "must be C or S and a size"),
    ("C240 C89", "C89 is too tight for this bar, which needs a size of 90 or more"),
    ("C240 --arch 251", "--arch must be"),
    ("C240 --width 501 --arch 251", "--arch must be"),
    ("C240 --arch -1", "--arch must be"),
    ("C240 --gap 0", "--gap"),
    ("C240 --bar 0", "--bar"),
    ("C240 --bar nan", "--bar"),
    ("C240 --drafts 0", "--drafts"),
    ("C240 --height 10001", "--height"),
  ] {
    expect refusal("{square} {rest}").contains(reason)
  }
}

fn too_tight(form: Str, least: Int) -> Text {
  "scrollwork: {form} is too tight for this bar, which needs a size of {least} or more\n"
}

test "a C of just 15 bars is accepted, and a refusal names that size" with scenarios {
  expect make("{square} C249 --bar 16.6").list == """
    Frame 500 x 500 mm, bar 16.6 mm

    Scroll  Count  Each (mm)  Total (mm)
    C249        6        798        4788
    All         6                   4788

    Collars: 17 (12 to the frame, 5 between scrolls)
    Gaps over 100 mm: 4 marked, the widest 145 mm

    """
  expect refusal("{square} C248 --bar 16.6") == too_tight("C248", 249)
}

test "a C of just 15 bars is used, though some of its placements are cramped" with scenarios {
  set_time_limit(120s)
  order = "--width 404 --height 408 --arch 193 --bar 3 --gap 22 --drafts 1 --seed 2841 C45 C196 S83"
  expect make(order).list == """
    Frame 404 x 408 mm, arch 193 mm, bar 3 mm

    Scroll  Count  Each (mm)  Total (mm)
    C196        6        663        3978
    S83        28        211        5908
    C45        32        145        4640
    All        66                  14526

    Collars: 190 (24 to the frame, 166 between scrolls)
    Gaps over 22 mm: 35 marked, the widest 41 mm

    """
}

test "an S that's too tight to fill a gate is refused" with scenarios {
  (order, form, least) = each(
    ("--width 425 --height 814 --bar 12 --gap 45 S180", "S180", 240),
    ("--width 3000 --height 2000 S90", "S90", 120),
    ("--width 3000 --height 2000 S80", "S80", 120),
  )
  expect refusal(order) == too_tight(form, least)
}

test "an S that's too tight to close a collar on is refused, even among good forms" with scenarios {
  (rest, form, least) = each(
    ("S100", "S100", 120),
    ("S116", "S116", 120),
    ("C90 S119 S120", "S119", 120),
    ("--bar 6.35 C96 S126", "S126", 127),
  )
  expect refusal("--width 400 --height 400 {rest}") == too_tight(form, least)
}

test "an S of just 20 bars is accepted" with scenarios {
  expect make("--width 400 --height 400 S120").list == """
    Frame 400 x 400 mm, bar 6 mm

    Scroll  Count  Each (mm)  Total (mm)
    S120       18        301        5418
    All        18                   5418

    Collars: 48 (20 to the frame, 28 between scrolls)
    Gaps over 100 mm: none

    """
}

test "no list is printed for a drawing that wasn't saved" with scenarios {
  expect refusal("{square} C240 -o missing/gate.svg", exit_code: 3).contains("missing")
}

const dog_bars = "--width 324 --height 520 --rail 410 --upright 56:0-410"

test "panels that pass a ball of just the limit stay empty" with scenarios {
  expect make("{dog_bars} C90").list == bare_list("324 x 520 mm", [
    "Rail at 410: 1 x 324 mm, 20 mm thick",
    "Upright at 56, from 0 to 410: 2 x 400 mm, 12 mm thick",
  ])
}

test "a rail that's 1 mm thinner leaves a gap, which is refused if no scroll fits" with scenarios {
  expect refusal("{dog_bars} --rail-size 19 C2000", exit_code: 1) == nothing_fits
}

test "an arch shortens rails and uprights, and a full upright may be given either way"
    with scenarios {
  members = "--upright 112 --rail 500 --upright 0 --upright 112:0-600"
  order = "--width 436 --height 600 --arch 218 {members}"
  expect make("{order} C90").list == bare_list("436 x 600 mm, arch 218 mm", [
    "Rail at 500: 1 x 379 mm, 20 mm thick",
    "Upright at 0, from 0 to 600: 1 x 600 mm, 12 mm thick",
    "Upright at 112, from 0 to 600: 2 x 573 mm, 12 mm thick",
  ])
}

test "rails and uprights are listed once each and in order, however they're given" with scenarios {
  rails = "--rail 500 --rail 100 --rail 380 --rail 100 --rail-size 25"
  uprights = "--upright-size 16 --upright 0:500-900 --upright 0:100-380"
  expect make("--width 216 --height 900 {rails} {uprights} C90").list == bare_list("216 x 900 mm", [
    "Rail at 100: 1 x 216 mm, 25 mm thick",
    "Rail at 380: 1 x 216 mm, 25 mm thick",
    "Rail at 500: 1 x 216 mm, 25 mm thick",
    "Upright at 0, from 100 to 380: 1 x 255 mm, 16 mm thick",
    "Upright at 0, from 500 to 900: 1 x 388 mm, 16 mm thick",
  ])
}

test "a wrong rail or upright is refused, naming the option" with scenarios {
  garden = "--width 900 --height 1400"
  arched = "--width 436 --height 600 --arch 218"
  for (order, reason) in [
    ("{garden} --rail 400 --rail 420", "--rail 420 touches or passes the rail at 400"),
    ("{garden} --rail 1390", "--rail 1390 touches or passes the bottom or the top"),
    ("{garden} --rail -450", "--rail"),
    ("{garden} --rail 450.5", "--rail"),
    ("{garden} --rail 9223372036854775807", "--rail"),
    ("{garden} --rail-size 0", "--rail-size"),
    ("{garden} --upright-size 101", "--upright-size"),
    ("{garden} --upright 6", "--upright 6 touches or passes its own mirror image"),
    ("{garden} --upright 444", "--upright 444 touches or passes a side"),
    ("{garden} --rail 450 --upright 90 --upright 90:0-450", "--upright 90:0-1400 touches"),
    ("{garden} --rail 450 --upright 100:0-400", "--upright 100:0-400 must end at"),
    ("{garden} --rail 450 --upright 100:10-450", "--upright 100:10-450 must begin at"),
    ("{arched} --rail 580 --upright 112:0-580", "--upright 112:0-580 has an end that isn't"),
  ] {
    expect refusal("{order} C300").contains(reason)
  }

  for text in ["-50", "5.5", "50:", "50:0", "50:0-", ":0-500", "50:0-500-500", "10001"] {
    expect refusal("{square} C240 --upright {text}").contains("--upright must be X or X:LOW-HIGH")
  }
}

test "a job where no scroll fits still exits with 1, if its points are good" with scenarios {
  expect refusal("{square} C900 --omit 250,500", exit_code: 1) == nothing_fits
  expect refusal("{square} C900 --omit 250,501").contains("is outside the frame")
}
