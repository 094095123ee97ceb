// Gives the command whole orders, and looks at what it prints and saves.
import random
import server/scenarios
import ./commands { make, refusal }
import ./fixtures
import ./inspection { Job, inspect, read_ironwork }
import ./scrolls { Shape }

const square = "--width 500 --height 500"
const nothing_fits = "scrollwork: found no way to fasten a pair of these scrolls in this frame\n"

test "it saves the drawing, and prints the list that's under it" with scenarios {
  made = make("{square} C240 S200 C110")
  expect made.list.starts_with("Frame 500 x 500 mm, bar 6 mm\n")
  expect made.list.lines().all(line => made.drawing.contains(">{line}</text>"))
  expect make("{square} c110 S200 C240 C110") == made
}

test "each seed gives its own design, and the default is 1" with scenarios {
  set_time_limit(120s)
  order = "{square} C240 S160 --drafts 1"
  seeds = [1, 2, 3, 0, -1, 4_294_967_297, Int.max_value(), Int.min_value()]
  drawings = seeds.map(seed => make("{order} --seed {seed}").drawing)
  expect Set.of(drawings).size == seeds.size
  expect make(order).drawing == drawings[0]
}

// With these seeds, the fourth or the fifth draft is better than all before it.
test "it makes as many drafts as it's asked for, and the default is 4" with scenarios {
  set_time_limit(120s)
  (seed, better) = each((4, 4), (10, 5))
  order = "{square} C240 S160 --gap 60 --seed {seed}"
  widest = [better - 1, better].map(drafts => {
    line = make("{order} --drafts {drafts}").list.cut_text("the widest ").1 else ""
    line.trim_suffix(" mm\n").to_int() else panic("gaps remain")
  })

  expect widest[1] < widest[0]
  expect make(order) == make("{order} --drafts 4")
}

// This C only just fits. The first three drafts are empty, and the fourth has a pair that leaves
// the widest gap as it was.
test "a draft with scrolls is kept, though an empty one has no wider gap" with scenarios {
  order = "--width 372 --height 1807 --arch 183 --seed 17 C349"
  expect refusal("{order} --drafts 3", exit_code: 1) == nothing_fits
  expect make(order).list.ends_with("the widest 372 mm\n")
}

test "a frame with no wide gap stays empty" with scenarios {
  expect make("{square} C240 --gap 500").list.contains("Collars: 0 ")
}

// The whole list of a gate that needs no scrolls. `members` has the line of each rail and upright.
fn bare_list(frame: Str, members: [Str] = [], limit: Int = 100) -> Text {
  paragraph: Text = if members.is_empty() { "" } else { members.join("\n") + "\n\n" }
  on_members = if members.is_empty() { "" } else { " 0 to rails and uprights," }
  """
    Frame {frame}, bar 6 mm

    Scroll  Count  Each (mm)  Total (mm)
    All         0                      0

    {paragraph}Collars: 0 (0 to the frame,{on_members} 0 between scrolls)
    Gaps over {limit} mm: none

    """
}

test "a frame that passes a ball of just the limit has no gap over it" with scenarios {
  (order, frame, limit) = each(
    ("--width 1000 --height 100", "1000 x 100 mm", 100),
    ("--width 1000 --height 104", "1000 x 104 mm", 104),
    ("--width 206 --height 103 --arch 103", "206 x 103 mm, arch 103 mm", 103),
  )
  expect make("{order} --gap {limit} C90").list == bare_list(frame, limit: limit)
}

test "a gap that's barely over the limit is refused if no scroll fits" with scenarios {
  order = each(
    "--width 1000 --height 104 --gap 100 C2000",
    "--width 1000 --height 101 --gap 100 C2000",
    "--width 206 --height 103 --arch 103 --gap 102 C2000",
    "--width 104 --height 104 --gap 103 C300",
  )
  expect refusal(order, exit_code: 1) == nothing_fits
}

test "if no scroll fits, it says so and keeps the old drawing" with scenarios {
  expect refusal("{square} C900", exit_code: 1) == nothing_fits
}

test "a wrong order is refused, with the reason" with scenarios {
  for (rest, reason) in [
    ("", "SCROLL"),
    ("Q240", "must be C or S and a size"),
    ("C240 C89", "C89 is too tight for this bar, which needs a size of 90 or more"),
    ("C240 --arch 251", "--arch must be"),
    ("C240 --arch -1", "--arch must be"),
    ("C240 --gap 0", "--gap"),
    ("C240 --bar 0", "--bar"),
    ("C240 --bar nan", "--bar"),
    ("C240 --drafts 0", "--drafts"),
    ("C240 --height 10001", "--height"),
  ] {
    expect refusal("{square} {rest}").contains(reason)
  }
}

fn too_tight(form: Str, least: Int) -> Text {
  "scrollwork: {form} is too tight for this bar, which needs a size of {least} or more\n"
}

test "a C of just 15 bars is accepted, and a refusal names that size" with scenarios {
  _ = make("{square} C249 --bar 16.6")
  expect refusal("{square} C248 --bar 16.6") == too_tight("C248", 249)
}

test "an S that's too tight to fill a gate is refused" with scenarios {
  (order, form, least) = each(
    ("--width 425 --height 814 --bar 12 --gap 45 S180", "S180", 240),
    ("--width 3000 --height 2000 S90", "S90", 120),
    ("--width 3000 --height 2000 S80", "S80", 120),
  )
  expect refusal(order) == too_tight(form, least)
}

test "an S that's too tight to close a collar on is refused, even among good forms" with scenarios {
  (rest, form, least) = each(
    ("S100", "S100", 120),
    ("S116", "S116", 120),
    ("C90 S119 S120", "S119", 120),
    ("--bar 6.35 C96 S126", "S126", 127),
  )
  expect refusal("--width 400 --height 400 {rest}") == too_tight(form, least)
}

test "an S of just 20 bars is accepted" with scenarios {
  expect make("--width 400 --height 400 S120").list == """
    Frame 400 x 400 mm, bar 6 mm

    Scroll  Count  Each (mm)  Total (mm)
    S120       18        301        5418
    All        18                   5418

    Collars: 48 (20 to the frame, 28 between scrolls)
    Gaps over 100 mm: none

    """
}

test "no list is printed for a drawing that wasn't saved" with scenarios {
  expect refusal("{square} C240 -o missing/gate.svg", exit_code: 3).contains("missing")
}

const dog_bars = "--width 324 --height 520 --rail 410 --upright 56:0-410"

test "panels that pass a ball of just the limit stay empty" with scenarios {
  expect make("{dog_bars} C90").list == bare_list("324 x 520 mm", [
    "Rail at 410: 1 x 324 mm, 20 mm thick",
    "Upright at 56, from 0 to 410: 2 x 400 mm, 12 mm thick",
  ])
}

test "a rail that's 1 mm thinner leaves a gap, which is refused if no scroll fits" with scenarios {
  expect refusal("{dog_bars} --rail-size 19 C2000", exit_code: 1) == nothing_fits
}

test "an arch shortens rails and uprights, and a full upright may be given either way"
    with scenarios {
  members = "--upright 112 --rail 500 --upright 0 --upright 112:0-600"
  order = "--width 436 --height 600 --arch 218 {members}"
  expect make("{order} C90").list == bare_list("436 x 600 mm, arch 218 mm", [
    "Rail at 500: 1 x 379 mm, 20 mm thick",
    "Upright at 0, from 0 to 600: 1 x 600 mm, 12 mm thick",
    "Upright at 112, from 0 to 600: 2 x 573 mm, 12 mm thick",
  ])
}

test "rails and uprights are listed once each and in order, however they're given" with scenarios {
  rails = "--rail 500 --rail 100 --rail 380 --rail 100 --rail-size 25"
  uprights = "--upright-size 16 --upright 0:500-900 --upright 0:100-380"
  expect make("--width 216 --height 900 {rails} {uprights} C90").list == bare_list("216 x 900 mm", [
    "Rail at 100: 1 x 216 mm, 25 mm thick",
    "Rail at 380: 1 x 216 mm, 25 mm thick",
    "Rail at 500: 1 x 216 mm, 25 mm thick",
    "Upright at 0, from 100 to 380: 1 x 255 mm, 16 mm thick",
    "Upright at 0, from 500 to 900: 1 x 388 mm, 16 mm thick",
  ])
}

test "a wrong rail or upright is refused, naming the option" with scenarios {
  garden = "--width 900 --height 1400"
  arched = "--width 436 --height 600 --arch 218"
  for (order, reason) in [
    ("{garden} --rail 400 --rail 420", "--rail 420 touches or passes the rail at 400"),
    ("{garden} --rail 1390", "--rail 1390 touches or passes the bottom or the top"),
    ("{garden} --rail -450", "--rail"),
    ("{garden} --rail 450.5", "--rail"),
    ("{garden} --rail 9223372036854775807", "--rail"),
    ("{garden} --rail-size 0", "--rail-size"),
    ("{garden} --upright-size 101", "--upright-size"),
    ("{garden} --upright 6", "--upright 6 touches or passes its own mirror image"),
    ("{garden} --upright 444", "--upright 444 touches or passes a side"),
    ("{garden} --rail 450 --upright 90 --upright 90:0-450", "--upright 90:0-1400 touches"),
    ("{garden} --rail 450 --upright 100:0-400", "--upright 100:0-400 must end at"),
    ("{garden} --rail 450 --upright 100:10-450", "--upright 100:10-450 must begin at"),
    ("{arched} --rail 580 --upright 112:0-580", "--upright 112:0-580 has an end that isn't"),
  ] {
    expect refusal("{order} C300").contains(reason)
  }

  for text in ["-50", "5.5", "50:", "50:0", "50:0-", ":0-500", "50:0-500-500", "10001"] {
    expect refusal("{square} C240 --upright {text}").contains("--upright must be X or X:LOW-HIGH")
  }
}

const garden_gate = "--width 900 --height 1400 --arch 250 --gap 100 C300 S360 C180 C110"

test "a pair is left out, and the gaps are measured afresh" with scenarios {
  set_time_limit(120s)
  expect make("{garden_gate} --omit 370,1000").list == """
    Frame 900 x 1400 mm, arch 250 mm, bar 6 mm

    Scroll  Count  Each (mm)  Total (mm)
    C300       12       1009       12108
    S360       10        934        9340
    C180        4        597        2388
    C110       32        357       11424
    All        58                  35260

    Collars: 161 (34 to the frame, 127 between scrolls)
    Gaps over 100 mm: 2 marked, the widest 105 mm
    Left out: 2 scrolls

    """
}

test "leaving out a pair needn't open a gap" with scenarios {
  set_time_limit(120s)
  expect make("{garden_gate} --omit 290,500").list == """
    Frame 900 x 1400 mm, arch 250 mm, bar 6 mm

    Scroll  Count  Each (mm)  Total (mm)
    C300       12       1009       12108
    S360       10        934        9340
    C180        4        597        2388
    C110       32        357       11424
    All        58                  35260

    Collars: 159 (36 to the frame, 123 between scrolls)
    Gaps over 100 mm: none
    Left out: 2 scrolls

    """
}

test "two points that choose the same pair leave it out once" with scenarios {
  set_time_limit(120s)
  expect make("{garden_gate} --omit 370,1220 --omit 370,1000 --omit 365,1222").list == """
    Frame 900 x 1400 mm, arch 250 mm, bar 6 mm

    Scroll  Count  Each (mm)  Total (mm)
    C300       12       1009       12108
    S360       10        934        9340
    C180        4        597        2388
    C110       30        357       10710
    All        56                  34546

    Collars: 155 (30 to the frame, 125 between scrolls)
    Gaps over 100 mm: 4 marked, the widest 124 mm
    Left out: 4 scrolls

    """
}

test "a pair is left out of a gate with a rail and an upright" with scenarios {
  set_time_limit(120s)
  expect make("{garden_gate} --rail 450 --upright 0 --omit 80,610").list == """
    Frame 900 x 1400 mm, arch 250 mm, bar 6 mm

    Scroll  Count  Each (mm)  Total (mm)
    C300       14       1009       14126
    S360        8        934        7472
    C180        2        597        1194
    C110       22        357        7854
    All        46                  30646

    Rail at 450: 1 x 900 mm, 20 mm thick
    Upright at 0, from 0 to 1400: 1 x 1400 mm, 12 mm thick

    Collars: 126 (28 to the frame, 20 to rails and uprights, 78 between scrolls)
    Gaps over 100 mm: 2 marked, the widest 105 mm
    Left out: 2 scrolls

    """
}

test "every scroll may be left out, by a point on the frame's edge" with scenarios {
  expect make("--width 150 --height 150 C110 --omit 75,0").list == """
    Frame 150 x 150 mm, bar 6 mm

    Scroll  Count  Each (mm)  Total (mm)
    All         0                      0

    Collars: 0 (0 to the frame, 0 between scrolls)
    Gaps over 100 mm: 1 marked, the widest 150 mm
    Left out: 2 scrolls

    """
}

test "an --omit that can't be carried out is refused, and nothing is saved" with scenarios {
  for (order, reason) in [
    ("{garden_gate} --omit 400,1300", "--omit 400,1300 is outside the frame"),
    ("{garden_gate} --omit 370,1000 --omit 451,0", "--omit 451,0 is outside the frame"),
    ("{garden_gate} --omit 370", "--omit must be X,Y"),
    ("{garden_gate} --omit -370,1000", "--omit must be X,Y"),
    ("{garden_gate} --omit 0,9223372036854775807", "--omit must be X,Y"),
    ("--width 100 --height 100 C110 --omit 20,50", "--omit has nothing to leave out"),
  ] {
    expect refusal(order).contains(reason)
  }
}

test "an --omit that would leave scrolls hanging on one collar is refused" with scenarios {
  set_time_limit(120s)
  (rest, named) = each(
    ("--omit 82,302 --omit 34,174", "the C300 at 138,218"),
    ("--seed 8 --omit 39,423", "the C180 at 149,479"),
    ("--rail 450 --upright 0 --seed 4 --omit 42,518", "at 204,762"),
  )
  expect refusal("{garden_gate} {rest}").contains("{named} hanging on one collar")
}

test "hanging scrolls are named with the other loose ones, and may be left out too" with scenarios {
  set_time_limit(480s)
  order = "{garden_gate} --omit 82,302"
  expect refusal(order)
    == "scrollwork: --omit would leave the C300 at 138,218 hanging on one collar, "
      + "and the C110 at 34,174 without two separate fastenings, "
      + "and the C110 at 215,222 hanging on one collar\n"
  expect make("{order} --omit 34,174 --omit 138,218 --omit 215,222").list == """
    Frame 900 x 1400 mm, arch 250 mm, bar 6 mm

    Scroll  Count  Each (mm)  Total (mm)
    C300       10       1009       10090
    S360        8        934        7472
    C180        4        597        2388
    C110       30        357       10710
    All        52                  30660

    Collars: 144 (32 to the frame, 112 between scrolls)
    Gaps over 100 mm: 6 marked, the widest 373 mm
    Left out: 8 scrolls

    """
}

test "a job where no scroll fits still exits with 1, if its points are good" with scenarios {
  expect refusal("{square} C900 --omit 250,500", exit_code: 1) == nothing_fits
  expect refusal("{square} C900 --omit 250,501").contains("is outside the frame")
}

const odd_jobs: List<Job> = [
  // a fanlight
  Job { width: 900, height: 450, arch: 450, bar: 6.0, gap: 80, sizes: "C260 S200 C100" },
  // only an arch
  Job { width: 1201, height: 200, arch: 200, bar: 4.0, gap: 50, sizes: "S200 C90" },
  // sharp corners in thick iron
  Job { width: 1200, height: 200, arch: 200, bar: 10.0, gap: 60, sizes: "C150" },
  Job { width: 240, height: 1500, arch: 1, bar: 6.35, gap: 90, sizes: "S250" },  // a narrow panel
  // no gap is small enough
  Job { width: 600, height: 600, arch: 0, bar: 6.0, gap: 1, sizes: "C300 S120" },
  // the tightest curls
  Job { width: 800, height: 800, arch: 0, bar: 12.0, gap: 60, sizes: "C180 S240" },
  Job { width: 100, height: 120, arch: 30, bar: 1.0, gap: 12, sizes: "C40 S20" },  // a model
  // collars close to the tips
  Job { width: 448, height: 502, arch: 173, bar: 6.0, gap: 23, sizes: "C658 S274 S120 C90" },
  // curls in curls
  Job { width: 1300, height: 1100, arch: 0, bar: 6.0, gap: 120, sizes: "C1000 C110" },
  // scrolls that rest on a large curl's tip
  Job { width: 1300, height: 1100, arch: 0, bar: 6.0, gap: 70, sizes: "C1000 C110" },
]

test "a frieze that's barely taller than the gap limit gets its scrolls" with scenarios {
  (width, height, sizes) = each((2000, 110, "C180"), (1000, 104, "C90"))
  job = Job { width, height, arch: 0, bar: 6.0, gap: 100, sizes }
  inspect(job, make(job.order()))
}

test "the drawing of an odd job keeps every rule" with scenarios {
  set_time_limit(120s)
  job = odd_jobs[each(0..odd_jobs.size)]
  inspect(job, make(job.order()))
}

test "the drawing of a job with the smallest form that's accepted keeps every rule" with scenarios {
  set_time_limit(120s)
  (shape, bar) = (each(Shape.all), each(1.0, 6.0, 6.35))
  form = fixtures.smallest_form(shape, bar)
  side = 4 * form.size
  job = Job { width: side, height: side, arch: 0, bar, gap: form.size / 2, sizes: "{form}" }
  inspect(job, make(job.order()))
}

// The best placement has a collar between the curls of a C96, with 0.246 bars to spare.
test "a collar that's barely short of room from its own curl isn't used" with scenarios {
  set_time_limit(120s)
  sizes = "C96 C407 C203"
  job = Job { width: 900, height: 956, arch: 0, bar: 6.35, gap: 39, sizes, seed: 1741 }
  inspect(job, make(job.order()))
}

// This one is between the curls of a C90, with 0.253 bars to spare.
test "a collar that barely has room from its own curl is used" with scenarios {
  set_time_limit(120s)
  frame =
    "--width 851 --height 795 --arch 332 --rail 387 --rail-size 22 --upright 0 --upright-size 13"
  made = make("{frame} --gap 30 --drafts 1 --seed 1013 C90 S380 S358")
  expect made.drawing.contains("class='collar' transform='translate(378.914 -68.794)")
}

test "the drawing of a random job keeps every rule" with scenarios {
  set_time_limit(120s)
  var rng = random.new(each(0..16))
  (width, height) = (rng.between(450, 1000), rng.between(450, 1000))
  job = Job {
    width,
    height,
    arch: rng.below(2) * rng.below(min(height, width / 2)),
    bar: F64(rng.between(8, 16)) / 2.0,
    gap: rng.between(40, 200),
    sizes: "C{rng.between(120, 450)} S{rng.between(160, 300)}",
  }

  inspect(job, make(job.order()))
}

const wicket = Job { width: 600, height: 700, arch: 0, bar: 6.0, gap: 80, sizes: "C240 S200 C100" }

// Its rail and its upright are thinner than a collar's lip.
const wiry_wicket = Job {
  ..wicket,
  rails: [300],
  rail_size: 1,
  uprights: [(0, 0, 700)],
  upright_size: 1,
}

// It has dog bars under a lock rail, and a middle upright over it.
const dog_bar_wicket = Job {
  ..wicket,
  rails: [250],
  uprights: [(0, 250, 700), (60, 0, 250), (180, 0, 250)],
}

const divided_jobs: List<Job> = [
  wiry_wicket,
  dog_bar_wicket,
  // the thickest iron
  Job { ..wicket, rails: [300], rail_size: 100, uprights: [(0, 0, 700)], upright_size: 100 },
  // no room for a lip behind any of them
  Job { ..wicket, rails: [12, 400, 422], uprights: [(7, 0, 700), (292, 0, 700)] },
  // barely room
  Job { ..wicket, rails: [14, 400, 424], uprights: [(10, 0, 700), (290, 0, 700)] },
  // a rail across the arch's spring, and an upright that meets the arch inside a rail
  Job { ..wicket, arch: 300, rails: [400, 640, 689], uprights: [(180, 0, 700)] },
  // a collar on the arch that leans out over the end of a rail
  Job {
    width: 943,
    height: 928,
    arch: 467,
    bar: 8.0,
    gap: 99,
    sizes: "C272 S235",
    rails: [94, 439, 450, 672, 811],
    rail_size: 1,
    uprights: [(0, 439, 811), (180, 0, 439), (201, 0, 450), (319, 439, 672), (387, 94, 672)],
    upright_size: 1,
  },
]

test "the drawing of an odd job with rails and uprights keeps every rule" with scenarios {
  set_time_limit(120s)
  job = divided_jobs[each(0..divided_jobs.size)]
  inspect(job, make(job.order()))
}

// No pair fits in the middle panel, which has the widest gaps.
test "a panel that takes no scroll is marked, and the others are still filled" with scenarios {
  job = Job { ..wicket, width: 490, height: 600, sizes: "C200", uprights: [(91, 0, 600)] }
  made = make(job.order())
  inspect(job, made)
  expect made.drawing.contains("the widest 170 mm")
}

test "the drawing of a random job with rails and uprights keeps every rule" with scenarios {
  set_time_limit(120s)
  var rng = random.new(each(0..16))
  (width, height) = (rng.between(600, 1000), rng.between(600, 1000))
  arch = rng.below(2) * rng.below(width / 2)
  frame = fixtures.divided(Frame { width, height, rise: arch }, rng.between(1, 3), edit rng)
  job = Job {
    width,
    height,
    arch,
    bar: F64(rng.between(8, 16)) / 2.0,
    gap: rng.between(40, 120),
    sizes: "C{rng.between(120, 300)} S{rng.between(160, 240)}",
    rails: frame.rails.map(y => Int(y)),
    rail_size: frame.rail_size,
    uprights: frame.uprights.map(upright => (Int(upright.x), Int(upright.low), Int(upright.high))),
    upright_size: frame.upright_size,
  }

  inspect(job, make(job.order()))
}

// Expects --omit to draw just what rubbing out would leave, or to refuse if that's loose. Returns
// the reason for a refusal.
fn omit_and_inspect(job: Job, points: [(Int, Int)]) -> Text? {
  whole = read_ironwork(make(job.order()).drawing)
  rest = whole.rubbed_out(job, points)
  loose = rest.loose(job)
  order = "{job.order()} {points.map(((x, y)) => "--omit {x},{y}").join(" ")}"
  if not loose.is_empty() {
    complaint = refusal(order)
    expect complaint == "scrollwork: --omit would leave {loose.join(", and ")}\n"
    return complaint
  }

  made = make(order)
  expect read_ironwork(made.drawing) == rest
  inspect(Job { ..job, left_out: whole.scrolls.size - rest.scrolls.size }, made)
  none
}

test "a pair that another hangs on is only left out along with it" with scenarios {
  set_time_limit(120s)
  expect omit_and_inspect(wicket, [(261, 638)])
    == "scrollwork: --omit would leave the C100 at 215,596 without two separate fastenings\n"
  expect omit_and_inspect(wicket, [(261, 638), (215, 596)]) is none
}

test "a pair that's another's only link to the frame is only left out along with it"
    with scenarios {
  set_time_limit(120s)
  job = Job { ..wicket, arch: 300 }
  expect omit_and_inspect(job, [(173, 290)])
    == "scrollwork: --omit would leave the C100 at 17,450 without a link to the frame, "
      + "and the C100 at 118,277 without two separate fastenings, "
      + "and the C100 at 134,321 without two separate fastenings\n"

  // The last of these hangs on those three in its turn.
  expect omit_and_inspect(job, [(173, 290), (118, 277), (17, 450), (134, 321), (78, 403)]) is none
}

test "random points leave just what rubbing out would, or are refused if that's loose"
    with scenarios {
  set_time_limit(120s)
  var rng = random.new(each(0..12))
  job = [wicket, wiry_wicket, dog_bar_wicket][rng.below(3)]
  points = List.filled_by(rng.between(1, 2), _ => (rng.between(0, 300), rng.between(0, 700)))
  _ = omit_and_inspect(job, points)
}
