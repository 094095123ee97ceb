// Leaves pairs out of whole gates with --omit.
import random
import server/scenarios
import /src/inspection/inspector { inspect }
import /src/inspection/looseness { loose_irons }
import /src/inspection/omit_model { ironwork, rubbed_out }
import /src/inspection/svg_reader { read_picture }
import /src/inspection/tracing { Tracing, of_class }
import ./commands { make, refusal }
import ./jobs { Job, dog_bar_wicket, wicket, wiry_wicket }

const garden_gate = "--width 900 --height 1400 --arch 250 --gap 100 C300 S360 C180 C110"

test "a pair is left out, and the gaps are measured afresh" with scenarios {
  set_time_limit(120s)
  expect make("{garden_gate} --omit 370,1000").list == """
    Frame 900 x 1400 mm, arch 250 mm, bar 6 mm

    Scroll  Count  Each (mm)  Total (mm)
    C300       12       1009       12108
    S360       10        934        9340
    C180        4        597        2388
    C110       32        357       11424
    All        58                  35260

    Collars: 161 (34 to the frame, 127 between scrolls)
    Gaps over 100 mm: 2 marked, the widest 105 mm
    Left out: 2 scrolls

    """
}

test "leaving out a pair needn't open a gap" with scenarios {
  set_time_limit(120s)
  expect make("{garden_gate} --omit 290,500").list == """
    Frame 900 x 1400 mm, arch 250 mm, bar 6 mm

    Scroll  Count  Each (mm)  Total (mm)
    C300       12       1009       12108
    S360       10        934        9340
    C180        4        597        2388
    C110       32        357       11424
    All        58                  35260

    Collars: 159 (36 to the frame, 123 between scrolls)
    Gaps over 100 mm: none
    Left out: 2 scrolls

    """
}

test "two points that choose the same pair leave it out once" with scenarios {
  set_time_limit(120s)
  expect make("{garden_gate} --omit 370,1220 --omit 370,1000 --omit 365,1222").list == """
    Frame 900 x 1400 mm, arch 250 mm, bar 6 mm

    Scroll  Count  Each (mm)  Total (mm)
    C300       12       1009       12108
    S360       10        934        9340
    C180        4        597        2388
    C110       30        357       10710
    All        56                  34546

    Collars: 155 (30 to the frame, 125 between scrolls)
    Gaps over 100 mm: 4 marked, the widest 124 mm
    Left out: 4 scrolls

    """
}

test "a pair is left out of a gate with a rail and an upright" with scenarios {
  set_time_limit(120s)
  expect make("{garden_gate} --rail 450 --upright 0 --omit 80,610").list == """
    Frame 900 x 1400 mm, arch 250 mm, bar 6 mm

    Scroll  Count  Each (mm)  Total (mm)
    C300       14       1009       14126
    S360        8        934        7472
    C180        2        597        1194
    C110       22        357        7854
    All        46                  30646

    Rail at 450: 1 x 900 mm, 20 mm thick
    Upright at 0, from 0 to 1400: 1 x 1400 mm, 12 mm thick

    Collars: 126 (28 to the frame, 20 to rails and uprights, 78 between scrolls)
    Gaps over 100 mm: 2 marked, the widest 105 mm
    Left out: 2 scrolls

    """
}

test "every scroll may be left out, by a point on the frame's edge" with scenarios {
  expect make("--width 150 --height 150 C110 --omit 75,0").list == """
    Frame 150 x 150 mm, bar 6 mm

    Scroll  Count  Each (mm)  Total (mm)
    All         0                      0

    Collars: 0 (0 to the frame, 0 between scrolls)
    Gaps over 100 mm: 1 marked, the widest 150 mm
    Left out: 2 scrolls

    """
}

test "an --omit that can't be carried out is refused, and nothing is saved" with scenarios {
  for (order, reason) in [
    ("{garden_gate} --omit 400,1300", "--omit 400,1300 is outside the frame"),
    ("{garden_gate} --omit 370,1000 --omit 451,0", "--omit 451,0 is outside the frame"),
    ("{garden_gate} --omit 370", "--omit must be X,Y"),
    ("{garden_gate} --omit -370,1000", "--omit must be X,Y"),
    ("{garden_gate} --omit 0,9223372036854775807", "--omit must be X,Y"),
    ("--width 100 --height 100 C110 --omit 20,50", "--omit has nothing to leave out"),
  ] {
    expect refusal(order).contains(reason)
  }
}

test "an --omit that would leave scrolls hanging on one collar is refused" with scenarios {
  set_time_limit(120s)
  (rest, named) = each(
    ("--omit 82,302 --omit 34,174", "the C300 at 138,218"),
    ("--seed 8 --omit 39,423", "the C180 at 149,479"),
    ("--rail 450 --upright 0 --seed 4 --omit 42,518", "at 204,762"),
  )
  expect refusal("{garden_gate} {rest}").contains("{named} hanging on one collar")
}

test "hanging scrolls are named with the other loose ones, and may be left out too" with scenarios {
  set_time_limit(480s)
  order = "{garden_gate} --omit 82,302"
  expect refusal(order)
    == "scrollwork: --omit would leave the C300 at 138,218 hanging on one collar, "
      + "and the C110 at 34,174 without two separate fastenings, "
      + "and the C110 at 215,222 hanging on one collar\n"
  expect make("{order} --omit 34,174 --omit 138,218 --omit 215,222").list == """
    Frame 900 x 1400 mm, arch 250 mm, bar 6 mm

    Scroll  Count  Each (mm)  Total (mm)
    C300       10       1009       10090
    S360        8        934        7472
    C180        4        597        2388
    C110       30        357       10710
    All        52                  30660

    Collars: 144 (32 to the frame, 112 between scrolls)
    Gaps over 100 mm: 6 marked, the widest 373 mm
    Left out: 8 scrolls

    """
}

// Expects --omit to draw just what rubbing out would leave, or to refuse if that's loose. Returns
// the reason for a refusal.
fn omit_and_inspect(job: Job, points: [(Int, Int)]) -> Text? {
  whole = read_picture(make(job.order()).drawing)
  rest = rubbed_out(job, whole, points)
  loose = loose_irons(Tracing.of(job, rest))
  order = "{job.order()} {points.map(((x, y)) => "--omit {x},{y}").join(" ")}"
  if not loose.is_empty() {
    complaint = refusal(order)
    expect complaint == "scrollwork: --omit would leave {loose.join(", and ")}\n"
    return complaint
  }

  made = make(order)
  expect ironwork(read_picture(made.drawing)) == ironwork(rest)
  inspect(job, made, left_out: of_class(whole, "scroll").size - of_class(rest, "scroll").size)
  none
}

test "a pair that another hangs on is only left out along with it" with scenarios {
  set_time_limit(120s)
  expect omit_and_inspect(wicket, [(261, 638)])
    == "scrollwork: --omit would leave the C100 at 215,596 without two separate fastenings\n"
  expect omit_and_inspect(wicket, [(261, 638), (215, 596)]) is none
}

test "a pair that's another's only link to the frame is only left out along with it"
    with scenarios {
  set_time_limit(120s)
  job = Job { ..wicket, arch: 300 }
  expect omit_and_inspect(job, [(173, 290)])
    == "scrollwork: --omit would leave the C100 at 17,450 without a link to the frame, "
      + "and the C100 at 118,277 without two separate fastenings, "
      + "and the C100 at 134,321 without two separate fastenings\n"

  // The last of these hangs on those three in its turn.
  expect omit_and_inspect(job, [(173, 290), (118, 277), (17, 450), (134, 321), (78, 403)]) is none
}

test "random points leave just what rubbing out would, or are refused if that's loose"
    with scenarios {
  set_time_limit(120s)
  var rng = random.new(each(0..12))
  job = [wicket, wiry_wicket, dog_bar_wicket][rng.below(3)]
  points = List.filled_by(rng.between(1, 2), _ => (rng.between(0, 300), rng.between(0, 700)))
  _ = omit_and_inspect(job, points)
}
