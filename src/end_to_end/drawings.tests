// Makes odd and random jobs, and inspects each drawing against every rule.
import random
import server/scenarios
import /src/fixtures
import /src/frames { Frame }
import /src/inspection/inspector { inspect }
import /src/scrolls { Shape }
import ./commands { make }
import ./jobs { Job, dog_bar_wicket, wicket, wiry_wicket }

const odd_jobs: List<Job> = [
  // a fanlight
  Job { width: 900, height: 450, arch: 450, bar: 6.0, gap: 80, sizes: "C260 S200 C100" },
  // only an arch
  Job { width: 1201, height: 200, arch: 200, bar: 4.0, gap: 50, sizes: "S200 C90" },
  // sharp corners in thick iron
  Job { width: 1200, height: 200, arch: 200, bar: 10.0, gap: 60, sizes: "C150" },
  Job { width: 240, height: 1500, arch: 1, bar: 6.35, gap: 90, sizes: "S250" },  // a narrow panel
  // no gap is small enough
  Job { width: 600, height: 600, arch: 0, bar: 6.0, gap: 1, sizes: "C300 S120" },
  // the tightest curls
  Job { width: 800, height: 800, arch: 0, bar: 12.0, gap: 60, sizes: "C180 S240" },
  Job { width: 100, height: 120, arch: 30, bar: 1.0, gap: 12, sizes: "C40 S20" },  // a model
  // collars close to the tips
  Job { width: 448, height: 502, arch: 173, bar: 6.0, gap: 23, sizes: "C658 S274 S120 C90" },
  // curls in curls
  Job { width: 1300, height: 1100, arch: 0, bar: 6.0, gap: 120, sizes: "C1000 C110" },
  // scrolls that rest on a large curl's tip
  Job { width: 1300, height: 1100, arch: 0, bar: 6.0, gap: 70, sizes: "C1000 C110" },
]

test "a frieze that's barely taller than the gap limit gets its scrolls" with scenarios {
  (width, height, sizes) = each((2000, 110, "C180"), (1000, 104, "C90"))
  job = Job { width, height, arch: 0, bar: 6.0, gap: 100, sizes }
  inspect(job, make(job.order()))
}

test "the drawing of an odd job keeps every rule" with scenarios {
  set_time_limit(120s)
  job = odd_jobs[each(0..odd_jobs.size)]
  inspect(job, make(job.order()))
}

test "the drawing of a job with the smallest form that's accepted keeps every rule" with scenarios {
  set_time_limit(120s)
  (shape, bar) = (each(Shape.all), each(1.0, 6.0, 6.35))
  form = fixtures.smallest_form(shape, bar)
  side = 4 * form.size
  job = Job { width: side, height: side, arch: 0, bar, gap: form.size / 2, sizes: "{form}" }
  inspect(job, make(job.order()))
}

// The best placement has a collar between the curls of a C96, with 0.246 bars to spare.
test "a collar that's barely short of room from its own curl isn't used" with scenarios {
  set_time_limit(120s)
  sizes = "C96 C407 C203"
  job = Job { width: 900, height: 956, arch: 0, bar: 6.35, gap: 39, sizes, seed: 1741 }
  inspect(job, make(job.order()))
}

// This one is between the curls of a C90, with 0.253 bars to spare.
test "a collar that barely has room from its own curl is used" with scenarios {
  set_time_limit(120s)
  frame =
    "--width 851 --height 795 --arch 332 --rail 387 --rail-size 22 --upright 0 --upright-size 13"
  made = make("{frame} --gap 30 --drafts 1 --seed 1013 C90 S380 S358")
  expect made.drawing.contains("class='collar' transform='translate(378.914 -68.794)")
}

test "the drawing of a random job keeps every rule" with scenarios {
  set_time_limit(120s)
  var rng = random.new(each(0..16))
  (width, height) = (rng.between(450, 1000), rng.between(450, 1000))
  job = Job {
    width,
    height,
    arch: rng.below(2) * rng.below(min(height, width / 2)),
    bar: F64(rng.between(8, 16)) / 2.0,
    gap: rng.between(40, 200),
    sizes: "C{rng.between(120, 450)} S{rng.between(160, 300)}",
  }

  inspect(job, make(job.order()))
}

const divided_jobs: List<Job> = [
  wiry_wicket,
  dog_bar_wicket,
  // the thickest iron
  Job { ..wicket, rails: [300], rail_size: 100, uprights: [(0, 0, 700)], upright_size: 100 },
  // no room for a lip behind any of them
  Job { ..wicket, rails: [12, 400, 422], uprights: [(7, 0, 700), (292, 0, 700)] },
  // barely room
  Job { ..wicket, rails: [14, 400, 424], uprights: [(10, 0, 700), (290, 0, 700)] },
  // a rail across the arch's spring, and an upright that meets the arch inside a rail
  Job { ..wicket, arch: 300, rails: [400, 640, 689], uprights: [(180, 0, 700)] },
  // a collar on the arch that leans out over the end of a rail
  Job {
    width: 943,
    height: 928,
    arch: 467,
    bar: 8.0,
    gap: 99,
    sizes: "C272 S235",
    rails: [94, 439, 450, 672, 811],
    rail_size: 1,
    uprights: [(0, 439, 811), (180, 0, 439), (201, 0, 450), (319, 439, 672), (387, 94, 672)],
    upright_size: 1,
  },
]

test "the drawing of an odd job with rails and uprights keeps every rule" with scenarios {
  set_time_limit(120s)
  job = divided_jobs[each(0..divided_jobs.size)]
  inspect(job, make(job.order()))
}

// No pair fits in the middle panel, which has the widest gaps.
test "a panel that takes no scroll is marked, and the others are still filled" with scenarios {
  job = Job { ..wicket, width: 490, height: 600, sizes: "C200", uprights: [(91, 0, 600)] }
  made = make(job.order())
  inspect(job, made)
  expect made.drawing.contains("the widest 170 mm")
}

test "the drawing of a random job with rails and uprights keeps every rule" with scenarios {
  set_time_limit(120s)
  var rng = random.new(each(0..16))
  (width, height) = (rng.between(600, 1000), rng.between(600, 1000))
  arch = rng.below(2) * rng.below(width / 2)
  frame = fixtures.divided(Frame { width, height, rise: arch }, rng.between(1, 3), edit rng)
  job = Job {
    width,
    height,
    arch,
    bar: F64(rng.between(8, 16)) / 2.0,
    gap: rng.between(40, 120),
    sizes: "C{rng.between(120, 300)} S{rng.between(160, 240)}",
    rails: frame.rails.map(y => Int(y)),
    rail_size: frame.rail_size,
    uprights: frame.uprights.map(upright => (Int(upright.x), Int(upright.low), Int(upright.high))),
    upright_size: frame.upright_size,
  }

  inspect(job, make(job.order()))
}
