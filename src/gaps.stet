// Marks the gaps in a gate that are too wide.
import ./arcs { Point, distance }
import ./gates { Gate }
import ./openings { Openings, covers, is_marked, is_under }
import ./scrolls { Length }
import ./surveys { Gap, Patch, Survey, point_at }
import ./units { Millimetres, Steps, in_steps }

// An opening's middle is only found roughly, in strides that are a fixed share of its widest ball,
// so that a large opening takes no longer than a small one.
const strides_per_ball = 40
const least_stride: Steps = 4

// Returns the marks of both halves, widest first.
pub fn marks_for(gate: Gate, limit: Length) -> List<Gap> {
  // Every ball over the limit is marked on both sides, and every mark is a gap over the limit.
  claim every ball: Gap {
    if ball.width > limit and Survey.of(gate).bounds(ball) {
      is_marked(result, ball) and is_marked(result, Gap { ..ball, x: -ball.x })
    }
  }

  claim every mark in result {
    mark.width > limit and Survey.of(gate).measures(Gap { ..mark, x: mark.x.abs() })
  }

  claim every mark in result { result.any(image => is_mirror_image(mark, image)) }

  with_mirror_images(choose_marks(Survey.of(gate), limit))
}

// Returns the width of the widest mark, or 0 if there's none, without finding the others.
pub fn widest_mark(gate: Gate, limit: Length) -> Millimetres {
  claim every ball: Gap {
    if ball.width > limit and Survey.of(gate).bounds(ball) { ball.width <= result }
  }

  claim result == 0
    or result > limit and any gap: Gap { gap.width == result and Survey.of(gate).measures(gap) }

  survey = Survey.of(gate)
  var openings = Openings.of(survey, limit)
  openings.widest(survey)?.width else 0
}

// Provided that the survey's bounds hold, drafts are compared by the gap that the list would give.
pub proof fn widest_mark_is_as_listed(gate: Gate, limit: Length) {
  claim if Survey.of(gate) returns survey
      and marks_for(gate, limit) returns marks
      and widest_mark(gate, limit) returns widest
      and survey.is_sound() {
    marks.all(mark => mark.width <= widest)
      and (widest == 0 or marks.any(mark => mark.width == widest))
  }
}

fn with_mirror_images(rights: [Gap]) -> List<Gap> {
  proved require rights.all(right => right.x >= 0)

  claim every right in rights {
    result.has(right) and result.any(left => is_mirror_image(right, left))
  }

  claim every mark in result {
    rights.any(right => mark == right or is_mirror_image(right, mark))
  }

  var marks = List<Gap>()
  for right in rights {
    marks.push(right)
    if right.x > 0 { marks.push(Gap { ..right, x: -right.x }) }
  }

  marks
}

spec fn is_mirror_image(a: Gap, b: Gap) -> Bool {
  b.x == -a.x and b.y == a.y and b.width == a.width
}

proof fn mirroring_keeps_cover(right: Gap, left: Gap, x: Int, y: Int) {
  about is_mirror_image(right, left), is_under(right, x, y)
  claim if is_mirror_image(right, left) and is_under(right, x, y) { is_under(left, -x, y) }
}

// One opening has many gaps, so a gap only gets its own mark if no mark so far covers it.
fn choose_marks(survey: Survey, limit: Length) -> List<Gap> {
  claim every ball: Gap {
    if ball.width > limit and survey.bounds(ball) { is_marked(result, ball) }
  }

  claim every mark in result { mark.width > limit and survey.measures(mark) }

  var openings = Openings.of(survey, limit)
  while openings.widest(survey) is some(gap) {
    invariant every ball: Gap {
      if ball.width > limit and survey.bounds(ball) { openings.accounts_for(ball) }
    }

    openings.pass_over(centred(gap, survey, openings))
  }

  openings.passed
}

// Floods the gap's opening a stride at a time, and returns the points just outside it.
// Returns none if it's too long for one mark, or has one already.
fn rim_around(gap: Gap, stride: Steps, survey: Survey, openings: Openings) -> List<Point>? {
  half = surveys.right_half(survey.frame)
  var rim = List<Point>(), seen = Set.of([(gap.x, gap.y)]), wet: List<Gap> = [gap]
  while wet.pop() is some(from) {
    if distance(from.centre(), gap.centre()) > F64(gap.width) { return none }
    for x in [from.x - stride, from.x, from.x + stride] {
      for y in [from.y - stride, from.y, from.y + stride] {
        if not seen.add((x, y)) { continue }
        if half.has(x, y) and survey.gap_at(x, y).width > openings.limit {
          next = survey.gap_at(x, y)
          if openings.is_passed(next.place(), next.width) { return none }
          wet.push(next)
        } else {
          rim.push(point_at(x, y))
        }
      }
    }
  }

  rim
}

// An opening's widest ball may pass at many places, as it does between parallel bars. If one mark
// could cover the whole opening, this returns the ball that's nearest to all of its rim.
fn centred(gap: Gap, survey: Survey, openings: Openings) -> Gap {
  claim result.width == gap.width
  claim if survey.measures(gap) { survey.measures(result) }

  stride = max(in_steps(gap.width) / strides_per_ball, least_stride)
  rim = rim_around(gap, stride, survey, openings) else return gap
  var best = gap, least = F64(gap.width) / 2.0 + 2.0 * stride.in_mm()

  // A mark on the centre line stays there, or it would become two.
  half = surveys.right_half(survey.frame)
  var patches: List<Patch> = [if gap.x == 0 { Patch { ..half, right: 0 } } else { half }]
  while patches.pop() is some(patch) {
    invariant every part in patches { part.is_part_of(half) }

    if survey.bound(patch) < gap.width { continue }
    (x, y) = patch.middle()
    farthest = rim.map(p => distance(p, point_at(x, y))).max() else panic("an opening has a rim")
    ball = survey.gap_at(x, y)
    if farthest < least and ball.width == gap.width and covers(ball, gap.place()) {
      (best, least) = (ball, farthest)
    }

    if farthest - patch.reach() < least - stride.in_mm() / 8.0
        and patch.halves() is some((first, second)) {
      patches.extend([first, second])
    }
  }

  best
}
