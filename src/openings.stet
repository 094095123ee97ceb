// Finds the gaps that are over the limit, widest first, without measuring every place. It halves
// the patch that could hold the widest gap, and drops any that can't hold one over the limit.
import ./frames { Frame }
import ./scrolls { Length }
import ./surveys { Gap, Patch, Survey }
import ./units { Millimetres, Steps, in_steps, steps_per_mm }

// Whether the patch is inside the gap's ball, along with the half step around it. So the ball also
// holds the centres that lie between places.
pub fn covers(gap: Gap, patch: Patch) -> Bool {
  claim if result {
    every other: Gap {
      if patch.has(other.x, other.y) { is_under(gap, Int(other.x), Int(other.y)) }
    }
  }

  // These count steps, and are doubled so that the half step is whole.
  across = 2 * Int(max(gap.x - patch.left, patch.right - gap.x)) + 1
  up = 2 * Int(max(gap.y - patch.bottom, patch.top - gap.y)) + 1
  diameter = Int(in_steps(gap.width))
  across * across + up * up <= diameter * diameter
}

// Whether (x, y), and all that's within half a step of it each way, is inside the mark's ball. The
// steps are plain Ints here, since in a spec those can't overflow.
pub spec fn is_under(mark: Gap, x: Int, y: Int) -> Bool {
  opaque

  across = 2 * (x - Int(mark.x)).abs() + 1
  up = 2 * (y - Int(mark.y)).abs() + 1
  across * across + up * up <= mark.width * steps_per_mm * (mark.width * steps_per_mm)
}

// Whether the ball's centre is inside a mark that's at least as wide.
pub spec fn is_marked(marks: [Gap], ball: Gap) -> Bool {
  any mark in marks {
    mark.width >= ball.width and is_under(mark, Int(ball.x), Int(ball.y))
  }
}

// A patch that's still to be looked at, in which no gap is wider than `bound`.
data Lead { patch: Patch, bound: Millimetres }

// Of gaps that are equally wide, one on the centre line comes first, since it needs no second mark
// for its mirror image. After that it's the lowest, so that a tall frame is filled from the bottom.
fn comes_first(a: Lead, b: Lead) -> Bool {
  if a.bound != b.bound { return a.bound > b.bound }
  if (a.patch.left == 0) != (b.patch.left == 0) { return a.patch.left == 0 }
  a.patch.bottom < b.patch.bottom
}

// `nearby` has, for each tile, the positions in `passed` of the balls that may reach it.
pub type Openings {
  pub readonly limit: Length,
  pub readonly half: Patch,
  leads: Heap<Lead>,
  pub readonly passed: List<Gap>,
  nearby: List<List<Int>>,
}
  claim @half.left == 0 and @half.bottom == 0
  claim every lead in @leads.items() { lead.bound > @limit and lead.patch.is_part_of(@half) }
  claim is_heap(@leads.items(), comes_first)

spec fn Lead.may_hold(self, ball: Gap) -> Bool {
  @patch.has(ball.x, ball.y) and ball.width <= @bound
}

// Whether the ball has been passed over, or is still to be found.
pub spec fn Openings.accounts_for(self, ball: Gap) -> Bool {
  is_marked(@passed, ball) or any lead in @leads.items() { lead.may_hold(ball) }
}

pub fn Openings.of(survey: Survey, limit: Length) -> Openings {
  claim result.limit == limit and result.half == surveys.right_half(survey.frame)
  claim result.passed.is_empty()
  claim every ball: Gap {
    if ball.width > limit and survey.bounds(ball) { result.accounts_for(ball) }
  }

  half = surveys.right_half(survey.frame)
  nearby = List.filled(half.tile_count(), List<Int>())
  var openings = Openings { limit, half, leads: Heap<Lead>(), passed: [], nearby }
  openings.follow(half, survey)
  openings
}

// Whether the patch is inside a ball that's been passed over, and is at least this wide.
pub fn Openings.is_passed(self, patch: Patch, width: Millimetres) -> Bool {
  claim if result {
    every ball: Gap {
      if patch.has(ball.x, ball.y) and ball.width <= width { is_marked(@passed, ball) }
    }
  }

  @nearby[@half.tile_at(patch.left, patch.bottom)].any(
    at => @passed[at].width >= width and covers(@passed[at], patch)
  )
}

fn Openings.follow(edit self, patch: Patch, survey: Survey) {
  proved require @half == surveys.right_half(survey.frame), patch.is_part_of(@half)

  claim @limit == old @limit and @half == old @half and @passed == old @passed
  claim every ball: Gap {
    if (old self).accounts_for(ball) { @accounts_for(ball) }
  }

  claim every ball: Gap {
    if ball.width > @limit and survey.bounds(ball) and patch.has(ball.x, ball.y) {
      @accounts_for(ball)
    }
  }

  bound = survey.bound(patch)
  if bound > @limit and not @is_passed(patch, bound) {
    @leads.push(Lead { patch, bound }, comes_first)
  }
}

// Returns the widest gap that's over the limit and hasn't been passed over. It's returned again
// until it's passed over or narrowed. Scrolls may be added to the survey between calls.
pub fn Openings.widest(edit self, survey: Survey) -> Gap? {
  proved require @half == surveys.right_half(survey.frame)

  claim @limit == old @limit and @half == old @half and @passed == old @passed
  claim if result is some(gap) { gap.width > @limit and survey.measures(gap) }

  // No ball over the limit is lost sight of, and none that's wider than the result is left.
  claim every ball: Gap {
    if ball.width > @limit and survey.bounds(ball) and (old self).accounts_for(ball) {
      @accounts_for(ball)
        and (is_marked(@passed, ball) or result is some(gap) and ball.width <= gap.width)
    }
  }

  while @leads.pop(comes_first) is some(lead) {
    invariant @limit == old @limit and @half == old @half and @passed == old @passed
    invariant every ball: Gap {
      if ball.width > @limit and survey.bounds(ball) and (old self).accounts_for(ball) {
        @accounts_for(ball)
      }
    }

    patch = lead.patch
    if @is_passed(patch, lead.bound) { continue }
    if patch.halves() is some((first, second)) {
      @follow(first, survey)
      @follow(second, survey)
    } else {
      @follow(patch, survey)
      gap = survey.gap_at(patch.left, patch.bottom)
      if gap.width >= lead.bound { return gap }
    }
  }

  none
}

// Stops offering the gaps that are inside this one's ball, and are no wider.
pub fn Openings.pass_over(edit self, gap: Gap) {
  claim @limit == old @limit and @half == old @half and @passed == old @passed + [gap]
  claim every ball: Gap {
    if (old self).accounts_for(ball) { @accounts_for(ball) }
  }

  at = @passed.size
  @passed.push(gap)
  half = @half
  half.each_tile_near(gap, tile => @nearby[tile].push(at))
}
