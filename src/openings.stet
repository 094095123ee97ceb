// Finds the gaps that are over the limit, widest first, without measuring every place. It halves
// the patch that could hold the widest gap, and drops any that can't hold one over the limit.
import ./frames { Frame }
import ./scrolls { Length }
import ./surveys { Gap, Patch, Survey, steps_per_mm }

// Whether the patch is inside the gap's ball, along with the half step around it. So the ball also
// holds the centres that lie between places.
pub fn covers(gap: Gap, patch: Patch) -> Bool {
  across = 2 * max(gap.x - patch.left, patch.right - gap.x) + 1
  up = 2 * max(gap.y - patch.bottom, patch.top - gap.y) + 1
  diameter = gap.width * steps_per_mm
  across * across + up * up <= diameter * diameter
}

// A patch that's still to be looked at, in which no gap is wider than `bound`.
data Lead { patch: Patch, bound: Int }

// Of gaps that are equally wide, one on the centre line comes first, since it needs no second mark
// for its mirror image. After that it's the lowest, so that a tall frame is filled from the bottom.
fn comes_first(a: Lead, b: Lead) -> Bool {
  if a.bound != b.bound { return a.bound > b.bound }
  if (a.patch.left == 0) != (b.patch.left == 0) { return a.patch.left == 0 }
  a.patch.bottom < b.patch.bottom
}

// `nearby` has, for each tile, the positions in `passed` of the balls that may reach it.
pub type Openings {
  pub readonly limit: Length,
  half: Patch,
  leads: Heap<Lead>,
  pub readonly passed: List<Gap>,
  nearby: List<List<Int>>,
}

pub fn Openings.of(survey: Survey, limit: Length) -> Openings {
  half = surveys.right_half(survey.frame)
  nearby = List.filled(half.tile_at(half.right, half.top) + 1, List<Int>())
  var openings = Openings { limit, half, leads: Heap<Lead>(), passed: [], nearby }
  openings.follow(half, survey)
  openings
}

// Whether the patch is inside a ball that's been passed over, and is at least this wide.
pub fn Openings.is_passed(self, patch: Patch, width: Int) -> Bool {
  @nearby[@half.tile_at(patch.left, patch.bottom)].any(
    at => @passed[at].width >= width and covers(@passed[at], patch)
  )
}

fn Openings.follow(edit self, patch: Patch, survey: Survey) {
  bound = survey.bound(patch)
  if bound > @limit and not @is_passed(patch, bound) {
    @leads.push(Lead { patch, bound }, comes_first)
  }
}

// Returns the widest gap that's over the limit and hasn't been passed over. It's returned again
// until it's passed over or narrowed. Scrolls may be added to the survey between calls.
pub fn Openings.widest(edit self, survey: Survey) -> Gap? {
  while @leads.pop(comes_first) is some(lead) {
    patch = lead.patch
    if @is_passed(patch, lead.bound) { continue }
    if patch.halves() is some((first, second)) {
      @follow(first, survey)
      @follow(second, survey)
    } else {
      @follow(patch, survey)
      gap = survey.gap_at(patch.left, patch.bottom)
      if gap.width >= lead.bound { return gap }
    }
  }

  none
}

// Stops offering the gaps that are inside this one's ball, and are no wider.
pub fn Openings.pass_over(edit self, gap: Gap) {
  at = @passed.size
  @passed.push(gap)
  half = @half
  half.each_tile_near(gap, tile => @nearby[tile].push(at))
}
