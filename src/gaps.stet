// Marks the gaps in a gate that are too wide.
import ./gates { Gate }
import ./openings { Openings }
import ./scrolls { Length }
import ./surveys { Gap, Survey }

// Returns the marks of both halves, widest first.
pub fn marks_for(gate: Gate, limit: Length) -> List<Gap> {
  with_mirror_images(choose_marks(Survey.of(gate), limit))
}

fn with_mirror_images(rights: [Gap]) -> List<Gap> {
  proved require rights.all(right => right.x >= 0)

  claim every right in rights {
    result.has(right) and result.any(left => is_mirror_image(right, left))
  }

  claim every mark in result {
    rights.any(right => mark == right or is_mirror_image(right, mark))
  }

  var marks = List<Gap>()
  for right in rights {
    marks.push(right)
    if right.x > 0 { marks.push(Gap { ..right, x: -right.x }) }
  }

  marks
}

spec fn is_mirror_image(a: Gap, b: Gap) -> Bool {
  b.x == -a.x and b.y == a.y and b.width == a.width
}

// One opening has many gaps, so a gap only gets its own mark if no mark so far covers it.
fn choose_marks(survey: Survey, limit: Length) -> List<Gap> {
  var openings = Openings.of(survey, limit)
  while openings.widest(survey) is some(gap) { openings.pass_over(gap) }
  openings.passed
}
