// A mirrored pair of scrolls, as the search proposes it, and the collars that it takes.
import ./arcs { Point, mirror }
import ./collars { Collar, Support }
import ./scrolls { Scroll }

// `at` is where the iron touches, and `across` is the unit vector from the support to the scroll.
pub data Fastening { at: Point, across: Point, support: Support }

// A pair is given by its right scroll and that one's fastenings. The left is their mirror image.
pub data Pair { right: Scroll, fastenings: List<Fastening> }

// Returns the collars of both scrolls, given the right one's place among the gate's scrolls.
pub fn Pair.collars(self, right: Size) -> List<Collar> {
  proved require right % 2 == 0

  claim identical(result, collars_for(@fastenings, right / 2))
  claim result.size == collars_needed(@fastenings)
  claim every collar in result { joins_only_twins_across_member(collar) }
  claim every collar in result {
    collar.is_between_twins() or any image in result { is_mirror_image(collar, image) }
  }

  var collars = List<Collar>()
  for Fastening { at, across, support } in @fastenings {
    collar = Collar { at, across, scroll: right, support }
    collars.push(collar)
    if not support.is_shared() { collars.push(collar.mirrored()) }
  }

  collars
}

// Returns the pair as it is in a gate that has only the `kept` pairs, numbered afresh.
pub fn Pair.among(self, kept: [Int]) -> Pair {
  Pair { ..self, fastenings: @fastenings.filter_map(fastening => fastening.among(kept)) }
}

pub fn Fastening.among(self, kept: [Int]) -> Fastening? {
  :pair(index) = @support else return self
  Fastening { ..self, support: :pair(try kept.find(index)) }
}

pub spec fn collars_needed(fastenings: [Fastening]) -> Int {
  fastenings.sum(fastening => match fastening.support {
    :twin => 1
    :member(member) if member.is_middle_upright() => 1
    else => 2
  })
}

pub spec fn is_mirror_image(a: Collar, b: Collar) -> Bool {
  identical(b.at, mirror(a.at)) and identical(b.across, mirror(a.across))
}

pub spec fn joins_only_twins_across_member(collar: Collar) -> Bool {
  :member(member) = collar.support else return true
  collar.other_scroll() is none or collar.is_between_twins() and member.is_middle_upright()
}

// The collars that a fastening of the pair at `index` takes.
pub spec fn Fastening.collars_at(self, index: Size) -> List<Collar> {
  right = Collar { at: @at, across: @across, scroll: 2 * index, support: @support }
  left = Collar { ..right, at: mirror(@at), across: mirror(@across), scroll: 2 * index + 1 }
  match @support {
    :frame | :pair(_) => [right, left]
    :twin => [right]
    :member(member) if member.is_middle_upright() => [right]
    :member(member) => [right, Collar { ..left, support: :member(member.mirrored()) }]
  }
}

pub spec fn collars_for(fastenings: [Fastening], index: Size) -> List<Collar> {
  last = fastenings.last() else return []
  collars_for(fastenings[..fastenings.size - 1], index) + last.collars_at(index)
}

// The collars of a gate that has these pairs.
pub spec fn collars_of(pairs: [Pair]) -> List<Collar> {
  index = Size.of(pairs.size - 1) else return []
  collars_of(pairs[..index]) + collars_for(pairs[index].fastenings, index)
}

pub proof fn collars_of_one_more(pairs: [Pair], pair: Pair) {
  claim identical(
    collars_of(pairs + [pair]),
    collars_of(pairs) + collars_for(pair.fastenings, pairs.size),
  )
}
