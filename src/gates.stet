// A gate, and the rules that it keeps. The search only proposes pairs, and `Gate.add` decides.
part removal, proofs/removal

import ./arcs { Edge, centre_line }
import ./collar_room { collars_clash, has_room, is_clear_of_iron, is_in_way }
import ./collars { Collar }
import ./firmness { Loose, hangs_on_two, has_separate_collars, loose_scrolls }
import ./frames { Frame }
import ./links { has_two_anchors, is_anchored_twice, reaches_frame, survives_any_cut }
import ./members { Member }
import ./pairs {
  Fastening, Pair, collars_for, collars_needed, collars_of, is_mirror_image,
  joins_only_twins_across_member,
}
import ./scrolls { Bar, Scroll }

pub type Refusal =
  | out_of_bounds
  | overlaps
  | not_touching
  | no_separate_fastenings
  | too_few_anchors
  | no_room_for_collar

// The search builds on the pairs. The scrolls and the collars are those of both halves, and are
// what's drawn and listed, so the rules are stated of them.
pub type Gate {
  pub readonly frame: Frame,
  pub readonly bar: Bar,
  pub readonly pairs: List<Pair>,
  pub readonly scrolls: List<Scroll>,
  pub readonly collars: List<Collar>,
}
  // Each pair's right scroll is followed by its mirror image, and there are no others.
  claim @scrolls.size == 2 * @pairs.size
  claim every i, pair in @pairs {
    identical(@scrolls[2 * i], pair.right) and identical(@scrolls[2 * i + 1], pair.right.mirrored())
  }
  // The collars are those of the pairs' fastenings, in order.
  claim identical(@collars, collars_of(@pairs))
  // Twins share a collar, on each other or round a middle upright. Any other fastening takes one on
  // each side.
  claim @collars.size == @pairs.sum(pair => collars_needed(pair.fastenings))
  claim every collar in @collars {
    collar.is_between_twins() or any image in @collars { is_mirror_image(collar, image) }
  }
  claim every collar in @collars { joins_only_twins_across_member(collar) }
  // No scroll overlaps the frame, a rail, an upright, the centre line or another scroll.
  claim every scroll in @scrolls { is_inside(scroll, @frame, @bar) }
  claim every scroll in @scrolls { is_clear_of_members(scroll, @frame, @bar) }
  claim every pair in @pairs { is_beyond(pair.right, centre_line, @bar) }
  claim every i, scroll in @scrolls {
    every j in 0..i { not scroll.overlaps(@scrolls[j], @bar) }
  }
  // The iron touches at every collar, and each scroll has two collars that are well apart.
  claim every collar in @collars { collar.touches(@frame, @bar, @scrolls) }
  claim every i, scroll in @scrolls { hangs_on_two(i, scroll.form, @collars) }
  // A chain of collars leads from each scroll to the frame, or to a member.
  claim every i in 0..@scrolls.size { reaches_frame(@collars, i, none) }
  // That's still so if any one collar is cut, so nothing can swing.
  claim every i in 0..@scrolls.size { survives_any_cut(@collars, i) }
  // Each collar is clear of the other collars, of the iron that it doesn't hold, and of the ends
  // and other turns of the scrolls that it does. That's so on both sides of any member that it goes
  // round.
  claim every i, collar in @collars {
    every j in 0..i { not collars_clash(collar, @collars[j], @bar) }
  }
  claim if @frame.members() returns members {
    every collar in @collars { is_clear_of_iron(collar, @frame, members, @bar, @scrolls) }
  }

pub fn Gate.new(frame: Frame, bar: Bar) -> Gate {
  Gate { frame, bar, pairs: [], scrolls: [], collars: [] }
}

fn is_inside(scroll: Scroll, frame: Frame, bar: Bar) -> Bool {
  scroll.arcs.all(arc => frame.contains(arc, bar / 2.0))
}

// Whether all of the scroll's iron is on the edge's open side.
fn is_beyond(scroll: Scroll, edge: Edge, bar: Bar) -> Bool {
  scroll.arcs.all(arc => edge.clearance(arc.farthest_along(-edge.inward)) >= bar / 2.0)
}

// No member has a free end that a scroll could curl round.
fn is_clear_of_members(scroll: Scroll, frame: Frame, bar: Bar) -> Bool {
  frame.members().all(member => member.edges().any(edge => is_beyond(scroll, edge, bar)))
}

// Returns the rule that's broken by the last two scrolls, or by the collars from `first` on.
fn broken_rule(
  frame: Frame,
  bar: Bar,
  scrolls: [Scroll],
  collars: [Collar],
  first: Int,
) -> Refusal? {
  require scrolls.size >= 2, 0 <= first <= collars.size

  claim if result is none {
    every i in scrolls.size - 2..scrolls.size {
      is_inside(scrolls[i], frame, bar)
        and is_clear_of_members(scrolls[i], frame, bar)
        and every j in 0..i { not scrolls[i].overlaps(scrolls[j], bar) }
    }
  }

  claim if result is none {
    every i in scrolls.size - 2..scrolls.size { hangs_on_two(i, scrolls[i].form, collars) }
  }

  claim if result is none { is_anchored_twice(scrolls.size - 2, collars) }

  claim if result is none {
    every i in first..collars.size {
      collars[i].touches(frame, bar, scrolls)
        and is_clear_of_iron(collars[i], frame, frame.members(), bar, scrolls)
        and every j in 0..i { not collars_clash(collars[i], collars[j], bar) }
    }
  }

  claim if result is none {
    every i in scrolls.size - 2..scrolls.size {
      every j in 0..first { not is_in_way(scrolls[i], collars[j], bar) }
    }
  }

  right = scrolls.size - 2
  added = collars[first..]
  for i in right..scrolls.size {
    invariant every done in right..i {
      is_inside(scrolls[done], frame, bar)
        and is_clear_of_members(scrolls[done], frame, bar)
        and every j in 0..done { not scrolls[done].overlaps(scrolls[j], bar) }
    }

    if not is_inside(scrolls[i], frame, bar) { return :out_of_bounds }
    if not is_clear_of_members(scrolls[i], frame, bar) { return :overlaps }
    if scrolls[..i].any(other => scrolls[i].overlaps(other, bar)) { return :overlaps }
  }

  if not added.all(collar => collar.touches(frame, bar, scrolls)) { return :not_touching }
  for i in right..scrolls.size {
    if not has_separate_collars(i, scrolls[i].form, added) { return :no_separate_fastenings }
  }

  if not has_two_anchors(right, added) { return :too_few_anchors }

  for i in first..collars.size {
    // Without this, the proof takes a long search.
    invariant every done in first..i {
      is_clear_of_iron(collars[done], frame, frame.members(), bar, scrolls)
        and every j in 0..done { not collars_clash(collars[done], collars[j], bar) }
    }

    if not has_room(collars[i], frame, bar, scrolls) { return :no_room_for_collar }
    if collars[..i].any(other => collars_clash(collars[i], other, bar)) {
      return :no_room_for_collar
    }
  }

  for scroll in scrolls[right..] {
    if collars[..first].any(collar => is_in_way(scroll, collar, bar)) { return :no_room_for_collar }
  }

  none
}

// Adds both scrolls of the pair and their collars, or returns why they can't be added.
pub fn Gate.add(edit self, pair: Pair) -> Refusal? {
  claim identical(@pairs, if result is none { old @pairs + [pair] } else { old @pairs })
  claim if result is not none { identical(self, old self) }
  claim if result is none {
    identical(@scrolls, old @scrolls + [pair.right, pair.right.mirrored()])
  }

  if not is_beyond(pair.right, centre_line, @bar) { return :out_of_bounds }
  (right, first_collar) = (@scrolls.size, @collars.size)
  @scrolls.push(pair.right)
  @scrolls.push(pair.right.mirrored())
  @collars.append(pair.collars(right))
  if broken_rule(@frame, @bar, @scrolls, @collars, first_collar) is some(refusal) {
    @scrolls.truncate(right)
    @collars.truncate(first_collar)
    return refusal
  }

  proof links.anchored_pair_is_firm(old @collars, @collars, right)
  proof pairs.collars_of_one_more(@pairs, pair)
  @pairs.push(pair)
  none
}
