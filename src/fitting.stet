// Slides and turns one scroll until it rests against the iron around it. The result is only a
// proposal, which the gate may still refuse.
import vectors { Vec3, vec3 }
import ./arcs { Approach, Edge, Point, centre_line, distance, point }
import ./collars { Support, touch_tolerance }
import ./firmness { least_separation }
import ./gates { Gate }
import ./members { Member }
import ./pairs { Fastening, Pair }
import ./panels { Panel }
import ./scrolls { Scroll }

// Touching bars are left this far apart, give or take `precision`, so that rounding them for the
// drawing can't make them overlap.
const play = touch_tolerance / 2.0
const precision = play / 2.0

const max_nudges = 24

// A place where the scroll runs beside a support, with `space` between their faces.
data Contact { approach: Approach, space: F64, support: Support }

// A member, with the face that it turns to the scroll's panel.
data Wall { member: Member, face: Edge }

// A scroll is only its real size when `scale` is 1. Before that, it's shrunk about its centre. It
// stays in the panel where it starts.
type Trial { scroll: Scroll, scale: F64, walls: List<Wall>, can_meet_twin: Bool }

// The scroll mustn't be drawn toward iron that's behind a wall, since it could never touch it.
fn Trial.can_reach(self, p: Point) -> Bool { @walls.all(wall => wall.face.clearance(p) > 0.0) }

// The longest move for which it's fair to treat the bars as straight.
fn Trial.stride(self) -> F64 { 0.15 * @scale * @scroll.reach }

// Visits every contact that may have less space than `range`.
fn Trial.each_contact(self, gate: Gate, range: F64, visit: fn(Contact)) {
  own = @scroll.arcs.map(arc => arc.moved(@scale, point(1.0, 0.0), @scroll.centre * (1.0 - @scale)))
  for arc in own {
    gate.frame.each_approach(arc, approach => {
      if not @can_reach(approach.on - approach.away * approach.distance) { return }
      visit(Contact { approach, space: approach.distance - gate.bar / 2.0, support: :frame })
    })

    if @can_meet_twin and arc.alongside_edge(centre_line) is some(approach) {
      visit(Contact { approach, space: approach.distance - gate.bar / 2.0, support: :twin })
    }
  }

  for Wall { member, face } in @walls {
    for arc in own {
      approach = arc.alongside_edge(face) else continue
      space = approach.distance - gate.bar / 2.0
      visit(Contact { approach, space, support: :member(member) })
    }
  }

  horizon = @scale * @scroll.reach + gate.bar + range
  for index, pair in gate.pairs {
    if not pair.right.is_near(@scroll.centre, horizon) { continue }
    if not @can_reach(pair.right.centre) { continue }
    for other in pair.right.arcs {
      if other.distance_to(@scroll.centre) > horizon { continue }
      for arc in own {
        approach = arc.alongside(other) else continue
        visit(Contact { approach, space: approach.distance - gate.bar, support: :pair(index) })
      }
    }
  }
}

// Returns the contacts with less space than `range`, closest first.
fn Trial.contacts(self, gate: Gate, range: F64) -> List<Contact> {
  var found = List<Contact>()
  found.reserve(@scroll.arcs.size)
  @each_contact(gate, range, contact => {
    if contact.space < range { found.push(contact) }
  })

  found.sort_by(contact => contact.space)
  found
}

// A move is a slide in x and y, and a turn in z, measured along the scroll's rim. A demand asks
// that a move open a contact by at least `wanted`, or by just that if the contact is held.
data Demand { opening: Vec3<F64>, wanted: F64, is_held: Bool }

// Returns nearly the smallest move that meets the demands, by meeting each in turn (projected
// Gauss-Seidel). If they conflict, it misses some.
fn smallest_move(demands: [Demand]) -> Vec3<F64> {
  var move = vec3(0.0, 0.0, 0.0), pushes = List.filled(demands.size, 0.0)
  for _ in 0..20 {
    for i, demand in demands {
      needed = (demand.wanted - demand.opening.dot(move)) / demand.opening.length_squared()
      push = if demand.is_held { needed } else { max(needed, -pushes[i]) }
      pushes[i] += push
      move = move + demand.opening * push
    }
  }

  move
}

// Makes one short move, which brings the held contacts toward touching, keeps the others open, and
// makes room for the scroll to swell to `scale`.
fn Trial.nudge(edit self, contacts: [Contact], held: [Int], scale: F64) {
  stride = @stride()
  var demands = List<Demand>()
  for index, contact in contacts {
    away = contact.approach.away
    arm = contact.approach.on - @scroll.centre
    is_held = held.has(index)
    wanted = play - contact.space - arm.dot(away) * (scale / @scale - 1.0)
    demands.push(Demand {
      opening: vec3(away.x, away.y, arm.cross(away) / (@scale * @scroll.reach)),
      wanted: if is_held { max(wanted, -stride) } else { wanted },
      is_held,
    })
  }

  var move = smallest_move(demands)
  if move.length() > stride { move = move * (stride / move.length()) }
  @scroll.move(move.z / (@scale * @scroll.reach), point(move.x, move.y))
  @scale = scale
}

// Swells the scroll to its real size, while the iron around it pushes it into place. This finds
// snug fits that a full-sized scroll would almost never be dropped into. Returns false if it jams.
fn Trial.swell(edit self, gate: Gate) -> Bool {
  for _ in 0..2 * max_nudges {
    if @scale == 1.0 { return true }
    contacts = @contacts(gate, 2.0 * @stride())
    if contacts.any(contact => contact.space < -@stride()) { return false }
    is_pinched = contacts.any(contact => contact.space < -gate.bar / 4.0)
    @nudge(contacts, [], if is_pinched { @scale } else { min(@scale * 1.08, 1.0) })
  }

  false
}

// Returns the positions of up to `count` of the closest contacts that are well apart.
fn closest_separate(contacts: [Contact], count: Int, separation: F64) -> List<Int> {
  var held = List<Int>()
  for index, contact in contacts {
    if held.size == count { break }
    if held.all(other => distance(contacts[other].approach.on, contact.approach.on) >= separation) {
      held.push(index)
    }
  }

  held
}

// Slides and turns the scroll until it touches in `count` places that are `separation` apart.
fn Trial.drawn_in(take self, gate: Gate, count: Int, separation: F64) -> Trial? {
  for _ in 0..max_nudges {
    contacts = @contacts(gate, @scroll.reach)
    held = closest_separate(contacts, count, separation)
    if held.size < count { return none }
    is_clear = contacts.all(contact => contact.space > play - precision)
    if is_clear and held.all(index => contacts[index].space < play + precision) { return self }
    @nudge(contacts, held, 1.0)
  }

  none
}

// Returns a fastening for each place where the scroll touches.
fn Trial.fastenings(self, gate: Gate) -> List<Fastening> {
  var all = List<Fastening>()
  for contact in @contacts(gate, touch_tolerance) {
    var at = contact.approach.on - contact.approach.away * ((gate.bar + contact.space) / 2.0)
    if contact.support is :twin { at.x = 0.0 }

    // A touch at the joint of two arcs is found on both.
    if all.any(other => other.support == contact.support and distance(other.at, at) < play) {
      continue
    }

    all.push(Fastening { at, across: contact.approach.away, support: contact.support })
  }

  all
}

// Fits a scroll whose centre is `clearance` from the nearest iron. Two touches are enough, but it
// tries for a third, which stops the scroll from rocking.
pub fn fit(gate: Gate, take scroll: Scroll, clearance: F64) -> Pair? {
  require clearance > 0.0

  claim if result is some(pair) { pair.right.form == scroll.form }

  scale = min(clearance / (scroll.reach + gate.bar), 1.0)
  panel = Panel.at(gate.frame, scroll.centre)
  var walls = List<Wall>()
  panel.each_member(member => walls.push(Wall { member, face: member.face_toward(scroll.centre) }))
  var trial = Trial { scroll, scale, walls, can_meet_twin: panel.inner is none }
  if not trial.swell(gate) { return none }
  separation = least_separation(trial.scroll.form)
  resting = try trial.drawn_in(gate, 2, separation)

  // The third touch may be closer, so that one curl can sit in a corner.
  wedged = resting.drawn_in(gate, 3, separation / 2.0) else resting
  Pair { fastenings: wedged.fastenings(gate), right: wedged.scroll }
}
