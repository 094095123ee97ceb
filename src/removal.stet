// Takes pairs out of a finished gate, if the scrolls that are left can do without them.
part of gates

// A scroll that wouldn't be held, and what it would lack.
pub data Loose { scroll: Scroll, lack: Lack }

pub type Lack = separate_fastenings | link_to_frame

pub data WouldLoosen { loose: List<Loose> }

// Returns the gate without the pairs at these indexes and their collars.
pub fn Gate.without(self, omitted: [Int]) -> Gate {
  kept = List.filled_by(@pairs.size, index => index).filter(index => not omitted.has(index))
  var pairs = List<Pair>(), scrolls = List<Scroll>(), collars = List<Collar>()
  for index in kept {
    pair = @pairs[index].among(kept)
    collars.append(pair.collars(scrolls.size))
    scrolls.extend([pair.right, pair.right.mirrored()])
    pairs.push(pair)
  }

  loose = loose_scrolls(scrolls, collars)
  if not loose.is_empty() { fail WouldLoosen { loose } }
  Gate { frame: @frame, bar: @bar, pairs, scrolls, collars }
}

// Returns the pair as it is in a gate that has only the `kept` pairs, numbered afresh.
fn Pair.among(self, kept: [Int]) -> Pair {
  Pair { ..self, fastenings: @fastenings.filter_map(fastening => fastening.among(kept)) }
}

fn Fastening.among(self, kept: [Int]) -> Fastening? {
  :pair(index) = @support else return self
  Fastening { ..self, support: :pair(try kept.find(index)) }
}

fn loose_scrolls(scrolls: [Scroll], collars: [Collar]) -> List<Loose> {
  linked = linked_scrolls(collars)
  var loose = List<Loose>()
  for index, scroll in scrolls {
    if not has_separate_collars(index, scroll.form, collars) {
      loose.push(Loose { scroll, lack: :separate_fastenings })
    } else if not linked.has(index) {
      loose.push(Loose { scroll, lack: :link_to_frame })
    }
  }

  loose
}
