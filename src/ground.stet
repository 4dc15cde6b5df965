// Gathers thermals by where they started, so that each source has one ground.
import parallel
import ./geo { Point }
import ./nearby { Nearby }
import ./thermal { Thermal }

// A ground is everything within this many metres of its centre.
pub const radius = 600.0

// A centre is chosen for how many other sources are within this many metres.
const core_radius = 300.0

// It has the positions of the thermals that it took, with the centre's first. Others may be on it
// too.
pub data Ground { centre: Point, members: List<Size> }

// A thermal that may become a centre, and how many free ones were in its core when last counted.
data Candidate { index: Size, crowd: Size, start: Int, source: Point }

fn comes_first(a: Candidate, b: Candidate) -> Bool {
  (b.crowd, a.start, a.source) < (a.crowd, b.start, b.source)
}

// Returns the grounds in the order that they were chosen.
pub fn gather(thermals: [Thermal]) -> List<Ground> {
  // Each thermal is in exactly one ground, and they hold nothing else.
  claim every index in 0..thermals.size { times_taken(result, index) == 1 }
  claim result.sum(one => Int(one.members.size)) == thermals.size

  // A ground only takes thermals that started on it.
  claim every one in result { takes_from_within(one, thermals) }

  sources = thermals.map(found => found.source)
  (cores, surroundings) = (Nearby(sources, core_radius), Nearby(sources, radius))
  candidates = parallel.filled_by(thermals.size, index => Candidate {
    index,
    crowd: cores.around(sources[index]).size,
    start: thermals[index].start,
    source: sources[index],
  })

  var queue = Heap.of(candidates, comes_first)
  var grounds = List<Ground>(), is_free = List.filled(thermals.size, true)
  while queue.pop(comes_first) is some(best) {
    invariant every waiting in queue.items() {
      waiting.index < thermals.size and waiting.source == thermals[waiting.index].source
    }

    invariant every index in 0..thermals.size {
      times_taken(grounds, index) == Int(not is_free[index])
    }

    invariant grounds.sum(one => Int(one.members.size)) + is_free.count(free => free)
      == thermals.size
    invariant every index in 0..thermals.size {
      not is_free[index] or any waiting in queue.items() { waiting.index == index }
    }

    if not is_free[best.index] { continue }

    // A crowd can only shrink, so the first in the queue is the best if its own hasn't.
    crowd = cores.around(best.source).count(index => is_free[index])
    if crowd < best.crowd {
      queue.push(Candidate { ..best, crowd }, comes_first)
      continue
    }

    members = take_free(edit is_free, [best.index] + surroundings.around(best.source))
    grounds.push(Ground { centre: best.source, members })
  }

  grounds
}

// Returns those of the thermals that were still free, once each.
fn take_free(edit is_free: List<Bool>, wanted: [Size]) -> List<Size> {
  claim is_free.size == (old is_free).size
  claim result.size + is_free.count(free => free) == (old is_free).count(free => free)
  claim every index in 0..is_free.size {
    is_free[index] == ((old is_free)[index] and not wanted.has(index))
      and result.count(member => member == index) == Int((old is_free)[index] and wanted.has(index))
  }

  claim every index in result { wanted.has(index) }

  var taken = List<Size>()
  for done, index in wanted {
    invariant every other in 0..is_free.size {
      is_free[other] == ((old is_free)[other] and not wanted[..done].has(other))
        and taken.count(member => member == other)
          == Int((old is_free)[other] and wanted[..done].has(other))
    }

    if replace(edit is_free[index], false) { taken.push(index) }
  }

  taken
}

spec fn times_taken(grounds: [Ground], index: Int) -> Int {
  grounds.sum(one => Int(one.members.count(member => member == index)))
}

spec fn takes_from_within(ground: Ground, thermals: [Thermal]) -> Bool {
  every index in ground.members {
    index < thermals.size
      and (thermals[index].source == ground.centre
        or thermals[index].source.distance_to(ground.centre) <= 600.0)
  }
}
