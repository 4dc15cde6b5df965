// Gathers thermals by where they started, so that each source has one ground.
import parallel
import ./geo { Point }
import ./nearby { Nearby }
import ./thermal { Thermal }

// A ground is everything within this many metres of its centre.
pub const radius = 600.0

// A centre is chosen for how many other sources are within this many metres.
const core_radius = 300.0

// It has the positions of the thermals that it took. Others may be on it too.
pub data Ground { centre: Point, members: List<Size> }

// A thermal that may become a centre, and how many free ones were in its core when last counted.
data Candidate { index: Size, crowd: Size, start: Int, source: Point }

fn comes_first(a: Candidate, b: Candidate) -> Bool {
  (b.crowd, a.start, a.source) < (a.crowd, b.start, b.source)
}

// Returns the grounds in the order that they were chosen.
pub fn gather(thermals: [Thermal]) -> List<Ground> {
  sources = thermals.map(found => found.source)
  (cores, surroundings) = (Nearby(sources, core_radius), Nearby(sources, radius))
  candidates = parallel.filled_by(thermals.size, index => Candidate {
    index,
    crowd: cores.around(sources[index]).size,
    start: thermals[index].start,
    source: sources[index],
  })

  var queue = Heap.of(candidates, comes_first)
  var grounds = List<Ground>(), is_free = List.filled(thermals.size, true)
  while queue.pop(comes_first) is some(best) {
    if not is_free[best.index] { continue }

    // A crowd can only shrink, so the first in the queue is the best if its own hasn't.
    crowd = cores.around(best.source).count(index => is_free[index])
    if crowd < best.crowd {
      queue.push(Candidate { ..best, crowd }, comes_first)
      continue
    }

    members = surroundings.around(best.source).filter(index => is_free[index])
    for index in members { is_free[index] = false }
    grounds.push(Ground { centre: best.source, members })
  }

  grounds
}
