// Puts logs back together that a restart or a hover has left in parts.
import graph
import ./flight { Flight }

// What one recorder has of one flight. Its parts are in order of time, and there's usually one.
pub data Whole { parts: List<Flight> }

// Returns all the parts of the log that this one is a part of.
pub fn parts_of(part: Flight, wholes: [Whole]) -> [Flight] {
  claim result.has(part) and any whole in wholes { whole.parts.has(part) }

  whole = wholes.first_where(one => one.parts.has(part)) else panic("it's one of the day's logs")
  whole.parts
}

pub fn any_part(wholes: [Whole], test: pure fn(Flight) -> Bool) -> Bool {
  wholes.any(whole => whole.parts.any(part => test(part)))
}

// Nothing says which recorder wrote a file. So two logs are taken for parts of one if other logs
// tie them to the same flight, and one starts after the other has ended.
pub fn joined(logs: [Flight]) -> List<Whole> {
  claim every whole in result {
    every part in whole.parts { logs.has(part) }
  }

  in_order = logs.sorted_by(log => log.sort_key())
  var flights = graph.UnionFind.new()
  for later, log in in_order {
    for earlier in 0..later {
      if in_order[earlier].was_with(log) { _ = flights.union(earlier, later) }
    }
  }

  var by_flight = Map<Int, List<Whole>>()
  for index, log in in_order {
    edit wholes = by_flight.get_or_insert(flights.find(index), [])
    add(edit wholes, log)
  }

  by_flight.values().flatten()
}

// If several of the flight's logs have ended, it continues the one from its own file, or else the
// last to end.
fn add(edit wholes: List<Whole>, log: Flight) {
  likeliest = wholes.find_max_by(whole => {
    last = whole.parts[whole.parts.size - 1]
    (last.ends_before(log), last.name == log.name, last.marks.last()?.minute else 0)
  })

  if likeliest is some(index) and wholes[index].parts.all(part => part.ends_before(log)) {
    wholes[index].parts.push(log)
  } else {
    wholes.push(Whole { parts: [log] })
  }
}
