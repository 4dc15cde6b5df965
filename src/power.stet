// Tells free flight from flight under tow or engine power.
//
// A track doesn't show a rope, and a tug may circle in a thermal just as a glider does. So a glider
// is taken to be under power from takeoff, and from any later sign of it, until it has shown that
// it isn't by gliding down.
import ./circling
import ./igc { Fix }
import ./track

// This is more than a tug loses in sinking air, or a glider in dropping to the low tow position.
const release_loss = 40

// Any faster loss is counted at this rate, so that one wrong height can't pass for a glide.
const max_counted_sink = 3

// Gaining this much without circling is taken for an engine, whatever the sensors say.
const powered_gain = 150

type Phase =
  | powered(lost: Int)  // with the height lost in the latest descent
  | free(gained: Int)   // with the height gained in the latest straight climb

fn Phase.after(self, from: Fix, to: Fix, is_circling: Bool) -> Phase {
  if from.is_engine_on or to.is_engine_on or not track.is_continuous(from, to) {
    return :powered(0)
  }

  rise = to.height - from.height
  match self {
    :powered(lost) => {
      now_lost = max(lost + min(-rise, max_counted_sink * (to.time - from.time)), 0)
      if now_lost >= release_loss { :free(0) } else { :powered(now_lost) }
    }
    :free(gained) => {
      now_gained = if is_circling { 0 } else { max(gained + rise, 0) }
      if now_gained >= powered_gain { :powered(0) } else { :free(now_gained) }
    }
  }
}

// Returns whether the glider was in free flight at each fix.
fn free_flight(fixes: [Fix]) -> List<Bool> {
  claim result.size == fixes.size
  claim every now in 0..fixes.size {
    if result[now] { has_glided(fixes, now) }
  }

  is_circling = circling_legs(fixes)
  var is_free = List<Bool>(), phase = Phase.powered(0)

  // For the proof, these are the ends of the latest descent, or of the one that showed the release.
  spec var top = 0
  spec var low = 0
  for index, fix in fixes {
    invariant match phase {
      :powered(lost) =>
        lost == 0 or (lost > 0 and came_down(fixes, top, index - 1, index - 1, lost))
      :free(_) => came_down(fixes, top, low, index - 1, 40)
    }

    if phase == :powered(0) {
      spec top = index - 1
    }

    if phase is :powered(_) {
      spec low = index
    }

    if index > 0 {
      phase = phase.after(fixes[index - 1], fix, is_circling[index - 1])
    }

    is_free.push(phase is :free(_))
  }

  is_free
}

// The glider has come down 40 m at some time, and no engine has run since it began to.
spec fn has_glided(fixes: [Fix], now: Int) -> Bool {
  any top in 0..=now {
    any low in top..=now { came_down(fixes, top, low, now, 40) }
  }
}

spec fn came_down(fixes: [Fix], top: Int, low: Int, now: Int, metres: Int) -> Bool {
  0 <= top <= low <= now < fixes.size
    and fixes[low].height <= fixes[top].height - metres
    and every index in top..=now { not fixes[index].is_engine_on }
}

// Returns whether the leg that starts at each fix is part of a circle.
fn circling_legs(fixes: [Fix]) -> List<Bool> {
  var is_circling = List.filled(fixes.size, false)
  for circle in circling.circles(fixes) {
    for index in circle.first..circle.last { is_circling[index] = true }
  }

  is_circling
}

// The fixes from `start` up to `end`, which isn't one of them.
pub data Span { start: Int, end: Int }

// Returns the stretches of free flight, which are all of a track that's ever searched for climbs.
pub fn free_spans(fixes: [Fix]) -> List<Span> {
  claim every span in result { is_unpowered(fixes, span) }

  is_free = free_flight(fixes)
  var spans = List<Span>(), start = 0
  for index in 0..fixes.size {
    invariant 0 <= start <= index and every now in start..index { is_free[now] }

    if not is_free[index] {
      start = index + 1
    } else if index + 1 == fixes.size or not is_free[index + 1] {
      spans.push(Span { start, end: index + 1 })
    }
  }

  spans
}

spec fn is_unpowered(fixes: [Fix], span: Span) -> Bool {
  0 <= span.start < span.end <= fixes.size
    and every now in span.start..span.end { has_glided(fixes, now) }
}
