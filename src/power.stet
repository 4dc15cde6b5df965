// Tells free flight from flight under tow or engine power.
//
// A track doesn't show a rope, and a tug may circle in a thermal just as a glider does. So a glider
// is taken to be under power from takeoff, and from any later sign of it, until it has shown that
// it isn't by gliding down.
import ./circling
import ./igc { Fix }
import ./track

// This is more than a tug loses in sinking air, or a glider in dropping to the low tow position.
const release_loss = 40

// Any faster loss is counted at this rate, so that one wrong height can't pass for a glide.
const max_counted_sink = 3

// Gaining this much without circling is taken for an engine, whatever the sensors say.
const powered_gain = 150

// The least noise in the cockpit that's taken for an engine.
pub type NoiseLevel = Int where 100 <= it <= 999, "must be from 100 to 999"

// This is well below what most engines give, since it's better to lose a noisy glide than to count
// a powered climb.
pub const usual_noise_level = 400

pub fn is_engine_on(fix: Fix, level: NoiseLevel) -> Bool {
  claim result == not is_silent(fix, level)

  fix.is_engine_sensed or fix.noise >= level
}

spec fn is_silent(fix: Fix, level: NoiseLevel) -> Bool {
  not fix.is_engine_sensed and fix.noise < level
}

type Phase =
  | powered(lost: Int)  // with the height lost in the latest descent
  | free(gained: Int)   // with the height gained in the latest straight climb

fn Phase.after(self, from: Fix, to: Fix, level: NoiseLevel, is_circling: Bool) -> Phase {
  if is_engine_on(from, level) or is_engine_on(to, level) or not track.is_continuous(from, to) {
    return :powered(0)
  }

  rise = to.height - from.height
  match self {
    :powered(lost) => {
      now_lost = max(lost + min(-rise, max_counted_sink * (to.time - from.time)), 0)
      if now_lost >= release_loss { :free(0) } else { :powered(now_lost) }
    }
    :free(gained) => {
      now_gained = if is_circling { 0 } else { max(gained + rise, 0) }
      if now_gained >= powered_gain { :powered(0) } else { :free(now_gained) }
    }
  }
}

// Returns whether the glider was in free flight at each fix.
fn free_flight(fixes: [Fix], level: NoiseLevel, is_circling: [Bool]) -> List<Bool> {
  proved require is_circling.size == fixes.size

  claim result.size == fixes.size
  claim every now in 0..fixes.size {
    if result[now] { has_glided(fixes, level, is_circling, now) }
  }

  // Nor is free flight missed: an ordinary glide shows it, and circling or sinking doesn't end it.
  claim every now in 0..fixes.size {
    every top in 0..now {
      if is_steady_glide(fixes, level, top, now) and fixes[top].height - fixes[now].height >= 40 {
        result[now]
      }
    }
  }

  claim every now in 1..fixes.size {
    if result[now - 1] and is_soaring(fixes, level, is_circling, now - 1) { result[now] }
  }

  var is_free = List<Bool>(), phase = Phase.powered(0)

  // For the proof, these are the ends of the latest descent, or of the one that showed the release.
  spec var top = 0
  spec var low = 0
  for index, fix in fixes {
    invariant index > 0 or phase == :powered(0)
    invariant if phase is :free(gained) { gained < 150 }
    invariant if phase is :powered(lost) {
      0 <= lost < 40 and every from in 0..index {
        if is_steady_glide(fixes, level, from, index - 1) {
          fixes[from].height - fixes[index - 1].height <= lost
        }
      }
    }

    invariant match phase {
      :powered(lost) => lost == 0
        or (0 < lost < 40
          and came_down(fixes, top, index - 1, index - 1, lost)
          and every from in top..index { fixes[from].height - fixes[index - 1].height > lost - 40 })
      :free(gained) => came_down(fixes, top, low, index - 1, 40)
        and gained >= 0
        and every from in top..index {
          if is_straight(is_circling, from, index - 1) {
            fixes[index - 1].height - fixes[from].height <= gained
          }
        }
    }

    invariant phase == :powered(0) or shows_no_power(fixes, level, is_circling, top, index - 1)

    if phase == :powered(0) {
      spec top = index - 1
    }

    if phase is :powered(_) {
      spec low = index
    }

    if index > 0 {
      phase = phase.after(fixes[index - 1], fix, level, is_circling[index - 1])
    }

    is_free.push(phase is :free(_))
  }

  is_free
}

// The glider has come down 40 m at some time, and nothing since it began to has hinted at power.
pub spec fn has_glided(fixes: [Fix], level: NoiseLevel, is_circling: [Bool], now: Int) -> Bool {
  any top in 0..=now {
    any low in top..=now {
      came_down(fixes, top, low, now, 40) and shows_no_power(fixes, level, is_circling, top, now)
    }
  }
}

spec fn came_down(fixes: [Fix], top: Int, low: Int, now: Int, metres: Int) -> Bool {
  0 <= top <= low <= now < fixes.size and fixes[low].height <= fixes[top].height - metres
}

// No engine ran, the log has no gap or jump, and the glider never gained 150 m without circling.
spec fn shows_no_power(
  fixes: [Fix],
  level: NoiseLevel,
  is_circling: [Bool],
  first: Int,
  last: Int,
) -> Bool {
  0 <= first <= last < fixes.size == is_circling.size
    and (every index in first..=last { is_silent(fixes[index], level) })
    and (every index in first..last { track.could_be_flown(fixes[index], fixes[index + 1]) })
    and every to in first..=last {
      every from in first..to {
        not is_straight(is_circling, from, to) or fixes[to].height - fixes[from].height < 150
      }
    }
}

spec fn is_straight(is_circling: [Bool], from: Int, to: Int) -> Bool {
  0 <= from <= to <= is_circling.size and every leg in from..to { not is_circling[leg] }
}

// The glider sank all the way, at no more than 3 m/s.
spec fn is_steady_glide(fixes: [Fix], level: NoiseLevel, first: Int, last: Int) -> Bool {
  0 <= first <= last < fixes.size and every leg in first..last {
    is_quiet(fixes[leg], fixes[leg + 1], level)
      and 0
        <= fixes[leg].height - fixes[leg + 1].height
        <= 3 * (fixes[leg + 1].time - fixes[leg].time)
  }
}

spec fn is_soaring(fixes: [Fix], level: NoiseLevel, is_circling: [Bool], leg: Int) -> Bool {
  0 <= leg < fixes.size - 1
    and leg < is_circling.size
    and is_quiet(fixes[leg], fixes[leg + 1], level)
    and (is_circling[leg] or fixes[leg + 1].height <= fixes[leg].height)
}

spec fn is_quiet(from: Fix, to: Fix, level: NoiseLevel) -> Bool {
  is_silent(from, level) and is_silent(to, level) and track.could_be_flown(from, to)
}

// Returns whether the leg that starts at each fix is part of a circle.
pub fn circling_legs(fixes: [Fix]) -> List<Bool> {
  claim result.size == fixes.size
  claim every leg in 0..fixes.size {
    result[leg] == any circle in circling.circles(fixes) { circle.first <= leg < circle.last }
  }

  var is_circling = List.filled(fixes.size, false)
  for circle in circling.circles(fixes) {
    for index in circle.first..circle.last { is_circling[index] = true }
  }

  is_circling
}

// The fixes from `start` up to `end`, which isn't one of them.
pub data Span { start: Int, end: Int }

// Returns the stretches of free flight, which are all of a track that's ever searched for climbs.
pub fn free_spans(fixes: [Fix], level: NoiseLevel) -> List<Span> {
  claim every span in result { is_unpowered(fixes, level, circling_legs(fixes), span) }

  // All of the free flight is in them, and none of it twice.
  claim every now, is_free in free_flight(fixes, level, circling_legs(fixes)) {
    if is_free {
      any span in result { span.start <= now < span.end }
    }
  }

  claim every index in 1..result.size { result[index - 1].end < result[index].start }

  is_free = free_flight(fixes, level, circling_legs(fixes))
  var spans = List<Span>(), start = 0
  for index in 0..fixes.size {
    invariant 0 <= start <= index and every now in start..index { is_free[now] }
    invariant every now in 0..index {
      if is_free[now] {
        (start <= now and index < fixes.size and is_free[index])
          or any span in spans { span.start <= now < span.end }
      }
    }

    invariant if spans.last() is some(last) {
      last.end < start or (last.end == index and (index == fixes.size or not is_free[index]))
    }

    if not is_free[index] {
      start = index + 1
    } else if index + 1 == fixes.size or not is_free[index + 1] {
      spans.push(Span { start, end: index + 1 })
    }
  }

  spans
}

pub spec fn is_unpowered(fixes: [Fix], level: NoiseLevel, is_circling: [Bool], span: Span) -> Bool {
  0 <= span.start < span.end <= fixes.size
    and every now in span.start..span.end { has_glided(fixes, level, is_circling, now) }
}

// Whatever the level, a stretch of free flight has to pass every test that doesn't go by noise.
pub proof fn no_level_hides_power(fixes: [Fix], level: NoiseLevel) {
  claim every span in free_spans(fixes, level) {
    is_unpowered(fixes, level, circling_legs(fixes), span)
      and every fix in fixes[span.start..span.end] {
        not fix.is_engine_sensed and fix.noise < level
      }
  }
}
