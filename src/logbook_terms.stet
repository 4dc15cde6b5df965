// The terms that a logbook's claims are stated in. Nothing here is ever run.
part of logbook

// These two let a claim speak of a call that edits a logbook.
pub fn Logbook.after_loading(take self, logs: [Flight]) -> Logbook {
  _ = @load(logs)
  self
}

pub fn Logbook.after_forgetting(take self, name: Str) -> (Logbook, Size) {
  forgotten = @forget(name)
  (self, forgotten)
}

// Returns how a load of these logs finds the day's logs to be in parts.
pub fn Logbook.wholes_with(take self, logs: [Flight]) -> List<Whole> {
  _ = @take_in(admission.best_first(logs))
  @wholes()
}

// A new log that's the best of its flight counts, and no other log of that flight does, whether or
// not any is in parts. Logs that look like each other are left out, since just the first is tried.
pub spec fn counts_the_best(
  before: Logbook,
  logs: [Flight],
  after: Logbook,
  wholes: [Whole],
) -> Bool {
  every log in logs {
    if before.is_new(log) and has_own_looks(log, logs) and after.is_best(log, wholes) {
      after.counted.has(log)
        and every other in after.counted { other == log or not is_one_flight(other, log) }
    }
  }
}

// The entries of a load say what it did.
pub spec fn is_true_account(
  before: Logbook,
  after: Logbook,
  entries: [Entry],
  wholes: [Whole],
) -> Bool {
  // Each of them is true.
  (every entry in entries {
    if entry.outcome is :known_as(name) {
      after.has_log_named(entry.log, name)
    } else {
      has_entered(before, after, entry, wholes)
    }
  })
    // Each log that has started to count has one that says so, and only one.
    and (every entry in entries {
      if starts_counting(before, after, entry.log) {
        any one in entries { one.log == entry.log and one.outcome is not :known_as(_) }
      }
    })
    and credits_once(entries)
    // Each log that has stopped is named, unless it lost in parts, or lost to one that came back
    // without being in the load, or that has a better one itself.
    and every log in before.counted {
      after.counted.has(log)
        or (any entry in entries { is_in_place_of(entry, log, wholes) })
        or admission.loses_in_parts(log, wholes)
        or any other: Flight {
          after.has_counted(other)
            and recording.is_better(other, log, wholes)
            and (after.has_better(other, wholes) or every entry in entries { entry.log != other })
        }
    }
}

// The name is that of a kept log that was with this one, and of a counted log of its flight if
// there is one.
spec fn Logbook.has_log_named(self, log: Flight, name: Str) -> Bool {
  if any known in @counted { known.is_same_as(log) } {
    any known in @counted { known.name == name and known.is_same_as(log) }
  } else {
    any known: Flight { @keeps(known) and known.name == name and known.was_with(log) }
  }
}

// The log has counted. Unless the day has a better one, it counts now and didn't before. Any names
// are those of worse logs that have counted.
spec fn has_entered(before: Logbook, after: Logbook, entry: Entry, wholes: [Whole]) -> Bool {
  entry.outcome is not :known_as(_)
    and after.has_counted(entry.log)
    and ((after.counted.has(entry.log) and not before.counted.has(entry.log))
      or after.has_better(entry.log, wholes))
    and names_worse_logs(entry, after, wholes)
}

spec fn names_worse_logs(entry: Entry, after: Logbook, wholes: [Whole]) -> Bool {
  if entry.outcome is :in_place_of(names) {
    not names.is_empty() and every name in names {
      any other: Flight {
        other.name == name
          and after.has_counted(other)
          and recording.is_better(entry.log, other, wholes)
      }
    }
  }
}

spec fn starts_counting(before: Logbook, after: Logbook, log: Flight) -> Bool {
  (after.counted.has(log) and not before.counted.has(log))
    or (after.has_counted(log) and not before.has_counted(log))
}

spec fn credits_once(entries: [Entry]) -> Bool {
  every later in 0..entries.size {
    every earlier in 0..later {
      entries[earlier].log != entries[later].log or entries[later].outcome is :known_as(_)
    }
  }
}

spec fn is_in_place_of(entry: Entry, log: Flight, wholes: [Whole]) -> Bool {
  entry.outcome is :in_place_of(names)
    and names.has(log.name)
    and recording.is_better(entry.log, log, wholes)
}

// It's better than every other log of its flight, counted or not, and no log is better than it.
spec fn Logbook.is_best(self, log: Flight, wholes: [Whole]) -> Bool {
  not @has_better(log, wholes) and every other: Flight {
    if @keeps(other) and other != log and other.is_same_as(log) {
      recording.is_better(log, other, wholes)
    }
  }
}

spec fn has_own_looks(log: Flight, logs: [Flight]) -> Bool {
  every other in logs {
    other == log
      or not (other.fingerprint().looks_like(log.fingerprint())
        or other.fingerprint().is_copy_of(log.fingerprint()))
  }
}

// It's only tested that `is_same_as` gives one answer either way round, so this asks both ways.
spec fn is_one_flight(a: Flight, b: Flight) -> Bool { a.is_same_as(b) and b.is_same_as(a) }

pub spec fn Logbook.is_sorted(self) -> Bool { @counted.sorted((a, b) => comes_before(a, b)) }

pub spec fn comes_before(a: Flight, b: Flight) -> Bool {
  (a.takeoff, a.name[..], a.marks[..]) < (b.takeoff, b.name[..], b.marks[..])
}

spec fn Logbook.keeps(self, log: Flight) -> Bool {
  @has_counted(log) or @uncounted.has(:spare(log))
}

spec fn Logbook.has_counted(self, log: Flight) -> Bool {
  @counted.has(log) or @uncounted.has(:replaced(log))
}

spec fn replaced_among(logs: [Uncounted]) -> [Flight] {
  logs.filter_map(one => if one is :replaced(log) { log } else { none })
}

// It's the fingerprint of a log that has been loaded, whatever became of it.
spec fn Logbook.knows(self, print: Fingerprint) -> Bool {
  @uncounted.has(:refused(print)) or any log: Flight { @keeps(log) and log.fingerprint() == print }
}

pub spec fn Logbook.has_loaded(self, log: Flight) -> Bool {
  any print: Fingerprint { @knows(print) and print.is_copy_of(log.fingerprint()) }
}

spec fn Logbook.has_lookalike(self, log: Flight) -> Bool {
  any print: Fingerprint { @knows(print) and print.looks_like(log.fingerprint()) }
}

pub spec fn Logbook.is_new(self, log: Flight) -> Bool {
  not @has_loaded(log) and not @has_lookalike(log)
}

spec fn Logbook.has_better(self, log: Flight, wholes: [Whole]) -> Bool {
  admission.loses_in_parts(log, wholes)
    or any other: Flight { @keeps(other) and recording.is_better(other, log, wholes) }
}

spec fn Logbook.has_no_log_of(self, log: Flight) -> Bool {
  every other: Flight {
    if @keeps(other) {
      other == log or not (other.was_with(log) or log.was_with(other))
    }
  }
}

spec fn is_alone(log: Flight, logs: [Flight]) -> Bool {
  every other in logs {
    other == log or not (other.was_with(log) or log.was_with(other))
  }
}

// The logs that were there stand as they did, and any others are spares or refused.
spec fn only_puts_aside(before: Logbook, after: Logbook) -> Bool {
  identical(after.counted, before.counted)
    and after.uncounted.size >= before.uncounted.size
    and identical(after.uncounted[..before.uncounted.size], before.uncounted)
    and every one in after.uncounted[before.uncounted.size..] { one is not :replaced(_) }
}

spec fn only_refuses(before: Logbook, after: Logbook) -> Bool {
  only_puts_aside(before, after)
    and every one in after.uncounted[before.uncounted.size..] { one is :refused(_) }
}

pub spec fn counts_each_once(flights: [Flight]) -> Bool {
  every flight in flights { flights.count(other => is_one_flight(other, flight)) <= 1 }
}
