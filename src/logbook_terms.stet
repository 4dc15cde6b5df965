// The terms that a logbook's claims are stated in, and their lemmas. Nothing here is ever run.
part of logbook

// These two let a claim speak of a call that edits a logbook.
pub fn Logbook.after_loading(take self, logs: [Flight]) -> Logbook {
  _ = @load(logs)
  self
}

pub fn Logbook.after_forgetting(take self, name: Str) -> (Logbook, Size) {
  forgotten = @forget(name)
  (self, forgotten)
}

pub spec fn Logbook.is_sorted(self) -> Bool { @counted.sorted((a, b) => comes_before(a, b)) }

pub spec fn comes_before(a: Flight, b: Flight) -> Bool {
  (a.takeoff, a.name[..], a.marks[..]) < (b.takeoff, b.name[..], b.marks[..])
}

spec fn Logbook.keeps(self, log: Flight) -> Bool {
  @has_counted(log) or @uncounted.has(:spare(log))
}

spec fn Logbook.has_counted(self, log: Flight) -> Bool {
  @counted.has(log) or @uncounted.has(:replaced(log))
}

spec fn replaced_among(logs: [Uncounted]) -> [Flight] {
  logs.filter_map(one => if one is :replaced(log) { log } else { none })
}

// It's the fingerprint of a log that has been loaded, whatever became of it.
spec fn Logbook.knows(self, print: Fingerprint) -> Bool {
  @uncounted.has(:refused(print)) or any log: Flight { @keeps(log) and log.fingerprint() == print }
}

pub spec fn Logbook.has_loaded(self, log: Flight) -> Bool {
  any print: Fingerprint { @knows(print) and print.is_copy_of(log.fingerprint()) }
}

spec fn Logbook.has_lookalike(self, log: Flight) -> Bool {
  any print: Fingerprint { @knows(print) and print.looks_like(log.fingerprint()) }
}

pub spec fn Logbook.is_new(self, log: Flight) -> Bool {
  not @has_loaded(log) and not @has_lookalike(log)
}

spec fn Logbook.has_better(self, log: Flight, wholes: [Whole]) -> Bool {
  admission.loses_in_parts(log, wholes)
    or any other: Flight { @keeps(other) and recording.is_better(other, log, wholes) }
}

spec fn Logbook.has_no_log_of(self, log: Flight) -> Bool {
  every other: Flight {
    if @keeps(other) {
      other == log or not (other.was_with(log) or log.was_with(other))
    }
  }
}

spec fn is_alone(log: Flight, logs: [Flight]) -> Bool {
  every other in logs {
    other == log or not (other.was_with(log) or log.was_with(other))
  }
}

// The logs that were there stand as they did, and any others are spares or refused.
spec fn only_puts_aside(before: Logbook, after: Logbook) -> Bool {
  identical(after.counted, before.counted)
    and after.uncounted.size >= before.uncounted.size
    and identical(after.uncounted[..before.uncounted.size], before.uncounted)
    and every one in after.uncounted[before.uncounted.size..] { one is not :replaced(_) }
}

spec fn only_refuses(before: Logbook, after: Logbook) -> Bool {
  only_puts_aside(before, after)
    and every one in after.uncounted[before.uncounted.size..] { one is :refused(_) }
}

// The same logs are kept, though others may count, and no flight comes to count twice.
spec fn rearranges(before: Logbook, after: Logbook) -> Bool {
  (every log: Flight { after.keeps(log) == before.keeps(log) })
    and (every log: Flight {
      if before.has_counted(log) { after.has_counted(log) }
    })
    and (every print: Fingerprint {
      after.uncounted.has(:refused(print)) == before.uncounted.has(:refused(print))
    })
    and (if counts_each_once(before.counted) { counts_each_once(after.counted) })
}

// It's only tested that `is_same_as` gives one answer either way round, so this asks both ways.
pub spec fn counts_each_once(flights: [Flight]) -> Bool {
  every flight in flights {
    flights.count(other => other.is_same_as(flight) and flight.is_same_as(other)) <= 1
  }
}

proof fn adds_once(before: [Flight], others: [Flight], rivals: [Flight], log: Flight) {
  require is_permutation(before, others + rivals)
  require every known in others { not known.is_same_as(log) }

  claim if counts_each_once(before) { counts_each_once(others + [log]) }

  prove if counts_each_once(before) { counts_each_once(others) }
}

proof fn knows_the_same_logs(before: Logbook, after: Logbook) {
  require rearranges(before, after)

  claim every log: Flight {
    if before.has_loaded(log) { after.has_loaded(log) }
  }

  claim every log: Flight {
    if before.has_lookalike(log) { after.has_lookalike(log) }
  }

  prove every print: Fingerprint { after.knows(print) == before.knows(print) }
}

proof fn keeps_the_replaced(logs: [Uncounted], is_dropped: pure fn(Uncounted) -> Bool) {
  require every one in logs { one is not :replaced(_) or not is_dropped(one) }

  claim identical(replaced_among(logs.filter(one => not is_dropped(one))), replaced_among(logs))

  if not logs.is_empty() { keeps_the_replaced(logs[..logs.size - 1], is_dropped) }
}
