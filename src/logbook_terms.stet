// The terms that a logbook's claims are stated in, and their lemmas. Nothing here is ever run.
part of logbook

// These two let a claim speak of a call that edits a logbook.
pub fn Logbook.after_loading(take self, logs: [Flight]) -> Logbook {
  _ = @load(logs)
  self
}

pub fn Logbook.after_forgetting(take self, name: Str) -> (Logbook, Size) {
  forgotten = @forget(name)
  (self, forgotten)
}

// Returns how a load of these logs finds the day's logs to be in parts.
pub fn Logbook.wholes_with(take self, logs: [Flight]) -> List<Whole> {
  _ = @take_in(admission.best_first(logs))
  @wholes()
}

// A new log that's the best of its flight counts, and no other log of that flight does, whether or
// not any is in parts. Logs that look like each other are left out, since just the first is tried.
pub spec fn counts_the_best(
  before: Logbook,
  logs: [Flight],
  after: Logbook,
  wholes: [Whole],
) -> Bool {
  every log in logs {
    if before.is_new(log) and has_own_looks(log, logs) and after.is_best(log, wholes) {
      after.counted.has(log)
        and every other in after.counted { other == log or not is_one_flight(other, log) }
    }
  }
}

// It's better than every other log of its flight, counted or not, and no log is better than it.
spec fn Logbook.is_best(self, log: Flight, wholes: [Whole]) -> Bool {
  not @has_better(log, wholes) and every other: Flight {
    if @keeps(other) and other != log and other.is_same_as(log) {
      recording.is_better(log, other, wholes)
    }
  }
}

spec fn has_own_looks(log: Flight, logs: [Flight]) -> Bool {
  every other in logs {
    other == log
      or not (other.fingerprint().looks_like(log.fingerprint())
        or other.fingerprint().is_copy_of(log.fingerprint()))
  }
}

// It's only tested that `is_same_as` gives one answer either way round, so this asks both ways.
spec fn is_one_flight(a: Flight, b: Flight) -> Bool { a.is_same_as(b) and b.is_same_as(a) }

// A log only stops counting for a better one. And if two of one flight both count, they already
// did.
spec fn improves(before: Logbook, after: Logbook, wholes: [Whole]) -> Bool {
  (every log in before.counted { after.counted.has(log) or before.has_better(log, wholes) })
    and every a in after.counted {
      every b in after.counted {
        a == b or not is_one_flight(a, b) or (before.counted.has(a) and before.counted.has(b))
      }
    }
}

pub spec fn Logbook.is_sorted(self) -> Bool { @counted.sorted((a, b) => comes_before(a, b)) }

pub spec fn comes_before(a: Flight, b: Flight) -> Bool {
  (a.takeoff, a.name[..], a.marks[..]) < (b.takeoff, b.name[..], b.marks[..])
}

spec fn Logbook.keeps(self, log: Flight) -> Bool {
  @has_counted(log) or @uncounted.has(:spare(log))
}

spec fn Logbook.has_counted(self, log: Flight) -> Bool {
  @counted.has(log) or @uncounted.has(:replaced(log))
}

spec fn replaced_among(logs: [Uncounted]) -> [Flight] {
  logs.filter_map(one => if one is :replaced(log) { log } else { none })
}

// It's the fingerprint of a log that has been loaded, whatever became of it.
spec fn Logbook.knows(self, print: Fingerprint) -> Bool {
  @uncounted.has(:refused(print)) or any log: Flight { @keeps(log) and log.fingerprint() == print }
}

pub spec fn Logbook.has_loaded(self, log: Flight) -> Bool {
  any print: Fingerprint { @knows(print) and print.is_copy_of(log.fingerprint()) }
}

spec fn Logbook.has_lookalike(self, log: Flight) -> Bool {
  any print: Fingerprint { @knows(print) and print.looks_like(log.fingerprint()) }
}

pub spec fn Logbook.is_new(self, log: Flight) -> Bool {
  not @has_loaded(log) and not @has_lookalike(log)
}

spec fn Logbook.has_better(self, log: Flight, wholes: [Whole]) -> Bool {
  admission.loses_in_parts(log, wholes)
    or any other: Flight { @keeps(other) and recording.is_better(other, log, wholes) }
}

spec fn Logbook.has_no_log_of(self, log: Flight) -> Bool {
  every other: Flight {
    if @keeps(other) {
      other == log or not (other.was_with(log) or log.was_with(other))
    }
  }
}

spec fn is_alone(log: Flight, logs: [Flight]) -> Bool {
  every other in logs {
    other == log or not (other.was_with(log) or log.was_with(other))
  }
}

// The logs that were there stand as they did, and any others are spares or refused.
spec fn only_puts_aside(before: Logbook, after: Logbook) -> Bool {
  identical(after.counted, before.counted)
    and after.uncounted.size >= before.uncounted.size
    and identical(after.uncounted[..before.uncounted.size], before.uncounted)
    and every one in after.uncounted[before.uncounted.size..] { one is not :replaced(_) }
}

spec fn only_refuses(before: Logbook, after: Logbook) -> Bool {
  only_puts_aside(before, after)
    and every one in after.uncounted[before.uncounted.size..] { one is :refused(_) }
}

// The same logs are kept, though others may count, and no flight comes to count twice.
spec fn rearranges(before: Logbook, after: Logbook) -> Bool {
  (every log: Flight { after.keeps(log) == before.keeps(log) })
    and (every log: Flight {
      if before.has_counted(log) { after.has_counted(log) }
    })
    and (every print: Fingerprint {
      after.uncounted.has(:refused(print)) == before.uncounted.has(:refused(print))
    })
    and (if counts_each_once(before.counted) { counts_each_once(after.counted) })
}

pub spec fn counts_each_once(flights: [Flight]) -> Bool {
  every flight in flights { flights.count(other => is_one_flight(other, flight)) <= 1 }
}

proof fn adds_once(before: [Flight], others: [Flight], rivals: [Flight], log: Flight) {
  require is_permutation(before, others + rivals)
  require every known in others { not known.is_same_as(log) }

  claim if counts_each_once(before) { counts_each_once(others + [log]) }

  prove if counts_each_once(before) { counts_each_once(others) }
}

proof fn knows_the_same_logs(before: Logbook, after: Logbook) {
  require rearranges(before, after)

  claim every log: Flight {
    if before.has_loaded(log) { after.has_loaded(log) }
  }

  claim every log: Flight {
    if before.has_lookalike(log) { after.has_lookalike(log) }
  }

  prove every print: Fingerprint { after.knows(print) == before.knows(print) }
}

proof fn keeps_the_replaced(logs: [Uncounted], is_dropped: pure fn(Uncounted) -> Bool) {
  require every one in logs { one is not :replaced(_) or not is_dropped(one) }

  claim identical(replaced_among(logs.filter(one => not is_dropped(one))), replaced_among(logs))

  if not logs.is_empty() { keeps_the_replaced(logs[..logs.size - 1], is_dropped) }
}

proof fn takes_in_the_new(before: Logbook, logs: [Flight], after: Logbook, fresh: [Flight]) {
  require only_puts_aside(before, after)
  require every log: Flight { after.keeps(log) == (before.keeps(log) or fresh.has(log)) }
  require every log in fresh { logs.has(log) }

  claim every log: Flight {
    if before.has_loaded(log) { after.has_loaded(log) }
  }

  claim every log: Flight {
    if before.has_lookalike(log) { after.has_lookalike(log) }
  }

  claim every log in logs {
    if before.is_new(log) { not before.keeps(log) }
  }

  claim every log in logs {
    if is_alone(log, logs) { has_own_looks(log, logs) }
  }

  claim every log in logs {
    if is_alone(log, logs) and before.has_no_log_of(log) { after.has_no_log_of(log) }
  }

  prove every print: Fingerprint {
    if before.knows(print) { after.knows(print) }
  }

  prove every log in logs { log.fingerprint().is_copy_of(log.fingerprint()) }
  prove every log in logs {
    if before.keeps(log) { before.knows(log.fingerprint()) }
  }
}

proof fn nothing_keeps_out_the_best(before: Logbook, now: Logbook, wholes: [Whole]) {
  require rearranges(before, now)
  require every whole in wholes {
    every part in whole.parts { before.keeps(part) }
  }

  claim every log: Flight {
    if before.is_best(log, wholes) and not now.counted.has(log) {
      admission.tops_its_flight(log, now.counted, wholes) and admission.is_unbeaten(log, wholes)
    }
  }

  prove every other in now.counted { before.keeps(other) }
}

proof fn drops_only_the_beaten(
  before: Logbook,
  chosen: Logbook,
  dropped: Logbook,
  after: Logbook,
  wholes: [Whole],
) {
  require rearranges(before, chosen), improves(before, chosen, wholes), rearranges(chosen, dropped)
  require identical(
    dropped.counted,
    chosen.counted.filter(log => not admission.loses_in_parts(log, wholes)),
  )
  require is_permutation(after.counted, dropped.counted),
    identical(after.uncounted, dropped.uncounted)

  claim rearranges(before, after) and improves(before, after, wholes)
  claim every log in after.counted { not admission.loses_in_parts(log, wholes) }
  claim every log in chosen.counted {
    after.counted.has(log) or admission.loses_in_parts(log, wholes)
  }

  prove every log: Flight { after.counted.has(log) == dropped.counted.has(log) }
  prove rearranges(dropped, after)
}

proof fn counts_what_was_chosen(
  before: Logbook,
  logs: [Flight],
  taken_in: Logbook,
  fresh: [Flight],
  after: Logbook,
  wholes: [Whole],
) {
  require identical(taken_in.counted, before.counted),
    rearranges(taken_in, after),
    improves(taken_in, after, wholes)
  require every log in logs {
    if before.is_new(log) {
      not before.keeps(log) and (fresh.has(log) or not has_own_looks(log, logs))
    }
  }

  require every log in fresh {
    if taken_in.is_best(log, wholes) { after.counted.has(log) }
  }

  claim counts_the_best(before, logs, after, wholes)

  prove every log in fresh {
    if after.is_best(log, wholes) { taken_in.is_best(log, wholes) }
  }
}
