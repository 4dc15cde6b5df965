// The steps that prove a logbook's claims. Nothing here is ever run.
part of logbook

// This is what one log's starting to count does.
spec fn puts_in_place(before: Logbook, after: Logbook, entry: Entry, wholes: [Whole]) -> Bool {
  log = entry.log
  after.counted.has(log)
    and not before.counted.has(log)
    and entry.outcome is not :known_as(_)
    and names_worse_logs(entry, after, wholes)
    and (every other in after.counted {
      other == log or (before.counted.has(other) and not other.is_same_as(log))
    })
    and (every other in before.counted {
      after.counted.has(other) or is_in_place_of(entry, other, wholes)
    })
    and every other: Flight {
      if after.has_counted(other) { other == log or before.has_counted(other) }
    }
}

// There's a true entry for each time that a log started to count. One only does so twice if there's
// a better one.
spec fn explains(before: Logbook, after: Logbook, entered: [Entry], wholes: [Whole]) -> Bool {
  opaque

  (every entry in entered { has_entered(before, after, entry, wholes) })
    and (every log: Flight {
      if starts_counting(before, after, log) {
        any entry in entered { entry.log == log }
      }
    })
    and (every a in entered {
      every b in entered { a.log != b.log or a == b or after.has_better(a.log, wholes) }
    })
    and every log in before.counted {
      after.counted.has(log)
        or admission.loses_in_parts(log, wholes)
        or any entry in entered { is_in_place_of(entry, log, wholes) }
    }
}

spec fn is_drawn_from(entered: [Entry], entries: [Entry], book: Logbook) -> Bool {
  credits_once(entries) and every entry in entries {
    (if entry.outcome is :known_as(name) {
      book.has_log_named(entry.log, name)
    } else {
      entered.has(entry)
    })
      and ((every one in entered { one.log != entry.log })
        or any one in entries { one.log == entry.log and entered.has(one) })
  }
}

// A log only stops counting for a better one. And if two of one flight both count, they already
// did.
spec fn improves(before: Logbook, after: Logbook, wholes: [Whole]) -> Bool {
  (every log in before.counted { after.counted.has(log) or before.has_better(log, wholes) })
    and every a in after.counted {
      every b in after.counted {
        a == b or not is_one_flight(a, b) or (before.counted.has(a) and before.counted.has(b))
      }
    }
}

// The same logs are kept, though others may count, and no flight comes to count twice.
spec fn rearranges(before: Logbook, after: Logbook) -> Bool {
  (every log: Flight { after.keeps(log) == before.keeps(log) })
    and (every log: Flight {
      if before.has_counted(log) { after.has_counted(log) }
    })
    and (every print: Fingerprint {
      after.uncounted.has(:refused(print)) == before.uncounted.has(:refused(print))
    })
    and (if counts_each_once(before.counted) { counts_each_once(after.counted) })
}

proof fn adds_once(before: [Flight], others: [Flight], rivals: [Flight], log: Flight) {
  require is_permutation(before, others + rivals)
  require every known in others { not known.is_same_as(log) }

  claim if counts_each_once(before) { counts_each_once(others + [log]) }

  prove if counts_each_once(before) { counts_each_once(others) }
}

proof fn knows_the_same_logs(before: Logbook, after: Logbook) {
  require rearranges(before, after)

  claim every log: Flight {
    if before.has_loaded(log) { after.has_loaded(log) }
  }

  claim every log: Flight {
    if before.has_lookalike(log) { after.has_lookalike(log) }
  }
}

proof fn keeps_the_replaced(logs: [Uncounted], is_dropped: pure fn(Uncounted) -> Bool) {
  require every one in logs { one is not :replaced(_) or not is_dropped(one) }

  claim identical(replaced_among(logs.filter(one => not is_dropped(one))), replaced_among(logs))

  if not logs.is_empty() { keeps_the_replaced(logs[..logs.size - 1], is_dropped) }
}

proof fn takes_in_the_new(before: Logbook, logs: [Flight], after: Logbook, fresh: [Flight]) {
  require only_puts_aside(before, after)
  require every log: Flight { after.keeps(log) == (before.keeps(log) or fresh.has(log)) }
  require every log in fresh { logs.has(log) }

  claim every log: Flight {
    if before.has_loaded(log) { after.has_loaded(log) }
  }

  claim every log: Flight {
    if before.has_lookalike(log) { after.has_lookalike(log) }
  }

  claim every log in logs {
    if before.is_new(log) { not before.keeps(log) }
  }

  claim every log in logs {
    if is_alone(log, logs) { has_own_looks(log, logs) }
  }

  claim every log in logs {
    if is_alone(log, logs) and before.has_no_log_of(log) { after.has_no_log_of(log) }
  }

  prove every log in logs { log.fingerprint().is_copy_of(log.fingerprint()) }
}

proof fn nothing_keeps_out_the_best(before: Logbook, now: Logbook, wholes: [Whole]) {
  require rearranges(before, now)
  require every whole in wholes {
    every part in whole.parts { before.keeps(part) }
  }

  claim every log: Flight {
    if before.is_best(log, wholes) and not now.counted.has(log) {
      admission.tops_its_flight(log, now.counted, wholes) and admission.is_unbeaten(log, wholes)
    }
  }
}

proof fn drops_only_the_beaten(
  before: Logbook,
  chosen: Logbook,
  dropped: Logbook,
  after: Logbook,
  wholes: [Whole],
) {
  require rearranges(before, chosen), improves(before, chosen, wholes), rearranges(chosen, dropped)
  require identical(
    dropped.counted,
    chosen.counted.filter(log => not admission.loses_in_parts(log, wholes)),
  )
  require is_permutation(after.counted, dropped.counted),
    identical(after.uncounted, dropped.uncounted)

  claim rearranges(before, after) and improves(before, after, wholes)
  claim every log in after.counted {
    chosen.counted.has(log) and not admission.loses_in_parts(log, wholes)
  }

  claim every log: Flight { after.has_counted(log) == dropped.has_counted(log) }
  claim every log in chosen.counted {
    after.counted.has(log) or admission.loses_in_parts(log, wholes)
  }

  prove every log: Flight { after.counted.has(log) == dropped.counted.has(log) }
  prove rearranges(dropped, after)
}

proof fn counts_what_was_chosen(
  before: Logbook,
  logs: [Flight],
  taken_in: Logbook,
  fresh: [Flight],
  after: Logbook,
  wholes: [Whole],
) {
  require identical(taken_in.counted, before.counted),
    rearranges(taken_in, after),
    improves(taken_in, after, wholes)
  require every log in logs {
    if before.is_new(log) {
      not before.keeps(log) and (fresh.has(log) or not has_own_looks(log, logs))
    }
  }

  require every log in fresh {
    if taken_in.is_best(log, wholes) { after.counted.has(log) }
  }

  claim counts_the_best(before, logs, after, wholes)

  prove every log in fresh {
    if after.is_best(log, wholes) { taken_in.is_best(log, wholes) }
  }
}

proof fn explains_one_more(
  start: Logbook,
  before: Logbook,
  after: Logbook,
  entered: [Entry],
  entry: Entry,
  wholes: [Whole],
) {
  require rearranges(start, before),
    improves(start, before, wholes),
    explains(start, before, entered, wholes)
  require rearranges(before, after), puts_in_place(before, after, entry, wholes)

  claim explains(start, after, entered + [entry], wholes)
  claim rearranges(start, after) and improves(start, after, wholes)
  claim every log in before.counted { after.counted.has(log) or start.has_better(log, wholes) }

  prove every log: Flight {
    if before.has_better(log, wholes) { after.has_better(log, wholes) }
  }

  prove every log: Flight {
    if start.has_better(log, wholes) { after.has_better(log, wholes) }
  }

  prove start.keeps(entry.log) and after.keeps(entry.log)
  prove every log in before.counted {
    after.counted.has(log) or (start.has_better(log, wholes) and after.has_better(log, wholes))
  }

  prove every one in entered { has_entered(start, before, one, wholes) }
  prove every one in entered { names_worse_logs(one, after, wholes) }
  prove every one in entered { has_entered(start, after, one, wholes) }
  prove has_entered(start, after, entry, wholes)
  prove every one in entered { one.log != entry.log or after.has_better(one.log, wholes) }
  prove every log: Flight {
    if starts_counting(start, after, log) {
      log == entry.log or starts_counting(start, before, log)
    }
  }

  prove every log: Flight {
    if starts_counting(start, after, log) {
      any one in entered + [entry] { one.log == log }
    }
  }
}

proof fn still_explains(
  start: Logbook,
  before: Logbook,
  after: Logbook,
  entered: [Entry],
  wholes: [Whole],
) {
  require explains(start, before, entered, wholes),
    rearranges(start, before),
    rearranges(start, after)
  require every log: Flight { after.has_counted(log) == before.has_counted(log) }
  require every log in after.counted { before.counted.has(log) }
  require every log in before.counted {
    after.counted.has(log) or admission.loses_in_parts(log, wholes)
  }

  claim explains(start, after, entered, wholes)

  prove every log: Flight {
    if before.has_better(log, wholes) { after.has_better(log, wholes) }
  }

  prove every one in entered { has_entered(start, before, one, wholes) }
  prove every one in entered { names_worse_logs(one, after, wholes) }
  prove every one in entered { has_entered(start, after, one, wholes) }
  prove every log: Flight {
    if starts_counting(start, after, log) { starts_counting(start, before, log) }
  }
}

proof fn accounts_truly(
  before: Logbook,
  taken_in: Logbook,
  after: Logbook,
  entered: [Entry],
  entries: [Entry],
  wholes: [Whole],
) {
  require only_puts_aside(before, taken_in),
    explains(taken_in, after, entered, wholes),
    is_drawn_from(entered, entries, after)

  claim is_true_account(before, after, entries, wholes)

  prove every one in entered {
    entries.has(one)
      or after.has_better(one.log, wholes)
      or every entry in entries { entry.log != one.log }
  }
}
