// Keeps the logs that have been loaded for one day, and the standing of each. admission.stet has
// the rules that change a log's standing, and this applies them.
import bytes { Bytes }
import ./admission { has_flight }
import ./flight { Fingerprint, Flight, Route }
import ./parts { Whole }
import ./recording

part logbook_terms, logbook_lemmas

pub type Logbook {
  // Every question reads these, so they have a list to themselves.
  pub readonly counted: List<Flight> = [],

  uncounted: List<Uncounted> = [],  // in the order that they were put aside
}
  // Whatever changes a logbook, now or in a later release, never makes a flight count twice.
  claim every pub method {
    if counts_each_once(old @counted) { counts_each_once(@counted) }
  }

pub Logbook is Bytes

pub type Uncounted =
  // It has counted, and gave way to a better log.
  | replaced(Flight)

  // It lost to another log, and hasn't yet counted.
  | spare(Flight)

  // It can never count, since it looks like another log or was turned away by a release that had no
  // spares. If it weren't known again, it could win against whichever log has replaced its rival.
  | refused(Fingerprint)

// Returns none if only its fingerprint is kept.
fn Uncounted.log(self) -> read Flight? {
  match self {
    :replaced(log) | :spare(log) => log
    :refused(_) => none
  }
}

fn Uncounted.route(self) -> Route {
  match self {
    :replaced(log) | :spare(log) => log.route()
    :refused(print) => print.route()
  }
}

fn Uncounted.fingerprint(self) -> Fingerprint {
  match self {
    :replaced(log) | :spare(log) => log.fingerprint()
    :refused(print) => print
  }
}

pub fn Logbook.of(take counted: List<Flight>, take uncounted: List<Uncounted>) -> Logbook {
  Logbook { counted, uncounted }
}

fn Logbook.replaced(self) -> List<read Flight> {
  @uncounted.filter_map(one => if one is :replaced(log) { log } else { none })
}

fn Logbook.spares(self) -> List<read Flight> {
  @uncounted.filter_map(one => if one is :spare(log) { log } else { none })
}

// Returns the logs that are kept whole, in a list for each standing, from the highest down.
fn Logbook.by_standing(self) -> [List<read Flight>; 3] {
  [@counted.map(log => log), @replaced(), @spares()]
}

// Returns the fingerprints of the loaded logs that have this one's very track, whatever became of
// them. No other can be a copy of it, or look like it.
fn Logbook.twins_of(self, log: Flight) -> List<Fingerprint> {
  claim every print: Fingerprint {
    result.has(print) == (@knows(print) and print.route().has_track_of(log.route()))
  }

  track = log.route()
  @counted.filter(one => one.route().has_track_of(track)).map(one => one.fingerprint())
    + @uncounted.filter(one => one.route().has_track_of(track)).map(one => one.fingerprint())
}

pub type Outcome = added | in_place_of(List<Text>) | known_as(Text)

// What became of a log in a load.
pub data Entry { log: Flight, outcome: Outcome }

pub data Receipt {
  entries: List<Entry>,  // one for each log, in the order that they were tried
  has_new_logs: Bool,    // If not, the same logs count as before.
}

// Counts the logs that are of new flights, or are better than those that count.
pub fn Logbook.load(edit self, logs: [Flight]) -> Receipt {
  // Together, these two say that loading the same logs again changes nothing. The third keeps that
  // so after any other loads.
  claim every log in logs { @has_loaded(log) }
  claim if every log in logs { (old self).has_loaded(log) } { identical(self, old self) }
  claim every log: Flight {
    if (old self).has_loaded(log) { @has_loaded(log) }
  }

  // Logs that only look like those that were loaded are noted, and change nothing else.
  claim if every log in logs { not (old self).is_new(log) } { not result.has_new_logs }
  claim if result.has_new_logs { @is_sorted() } else { only_refuses(old self, self) }
  claim every log: Flight {
    if (old self).has_lookalike(log) { @has_lookalike(log) }
  }

  // No log is lost, and none is made up.
  claim every log: Flight {
    if (old self).keeps(log) { @keeps(log) }
  }

  claim every log: Flight {
    if @keeps(log) { (old self).keeps(log) or logs.has(log) }
  }

  claim every log in old @counted { @has_counted(log) }

  // A new flight is always added.
  claim every log in logs {
    if (old self).is_new(log) and is_alone(log, logs) and (old self).has_no_log_of(log) {
      @counted.has(log)
    }
  }

  // A better log does replace a worse.
  claim if (old self).wholes_with(logs) returns wholes {
    counts_the_best(old self, logs, self, wholes)
  }

  // There's an entry for each log, and the entries say what happened.
  claim is_permutation(result.entries.map(entry => entry.log), logs)
  claim if (old self).wholes_with(logs) returns wholes {
    is_true_account(old self, self, result.entries, wholes)
  }

  claim result.has_new_logs or every entry in result.entries { entry.outcome is :known_as(_) }

  in_order = admission.best_first(logs)
  fresh = @take_in(in_order)
  spec taken_in = self
  proof takes_in_the_new(old self, logs, self, fresh)
  entered: List<Entry> = if fresh.is_empty() { [] } else { @choose(fresh) }
  proof knows_the_same_logs(taken_in, self)
  prove if not fresh.is_empty() { identical(taken_in.wholes(), (old self).wholes_with(logs)) }
  proof counts_what_was_chosen(old self, logs, taken_in, fresh, self, (old self).wholes_with(logs))
  entries = @account_for(in_order, entered)
  proof accounts_truly(old self, taken_in, self, entered, entries, (old self).wholes_with(logs))
  Receipt { entries, has_new_logs: not fresh.is_empty() }
}

// Gives each log the entry for the last time that it started to count. Any other is already loaded,
// and so is one that's in the list for a second time.
fn Logbook.account_for(self, logs: [Flight], entered: [Entry]) -> List<Entry> {
  proved require every entry in entered { entry.outcome is not :known_as(_) }

  claim identical(result.map(entry => entry.log), logs)
  claim is_drawn_from(entered, result, self)

  List.filled_by(logs.size, index => {
    log = logs[index]
    if logs.find(log) == index and entered.last_where(one => one.log == log) is some(entry) {
      entry
    } else {
      Entry { log, outcome: :known_as(@name_of(log)) }
    }
  })
}

// Keeps the new logs as spares, and returns them.
fn Logbook.take_in(edit self, logs: [Flight]) -> List<Flight> {
  claim only_puts_aside(old self, self)
  claim if result.is_empty() { only_refuses(old self, self) }
  claim every log: Flight { @keeps(log) == ((old self).keeps(log) or result.has(log)) }
  claim every log in result { logs.has(log) }
  claim every log in logs { @has_loaded(log) }
  claim if every log in logs { (old self).has_loaded(log) } { identical(self, old self) }
  claim if every log in logs { not (old self).is_new(log) } { result.is_empty() }
  claim every log in logs {
    if (old self).is_new(log) and has_own_looks(log, logs) { result.has(log) }
  }

  var fresh = List<Flight>()
  for done, log in logs {
    invariant every offered in logs[..done] { @has_loaded(offered) }
    invariant if every offered in logs { (old self).has_loaded(offered) } {
      identical(self, old self)
    }

    invariant if every offered in logs { not (old self).is_new(offered) } { fresh.is_empty() }
    invariant every print: Fingerprint {
      not @knows(print) or (old self).knows(print) or any offered in logs[..done] {
        print == offered.fingerprint()
          and (fresh.has(offered)
            or not ((old self).is_new(offered) and has_own_looks(offered, logs)))
      }
    }

    (print, twins) = (log.fingerprint(), @twins_of(log))
    if twins.any(one => one.is_copy_of(print)) { continue }

    // A log that looks like one that was loaded has had its try too. But it's noted as a log of its
    // own, since another noise level could tell the two apart.
    if twins.any(one => one.looks_like(print)) {
      @uncounted.push(:refused(print))
    } else {
      @uncounted.push(:spare(log))
      fresh.push(log)
    }
  }

  fresh
}

// Decides which logs count, now that there are new ones. Those are tried first, and then any that
// nothing keeps out any more. Returns an entry for each time that a log started to count.
fn Logbook.choose(edit self, fresh: [Flight]) -> List<Entry> {
  proved require every log in fresh { @keeps(log) }

  spec joined = (old self).wholes()
  claim @is_sorted() and rearranges(old self, self) and improves(old self, self, joined)
  claim explains(old self, self, result, joined)

  // No part counts if an engine shows that its log is the worse of two.
  claim every log in @counted { not admission.loses_in_parts(log, joined) }
  claim every log in fresh {
    if (old self).has_no_log_of(log) { @counted.has(log) }
  }

  claim every log in fresh {
    if (old self).is_best(log, joined) { @counted.has(log) }
  }

  wholes = @wholes()
  prove every log in fresh {
    if @has_no_log_of(log) {
      not admission.loses_in_parts(log, wholes) and @is_best(log, wholes)
    }
  }

  var entered = List<Entry>()
  for done, log in fresh {
    invariant every one in fresh[..done] {
      if (old self).is_best(one, wholes) {
        @counted.has(one) or admission.has_won_in_parts(one, wholes)
      }
    }

    proof nothing_keeps_out_the_best(old self, self, wholes)
    if admission.counts_on_arrival(log, @counted, wholes) {
      spec before = self
      entry = @count(log, wholes)
      proof explains_one_more(old self, before, self, entered, entry, wholes)
      entered.push(entry)
    }
  }

  proof nothing_keeps_out_the_best(old self, self, wholes)
  returning = @ready_to_return(wholes)
  for done, log in returning {
    invariant every one in fresh {
      if (old self).is_best(one, wholes) {
        @counted.has(one)
          or (returning[done..].has(one) and admission.has_won_in_parts(one, wholes))
      }
    }

    proof nothing_keeps_out_the_best(old self, self, wholes)

    // One that came back before it may be of the same flight.
    if admission.counts_after_all(log, @counted, wholes) {
      spec before = self
      entry = @count(log, wholes)
      proof explains_one_more(old self, before, self, entered, entry, wholes)
      entered.push(entry)
    }
  }

  spec chosen = self
  @drop_beaten_parts(wholes)
  spec dropped = self
  @sort()
  proof drops_only_the_beaten(old self, chosen, dropped, self, wholes)
  proof still_explains(old self, chosen, self, entered, wholes)
  entered
}

// Returns the logs that could each count after all, in the order that they're to be tried.
fn Logbook.ready_to_return(self, wholes: [Whole]) -> List<Flight> {
  claim every log in result { @keeps(log) }
  claim every log: Flight {
    if @keeps(log)
        and not @counted.has(log)
        and admission.tops_its_flight(log, @counted, wholes)
        and admission.is_unbeaten(log, wholes)
        and admission.has_won_in_parts(log, wholes) {
      result.has(log)
    }
  }

  waiting = @replaced().reversed() + @spares()
  prove every log: Flight {
    waiting.has(log) == (@uncounted.has(:replaced(log)) or @uncounted.has(:spare(log)))
  }

  ready = waiting.filter(log => admission.counts_after_all(log, @counted, wholes))
  admission.best_first(ready.map(log => copy log))
}

// A part may have counted beside a better log, until the rest of either showed which that was.
fn Logbook.drop_beaten_parts(edit self, wholes: [Whole]) {
  claim rearranges(old self, self)
  claim every log: Flight { @has_counted(log) == (old self).has_counted(log) }
  claim identical(@counted, (old @counted).filter(log => not admission.loses_in_parts(log, wholes)))

  @set_aside(@counted.filter(log => admission.loses_in_parts(log, wholes)))
  @counted.retain(log => not admission.loses_in_parts(log, wholes))
}

fn Logbook.wholes(self) -> List<Whole> {
  claim every whole in result {
    every part in whole.parts { @keeps(part) }
  }

  parts.joined(@by_standing().flatten().map(log => copy log))
}

// Counts a spare or a replaced log in place of its rivals.
fn Logbook.count(edit self, log: Flight, wholes: [Whole]) -> Entry {
  proved require @keeps(log), admission.outdoes_its_rivals(log, @counted, wholes)

  claim rearranges(old self, self)
    and result.log == log
    and puts_in_place(old self, self, result, wholes)

  @uncounted.retain(one => one.log() != log)
  var rivals = @counted.filter(other => admission.displaces(log, other, wholes))
  @counted.retain(other => not admission.displaces(log, other, wholes))
  prove not (old @counted).has(log) by { prove log.is_same_as(log) }
  prove every other in rivals {
    other != log and other.was_with(log) and recording.is_better(log, other, wholes)
  }

  proof adds_once(old @counted, @counted, rivals, log)
  @counted.push(log)
  if rivals.is_empty() { return Entry { log, outcome: :added } }

  rivals.sort_by(rival => (rival.takeoff, rival.name[..]))
  names = rivals.map(rival => rival.name)
  prove every other in rivals { names.has(other.name) }
  spec displaced = rivals
  @set_aside(rivals)
  prove every name in names {
    any other in displaced {
      other.name == name and @has_counted(other) and recording.is_better(log, other, wholes)
    }
  }

  Entry { log, outcome: :in_place_of(names) }
}

fn Logbook.set_aside(edit self, take logs: List<Flight>) {
  claim identical(@counted, old @counted)
  claim every one: Uncounted {
    @uncounted.has(one)
      == ((old @uncounted).has(one) or (one is :replaced(log) and (old logs).has(log)))
  }

  for log in take logs { @uncounted.push(:replaced(log)) }
}

// Counted logs can't tie here, since two with the same takeoff and marks are the same flight.
pub fn Logbook.sort(edit self) {
  claim @is_sorted() and is_permutation(@counted, old @counted)
  claim identical(@uncounted, old @uncounted)
  claim if (old self).is_sorted() { identical(self, old self) }

  @counted.sort_by(log => log.sort_key())
}

// Returns the name that a loaded log's flight is kept under. The log that counts now may be too
// short to share anything with it.
fn Logbook.name_of(self, log: Flight) -> Text {
  claim @has_log_named(log, result)

  spec standings = @by_standing()
  prove every known: Flight { standings[0].has(known) == @counted.has(known) }
  prove every logs in standings {
    every known in logs { @keeps(known) }
  }

  for done, logs in @by_standing() {
    invariant done == 0 or every known in @counted { not known.is_same_as(log) }

    closest = logs.first_where(known => known.is_same_as(log))
      else logs.first_where(known => known.was_with(log))
      else continue
    return closest.name
  }

  panic("a refused log is dropped along with its rival")
}

// Removes the logs that were loaded from a file, and returns how many there were. Those that they
// replaced count again, starting with the latest, unless a flight would then count twice. Those
// that were turned away for them can be loaded afresh.
pub fn Logbook.forget(edit self, name: Str) -> Size {
  claim @is_sorted()
  claim is_permutation(
    @counted + replaced_among(@uncounted),
    (old @counted + replaced_among(old @uncounted)).filter(log => log.name != name),
  )
  claim result == (old @counted + replaced_among(old @uncounted)).count(log => log.name == name)
  claim every log in old @counted { log.name == name or @counted.has(log) }

  // If a replaced log is of a forgotten log's flight, that flight still counts.
  claim every log in replaced_among(@uncounted) {
    every gone in old @counted {
      if gone.name == name and gone.is_same_as(log) { has_flight(@counted, log.route()) }
    }
  }

  var forgotten = @counted.filter(log => log.name == name), left = List<Uncounted>()
  @counted.retain(log => log.name != name)
  for done, one in reverse @uncounted {
    invariant is_permutation(
      @counted + replaced_among(left),
      (old @counted + replaced_among(@uncounted[done..])).filter(log => log.name != name),
    )
    invariant forgotten.size
      == (old @counted + replaced_among(@uncounted[done..])).count(log => log.name == name)
    invariant every kept in replaced_among(left) {
      every gone in old @counted {
        if gone.name == name and gone.is_same_as(kept) { has_flight(@counted, kept.route()) }
      }
    }

    invariant if counts_each_once(old @counted) { counts_each_once(@counted) }

    match one {
      :replaced(log) if log.name == name => forgotten.push(log)
      :replaced(log) if admission.is_restored(log, forgotten, @counted) => @counted.push(log)
      else => left.insert(0, one)
    }
  }

  spec still_replaced = replaced_among(left)
  proof keeps_the_replaced(left, one => one.is_freed(forgotten, @counted))
  left.retain(one => not one.is_freed(forgotten, @counted))
  prove identical(replaced_among(left), still_replaced)
  @uncounted = left
  @sort()
  prove identical(replaced_among(@uncounted), still_replaced)
  forgotten.size
}

fn Uncounted.is_freed(self, forgotten: [Flight], counted: [Flight]) -> Bool {
  self is not :replaced(_) and admission.is_freed(@route(), forgotten, counted)
}
