// The proofs of laws.stet. Each law has a form that holds once the first `done` records in order
// have been applied, a lemma that one more record keeps it, and an induction.
part of laws

// The records before one are those up to its moment, as far as the kinds that go before it matter.
proof fn total_so_far(records: [Event], done: Int, amount: fn(Event) -> Int) {
  spec ordered = history.ordered(records)

  require 0 <= done < ordered.size
  require every record in records {
    amount(record) == 0 or history.turn(record.kind) < history.turn(ordered[done].kind)
  }

  claim ordered[..done].sum(amount) == history.total_by(records, ordered[done].at, amount)

  at = ordered[done].at
  prove every record in ordered {
    amount(record) == 0 or history.turn(record.kind) < history.turn(ordered[done].kind)
  }

  prove history.total_by(records, at, amount) == history.total_by(ordered, at, amount)
  prove history.total_by(ordered[..done], at, amount) == ordered[..done].sum(amount)
}

proof fn total_splits(records: [Event], at: Moment, amount: fn(Event) -> Int) {
  claim history.ordered(records).sum(amount) == records.sum(amount)
  claim records.sum(amount)
    == history.total_by(records, at, amount) + history.total_since(records, at, amount)
}

// Every record that's left is later than `at`, or is a count or a decision at that moment.
spec fn is_past(at: Moment, records: [Event], done: Int) -> Bool {
  latest = history.ordered(records).get(done - 1) else return false
  at < latest.at or (at == latest.at and latest.kind is :count(_, _) | :decision(_))
}

spec fn has_right_books(standing: Standing, records: [Event], done: Int) -> Bool {
  ordered = history.ordered(records)
  postings = standing.postings
  0 <= done <= ordered.size
    and standing.book == ordered[..done].sum(history.moved) + adjusted(postings)
    and every posting in postings { is_past(posting.at, records, done) }
    and every place, posting in postings {
      is_measured(posting.finding, records, postings[..place]) and posting.finding.at <= posting.at
    }
    and every found in standing.waiting {
      is_measured(found, records, postings) and is_past(found.at, records, done)
    }
    and if standing.accepted is some(last) {
      is_recorded(last, records)
        and is_past(last.at, records, done)
        and last.units == moved_by(records, last.at) + adjusted(postings)
    }
}

proof fn record_keeps_books(
  class: ValueClass,
  managers: [Appointment],
  records: [Event],
  done: Int,
  before: Standing,
) {
  spec ordered = history.ordered(records)

  require 0 <= done < ordered.size, has_right_books(before, records, done)

  claim has_right_books(before.after(class, managers, ordered[done]), records, done + 1)

  record = ordered[done]
  prove records.has(record)
  prove ordered[..done + 1].sum(history.moved)
    == ordered[..done].sum(history.moved) + history.moved(record)
  prove every at: Moment {
    if is_past(at, records, done) { is_past(at, records, done + 1) and at <= record.at }
  }

  match record.kind {
    :count(counter, units) => {
      total_so_far(records, done, history.moved)
      prove is_measured(before.finding(record.at, counter, units), records, before.postings)
    }
    :decision(_) => {}
    else => {}
  }
}

proof fn books_hold(class: ValueClass, managers: [Appointment], records: [Event], done: Int) {
  spec ordered = history.ordered(records)

  require 0 <= done <= ordered.size

  claim has_right_books(rulebook.after_each(class, managers, ordered[..done]), records, done)

  if done > 0 {
    books_hold(class, managers, records, done - 1)
    before = rulebook.after_each(class, managers, ordered[..done - 1])
    record_keeps_books(class, managers, records, done - 1, before)
  }
}

proof fn record_keeps_backing(
  class: ValueClass,
  managers: [Appointment],
  records: [Event],
  done: Int,
  before: Standing,
) {
  spec ordered = history.ordered(records)

  require 0 <= done < ordered.size, has_right_books(before, records, done)
  require every posting in before.postings { is_backed(posting, class, managers, records) }

  claim every posting in before.after(class, managers, ordered[done]).postings {
    is_backed(posting, class, managers, records)
  }

  if ordered[done].kind is :count(_, _) { total_so_far(records, done, history.moved) }
}

proof fn backing_holds(class: ValueClass, managers: [Appointment], records: [Event], done: Int) {
  spec ordered = history.ordered(records)

  require 0 <= done <= ordered.size

  claim every posting in rulebook.after_each(class, managers, ordered[..done]).postings {
    is_backed(posting, class, managers, records)
  }

  if done > 0 {
    books_hold(class, managers, records, done - 1)
    backing_holds(class, managers, records, done - 1)
    before = rulebook.after_each(class, managers, ordered[..done - 1])
    record_keeps_backing(class, managers, records, done - 1, before)
  }
}

spec fn is_tallied(found: Finding, records: [Event]) -> Bool {
  found.sold == history.total_by(records, found.at, history.sold)
}

spec fn has_right_tallies(standing: Standing, records: [Event], done: Int) -> Bool {
  ordered = history.ordered(records)
  0 <= done <= ordered.size
    and standing.sold == ordered[..done].sum(history.sold)
    and every found in standing.waiting { is_tallied(found, records) }
    and if standing.accepted is some(last) { is_tallied(last, records) }
}

proof fn record_keeps_tallies(
  class: ValueClass,
  managers: [Appointment],
  records: [Event],
  done: Int,
  before: Standing,
) {
  spec ordered = history.ordered(records)

  require 0 <= done < ordered.size, has_right_tallies(before, records, done)

  claim has_right_tallies(before.after(class, managers, ordered[done]), records, done + 1)

  if ordered[done].kind is :count(_, _) { total_so_far(records, done, history.sold) }
}

proof fn tallies_hold(class: ValueClass, managers: [Appointment], records: [Event], done: Int) {
  spec ordered = history.ordered(records)

  require 0 <= done <= ordered.size

  claim has_right_tallies(rulebook.after_each(class, managers, ordered[..done]), records, done)

  if done > 0 {
    tallies_hold(class, managers, records, done - 1)
    before = rulebook.after_each(class, managers, ordered[..done - 1])
    record_keeps_tallies(class, managers, records, done - 1, before)
  }
}

spec fn is_waiting(record: Event, waiting: [Finding]) -> Bool {
  record.kind is :count(counter, units) and any found in waiting {
    found.at == record.at and found.counter.is_same(counter) and found.units == units
  }
}

spec fn is_accounted_for(
  record: Event,
  waiting: [Finding],
  managers: [Appointment],
  records: [Event],
) -> Bool {
  record.kind is not :count(_, _)
    or is_waiting(record, waiting)
    or is_set_aside(record, managers, records)
}

// The count is no later than any that's waiting, and doesn't tell against the accepted one.
spec fn can_be_forgotten(record: Event, standing: Standing, records: [Event]) -> Bool {
  every found in standing.waiting { record.at <= found.at }
    and if standing.accepted is some(last) {
      record.at <= last.at or standing.needs_new_count or bears_out(record, last, records)
    }
}

spec fn keeps_later_counts(
  standing: Standing,
  managers: [Appointment],
  records: [Event],
  earlier: [Event],
) -> Bool {
  waiting = standing.waiting
  every second in 0..waiting.size {
    every first in 0..second { waiting[first].at <= waiting[second].at }
  }
    and every record in earlier {
      is_accounted_for(record, waiting, managers, records)
        or can_be_forgotten(record, standing, records)
    }
}

proof fn holding_keeps_later_counts(
  before: Standing,
  managers: [Appointment],
  records: [Event],
  earlier: [Event],
  record: Event,
  found: Finding,
) {
  require keeps_later_counts(before, managers, records, earlier), records.has(record)
  require record.at == found.at
    and record.kind is :count(counter, units)
    and counter == found.counter
    and units == found.units
  require every each in earlier { each.at <= record.at }
  require every each in before.waiting { each.at <= record.at }

  claim keeps_later_counts(before.holding(found), managers, records, earlier + [record])
}

proof fn decision_keeps_later_counts(
  class: ValueClass,
  managers: [Appointment],
  records: [Event],
  earlier: [Event],
  before: Standing,
  record: Event,
) {
  require keeps_later_counts(before, managers, records, earlier), records.has(record)
  require record.kind is :decision(_)
  require every found in before.waiting { is_measured(found, records, before.postings) }

  claim keeps_later_counts(before.after(class, managers, record), managers, records, earlier)

  after = before.after(class, managers, record)

  // An approval that calls for no new count has closed only earlier counts, and ones that agree.
  if after.waiting != before.waiting
      and not after.needs_new_count
      and after.accepted is some(last) {
    prove every each in earlier {
      if is_waiting(each, before.waiting) { each.at <= last.at or bears_out(each, last, records) }
    }
  }
}

proof fn record_keeps_later_counts(
  class: ValueClass,
  managers: [Appointment],
  records: [Event],
  done: Int,
  before: Standing,
) {
  spec ordered = history.ordered(records)

  require 0 <= done < ordered.size, has_right_books(before, records, done)
  require keeps_later_counts(before, managers, records, ordered[..done])

  claim keeps_later_counts(
    before.after(class, managers, ordered[done]),
    managers,
    records,
    ordered[..done + 1],
  )

  record = ordered[done]
  match record.kind {
    :count(counter, units) => holding_keeps_later_counts(
      before,
      managers,
      records,
      ordered[..done],
      record,
      before.finding(record.at, counter, units),
    )
    :decision(_) =>
      decision_keeps_later_counts(class, managers, records, ordered[..done], before, record)
    else => {}
  }
}

proof fn later_counts_hold(
  class: ValueClass,
  managers: [Appointment],
  records: [Event],
  done: Int,
) {
  spec ordered = history.ordered(records)

  require 0 <= done <= ordered.size

  claim keeps_later_counts(
    rulebook.after_each(class, managers, ordered[..done]),
    managers,
    records,
    ordered[..done],
  )

  if done > 0 {
    books_hold(class, managers, records, done - 1)
    later_counts_hold(class, managers, records, done - 1)
    before = rulebook.after_each(class, managers, ordered[..done - 1])
    record_keeps_later_counts(class, managers, records, done - 1, before)
  }
}
