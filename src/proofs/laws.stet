// The proofs of laws.stet. Each law has a form that holds once the first `done` records in order
// have been applied, a lemma that one more record keeps it, and an induction.
part of laws

// The records before one are those up to its moment, as far as the kinds that go before it matter.
proof fn total_so_far(records: [Event], done: Int, amount: fn(Event) -> Int) {
  spec ordered = history.ordered(records)

  require 0 <= done < ordered.size
  require every record in records {
    amount(record) == 0 or history.turn(record.kind) < history.turn(ordered[done].kind)
  }

  claim ordered[..done].sum(amount) == history.total_by(records, ordered[done].at, amount)

  at = ordered[done].at
  prove every record in ordered {
    amount(record) == 0 or history.turn(record.kind) < history.turn(ordered[done].kind)
  }

  prove history.total_by(records, at, amount) == history.total_by(ordered, at, amount)
  prove history.total_by(ordered[..done], at, amount) == ordered[..done].sum(amount)
  prove history.total_by(ordered[done..], at, amount) == 0
}

// Every record that's left is later than `at`, or is a count or a decision at that moment.
spec fn is_past(at: Moment, records: [Event], done: Int) -> Bool {
  latest = history.ordered(records).get(done - 1) else return false
  at < latest.at or (at == latest.at and latest.kind is :count(_, _) | :decision(_))
}

spec fn has_right_books(standing: Standing, records: [Event], done: Int) -> Bool {
  ordered = history.ordered(records)
  postings = standing.postings
  0 <= done <= ordered.size
    and standing.book == ordered[..done].sum(history.moved) + adjusted(postings)
    and every posting in postings { is_past(posting.at, records, done) }
    and every place, posting in postings {
      is_measured(posting.finding, records, postings[..place]) and posting.finding.at <= posting.at
    }
    and every found in standing.waiting {
      is_measured(found, records, postings) and is_past(found.at, records, done)
    }
    and if standing.accepted is some(last) {
      is_recorded(last, records)
        and is_past(last.at, records, done)
        and last.units == moved_by(records, last.at) + adjusted(postings)
    }
}

proof fn record_keeps_books(
  class: ValueClass,
  managers: [Appointment],
  records: [Event],
  done: Int,
  before: Standing,
) {
  spec ordered = history.ordered(records)

  require 0 <= done < ordered.size, has_right_books(before, records, done)

  claim has_right_books(before.after(class, managers, ordered[done]), records, done + 1)

  record = ordered[done]
  prove records.has(record)
  prove ordered[..done + 1].sum(history.moved)
    == ordered[..done].sum(history.moved) + history.moved(record)
  prove every at: Moment {
    if is_past(at, records, done) { is_past(at, records, done + 1) and at <= record.at }
  }

  match record.kind {
    :count(counter, units) => {
      total_so_far(records, done, history.moved)
      prove is_measured(
        Finding { at: record.at, counter, units, book: before.book },
        records,
        before.postings,
      )
    }
    :decision(_) => {}
    else => {}
  }
}

proof fn books_hold(class: ValueClass, managers: [Appointment], records: [Event], done: Int) {
  spec ordered = history.ordered(records)

  require 0 <= done <= ordered.size

  claim has_right_books(rulebook.after_each(class, managers, ordered[..done]), records, done)

  if done > 0 {
    books_hold(class, managers, records, done - 1)
    before = rulebook.after_each(class, managers, ordered[..done - 1])
    record_keeps_books(class, managers, records, done - 1, before)
  }
}

proof fn record_keeps_backing(
  class: ValueClass,
  managers: [Appointment],
  records: [Event],
  done: Int,
  before: Standing,
) {
  spec ordered = history.ordered(records)

  require 0 <= done < ordered.size, has_right_books(before, records, done)
  require every posting in before.postings { is_backed(posting, class, managers, records) }

  claim every posting in before.after(class, managers, ordered[done]).postings {
    is_backed(posting, class, managers, records)
  }

  prove records.has(ordered[done])
  if ordered[done].kind is :count(_, _) { total_so_far(records, done, history.moved) }
}

proof fn backing_holds(class: ValueClass, managers: [Appointment], records: [Event], done: Int) {
  spec ordered = history.ordered(records)

  require 0 <= done <= ordered.size

  claim every posting in rulebook.after_each(class, managers, ordered[..done]).postings {
    is_backed(posting, class, managers, records)
  }

  if done > 0 {
    books_hold(class, managers, records, done - 1)
    backing_holds(class, managers, records, done - 1)
    before = rulebook.after_each(class, managers, ordered[..done - 1])
    record_keeps_backing(class, managers, records, done - 1, before)
  }
}
