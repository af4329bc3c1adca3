// The rules that must always hold, stated of a whole history and by the dates on its records.
// They're proved of the rulebook, which `stock.replay` is proved to follow, so they would catch a
// mistake that was made in both.
import ../events { Event }
import ./history { moved_by }
import ../outlook
import ../people { Appointment, Person }
import ../policy { ValueClass }
import ./rulebook { Finding, Posting, Standing }
import ../stock { Stock }

part proofs/laws

pub proof fn book_is_as_of_the_count(class: ValueClass, managers: [Appointment], records: [Event]) {
  spec standing = rulebook.standing(class, managers, records)

  // Each adjustment, and each waiting count, is measured against the book at the moment of
  // counting.
  claim every place, posting in standing.postings {
    is_measured(posting.finding, records, standing.postings[..place])
      and posting.finding.at <= posting.at
  }

  claim every found in standing.waiting { is_measured(found, records, standing.postings) }

  // No sale or delivery is lost, and no difference is adjusted twice.
  claim standing.book == records.sum(history.moved) + adjusted(standing.postings)
  claim if standing.accepted is some(last) {
    is_recorded(last, records)
      and standing.book == last.units + records.sum(history.moved) - moved_by(records, last.at)
  }

  books_hold(class, managers, records, records.size)
}

// The count is on record. Its book is every movement up to its moment, plus the earlier
// adjustments, which were all accepted by then.
pub spec fn is_measured(found: Finding, records: [Event], earlier: [Posting]) -> Bool {
  is_recorded(found, records)
    and found.book == moved_by(records, found.at) + adjusted(earlier)
    and every posting in earlier { posting.at <= found.at }
}

pub spec fn is_recorded(found: Finding, records: [Event]) -> Bool {
  any record in records {
    record.at == found.at
      and record.kind is :count(counter, units)
      and counter == found.counter
      and units == found.units
  }
}

pub spec fn adjusted(postings: [Posting]) -> Int { postings.sum(each => each.finding.difference()) }

// A large difference is accepted only on the strength of a second record.
pub proof fn adjustments_are_backed(class: ValueClass, managers: [Appointment], records: [Event]) {
  claim every posting in rulebook.standing(class, managers, records).postings {
    is_backed(posting, class, managers, records)
  }

  backing_holds(class, managers, records, records.size)
}

pub spec fn is_backed(
  posting: Posting,
  class: ValueClass,
  managers: [Appointment],
  records: [Event],
) -> Bool {
  found = posting.finding
  match posting.backing {
    :small => -class.tolerance <= found.difference() <= class.tolerance
    :agreed(first) => is_recorded(first, records)
      and not first.counter.is_same(found.counter)
      and found.units - first.units == moved_by(records, found.at) - moved_by(records, first.at)
    :approved(manager) => any record in records {
      record.at == posting.at
        and record.kind is :decision(decision)
        and decision.manager == manager
        and decision.verdict is :approve
        and decision.difference == found.difference()
        and is_ruling_on(record, found.counter, found.at, managers)
    }
  }
}

// The record is a decision on this count, by someone else who was a manager at the time.
pub spec fn is_ruling_on(
  record: Event,
  counter: Person,
  counted_at: Moment,
  managers: [Appointment],
) -> Bool {
  record.kind is :decision(decision)
    and decision.counted_at == counted_at
    and decision.counted_by.is_same(counter)
    and not decision.manager.is_same(counter)
    and people.is_manager(decision.manager, record.at, managers)
}

// The sales since the last accepted count are those dated after it, however much later it was
// accepted.
pub proof fn tallies_match_the_records(
  class: ValueClass,
  managers: [Appointment],
  records: [Event],
) {
  spec standing = rulebook.standing(class, managers, records)
  claim if standing.accepted is some(last) {
    standing.sold - last.sold == history.total_since(records, last.at, history.sold)
  }

  tallies_hold(class, managers, records, records.size)
  if standing.accepted is some(last) { total_splits(records, last.at, history.sold) }
}

// What a planner would call a figure in doubt, going by its records alone.
pub spec fn is_in_doubt(
  class: ValueClass,
  managers: [Appointment],
  records: [Event],
  now: Moment,
) -> Bool {
  standing = rulebook.standing(class, managers, records)
  last = standing.accepted else return true
  not standing.waiting.is_empty()
    or standing.needs_new_count
    or last.units + history.total_since(records, last.at, history.moved) < 0
    or history.failed_picks_since(records, last.at, last.units) >= class.pick_limit
    or history.total_since(records, last.at, history.sold) >= class.sales_limit
    or (now - last.at).micros() >= rulebook.interval_days(class, standing.strikes) * 24h.micros()
}

// The stock's own tallies and marks, which `outlook.assess` reads, give that same answer.
pub proof fn doubt_follows_the_records(
  stock: Stock,
  managers: [Appointment],
  records: [Event],
  now: Moment,
) {
  require stock.standing() == rulebook.standing(stock.class, managers, records)
  require stock.moved == records.sum(history.moved)
  require stock.failed_picks == records.sum(record => stock.held_against(record, records))

  claim outlook.is_in_doubt(stock, now) == is_in_doubt(stock.class, managers, records, now)

  book_is_as_of_the_count(stock.class, managers, records)
  tallies_match_the_records(stock.class, managers, records)
  if stock.last_accepted is some(last) {
    total_splits(records, last.at, history.moved)

    // The adjustments add up to just what the last count found beyond the movements.
    prove stock.book - stock.moved == last.units - moved_by(records, last.at)
    prove stock.failed_picks == history.failed_picks_since(records, last.at, last.units)
  }
}

// No count is buried. Once a figure is settled, each count after the accepted one either agrees
// with it or has been set aside.
pub proof fn no_later_count_is_buried(
  class: ValueClass,
  managers: [Appointment],
  records: [Event],
) {
  spec standing = rulebook.standing(class, managers, records)
  claim if standing.accepted is some(last)
      and standing.waiting.is_empty()
      and not standing.needs_new_count {
    every record in records {
      if record.at > last.at and record.kind is :count(_, _) {
        bears_out(record, last, records) or is_set_aside(record, managers, records)
      }
    }
  }

  later_counts_hold(class, managers, records, records.size)
}

pub spec fn bears_out(record: Event, found: Finding, records: [Event]) -> Bool {
  record.kind is :count(_, units)
    and units - found.units == moved_by(records, record.at) - moved_by(records, found.at)
}

// A manager rejected this count, or the same person counted again.
pub spec fn is_set_aside(record: Event, managers: [Appointment], records: [Event]) -> Bool {
  :count(counter, units) = record.kind else return false
  any other in records {
    match other.kind {
      :decision(decision) =>
        decision.verdict is :reject and is_ruling_on(other, counter, record.at, managers)
      :count(again, found) => again.is_same(counter)
        and (other.at > record.at or (other.at == record.at and found != units))
      else => false
    }
  }
}
