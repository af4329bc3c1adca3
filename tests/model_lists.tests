// The slow model's scores and lists. Like model.tests, it calls none of the library's rules.
import time { Timestamp }
import ../lists { AdjustmentRow, ApprovalRow, ConfidenceRow, CountRow, RefusalRow }
import ./model { Item, Name, Shelf, Store }
import ../outlook { CountReason, Escalation }
import ../policy { Money }
import ./samples { hour, person }

fn stamp(at_hour: Int) -> Timestamp { Timestamp.of(hour(at_hour)) }

fn interval_days(shelf: Shelf) -> Int {
  var days = shelf.item.class.days
  for _ in 1..max(shelf.strikes(), 1) { days = max(days / 2, shelf.item.class.shortest) }
  days
}

fn escalation(shelf: Shelf) -> Escalation? {
  if shelf.is_escalated { return :small_total }
  if shelf.waiting.size > 1 { :counts_disagree } else { none }
}

// In the order of NOTES.md.
const reasons: List<CountReason> = [
  :recount,
  :rejected,
  :negative_book,
  :failed_picks,
  :never_counted,
  :sales,
  :interval,
]

fn next_count(shelf: Shelf, now: Int) -> (CountReason, Int) {
  reason = reasons.first_where(each => match each {
    :recount => not shelf.waiting.is_empty()
    :rejected => shelf.needs_new_count
    :negative_book => shelf.book(now) < 0
    :failed_picks => shelf.failed_picks_since() >= shelf.item.class.picks
    :never_counted => shelf.accepted.is_empty()
    :sales => shelf.sold_since() >= shelf.item.class.sales
    :interval => false
  })

  if reason is some(urgent) { return (urgent, now) }
  counted = shelf.last_counted() else panic("a shelf that was never counted is urgent")
  (:interval, counted + 24 * interval_days(shelf))
}

fn score(shelf: Shelf, now: Int) -> Int {
  (_, due) = next_count(shelf, now)
  if due <= now { return 0 }

  class = shelf.item.class
  var percent = 100
  for (left, whole) in [
    (due - now, 24 * interval_days(shelf)),
    (class.sales - shelf.sold_since(), class.sales),
    (class.picks - shelf.failed_picks_since(), class.picks),
  ] {
    percent = (percent * left + whole - 1) / whole
  }

  percent
}

pub fn adjustments(shelves: [Shelf]) -> List<AdjustmentRow> {
  shelves.flat_map(shelf => shelf.adjustments().map(each => AdjustmentRow {
    store: shelf.store.name,
    item: shelf.item.name,
    counted_at: stamp(each.seen.hour),
    counted_by: person(each.seen.by.name),
    counted: each.seen.units,
    book: each.seen.book,
    adjustment: each.seen.difference(),
    value: Money(shelf.item.value) * each.seen.difference(),
    basis: each.basis,
    backed_by: each.backer.map(backer => person(backer.name)),
    accepted_at: stamp(each.hour),
  }))
}

pub fn approvals(shelves: [Shelf]) -> List<ApprovalRow> {
  var rows = List<ApprovalRow>()
  for shelf in shelves {
    reason = escalation(shelf) else continue
    rows += shelf.waiting.map(seen => ApprovalRow {
      store: shelf.store.name,
      item: shelf.item.name,
      counted_at: stamp(seen.hour),
      counted_by: person(seen.by.name),
      difference: seen.difference(),
      value: Money(shelf.item.value) * seen.difference(),
      reason,
      small_total: shelf.unreviewed.sum(),
    })
  }

  rows
}

pub fn counts(shelves: [Shelf], now: Int, hours_ahead: Int) -> List<CountRow> {
  dearest_first = [Item.watch, :kettle, :soap, :comb]
  rows = dearest_first
    .flat_map(
      item => shelves.filter(shelf => shelf.item == item and not is_left_to_managers(shelf, now))
    )
    .filter_map(shelf => count_row(shelf, now, hours_ahead))
    .sorted_by(row => row.due)
  Store.all.flat_map(store => reasons.flat_map(reason => {
    rows.filter(row => row.store == store.name and row.reason == reason)
  }))
}

// A shelf stays on the count list if the store has managers, but none may decide on any of its
// counts.
fn is_left_to_managers(shelf: Shelf, now: Int) -> Bool {
  serving = Name.all.filter(name => model.is_manager(name, shelf.store, now))
  escalation(shelf) is not none
    and (serving.is_empty() or serving.any(name => shelf.waiting.any(seen => seen.by != name)))
}

fn count_row(shelf: Shelf, now: Int, hours_ahead: Int) -> CountRow? {
  (reason, due) = next_count(shelf, now)
  if due > now + hours_ahead { return none }
  CountRow {
    store: shelf.store.name,
    item: shelf.item.name,
    reason,
    due: stamp(due),
    not_by: if reason == :recount { person(shelf.waiting[0].by.name) } else { none },
  }
}

pub fn confidence(shelves: [Shelf], now: Int) -> List<ConfidenceRow> {
  shelves.map(shelf => ConfidenceRow {
    store: shelf.store.name,
    item: shelf.item.name,
    class: shelf.item.class.name,
    book: shelf.book(now),
    confidence: score(shelf, now),
    next: match escalation(shelf) {
      some(reason) => "manager:{reason.name}"
      none => "count:{next_count(shelf, now).0.name}"
    },
    last_count: shelf.last_counted().map(counted => stamp(counted)),
    sold_since: shelf.sold_since(),
    failed_picks_since: shelf.failed_picks_since(),
    strikes: shelf.strikes(),
    interval_days: interval_days(shelf),
  })
}

pub fn refusals(shelves: [Shelf]) -> List<RefusalRow> {
  shelves.flat_map(shelf => shelf.refused.map(((at_hour, by, refusal)) => RefusalRow {
    store: shelf.store.name,
    item: shelf.item.name,
    at: stamp(at_hour),
    manager: person(by.name),
    reason: refusal.message,
  }))
}
