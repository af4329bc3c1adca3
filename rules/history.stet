// What the records of one item in one store say by themselves. Only claims use these terms. They're
// spelled out apart from the code that they check, and read none of its tallies.
import ../events { Event, Kind }

// Records go by time. At one moment they go movements, failed picks, counts and then decisions.
pub spec fn comes_before(first: Event, second: Event) -> Bool {
  first.at < second.at or (first.at == second.at and turn(first.kind) < turn(second.kind))
}

pub spec fn turn(kind: Kind) -> Int {
  match kind {
    :movement(_, _) => 1
    :failed_pick(_) => 2
    :count(_, _) => 3
    :decision(_) => 4
  }
}

pub spec fn is_in_order(records: [Event]) -> Bool {
  every later in 0..records.size {
    every earlier in 0..later { not comes_before(records[later], records[earlier]) }
  }
}

// Each record once, in order. Those that tie stay in the order given.
pub spec fn ordered(records: [Event]) -> [Event] {
  claim is_permutation(result, records)
  claim is_in_order(result)
  claim keeps_ties(result, records, comes_before)

  records.sorted_by(record => (record.at, turn(record.kind)))
}

// What a record adds to the book.
pub spec fn moved(record: Event) -> Int {
  match record.kind {
    :movement(:opening | :receipt | :customer_return | :transfer_in, units) => units
    :movement(:sale | :transfer_out | :supplier_return | :waste, units) => -units
    :failed_pick(_) | :count(_, _) | :decision(_) => 0
  }
}

pub spec fn sold(record: Event) -> Int {
  if record.kind is :movement(:sale, units) { units } else { 0 }
}

// Adds up the records that are dated no later than `at`.
pub spec fn total_by(records: [Event], at: Moment, amount: fn(Event) -> Int) -> Int {
  records.sum(record => if record.at <= at { amount(record) } else { 0 })
}

pub spec fn total_since(records: [Event], at: Moment, amount: fn(Event) -> Int) -> Int {
  records.sum(record => if record.at > at { amount(record) } else { 0 })
}

pub spec fn moved_by(records: [Event], at: Moment) -> Int { total_by(records, at, moved) }

// The picks after a count that failed, although that count and the movements since left enough.
pub spec fn failed_picks_since(records: [Event], counted_at: Moment, counted: Int) -> Int {
  total_since(
    records,
    counted_at,
    record => failed_pick(record, records, counted - moved_by(records, counted_at)),
  )
}

// This is 1 for a pick that failed although the movements and `adjusted` came to enough, or else 0.
pub spec fn failed_pick(record: Event, records: [Event], adjusted: Int) -> Int {
  :failed_pick(wanted) = record.kind else return 0
  if wanted <= moved_by(records, record.at) + adjusted { 1 } else { 0 }
}
