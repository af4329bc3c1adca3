// What a store records about one item.
pub module

import ./rules/history
import ./people { Person }
import ./policy { PositiveUnits, Units }

pub data Event { at: Moment, kind: Kind }

pub type Kind =
  | movement(Movement, Units)
  | failed_pick(PositiveUnits)  // A picker wanted this many, and the shelf didn't have them.
  | count(Person, Units)
  | decision(Decision)

pub type Verdict = approve | reject

// A manager's answer on one count. It repeats the difference that they saw, so that it doesn't
// apply if a late movement has changed that.
pub data Decision {
  manager: Person,
  verdict: Verdict,
  counted_by: Person,
  counted_at: Moment,
  difference: Int,
}

// An adjustment isn't a movement. The library makes those itself.
pub table Movement | direction: Int {
  opening          | 1
  receipt          | 1
  customer_return  | 1
  transfer_in      | 1
  sale             | -1
  transfer_out     | -1
  supplier_return  | -1
  waste            | -1
}

pub fn in_order(events: [Event]) -> List<Event> {
  claim result == history.ordered(events)

  sorted = events.sorted_by(event => event.sort_key())
  proof stable_sorts_agree(sorted, history.ordered(events), events, history.comes_before)
  sorted
}

// Orders events by time. A count includes whatever moved or was picked at the same moment.
pub fn Event.sort_key(self) -> (Moment, Int) {
  rank = match @kind {
    :movement(_, _) => 0
    :failed_pick(_) => 1
    :count(_, _) => 2
    :decision(_) => 3
  }

  (@at, rank)
}
