// What a store records about one item.
import ./people { Person }
import ./policy { Units }

pub data Event { at: Moment, kind: Kind }

pub type Kind = movement(Movement, Units) | count(Person, Units) | decision(Decision)

pub type Verdict = approve | reject

// A manager's answer on one count. It repeats the difference that they saw, so that it doesn't
// apply if a late movement has changed that.
pub data Decision {
  manager: Person,
  verdict: Verdict,
  counted_by: Person,
  counted_at: Moment,
  difference: Int,
}

// An adjustment isn't a movement. The library makes those itself.
pub table Movement | direction: Int {
  opening          | 1
  receipt          | 1
  customer_return  | 1
  transfer_in      | 1
  sale             | -1
  transfer_out     | -1
  supplier_return  | -1
  waste            | -1
}

// Orders events by time. A count includes whatever moved at the same moment.
pub fn Event.sort_key(self) -> (Moment, Int) {
  rank = match @kind {
    :movement(_, _) => 0
    :count(_, _) => 1
    :decision(_) => 2
  }

  (@at, rank)
}
