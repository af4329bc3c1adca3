// What becomes of each count and decision, by the rules in README.md and NOTES.md. Only claims use
// this. It works from the records alone, so keep it apart from stock.stet, which it checks.
import ../events { Decision, Event }
import ./history
import ../people { Appointment, Person }
import ../policy { ValueClass }
import ../stock { Refusal }

// A count, and how things stood when it was taken.
pub spec data Finding { at: Moment, counter: Person, units: Int, book: Int, sold: Int }

pub spec fn Finding.difference(self) -> Int { @units - @book }

pub spec type Backing = small | agreed(Finding) | approved(Person)
pub spec data Posting { at: Moment, finding: Finding, backing: Backing }

pub spec data Standing {
  book: Int = 0,
  sold: Int = 0,
  postings: List<Posting> = [],
  accepted: Finding? = none,
  waiting: List<Finding> = [],
  refused: List<(Moment, Decision, Refusal)> = [],
  small_total: Int = 0,
  is_escalated: Bool = false,
  needs_new_count: Bool = false,
  strikes: Int = 0,
  strikes_changed: Moment = Moment.epoch(),
}

// How one item in one store stands after these records, which may come in any order.
pub spec fn standing(class: ValueClass, managers: [Appointment], records: [Event]) -> Standing {
  after_each(class, managers, history.ordered(records))
}

pub spec fn after_each(class: ValueClass, managers: [Appointment], ordered: [Event]) -> Standing {
  last = ordered.last() else return Standing {}
  after_each(class, managers, ordered[..ordered.size - 1]).after(class, managers, last)
}

pub spec fn Standing.after(
  self,
  class: ValueClass,
  managers: [Appointment],
  record: Event,
) -> Standing {
  at = record.at
  match record.kind {
    :movement(_, _) => Standing {
      ..self,
      book: @book + history.moved(record),
      sold: @sold + history.sold(record),
    }
    :failed_pick(_) => self
    :count(counter, units) => @after_count(class, @finding(at, counter, units))
    :decision(decision) => @after_decision(class, managers, at, decision)
  }
}

pub spec fn Standing.finding(self, at: Moment, counter: Person, units: Int) -> Finding {
  Finding { at, counter, units, book: @book, sold: @sold }
}

pub spec fn Standing.after_count(self, class: ValueClass, found: Finding) -> Standing {
  if @is_escalated { return @holding(found) }
  backing = @backing_for(class, found) else return @holding(found)
  if backing is :small and @small_total + found.size() > class.small_limit {
    Standing { ..@holding(found), is_escalated: true }
  } else {
    @accepting(class, Posting { at: found.at, finding: found, backing })
  }
}

spec fn Finding.size(self) -> Int { max(@difference(), -@difference()) }

// The book follows the movements between two counts, so they agree if their differences are equal.
pub spec fn Standing.backing_for(self, class: ValueClass, found: Finding) -> Backing? {
  agreeing = @waiting.first_where(
    each => not each.counter.is_same(found.counter) and each.difference() == found.difference()
  )
  if found.size() > class.tolerance { return :agreed(try agreeing) }

  is_first_or_recount = match @waiting {
    [] => true
    [only] => not only.counter.is_same(found.counter)
    else => false
  }

  if is_first_or_recount or agreeing is not none { :small } else { none }
}

pub spec fn Standing.holding(self, found: Finding) -> Standing {
  others = @waiting.filter(each => not each.counter.is_same(found.counter))
  Standing { ..self, waiting: others + [found] }
}

pub spec fn Standing.accepting(self, class: ValueClass, posting: Posting) -> Standing {
  found = posting.finding
  is_wrong = found.difference() != 0
  is_forgiven = @strikes > 0 and found.at - @strikes_changed >= class.shortest_days * 24h
  added = if posting.backing is :small { found.size() } else { 0 }
  Standing {
    ..self,
    book: @book + found.difference(),
    postings: if is_wrong { @postings + [posting] } else { @postings },
    accepted: found,
    waiting: [],
    is_escalated: false,
    needs_new_count: false,
    small_total: if @is_escalated { 0 } else { @small_total + added },
    strikes: @strikes + if is_wrong { 1 } else if is_forgiven { -1 } else { 0 },
    strikes_changed: if is_wrong or is_forgiven { found.at } else { @strikes_changed },
  }
}

pub spec fn Standing.after_decision(
  self,
  class: ValueClass,
  managers: [Appointment],
  at: Moment,
  decision: Decision,
) -> Standing {
  if not people.is_manager(decision.manager, at, managers) {
    return @refusing(at, decision, :not_a_manager)
  }

  place = @waiting.find_where(
    each => each.at == decision.counted_at and each.counter.is_same(decision.counted_by)
  ) else return @refusing(at, decision, :not_open)
  found = @waiting[place]
  if decision.manager.is_same(decision.counted_by) { return @refusing(at, decision, :own_count) }
  if decision.difference != found.difference() {
    return @refusing(at, decision, :difference_changed)
  }

  match decision.verdict {
    :approve => Standing {
      ..@accepting(class, Posting { at, finding: found, backing: :approved(decision.manager) }),
      needs_new_count: @waiting[place + 1..].any(
        later => later.difference() != decision.difference
      ),
    }
    :reject => Standing {
      ..self,
      waiting: @waiting.without(place),
      is_escalated: @is_escalated and @waiting.size > 1,
      needs_new_count: true,
    }
  }
}

pub spec fn Standing.refusing(self, at: Moment, decision: Decision, why: Refusal) -> Standing {
  Standing { ..self, refused: @refused + [(at, decision, why)] }
}

// Each strike after the first halves the interval, down to the shortest.
pub spec fn interval_days(class: ValueClass, strikes: Int) -> Int {
  if strikes <= 1 { return class.interval_days }
  max(interval_days(class, strikes - 1) / 2, class.shortest_days)
}
