// Folds the events of one item in one store into its book figure, and decides which counts may
// change that figure.
pub module

import ./events { Decision, Event, Movement, in_order }
import ./rules/history
import ./people { Appointment, Person }
import ./policy { Units, ValueClass }
import ./rules/rulebook { Backing, Finding, Posting, Standing }

part proofs/stock

// A count, with how things stood at the moment of counting.
pub data Count {
  at: Moment,
  counter: Person,
  units: Units,
  book: Int,
  moved: Int,  // The net of all movements so far.
  sold: Size,
}

pub fn Count.difference(self) -> Int { @units - @book }

// Whether two different people found the same, allowing for the movements between their counts.
fn Count.confirms(self, earlier: Count) -> Bool {
  not @counter.is_same(earlier.counter) and @units == earlier.units + (@moved - earlier.moved)
}

fn Count.is_named_by(self, decision: Decision) -> Bool {
  @at == decision.counted_at and @counter.is_same(decision.counted_by)
}

// Why a count was accepted.
pub type Basis = small | agreed(Count) | approved(Person)

pub data Adjustment { at: Moment, units: Int, count: Count, basis: Basis }

pub table Refusal    | message: Str {
  not_a_manager      | "they weren't a manager of this store at that time"
  own_count          | "a manager can't decide on their own count"
  not_open           | "no such count was waiting"
  difference_changed | "that isn't the count's difference"
}

pub data RefusedDecision { at: Moment, decision: Decision, refusal: Refusal }

// The spec's rule for a large difference. It's spelled out here, apart from the code that it
// checks.
pub spec fn is_justified(adjustment: Adjustment, tolerance: Int) -> Bool {
  count = adjustment.count
  match adjustment.basis {
    :small => -tolerance <= adjustment.units <= tolerance
    :agreed(first) => not first.counter.is_same(count.counter)
      and count.units - first.units == count.moved - first.moved
    :approved(manager) => not manager.is_same(count.counter)
  }
}

// The units of an adjustment that was small, and that no manager approved.
pub spec fn small_units(adjustment: Adjustment, tolerance: Int) -> Int {
  size = max(adjustment.units, -adjustment.units)
  if size <= tolerance and adjustment.basis is not :approved(_) { size } else { 0 }
}

pub type Stock {
  pub readonly class: ValueClass,
  pub readonly book: Int = 0,
  pub readonly moved: Int = 0,
  pub readonly sold: Size = 0,

  // The picks since the last accepted count that failed, although it left enough on the shelf.
  pub readonly failed_picks: Size = 0,
  pub readonly last_accepted: Count? = none,
  pub readonly adjustments: List<Adjustment> = [],

  // The counts that aren't settled yet: each person's latest, oldest first.
  pub readonly open: List<Count> = [],
  pub readonly refused: List<RefusedDecision> = [],

  // The units of the small adjustments, in either direction, that no manager has reviewed.
  pub readonly small_total: Size = 0,

  // How many adjustments there were when a manager last approved an escalated count.
  pub readonly reviewed: Size = 0,

  // A count would have taken the total past its limit, so only a manager can settle the open
  // counts.
  pub readonly is_escalated: Bool = false,

  // A manager has rejected a count or approved an earlier one over it, so a new count is needed.
  pub readonly has_rejection: Bool = false,

  // Each adjustment adds a strike, and a count that finds the book right can take one off.
  pub readonly strikes: Size = 0,
  strikes_changed: Moment = Moment.epoch(),
}
  // Only movements and the listed adjustments change the book.
  claim @book == @moved + @adjustments.sum(adjustment => adjustment.units)

  claim every adjustment in @adjustments {
    adjustment.units == adjustment.count.units - adjustment.count.book
  }

  claim every adjustment in @adjustments { is_justified(adjustment, @class.tolerance) }

  // The book hasn't been adjusted since any open count, so no difference can be adjusted twice.
  claim every count in @open { @book - count.book == @moved - count.moved }

  // Nobody has two counts waiting.
  claim every later in 0..@open.size {
    every earlier in 0..later { not @open[earlier].counter.is_same(@open[later].counter) }
  }

  claim @reviewed <= @adjustments.size
  claim @small_total == @adjustments[@reviewed..].sum(each => small_units(each, @class.tolerance))
  claim @small_total <= @class.small_limit
  claim if @is_escalated { not @open.is_empty() }

  claim every count in @open { @is_not_before(count) }
  claim if @last_accepted is some(count) { @is_not_before(count) }

pub spec fn Stock.is_not_before(self, count: Count) -> Bool { count.sold <= @sold }

spec fn Stock.latest_count(self) -> Count? {
  if @open.is_empty() { @last_accepted } else { @open.last() }
}

// Whether each approval came from someone who was a manager at the time.
pub spec fn Stock.is_approved_by(self, managers: [Appointment]) -> Bool {
  every adjustment in @adjustments {
    if adjustment.basis is :approved(person) { people.is_manager(person, adjustment.at, managers) }
  }
}

// The stock in the rulebook's terms.
internal spec fn Stock.standing(self) -> Standing {
  Standing {
    book: @book,
    sold: @sold,
    postings: @adjustments.map(each => each.posting()),
    accepted: @last_accepted.map(count => count.finding()),
    waiting: @open.map(count => count.finding()),
    refused: @refused.map(each => (each.at, each.decision, each.refusal)),
    small_total: @small_total,
    is_escalated: @is_escalated,
    needs_new_count: @has_rejection,
    strikes: @strikes,
    strikes_changed: @strikes_changed,
  }
}

internal spec fn Count.finding(self) -> Finding {
  Finding { at: @at, counter: @counter, units: @units, book: @book, sold: @sold }
}

internal spec fn Adjustment.posting(self) -> Posting {
  Posting { at: @at, finding: @count.finding(), backing: @basis.backing() }
}

spec fn Basis.backing(self) -> Backing {
  match self {
    :small => :small
    :agreed(first) => :agreed(first.finding())
    :approved(manager) => :approved(manager)
  }
}

// The events may come in any order. The book starts at 0. `managers` are this store's.
pub fn replay(class: ValueClass, managers: [Appointment], events: [Event]) -> Stock {
  claim result.is_approved_by(managers)
  claim result.class == class

  // Every movement is applied once, in its own direction.
  claim result.moved == events.sum(history.moved)
  claim result.sold == events.sum(history.sold)

  // Every count and decision is applied once, in order, with the effect that the rulebook gives it.
  claim result.standing() == rulebook.standing(class, managers, events)

  // A failed pick is judged by the last accepted count, however late that was accepted.
  claim result.failed_picks == events.sum(event => result.held_against(event, events))

  ordered = in_order(events)
  var stock = Stock { class }
  for done, event in ordered {
    invariant stock.moved == ordered[..done].sum(history.moved)
    invariant stock.sold == ordered[..done].sum(history.sold)
    invariant stock.standing() == rulebook.after_each(class, managers, ordered[..done])

    stock.apply(event, managers)
  }

  // This comes last, since a count may be accepted after picks that it has to account for.
  stock.failed_picks = stock.failed_picks_in(ordered)
  proof order_leaves_picks_alone(stock, events)
  stock
}

// This is 1 for a failed pick that tells against the book as it's now adjusted, and otherwise 0.
internal spec fn Stock.held_against(self, event: Event, events: [Event]) -> Int {
  if @last_accepted is some(last) and event.at <= last.at { return 0 }
  history.failed_pick(event, events, @book - @moved)
}

fn Stock.failed_picks_in(self, ordered: [Event]) -> Size {
  proved require history.is_in_order(ordered)

  claim result == ordered.sum(event => @held_against(event, ordered))

  // This is the book at each moment, had all its adjustments been made from the start.
  var expected = @book - @moved, failed = 0
  for done, event in ordered {
    invariant expected == @book - @moved + ordered[..done].sum(history.moved)

    if event.kind is :movement(movement, units) { expected += movement.direction * units }
    :failed_pick(wanted) = event.kind else continue
    if @last_accepted is some(last) and event.at <= last.at { continue }
    proof moved_before_pick(ordered, done)
    if wanted <= expected { failed += 1 }
  }

  failed
}

fn Stock.apply(edit self, event: Event, managers: [Appointment]) {
  claim if (old self).is_approved_by(managers) { @is_approved_by(managers) }
  claim @class == old @class
  claim @standing() == (old self).standing().after(@class, managers, event)

  // A movement changes the book by its units, and nothing else changes what has moved.
  claim match event.kind {
    :movement(movement, units) => @book == old @book + movement.direction * units
      and @moved == old @moved + movement.direction * units
    else => @moved == old @moved
  }

  claim @moved == old @moved + history.moved(event)
  claim @sold == old @sold + history.sold(event)

  // An accepted adjustment is never changed or dropped.
  claim @adjustments.size >= old @adjustments.size
  claim @adjustments[..old @adjustments.size] == old @adjustments

  // Every adjustment is a strike.
  claim if @adjustments.size > old @adjustments.size { @strikes == old @strikes + 1 }

  // Only a manager's approval starts the small total again.
  claim @reviewed == old @reviewed
    or (event.kind is :decision(decision)
      and decision.verdict is :approve
      and people.is_manager(decision.manager, event.at, managers))

  match event.kind {
    :movement(movement, units) => @move(movement, units)
    :failed_pick(_) => {}  // `replay` tallies these afterward.
    :count(counter, units) => @count(event.at, counter, units)
    :decision(decision) => @decide(event.at, decision, managers) catch refusal {
      @refused.push(RefusedDecision { at: event.at, decision, refusal })
    }
  }
}

fn Stock.move(edit self, movement: Movement, units: Units) {
  claim @book == old @book + movement.direction * units
  claim @moved == old @moved + movement.direction * units

  @moved += movement.direction * units
  @book += movement.direction * units
  if movement is :sale { @sold += units }
}

fn Stock.count(edit self, at: Moment, counter: Person, units: Units) {
  spec before = (old self).standing()
  claim @standing() == before.after_count(@class, before.finding(at, counter, units))

  // Either the count is accepted and the book matches the shelf, or it waits and the book stays.
  claim @book == if @open.is_empty() { units } else { old @book }
  claim @moved == old @moved

  // The count is kept as it was given, with the book at this moment.
  claim @latest_count() is some(entry)
    and entry.at == at
    and entry.counter.is_same(counter)
    and entry.units == units
    and entry.book == old @book
    and entry.moved == @moved

  // A count makes a large change only if someone else's waiting count agrees with it.
  claim -@class.tolerance <= @book - old @book <= @class.tolerance or any first in old @open {
    not first.counter.is_same(counter) and units - first.units == @moved - first.moved
  }

  // No count gets around an escalation.
  claim if old @is_escalated { @is_escalated and @book == old @book }

  // A first count that's small is accepted if the total has room for it, and escalates if not.
  spec size = max(units - old @book, old @book - units)
  claim if (old @open).is_empty() and size <= @class.tolerance {
    if old @small_total + size <= @class.small_limit { @open.is_empty() } else { @is_escalated }
  }

  // A large difference that a second person also finds is accepted.
  claim every first in old @open {
    if not first.counter.is_same(counter) and units - first.units == @moved - first.moved {
      size <= @class.tolerance or old @is_escalated or @book == units
    }
  }

  count = Count { at, counter, units, book: @book, moved: @moved, sold: @sold }

  if @is_escalated { return @hold(count) }
  basis = @basis_for(count) else return @hold(count)
  if basis is :small and @small_total + count.difference().abs() > @class.small_limit {
    @hold(count)
    @is_escalated = true
  } else {
    @accept(at, count, basis)
  }
}

fn Stock.hold(edit self, count: Count) {
  proved require @book - count.book == @moved - count.moved
  proved require @is_not_before(count)

  claim @standing() == (old self).standing().holding(count.finding())

  proof findings_of_others(@open, count.counter)
  @open.retain(earlier => not earlier.counter.is_same(count.counter))
  @open.push(count)
}

// Returns why the counts are enough to accept this one, or none if they aren't.
fn Stock.basis_for(self, count: Count) -> Basis? {
  proved require count.book == @book and count.moved == @moved

  spec ruled = @standing().backing_for(@class, count.finding())
  claim if result is some(basis) { ruled == basis.backing() } else { ruled is none }

  match_found = @open.first_where(earlier => count.confirms(earlier))
  if count.difference().abs() > @class.tolerance { return :agreed(try match_found) }

  // A small difference stands alone if it's a first count or the independent recount. After that it
  // needs a match too, or a store could keep counting until it liked the answer.
  stands_alone =
    @open.size <= 1 and @open.all(earlier => not earlier.counter.is_same(count.counter))
  if stands_alone or match_found is not none { :small } else { none }
}

fn Stock.decide(edit self, at: Moment, decision: Decision, managers: [Appointment]) {
  spec ruled = (old self).standing().after_decision(old @class, managers, at, decision)
  claim if succeeds { @standing() == ruled }
  claim if fails why { @standing().refusing(at, decision, why) == ruled }

  claim if fails { identical(self, old self) }
  claim if succeeds and decision.verdict is :reject { @book == old @book }

  // A manager's answer on someone else's count is taken, if that's the only one waiting.
  claim if old @open is [only]
      and only.at == decision.counted_at
      and only.counter.is_same(decision.counted_by)
      and only.units - only.book == decision.difference
      and not only.counter.is_same(decision.manager) {
    succeeds == people.is_manager(decision.manager, at, managers)
  }

  // An approval makes just the change that the manager saw, and keeps what has moved since.
  claim if succeeds and decision.verdict is :approve {
    @book == old @book + decision.difference and any count in old @open {
      count.at == decision.counted_at
        and count.counter.is_same(decision.counted_by)
        and @book == count.units + (@moved - count.moved)
    }
  }

  if not people.is_manager(decision.manager, at, managers) { fail Refusal.not_a_manager }
  index = @open.find_where(count => count.is_named_by(decision)) else fail Refusal.not_open
  count = @open[index]
  if count.counter.is_same(decision.manager) { fail Refusal.own_count }
  if count.difference() != decision.difference { fail Refusal.difference_changed }
  match decision.verdict {
    :approve => {
      // The manager may not have seen a later count, and more may have gone missing by then.
      overrules = @open[index + 1..].any(later => later.difference() != count.difference())
      @accept(at, count, :approved(decision.manager))
      @has_rejection = overrules
    }
    :reject => {
      _ = @open.remove(index)
      @has_rejection = true
      if @open.is_empty() { @is_escalated = false }
    }
  }
}

// Applies the count's difference, and closes every open count.
fn Stock.accept(edit self, at: Moment, count: Count, basis: Basis) {
  spec adjustment = Adjustment { at, units: count.units - count.book, count, basis }
  proved require is_justified(adjustment, @class.tolerance)
  proved require if @is_escalated { basis is :approved(_) }
  proved require if basis is :agreed(_) { small_units(adjustment, @class.tolerance) == 0 }
  proved require @small_total + small_units(adjustment, @class.tolerance) <= @class.small_limit
  proved require @is_not_before(count)

  claim @standing() == (old self).standing().accepting(@class, adjustment.posting())

  units = count.difference()
  @update_strikes(count)
  @last_accepted = count
  @has_rejection = false
  @open.clear()
  if units != 0 {
    @book += units
    @adjustments.push(Adjustment { at, units, count, basis })
  }

  if basis is :small { @small_total += units.abs() }
  if @is_escalated {
    @is_escalated = false
    @reviewed = @adjustments.size
    @small_total = 0
  }
}

// A right count only takes a strike off if the book has had time to go wrong again. Otherwise a
// store could clear an item's record by counting it several times in a day.
fn Stock.update_strikes(edit self, count: Count) {
  if count.difference() != 0 {
    @strikes += 1
    @strikes_changed = count.at
  } else if @strikes > 0 and count.at - @strikes_changed >= @class.shortest_days * 24h {
    @strikes -= 1
    @strikes_changed = count.at
  }
}
