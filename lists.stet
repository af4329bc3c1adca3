// The lists that a review produces. Each row's fields are the columns of its CSV.
pub module

import csv { Csv }
import time { Timestamp }
import ./stockcount { Figure, Review }
import ./outlook { CountReason, Escalation, Percent, Step }
import ./people { Person }
import ./policy { Money }
import ./stock { Adjustment, Count }

pub data ValueTooLarge { store: Text, item: Text }

ValueTooLarge is Shown {
  fn text(self) -> Text {
    "the value of a difference in {@item} at {@store} is too large to hold"
  }
}

pub spec fn is_too_large(figure: Figure, units: Int) -> Bool {
  not (Int.min_value() <= figure.unit_value.units * units <= Int.max_value())
}

fn value_of(figure: Figure, units: Int) -> Money {
  claim fails == is_too_large(figure, units)
  claim if succeeds { result.units == figure.unit_value.units * units }

  Money(figure.unit_value).mul_div(units, 1, :down)
    else fail ValueTooLarge { store: figure.store, item: figure.item }
}

pub data AdjustmentRow is Csv {
  store: Text,
  item: Text,
  counted_at: Timestamp,
  counted_by: Person,
  counted: Int,
  book: Int,
  adjustment: Int,
  value: Money,
  basis: Text,
  backed_by: Person?,  // The other counter, or the manager.
  accepted_at: Timestamp,
}

pub spec fn AdjustmentRow.shows(self, figure: Figure, adjustment: Adjustment) -> Bool {
  count = adjustment.count
  figure.is_of(@store, @item)
    and @counted_at == Timestamp.of(count.at)
    and @counted_by == count.counter
    and @counted == count.units
    and @book == count.book
    and @adjustment == @counted - @book
    and @value.units == figure.unit_value.units * @adjustment
    and @accepted_at == Timestamp.of(adjustment.at)
    and match adjustment.basis {
      :small => @basis == "small" and @backed_by is none
      :agreed(first) => @basis == "agreed" and @backed_by == first.counter
      :approved(manager) => @basis == "approved" and @backed_by == manager
    }
}

pub spec fn all_adjustments(figures: [Figure]) -> [(Figure, Adjustment)] {
  figures.flat_map(figure => figure.stock.adjustments.map(adjustment => (figure, adjustment)))
}

// There's one row for each, in the same order.
pub spec fn show_adjustments(rows: [AdjustmentRow], made: [(Figure, Adjustment)]) -> Bool {
  rows.size == made.size and every place, row in rows { row.shows(made[place].0, made[place].1) }
}

// Every accepted adjustment, with each figure's oldest first.
pub fn adjustments(review: Review) -> List<AdjustmentRow> fails ValueTooLarge {
  claim if succeeds { show_adjustments(result, all_adjustments(review.figures)) }
  claim if fails {
    any figure in review.figures {
      figure.stock.adjustments.any(each => is_too_large(figure, each.units))
    }
  }

  var rows = List<AdjustmentRow>()
  for done, figure in review.figures {
    // The rows so far are those of the figures that are done.
    invariant show_adjustments(rows, all_adjustments(review.figures[..done]))

    for shown, adjustment in figure.stock.adjustments {
      invariant show_adjustments(
        rows,
        all_adjustments(review.figures[..done])
          + figure.stock.adjustments[..shown].map(each => (figure, each)),
      )

      (basis, backed_by): (Str, Person?) = match adjustment.basis {
        :small => ("small", none)
        :agreed(first) => ("agreed", first.counter)
        :approved(manager) => ("approved", manager)
      }

      rows.push(AdjustmentRow {
        store: figure.store,
        item: figure.item,
        counted_at: Timestamp.of(adjustment.count.at),
        counted_by: adjustment.count.counter,
        counted: adjustment.count.units,
        book: adjustment.count.book,
        adjustment: adjustment.units,
        value: value_of(figure, adjustment.units),
        basis,
        backed_by,
        accepted_at: Timestamp.of(adjustment.at),
      })
    }
  }

  rows
}

// A manager answers by copying the first five fields into a decision.
pub data ApprovalRow is Csv {
  store: Text,
  item: Text,
  counted_at: Timestamp,
  counted_by: Person,
  difference: Int,
  value: Money,
  reason: Escalation,
  small_total: Int,
}

pub spec fn ApprovalRow.shows(self, figure: Figure, count: Count) -> Bool {
  figure.is_of(@store, @item)
    and @counted_at == Timestamp.of(count.at)
    and @counted_by == count.counter
    and @difference == count.units - count.book
    and @value.units == figure.unit_value.units * @difference
    and figure.outlook.next == :ask_manager(@reason)
    and @small_total == figure.stock.small_total
}

pub spec fn all_escalated(figures: [Figure]) -> [(Figure, Count)] {
  figures.flat_map(figure => if figure.outlook.next is :ask_manager(_) {
    figure.stock.open.map(count => (figure, count))
  } else {
    []
  })
}

pub spec fn show_approvals(rows: [ApprovalRow], asked: [(Figure, Count)]) -> Bool {
  rows.size == asked.size and every place, row in rows { row.shows(asked[place].0, asked[place].1) }
}

// Each count that a manager has to decide on. Approving one settles the others of its figure.
pub fn approvals(review: Review) -> List<ApprovalRow> fails ValueTooLarge {
  claim if succeeds { show_approvals(result, all_escalated(review.figures)) }
  claim if fails {
    any figure in review.figures {
      figure.stock.open.any(each => is_too_large(figure, each.units - each.book))
    }
  }

  var rows = List<ApprovalRow>()
  for done, figure in review.figures {
    invariant show_approvals(rows, all_escalated(review.figures[..done]))

    :ask_manager(reason) = figure.outlook.next else continue
    for shown, count in figure.stock.open {
      invariant show_approvals(
        rows,
        all_escalated(review.figures[..done])
          + figure.stock.open[..shown].map(each => (figure, each)),
      )

      rows.push(ApprovalRow {
        store: figure.store,
        item: figure.item,
        counted_at: Timestamp.of(count.at),
        counted_by: count.counter,
        difference: count.difference(),
        value: value_of(figure, count.difference()),
        reason,
        small_total: figure.stock.small_total,
      })
    }
  }

  rows
}

// This has no quantities, so that a counter can't copy the book or an earlier count.
pub data CountRow is Csv {
  store: Text,
  item: Text,
  reason: CountReason,
  due: Timestamp,
  not_by: Person?,
}

pub spec fn CountRow.shows(self, figure: Figure, now: Moment) -> Bool {
  figure.is_of(@store, @item)
    and if figure.needs_other_counter {
      @reason == :recount and @due == Timestamp.of(now)
    } else {
      figure.outlook.next is :count(reason, due) and @reason == reason and @due == Timestamp.of(due)
    }
    and if figure.stock.open is [first, ..] { @not_by == first.counter } else { @not_by is none }
}

pub spec fn needs_count(figure: Figure, now: Moment, ahead: Duration) -> Bool {
  figure.needs_other_counter
    or (figure.outlook.next is :count(_, due) and (due <= now or due - now <= ahead))
}

fn step_for_counters(figure: Figure, now: Moment) -> Step {
  if figure.needs_other_counter { :count(:recount, now) } else { figure.outlook.next }
}

// What's due already or within `ahead` of the review. Each store's rows go by reason, then by the
// earliest due, and then by the highest value.
pub fn counts(review: Review, ahead: Duration) -> List<CountRow> {
  claim result.size == review.figures.count(figure => needs_count(figure, review.now, ahead))
  claim every figure in review.figures {
    if needs_count(figure, review.now, ahead) { result.any(row => row.shows(figure, review.now)) }
  }

  claim every row in result {
    review.figures.any(
      figure => needs_count(figure, review.now, ahead) and row.shows(figure, review.now)
    )
  }

  horizon = review.now + max(ahead, 0s)
  var due_soon = List<(read Figure, CountReason, Moment)>()
  for done, figure in review.figures {
    invariant every entry in due_soon {
      review.figures.has(entry.0)
        and needs_count(entry.0, review.now, ahead)
        and step_for_counters(entry.0, review.now) == :count(entry.1, entry.2)
    }

    invariant every each in review.figures[..done] {
      if needs_count(each, review.now, ahead) { due_soon.any(entry => entry.0 == each) }
    }

    if step_for_counters(figure, review.now) is :count(reason, due) and due <= horizon {
      due_soon.push((figure, reason, due))
    }
  }

  due_soon.sort_by(
    ((figure, reason, due)) => (figure.store[..], Int(reason), due, -figure.unit_value.units)
  )
  due_soon.map(((figure, reason, due)) => CountRow {
    store: figure.store,
    item: figure.item,
    reason,
    due: Timestamp.of(due),
    not_by: figure.stock.open.first()?.counter,
  })
}

pub data ConfidenceRow is Csv {
  store: Text,
  item: Text,
  class: Text,
  book: Int,
  confidence: Percent,
  next: Text,
  last_count: Timestamp?,
  sold_since: Int,
  failed_picks_since: Int,
  strikes: Int,
  interval_days: Int,
}

// Every figure, with how far it can be trusted and why.
pub fn confidence(review: Review) -> List<ConfidenceRow> {
  claim result.size == review.figures.size
  claim every place, figure in review.figures {
    row = result[place]
    figure.is_of(row.store, row.item)
      and row.book == figure.stock.book
      and row.confidence == figure.outlook.confidence
  }

  review.figures.map(figure => ConfidenceRow {
    store: figure.store,
    item: figure.item,
    class: figure.stock.class.name,
    book: figure.stock.book,
    confidence: figure.outlook.confidence,
    next: match figure.outlook.next {
      :count(reason, _) => "count:{reason.name}"
      :ask_manager(reason) => "manager:{reason.name}"
    },
    last_count: figure.stock.last_accepted.map(count => Timestamp.of(count.at)),
    sold_since: outlook.sold_since_count(figure.stock),
    failed_picks_since: figure.stock.failed_picks,
    strikes: figure.stock.strikes,
    interval_days: figure.stock.class.interval(figure.stock.strikes),
  })
}

pub data RefusalRow is Csv { store: Text, item: Text, at: Timestamp, manager: Person, reason: Text }

// The decisions that had no effect.
pub fn refusals(review: Review) -> List<RefusalRow> {
  review.figures.flat_map(figure => figure.stock.refused.map(refused => RefusalRow {
    store: figure.store,
    item: figure.item,
    at: Timestamp.of(refused.at),
    manager: refused.decision.manager,
    reason: refused.refusal.message,
  }))
}
