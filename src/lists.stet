// The lists that a review produces. Each row's fields are the columns of its CSV.
import csv { Csv }
import time { Timestamp }
import ./journal { Figure, Review }
import ./outlook { CountReason, Escalation, Percent }
import ./people { Person }
import ./policy { Money }

pub data ValueTooLarge { store: Text, item: Text }

ValueTooLarge is Shown {
  fn text(self) -> Text {
    "the value of a difference in {@item} at {@store} is too large to hold"
  }
}

fn value_of(figure: Figure, units: Int) -> Money {
  Money(figure.unit_value).mul_div(units, 1, :down)
    else fail ValueTooLarge { store: figure.store, item: figure.item }
}

pub data AdjustmentRow is Csv {
  store: Text,
  item: Text,
  counted_at: Timestamp,
  counted_by: Person,
  counted: Int,
  book: Int,
  adjustment: Int,
  value: Money,
  basis: Text,
  backed_by: Person?,  // The other counter, or the manager.
  accepted_at: Timestamp,
}

// Every accepted adjustment, with each figure's oldest first.
pub fn adjustments(review: Review) -> List<AdjustmentRow> {
  var rows = List<AdjustmentRow>()
  for figure in review.figures {
    for adjustment in figure.stock.adjustments {
      (basis, backed_by): (Str, Person?) = match adjustment.basis {
        :small => ("small", none)
        :agreed(first) => ("agreed", first.counter)
        :approved(manager) => ("approved", manager)
      }

      rows.push(AdjustmentRow {
        store: figure.store,
        item: figure.item,
        counted_at: Timestamp.of(adjustment.count.at),
        counted_by: adjustment.count.counter,
        counted: adjustment.count.units,
        book: adjustment.count.book,
        adjustment: adjustment.units,
        value: value_of(figure, adjustment.units),
        basis,
        backed_by,
        accepted_at: Timestamp.of(adjustment.at),
      })
    }
  }

  rows
}

// A manager answers by copying the first five fields into a decision.
pub data ApprovalRow is Csv {
  store: Text,
  item: Text,
  counted_at: Timestamp,
  counted_by: Person,
  difference: Int,
  value: Money,
  reason: Escalation,
  small_total: Int,
}

// Each count that a manager has to decide on. Approving one settles the others of its figure.
pub fn approvals(review: Review) -> List<ApprovalRow> {
  var rows = List<ApprovalRow>()
  for figure in review.figures {
    :ask_manager(reason) = figure.outlook.next else continue
    for count in figure.stock.open {
      rows.push(ApprovalRow {
        store: figure.store,
        item: figure.item,
        counted_at: Timestamp.of(count.at),
        counted_by: count.counter,
        difference: count.difference(),
        value: value_of(figure, count.difference()),
        reason,
        small_total: figure.stock.small_total,
      })
    }
  }

  rows
}

// This has no quantities, so that a counter can't copy the book or an earlier count.
pub data CountRow is Csv {
  store: Text,
  item: Text,
  reason: CountReason,
  due: Timestamp,
  not_by: Person?,
}

// What's due already or within `ahead` of the review. Each store's rows go by reason, then by the
// earliest due, and then by the highest value.
pub fn counts(review: Review, ahead: Duration) -> List<CountRow> {
  horizon = review.now + max(ahead, 0s)
  var due_soon = List<(read Figure, CountReason, Moment)>()
  for figure in review.figures {
    if figure.outlook.next is :count(reason, due) and due <= horizon {
      due_soon.push((figure, reason, due))
    }
  }

  due_soon.sort_by(
    ((figure, reason, due)) => (figure.store[..], Int(reason), due, -figure.unit_value.units)
  )
  due_soon.map(((figure, reason, due)) => CountRow {
    store: figure.store,
    item: figure.item,
    reason,
    due: Timestamp.of(due),
    not_by: figure.stock.open.first()?.counter,
  })
}

pub data ConfidenceRow is Csv {
  store: Text,
  item: Text,
  class: Text,
  book: Int,
  confidence: Percent,
  next: Text,
  last_count: Timestamp?,
  sold_since: Int,
  failed_picks_since: Int,
  strikes: Int,
  interval_days: Int,
}

// Every figure, with how far it can be trusted and why.
pub fn confidence(review: Review) -> List<ConfidenceRow> {
  review.figures.map(figure => ConfidenceRow {
    store: figure.store,
    item: figure.item,
    class: figure.stock.class.name,
    book: figure.stock.book,
    confidence: figure.outlook.confidence,
    next: match figure.outlook.next {
      :count(reason, _) => "count:{reason.name}"
      :ask_manager(reason) => "manager:{reason.name}"
    },
    last_count: figure.stock.last_accepted.map(count => Timestamp.of(count.at)),
    sold_since: outlook.sold_since_count(figure.stock),
    failed_picks_since: outlook.failed_picks_since_count(figure.stock),
    strikes: figure.stock.strikes,
    interval_days: figure.stock.class.interval(figure.stock.strikes),
  })
}

pub data RefusalRow is Csv { store: Text, item: Text, at: Timestamp, manager: Person, reason: Text }

// The decisions that had no effect.
pub fn refusals(review: Review) -> List<RefusalRow> {
  review.figures.flat_map(figure => figure.stock.refused.map(refused => RefusalRow {
    store: figure.store,
    item: figure.item,
    at: Timestamp.of(refused.at),
    manager: refused.decision.manager,
    reason: refused.refusal.message,
  }))
}
