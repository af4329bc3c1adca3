// Joins the claims of the other modules, from the records in a journal to the rows that a planner
// reads. `Journal.review` has a figure for each item with records, and `place` is any of those.
import ./stockcount { Journal }
import ./rules/laws
import ./lists
import ./people
import ./rules/rulebook

pub proof fn every_adjustment_is_listed(journal: Journal, place: Size) {
  spec review = journal.review()

  require place < review.figures.size

  spec figure = review.figures[place]
  spec records = journal.records_of(figure.store, figure.item)
  spec standing = rulebook.standing(figure.stock.class, journal.managers_of(figure.store), records)
  claim if lists.adjustments(review) returns rows {
    every posting in standing.postings {
      any row in rows {
        figure.is_of(row.store, row.item)
          and row.counted == posting.finding.units
          and row.book == posting.finding.book
          and row.adjustment == row.counted - row.book
      }
    }
  }

  prove journal.accounts_for(figure)
  prove every each in figure.stock.adjustments {
    lists.all_adjustments(review.figures).has((figure, each))
  }
}

pub proof fn every_doubt_is_listed(journal: Journal, place: Size, ahead: Duration) {
  spec review = journal.review()

  require place < review.figures.size

  spec figure = review.figures[place]
  spec records = journal.records_of(figure.store, figure.item)
  spec is_in_doubt =
    laws.is_in_doubt(figure.stock.class, journal.managers_of(figure.store), records, review.now)
  claim (lists.confidence(review)[place].confidence == 0) == is_in_doubt
  claim if is_in_doubt and lists.approvals(review) returns rows {
    rows.any(row => figure.is_of(row.store, row.item))
      or lists.counts(review, ahead).any(row => figure.is_of(row.store, row.item))
  }

  prove journal.accounts_for(figure)
  if figure.outlook.next is :ask_manager(_) {
    prove lists.all_escalated(review.figures).has((figure, figure.stock.open[0]))
  }
}

// In a store that has a manager, someone is asked to act on each doubt, and is allowed to.
pub proof fn no_doubt_is_a_dead_end(journal: Journal, place: Size, ahead: Duration) {
  spec review = journal.review()

  require place < review.figures.size

  spec figure = review.figures[place]
  spec terms = journal.managers_of(figure.store)
  spec serving = terms.filter(term => people.is_manager(term.manager, review.now, terms))
  claim if figure.outlook.confidence == 0
      and not serving.is_empty()
      and lists.approvals(review) returns rows {
    lists.counts(review, ahead).any(row => figure.is_of(row.store, row.item)) or any row in rows {
      figure.is_of(row.store, row.item)
        and serving.any(term => not term.manager.is_same(row.counted_by))
    }
  }

  prove journal.accounts_for(figure)
  if figure.outlook.next is :ask_manager(_)
      and not figure.needs_other_counter
      and not serving.is_empty() {
    open = figure.stock.open

    // If no manager may decide on the first count, there's a second, and it's someone else's.
    first_will_do = serving.any(term => not term.manager.is_same(open[0].counter))
    prove first_will_do or people.is_only_manager(open[0].counter, review.now, terms)
    prove first_will_do or open.size >= 2
    count = open[if first_will_do { 0 } else { 1 }]
    prove serving.any(term => not term.manager.is_same(count.counter))
    prove lists.all_escalated(review.figures).has((figure, count))
    prove if lists.approvals(review) returns rows { rows.any(row => row.shows(figure, count)) }
  }
}
