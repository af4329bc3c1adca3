import ./events { Kind, Verdict }
import ./tests/samples { count, decision, hour, hourly, managers, receipt, sale, usual_class }

// The book opens at 50, and the tolerance is 2.
fn after(kinds: [Kind]) -> Stock { replay(usual_class(), managers(), hourly(kinds)) }

fn Stock.adjusted(self) -> List<Int> { @adjustments.map(adjustment => adjustment.units) }
fn Stock.waiting(self) -> List<Int> { @open.map(waiting => waiting.difference()) }
fn Stock.refusals(self) -> List<Refusal> { @refused.map(refused => refused.refusal) }

test "each movement goes its own way" {
  into = each(Movement.opening, :receipt, :customer_return, :transfer_in)
  out = each(Movement.sale, :transfer_out, :supplier_return, :waste)
  expect after([:movement(into, 7), :movement(out, 3)]).book == 54
}

test "a small difference is adjusted against the book at the moment of counting" {
  stock = after([sale(10), count("Ann", 38), sale(5)])
  expect stock.adjusted() == [-2] and stock.book == 33
}

test "a count that matches the book makes no adjustment" {
  stock = after([count("Ann", 50)])
  expect stock.adjustments.is_empty() and stock.open.is_empty()
}

test "one unit past the tolerance waits for a recount" {
  stock = after([count("Ann", each(47, 53))])
  expect stock.book == 50 and stock.open.size == 1
}

test "two counts agree once the movements between them are allowed for" {
  stock = after([count("Ann", 40), sale(6), receipt(20), count("Bob", 54)])
  expect stock.adjusted() == [-10] and stock.book == 54 and stock.open.is_empty()
}

test "the same number isn't agreement if stock moved in between" {
  stock = after([count("Ann", 40), sale(6), count("Bob", 40)])
  expect stock.book == 44 and stock.waiting() == [-10, -4]
}

test "nobody confirms or clears their own count" {
  expect after([count("Ann", 40), count(" ANN", 40)]).waiting() == [-10]
  expect after([count("Ann", 40), count("Ann", 50)]).waiting() == [0]
}

test "a name that's typed another way doesn't confirm or approve its own count" {
  twice = after([count("Ann Lee", 10), count("Ann  Lee", 10)])
  expect twice.adjusted() == [] and twice.waiting() == [-40]

  own = after([count("Meg\u{200b}", 10), decision("Meg", :approve, "Meg\u{200b}", 1, -40)])
  expect own.adjusted() == [] and own.refusals() == [:own_count]
}

test "a person's new count withdraws their earlier one" {
  expect after([count("Ann", 40), count("Ann", 41), count("Bob", 40)]).waiting() == [-9, -10]
}

test "an independent recount within the tolerance overrules a miscount" {
  stock = after([count("Ann", 5), count("Bob", 49)])
  expect stock.adjusted() == [-1] and stock.open.is_empty()
}

test "after two people disagree, a third has to match one of them" {
  expect after([count("Ann", 40), count("Bob", 43), count("Cy", 40)]).adjusted() == [-10]
  expect after([count("Ann", 40), count("Bob", 43), count("Cy", 50)]).waiting() == [-10, -7, 0]
}

test "a sale that's recorded late, or at the moment of counting, comes before the count" {
  var history = hourly([receipt(0), count("Ann", 40)])
  history.push(Event { at: hour(each(1, 2)), kind: sale(10) })
  stock = replay(usual_class(), managers(), history)
  expect stock.book == 40 and stock.adjustments.is_empty() and stock.open.is_empty()
}

test "an approval applies the difference, and keeps the sales made while it waited" {
  stock = after([count("Ann", 40), sale(15), decision("Meg", :approve, "Ann", 1, -10)])
  expect stock.adjusted() == [-10] and stock.book == 25
}

test "a manager chooses between counts that disagree, and only once" {
  stock = after([
    count("Ann", 40),
    count("Bob", 43),
    decision("Meg", :approve, "Ann", 1, -10),
    each(decision("Meg", :approve, "Ann", 1, -10), decision("Meg", :approve, "Bob", 2, -7)),
  ])
  expect stock.adjusted() == [-10] and stock.refusals() == [:not_open]
}

test "a rejected count can't be confirmed" {
  stock = after([count("Ann", 40), decision("Meg", :reject, "Ann", 1, -10), count("Bob", 40)])
  expect stock.book == 50 and stock.waiting() == [-10]
}

test "only a manager decides, and not on their own count" {
  verdict = each(Verdict.all)
  by_staff = after([count("Ann", 40), decision("Bob", verdict, "Ann", 1, -10)])
  expect by_staff.refusals() == [:not_a_manager] and by_staff.waiting() == [-10]

  by_counter = after([count("Meg", 40), decision("MEG", verdict, "Meg", 1, -10)])
  expect by_counter.refusals() == [:own_count] and by_counter.waiting() == [-10]
}

test "an approval doesn't carry over to another count or another difference" {
  approval = decision("Meg", :approve, "Ann", 2, -10)
  expect after([sale(0), count("Ann", 40), count("Ann", 40), approval]).refusals() == [:not_open]
  expect after([receipt(90), count("Ann", 40), approval]).refusals() == [:difference_changed]
}

// These take the small total to 5, which is just at the limit, and leave the book at 49.
fn at_the_limit(then: [Kind]) -> Stock {
  after([count("Ann", 48), count("Ann", 50), count("Ann", 49)] + then)
}

test "small gains and losses both add to the total, which may reach the limit" {
  stock = at_the_limit([count("Ann", 49)])
  expect stock.adjusted() == [-2, 2, -1] and stock.small_total == 5 and not stock.is_escalated
}

test "the small difference that passes the limit waits for a manager" {
  stock = at_the_limit([count("Ann", 48)])
  expect stock.is_escalated and stock.book == 49 and stock.waiting() == [-1]
}

test "no recount ends an escalation" {
  found = each(49, 48, 30)
  stock = at_the_limit([count("Ann", 48), count("Bob", found), count("Cy", found)])
  expect stock.is_escalated and stock.book == 49
}

test "approving an escalated count starts the total again" {
  stock =
    at_the_limit([count("Ann", 48), decision("Meg", :approve, "Ann", 4, -1), count("Ann", 46)])
  expect stock.adjusted() == [-2, 2, -1, -1, -2] and stock.small_total == 2
}

test "a rejection or a large adjustment leaves the total as it was" {
  rejected = at_the_limit([count("Ann", 48), decision("Meg", :reject, "Ann", 4, -1)])
  expect not rejected.is_escalated and rejected.small_total == 5

  large = at_the_limit([
    count("Ann", 30),
    each(count("Bob", 30), decision("Meg", :approve, "Ann", 4, -19)),
  ])
  expect large.book == 30 and large.small_total == 5
}

test "a failed pick only counts against a book that promised enough" {
  expect after([:failed_pick(50), :failed_pick(51), :failed_pick(1)]).failed_picks == 2
}

test "only sales count as sold" {
  expect after([sale(4), :movement(:waste, 1), :movement(:customer_return, 2), sale(3)]).sold == 7
}

test "a right count takes a strike off, but only once in each shortest interval" {
  var history = hourly([count("Ann", 49), count("Ann", 48)])
  week = 7 * 24
  for (at, strikes) in [
    (2 + week - 1, 2),
    (2 + week, 1),
    (3 + week, 1),
    (2 + 2 * week, 0),
    (9 * week, 0),
  ] {
    history.push(Event { at: hour(at), kind: count("Ann", 48) })
    expect replay(usual_class(), managers(), history).strikes == strikes
  }
}
