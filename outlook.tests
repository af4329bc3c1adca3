import ./events { Kind }
import ./tests/samples { count, decision, hour, hourly, managers, receipt, sale, usual_class }

const day = 24

// The book opens at 50. A count is due after 40 days, 100 units sold or 2 failed picks.
fn outlook_at(at_hour: Int, kinds: [Kind]) -> Outlook {
  assess(stock.replay(usual_class(), managers(), hourly(kinds)), hour(at_hour))
}

test "confidence is full at a count, and falls to nothing over the interval" {
  for (days, confidence) in [(0, 100), (10, 75), (39, 3), (40, 0), (400, 0)] {
    expect outlook_at(1 + days * day, [count("Ann", 50)])
      == Outlook { confidence, next: :count(:interval, hour(1 + 40 * day)) }
  }
}

test "time, sales and failed picks each take their share" {
  expect outlook_at(1 + 20 * day, [count("Ann", 50), sale(20), :failed_pick(1)]).confidence == 20
}

test "each doubt calls for a count at once" {
  cases: List<(CountReason, List<Kind>)> = [
    (:never_counted, []),
    (:recount, [count("Ann", 40)]),
    (:rejected, [count("Ann", 50), count("Ann", 40), decision("Meg", :reject, "Ann", 2, -10)]),
    (:negative_book, [count("Ann", 50), sale(51)]),
    (:failed_picks, [count("Ann", 50), :failed_pick(1), :failed_pick(1)]),
    (:sales, [count("Ann", 50), receipt(100), sale(100)]),
  ]
  for (reason, kinds) in cases {
    expect outlook_at(9, kinds) == Outlook { confidence: 0, next: :count(reason, hour(9)) }
  }
}

test "counts that disagree and a total past the limit go to a manager" {
  expect outlook_at(9, [count("Ann", 40), count("Bob", 43)]).next == :ask_manager(:counts_disagree)
  expect outlook_at(9, [count("Ann", 48), count("Ann", 46), count("Ann", 44)]).next
    == :ask_manager(:small_total)
}

test "a repeat offender is due sooner" {
  expect outlook_at(9, [count("Ann", 49)]).next == :count(:interval, hour(1 + 40 * day))
  expect outlook_at(9, [count("Ann", 49), count("Ann", 48)]).next
    == :count(:interval, hour(2 + 20 * day))
}

test "a count clears the failed picks before it, but an approval doesn't clear later ones" {
  expect outlook_at(3, [:failed_pick(1), :failed_pick(1), count("Ann", 50)]).confidence == 100

  approval = decision("Meg", :approve, "Ann", 1, -10)
  expect outlook_at(4, [count("Ann", 40), :failed_pick(1), :failed_pick(1), approval]).next
    == :count(:failed_picks, hour(4))
}

test "picks that fail while a count waits are judged by that count, once it's approved" {
  picks: List<Kind> = [:failed_pick(1), :failed_pick(1)]
  gain = [sale(50), count("Ann", 20)] + picks + [decision("Meg", :approve, "Ann", 2, 20)]
  expect outlook_at(5, gain) == Outlook { confidence: 0, next: :count(:failed_picks, hour(5)) }

  // Picks that fail at an empty shelf only bear the count out.
  loss = [count("Ann", 0)] + picks + [decision("Meg", :approve, "Ann", 1, -50)]
  expect outlook_at(5, loss).confidence == 100
}

test "approving a count doesn't bury a later one that found something else" {
  for (counter, at_hour, difference, is_trusted) in [
    ("Ann", 1, -10, false),
    ("Bob", 2, -30, true),
  ] {
    approval = decision("Meg", :approve, counter, at_hour, difference)
    outlook = outlook_at(3, [count("Ann", 40), count("Bob", 20), approval])
    expect outlook.confidence == if is_trusted { 100 } else { 0 }
    expect (outlook.next is :count(:rejected, _)) == not is_trusted
  }
}
