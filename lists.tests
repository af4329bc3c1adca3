import ./events { Event, Kind }
import ./stockcount { Journal }
import ./policy { Policy, UnitValue }
import ./tests/samples {
  count, decision, hour, hourly, managers, person, receipt, sale, usual_class,
}

// Reviews one store, whose items each open at 50.
fn review_at(at_hour: Int, items: [(Str, UnitValue, List<Kind>)]) -> Review {
  var records = Journal.new(Policy.new([usual_class()]), hour(at_hour))
  records.appoint("York", managers()[0])
  for (item, value, kinds) in items {
    records.add_item(item, value)
    for event in hourly(kinds) { records.record("York", item, event) }
  }

  records.review()
}

test "an adjustment shows the book at its count, its value and who backed it" {
  review = review_at(9, [
    ("a", 1.50, [count("Ann", 49)]),
    ("b", 1.50, [count("Ann", 40), sale(5), count("Bob", 35)]),
    ("c", 1.50, [count("Ann", 60), sale(5), decision("Meg", :approve, "Ann", 1, 10)]),
  ])
  expect adjustments(review)
      .map(row => "{row.counted}-{row.book}={row.adjustment} {row.value} {row.basis}")
    == ["49-50=-1 -1.50 small", "35-45=-10 -15.00 agreed", "60-50=10 15.00 approved"]
  expect adjustments(review).map(row => row.backed_by?.name else "") == ["", "Ann", "Meg"]
}

test "a manager sees each of the counts that disagree" {
  review = review_at(9, [("a", 2, [count("Ann", 40), count("Bob", 43)])])
  expect approvals(review).map(row => "{row.counted_by} {row.difference} {row.value}")
    == ["Ann -10 -20.00", "Bob -7 -14.00"]
}

test "when the only manager's own count escalates, someone else is asked to count" {
  kinds = [count("Ann", 48), count("Ann", 46), count("Meg", 44)]
  stuck = review_at(9, [("a", 1, kinds)])
  expect approvals(stuck).map(row => (row.counted_by, row.reason))
    == [(person("Meg"), :small_total)]
  expect counts(stuck, 0s).map(row => (row.reason, row.not_by)) == [(:recount, person("Meg"))]

  recounted = review_at(9, [("a", 1, kinds + [count("Bob", 44)])])
  expect counts(recounted, 0s).is_empty() and approvals(recounted).size == 2

  settled =
    review_at(9, [("a", 1, kinds + [count("Bob", 44), decision("Meg", :approve, "Bob", 4, -2)])])
  expect confidence(settled).map(row => (row.book, row.confidence)) == [(44, 98)]
}

test "the count list puts recounts first, then higher values, and says who mustn't recount" {
  review = review_at(9, [("a", 1, []), ("b", 9, []), ("c", 1, [count("Ann", 40)])])
  rows = counts(review, 0s)
  expect rows.map(row => row.item) == ["c", "b", "a"]
  expect rows[0].not_by == person("Ann") and rows[1].not_by is none
}

test "the count list has every reason in order of urgency" {
  counted = count("Ann", 50)
  review = review_at(1 + 40 * 24, [
    ("a", 1, [counted]),
    ("b", 1, [counted, receipt(100), sale(100)]),
    ("c", 1, []),
    ("d", 1, [counted, :failed_pick(1), :failed_pick(1)]),
    ("e", 1, [counted, sale(51)]),
    ("f", 1, [count("Ann", 40), decision("Meg", :reject, "Ann", 1, -10)]),
    ("g", 1, [count("Ann", 40)]),
  ])
  expect counts(review, 0s).map(row => row.reason)
    == [:recount, :rejected, :negative_book, :failed_picks, :never_counted, :sales, :interval]
}

test "the count list looks as far ahead as it's asked to" {
  review = review_at(1 + 39 * 24, [("a", 1, [count("Ann", 50)])])
  expect counts(review, 23h).is_empty() and counts(review, 24h).size == 1
}

test "a value that can't be held is a failure" {
  review = review_at(9, [("a", 90_000_000_000_000_000, [count("Ann", 48)])])
  expect adjustments(review) fails ValueTooLarge { .. }
}

type Shelf = Int where 44 <= it <= 52
type Act = ann(Shelf) | bob(Shelf) | sell | fail_pick

test "a figure with no confidence is on exactly one list, and any other on none" (
  acts: List<Act>,
  days: u8,
) {
  kinds = acts.map(act => match act {
    :ann(units) => count("Ann", units)
    :bob(units) => count("Bob", units)
    :sell => sale(3)
    :fail_pick => Kind.failed_pick(1)
  })

  review = review_at(kinds.size + Int(days) * 24, [("a", 1, kinds)])
  list_count = counts(review, 0s).size + min(approvals(review).size, 1)
  expect list_count == if confidence(review)[0].confidence == 0 { 1 } else { 0 }
}

test "the README's example" {
  (classes, ann, opened, counted, now) = ([usual_class()], person("Ann"), hour(0), hour(1), hour(2))
  var records = Journal.new(Policy.new(classes), now)
  records.add_item("soap", 1.20)
  records.record("York", "soap", Event { at: opened, kind: :movement(:opening, 50) })
  records.record("York", "soap", Event { at: counted, kind: :count(ann, 40) })
  expect counts(records.review(), 24h).map(row => (row.reason, row.not_by)) == [(:recount, ann)]
}

test "a horizon that has already passed doesn't hide what's due" {
  review = review_at(9, [("a", 1, [count("Ann", 40)])])
  expect counts(review, -1h).map(row => row.item) == ["a"]
}
