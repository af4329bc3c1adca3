import ./events { Kind }
import ./policy { ValueClass }
import ./tests/samples { count, decision, hour, hourly, person, sale, usual_class }

// Soap has a tolerance of 2, and a watch has none.
fn journal_at(at_hour: Int) -> Journal {
  strict = ValueClass { ..usual_class(), name: "strict", min_value: 100, tolerance: 0 }
  var journal = Journal.new(Policy.new([usual_class(), strict]), hour(at_hour))
  journal.add_item("soap", 1.50)
  journal.add_item("watch", 250)
  journal
}

fn Journal.record_hourly(edit self, store: Str, item: Str, kinds: [Kind]) {
  for event in hourly(kinds) { @record(store, item, event) }
}

fn Journal.books(self) -> List<Text> {
  @review().figures.map(figure => "{figure.store} {figure.item} {figure.stock.book}")
}

test "each item in each store has its own book, under the rules for its value" {
  var journal = journal_at(9)
  journal.record_hourly("York", "watch", [count("Ann", 49)])
  journal.record_hourly("York", "soap", [count("Ann", 49)])
  journal.record_hourly("Bath", "soap", [sale(7)])
  expect journal.books() == ["Bath soap 43", "York soap 49", "York watch 50"]
}

test "a manager of one store can't approve for another" {
  var journal = journal_at(9)
  journal.appoint("York", Appointment { manager: person("Meg") })
  for store in ["Bath", "York"] {
    journal.record_hourly(store, "soap", [
      count("Ann", 40),
      decision("Meg", :approve, "Ann", 1, -10),
    ])
  }

  expect journal.books() == ["Bath soap 50", "York soap 40"]
}

test "a review includes its own moment, and nothing later" {
  var journal = journal_at(1)
  journal.record_hourly("York", "soap", [sale(1), sale(2), count("Ann", 46)])
  expect journal.books() == ["York soap 49"] and journal.later_events == 2
}

test "an item has exactly one value" {
  var journal = journal_at(9)
  expect journal.add_item("soap", 2) fails :listed_twice("soap")
  expect journal.record_hourly("York", "sope", []) fails :unknown("sope")
}
