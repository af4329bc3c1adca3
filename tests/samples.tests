// Values that the tests of several modules share.
import ../events { Decision, Event, Kind, Verdict }
import ../people { Appointment, Person }
import ../policy { Units, ValueClass }

pub fn usual_class() -> ValueClass {
  ValueClass {
    name: "usual",
    min_value: 0,
    tolerance: 2,
    small_limit: 5,
    interval_days: 40,
    shortest_days: 7,
    sales_limit: 100,
    pick_limit: 2,
  }
}

pub fn person(name: Str) -> Person { Person.named(name) else panic("the name is blank") }

pub fn hour(n: Int) -> Moment { Moment.epoch() + n * 1h }

pub fn receipt(units: Units) -> Kind { :movement(:receipt, units) }
pub fn sale(units: Units) -> Kind { :movement(:sale, units) }
pub fn count(name: Str, units: Units) -> Kind { :count(person(name), units) }

// Meg is the store's only manager.
pub fn managers() -> List<Appointment> { [Appointment { manager: person("Meg") }] }

pub fn decision(by: Str, verdict: Verdict, counter: Str, at_hour: Int, difference: Int) -> Kind {
  :decision(Decision {
    manager: person(by),
    verdict,
    counted_by: person(counter),
    counted_at: hour(at_hour),
    difference,
  })
}

// Makes a history that opens with 50 units at hour 0, and has one of these at each hour after that.
pub fn hourly(kinds: [Kind]) -> List<Event> {
  var history: List<Event> = [Event { at: hour(0), kind: :movement(:opening, 50) }]
  for index, kind in kinds { history.push(Event { at: hour(index + 1), kind }) }
  history
}
