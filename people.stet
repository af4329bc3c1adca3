// The people who count, and the managers who decide.
pub module

import unicode

// A name or a staff number. "Ann" and " ANN" are one person, who can't confirm her own count.
pub type Person { pub readonly name: Text, key: Text }

pub Person is Shown {
  fn text(self) -> Text { @name }
}

pub Person is FromText {
  misfit = "can't be blank"

  fn read(text: Str) -> Person? { Person.named(text) }
}

// Returns none for a blank name, which could be anyone.
pub fn Person.named(text: Str) -> Person? {
  name = unicode.trim(text)
  if name.is_empty() { return none }
  Person { name, key: unicode.name_key(name) }
}

pub fn Person.is_same(self, other: Person) -> Bool { @key == other.key }

// A manager's time in charge of a store, which starts at `from` and ends just before `until`.
pub data Appointment { manager: Person, from: Moment? = none, until: Moment? = none }

pub fn is_manager(person: Person, at: Moment, appointments: [Appointment]) -> Bool {
  claim result == any term in appointments {
    term.manager.is_same(person)
      and (if term.from is some(start) { start <= at })
      and (if term.until is some(end) { at < end })
  }

  appointments.any(term => term.manager.is_same(person) and term.covers(at))
}

fn Appointment.covers(self, at: Moment) -> Bool {
  if @from is some(start) and at < start { return false }
  if @until is some(end) and at >= end { return false }
  true
}
