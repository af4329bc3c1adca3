// The people who count, and the managers who decide.
pub module

import unicode

// A name or a staff number. "Ann" and " ANN" are one person, who can't confirm her own count.
pub type Person { pub readonly name: Text, key: Text }

pub Person is Shown {
  fn text(self) -> Text { @name }
}

pub Person is FromText {
  misfit = "can't be blank"

  fn read(text: Str) -> Person? { Person.named(text) }
}

// Returns none for a blank name, which could be anyone.
pub fn Person.named(text: Str) -> Person? {
  key = key_of(text)
  if key.is_empty() { return none }
  Person { name: unicode.trim(text), key }
}

// Undoes what keyboards and spreadsheets do to a name, so that they can't make a second person. A
// spreadsheet puts a ' before some cells, and drops the leading zeros of a staff number.
fn key_of(name: Str) -> Text {
  var visible = ""
  for letter in unicode.nfkc(name).chars {
    if plain(letter) is some(kept) { visible.push_char(kept) }
  }

  key = unicode.words(unicode.name_key(visible).trim_prefix("'")).join(" ")
  if key.to_u64() is some(number) { "{number}" } else { key }
}

// Returns none for a character that can't be seen.
fn plain(letter: Char) -> Char? {
  if letter.is_space() { return ' ' }
  if unicode.is_default_ignorable(letter) { return none }
  if letter is '‘' | '’' { return '\'' }
  if letter is 'İ' | 'ı' { return 'i' }  // Turkish pairs these with i and I, and name_key doesn't.
  match unicode.category(letter) {
    :control => none
    :dash_punctuation => '-'
    else => letter
  }
}

pub fn Person.is_same(self, other: Person) -> Bool { @key == other.key }

// A manager's time in charge of a store, which starts at `from` and ends just before `until`.
pub data Appointment { manager: Person, from: Moment? = none, until: Moment? = none }

pub fn is_manager(person: Person, at: Moment, appointments: [Appointment]) -> Bool {
  claim result == any term in appointments {
    term.manager.is_same(person)
      and (if term.from is some(start) { start <= at })
      and (if term.until is some(end) { at < end })
  }

  appointments.any(term => term.manager.is_same(person) and term.covers(at))
}

pub fn is_only_manager(person: Person, at: Moment, appointments: [Appointment]) -> Bool {
  claim result
    == (is_manager(person, at, appointments) and every term in appointments {
      if is_manager(term.manager, at, appointments) { term.manager.is_same(person) }
    })

  is_manager(person, at, appointments)
    and appointments.all(term => term.manager.is_same(person) or not term.covers(at))
}

fn Appointment.covers(self, at: Moment) -> Bool {
  if @from is some(start) and at < start { return false }
  if @until is some(end) and at >= end { return false }
  true
}
