// The people who count.
import unicode

// A name or a staff number. "Ann" and " ANN" are one person, who can't confirm her own count.
pub type Person { pub readonly name: Text, key: Text }

pub Person is Shown {
  fn text(self) -> Text { @name }
}

pub Person is FromText {
  misfit = "can't be blank"

  fn read(text: Str) -> Person? { Person.named(text) }
}

// Returns none for a blank name, which could be anyone.
pub fn Person.named(text: Str) -> Person? {
  name = unicode.trim(text)
  if name.is_empty() { return none }
  Person { name, key: unicode.name_key(name) }
}

pub fn Person.is_same(self, other: Person) -> Bool { @key == other.key }
