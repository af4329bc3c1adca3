import ./tests/samples { hour, person }

test "case, spaces and how an accent was typed don't make a second person" {
  expect person("Zoé").is_same(person(each("Zoé", " ZOÉ ", "zoe\u{301}", "Zoé\u{a0}")))
  expect not person("Zoé").is_same(person("Zoe"))
}

test "a blank name is nobody" { expect Person.named(each("", "  ", "\u{a0}")) is none }

test "a manager is one only during their appointment" {
  terms = [Appointment { manager: person("Meg"), from: hour(10), until: hour(20) }]
  expect is_manager(person("meg"), hour(each(10, 19)), terms)
  expect not is_manager(person("Meg"), hour(each(9, 20)), terms)
  expect not is_manager(person("Ann"), hour(15), terms)
}
