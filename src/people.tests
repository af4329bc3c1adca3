import ./samples { person }

test "case, spaces and how an accent was typed don't make a second person" {
  expect person("Zoé").is_same(person(each("Zoé", " ZOÉ ", "zoe\u{301}", "Zoé\u{a0}")))
  expect not person("Zoé").is_same(person("Zoe"))
}

test "a blank name is nobody" { expect Person.named(each("", "  ", "\u{a0}")) is none }
