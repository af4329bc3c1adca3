import ./tests/samples { hour, person }

test "case, spaces and how an accent was typed don't make a second person" {
  expect person("Zoé").is_same(person(each("Zoé", " ZOÉ ", "zoe\u{301}", "Zoé\u{a0}")))
  expect not person("Zoé").is_same(person("Zoe"))
}

// What keyboards, pasting and spreadsheets do to a name, without anyone meaning someone else.
type Retyping =
  | capitals
  | full_width
  | smart_punctuation
  | spaces(u8)
  | padded(u8)
  | unseen(u8, place: u8)

const spaces: List<Text> = ["  ", "\t", "\r\n", "\u{a0}", "\u{2009}", "\u{202f}", "\u{3000}"]

const unseen: List<Text> = [
  "\u{0}",
  "\u{7f}",
  "\u{ad}",
  "\u{200b}",
  "\u{200d}",
  "\u{200e}",
  "\u{2060}",
  "\u{3164}",
  "\u{fe0f}",
  "\u{feff}",
]

fn full_width(letter: Char) -> Char {
  if letter is not '!'..='~' { return letter }
  Char.of(u32(Int(letter) + 0xfee0)) else panic("each of these has a full-width form")
}

fn retyped(name: Str, retypings: [Retyping]) -> Text {
  var text: Text = name
  for retyping in retypings {
    text = match retyping {
      :capitals => unicode.upper(text)
      :full_width => text.char_list().map(letter => "{full_width(letter)}").join("")
      :smart_punctuation => text.replace("'", "’").replace("-", "–")
      :spaces(which) => unicode.words(text).join(spaces[Int(which) % spaces.size])
      :padded(which) => " {text}{spaces[Int(which) % spaces.size]}"
      :unseen(which, place) => {
        start = text.first_bytes(Int(place) % (text.size + 1))
        "{start}{unseen[Int(which) % unseen.size]}{text.trim_prefix(start)}"
      }
    }
  }

  text
}

// Each list is one person. A spreadsheet drops a number's leading zeros, or keeps them with a '.
const staff: List<List<Text>> = [
  ["Ann Lee"],
  ["Annlee"],
  ["Zoé O'Neil-Day", "Zoe\u{301} O'Neil-Day"],
  ["Zoe O'Neil-Day"],
  ["İpek Işık", "ipek ışık", "İPEK IŞIK"],
  ["山田 花子"],
  ["@di", "'@di"],
  ["7", "007", "'007"],
  ["70"],
  ["0", "000"],
  ["1-23"],
  ["12-3"],
]

test "names are the same just when they're one person's, however each was typed" (
  one_way: List<Retyping>,
  another: List<Retyping>,
) {
  for names in staff {
    for others in staff {
      for name in names {
        first = person(retyped(name, one_way))
        expect others.all(
          other => first.is_same(person(retyped(other, another))) == (names == others)
        )
      }
    }
  }
}

test "a name with nothing to see is nobody" (retypings: List<Retyping>) {
  expect Person.named(retyped("", retypings)) is none
}

test "a blank name is nobody" { expect Person.named(each("", "  ", "\u{a0}")) is none }

test "a manager is one only during their appointment" {
  terms = [Appointment { manager: person("Meg"), from: hour(10), until: hour(20) }]
  expect is_manager(person("meg"), hour(each(10, 19)), terms)
  expect not is_manager(person("Meg"), hour(each(9, 20)), terms)
  expect not is_manager(person("Ann"), hour(15), terms)
}
