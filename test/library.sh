#!/bin/sh
# Adds the library to a new program, as a user would, and runs README.md's example there. Tests
# inside the package can't show this, since they see its private modules too.
set -eu

library=$(cd "$(dirname "$0")/.." && pwd)
scratch=$(mktemp -d)
trap 'rm -rf "$scratch"' EXIT

cd "$scratch"
stet new planner tool empty
cd planner
stet add "$library" shop/stockcount

cat > src/main.stet <<'END'
import shop/stockcount { Journal }
import shop/stockcount/events { Event }
import shop/stockcount/lists
import shop/stockcount/people { Person }
import shop/stockcount/policy { Policy, ValueClass }
import shop/stockcount/sheets

fn main() {
  class = ValueClass {
    name: "C",
    min_value: 0,
    tolerance: 2,
    small_limit: 5,
    interval_days: 40,
    shortest_days: 7,
    sales_limit: 100,
    pick_limit: 2,
  }

  (opened, counted, now) = (Moment.epoch(), Moment.epoch() + 1h, Moment.epoch() + 2h)
  ann = Person.named("Ann") else panic("the name isn't blank")
  var records = Journal.new(Policy.new([class]), now)
  records.add_item("soap", 1.20)
  records.record("York", "soap", Event { at: opened, kind: :movement(:opening, 50) })
  records.record("York", "soap", Event { at: counted, kind: :count(ann, 40) })
  Console.print(sheets.write(lists.counts(records.review(), 24h)).trim())

  // A caller gets the library's own words for each kind of failure.
  records.add_item("soap", 1.20) catch e { Console.print("{e}") }
  _ = Policy.new([class, class]) catch e { Console.print("{e}") }
  sheets.read_into(edit records, :counts, "") catch e { Console.print("{e}") }
}
END

stet run > printed
diff -u - printed <<'END'
store,item,reason,due,not_by
York,soap,recount,1970-01-01T02:00:00Z,Ann
item soap is listed twice
two classes have a min_value of 0.00
there's no column called store
END
