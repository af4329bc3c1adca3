import ./lists
import ./tests/samples { hour }

const class_header =
  "name,min_value,tolerance,small_limit,interval_days,shortest_days,sales_limit,pick_limit\n"

fn soap_journal() -> Journal {
  var records = Journal.new(read_policy("{class_header}C,0,2,5,40,7,100,2\n"), hour(24))
  read_into(edit records, :items, "item,unit_value\nsoap,1.5\n")
  records
}

fn complaint(sheet: Sheet, text: Str) -> Text {
  var records = soap_journal()
  read_into(edit records, sheet, text) catch e { return "{e}" }
  "none"
}

test "columns go by name, cells are trimmed, and times may have any offset" {
  var records = soap_journal()
  read_into(
    edit records,
    :counts,
    "\u{feff}units, note, counted_by, at, item, store\r\n2, x, Ann, 1970-01-01T03:00:00+01:00, soap, 007\r\n",
  )
  expect write(lists.adjustments(records.review())).lines()[1]
    == "007,soap,1970-01-01T02:00:00Z,Ann,2,0,2,3.00,small,,1970-01-01T02:00:00Z"
}

test "a name can't become a spreadsheet formula" {
  var records = soap_journal()
  read_into(
    edit records,
    :counts,
    "store,item,at,counted_by,units\nYork,soap,1970-01-01T00:00:00Z,=1+1,9\n",
  )
  expect write(lists.counts(records.review(), 0s)).contains("'=1+1")
}

test "a decision that's copied from the approvals is taken, even if its cells were marked with a '" {
  (store, counter) = (each("York", "@york"), each("Bob", "@bob", "=1+1", "'t Hart", "'@bob"))
  var records = soap_journal()
  start = "{store},soap,1970-01-01T00:00:00Z"
  read_into(edit records, :managers, "store,manager,from,until\n{store},Meg,,\n")
  read_into(
    edit records,
    :counts,
    "store,item,at,counted_by,units\n{start},Ann,8\n{start},{counter},9\n",
  )

  approvals = write(lists.approvals(records.review()))
  (header, row) = (approvals.lines()[0], approvals.lines()[2])
  read_into(
    edit records,
    :decisions,
    "{header},at,manager,verdict\n{row},1970-01-01T01:00:00Z,Meg,approve\n",
  )
  expect lists.adjustments(records.review()).map(each => each.adjustment) == [9]
}

test "a bad row is refused, with its line" {
  header = "store,item,at,counted_by,units\n"
  for (row, message) in [
    ("York,sope,1970-01-01T00:00:00Z,Ann,1", "item sope isn't in the list of items"),
    ("York,soap,1970-01-01T00:00:00Z,Ann,-1", "units: must be 0 to 1000000000"),
    ("York,soap,1970-01-01T00:00:00Z,Ann,5012345678900", "units: must be 0 to 1000000000"),
    ("York,soap,1970-01-01T00:00:00Z,Ann,", "units: is empty, but must be a whole number"),
    ("York,soap,1970-01-01T00:00:00Z, ,1", "counted_by: can't be blank"),
    (",soap,1970-01-01T00:00:00Z,Ann,1", "store: can't be blank"),
    ("York,soap,1970-01-01,Ann,1", "at: must be a date and time, such as 2026-01-02T03:04:05Z"),
    ("York,soap", "a row has a different number of cells than the header"),
  ] {
    expect complaint(:counts, header + row) == "{message}, on line 2"
  }
}

test "an empty file isn't taken for one with no rows" {
  expect complaint(:failed_picks, "") == "there's no column called store"
  expect complaint(:failed_picks, "store,item,at,wanted\n") == "none"
}

test "a class's shortest interval can't be longer than its usual one" {
  expect read_policy("{class_header}C,0,2,5,7,8,100,2\n") fails csv.RecordError { line: 2, .. }
}
