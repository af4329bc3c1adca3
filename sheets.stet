// Reads the planners' CSV files into a journal, and writes the lists as CSV.
pub module

import csv { Csv }
import ./events { Decision, Event, Movement, Verdict }
import ./stockcount { Journal }
import ./people { Appointment, Person }
import ./policy { Policy, PolicyError, PositiveUnits, UnitValue, Units, ValueClass }

// The files that fill a journal, in the order that they have to be read.
pub type Sheet = items | managers | movements | failed_picks | counts | decisions

type Code = Text where not it.is_empty(), "can't be blank"

data ItemRow is Csv { item: Code, unit_value: UnitValue }
data ManagerRow is Csv { store: Code, manager: Person, from: Moment?, until: Moment? }
data MovementRow is Csv { store: Code, item: Code, at: Moment, kind: Movement, units: Units }
data PickRow is Csv { store: Code, item: Code, at: Moment, wanted: PositiveUnits }
data CountRow is Csv { store: Code, item: Code, at: Moment, counted_by: Person, units: Units }

data DecisionRow is Csv {
  store: Code,
  item: Code,
  counted_at: Moment,
  counted_by: Person,
  difference: Int,
  at: Moment,
  manager: Person,
  verdict: Verdict,
}

pub type SheetError = missing_column(Text) | bad_item(line: Int, stockcount.ItemError)

SheetError is Shown {
  fn text(self) -> Text {
    match self {
      :missing_column(name) => "there's no column called {name}"
      :bad_item(line, problem) => "{problem}, on line {line}"
    }
  }
}

pub fn read_policy(text: Str) -> Policy
    fails PolicyError | SheetError | csv.ParseError | csv.RecordError {
  var classes = List<ValueClass>()
  each_row<ValueClass>(text, class => classes.push(class))
  Policy.new(classes)
}

// Stops at the first bad row, since skipping a sale would turn it into a loss. The rows before it
// stay in the journal.
pub fn read_into(edit records: Journal, sheet: Sheet, text: Str)
    fails SheetError | csv.ParseError | csv.RecordError {
  match sheet {
    :items => each_row<ItemRow>(text, row => records.add_item(row.item, row.unit_value))
    :managers => each_row<ManagerRow>(text, row => {
      records.appoint(row.store, Appointment {
        manager: row.manager,
        from: row.from,
        until: row.until,
      })
    })
    :movements => each_row<MovementRow>(text, row => {
      records.record(row.store, row.item, Event {
        at: row.at,
        kind: :movement(row.kind, row.units),
      })
    })
    :failed_picks => each_row<PickRow>(text, row => {
      records.record(row.store, row.item, Event { at: row.at, kind: :failed_pick(row.wanted) })
    })
    :counts => each_row<CountRow>(text, row => {
      records.record(row.store, row.item, Event {
        at: row.at,
        kind: :count(row.counted_by, row.units),
      })
    })
    :decisions => each_row<DecisionRow>(text, is_from_our_list: true, row => {
      DecisionRow { manager, verdict, counted_by, counted_at, difference, .. } = row
      decision = Decision { manager, verdict, counted_by, counted_at, difference }
      records.record(row.store, row.item, Event { at: row.at, kind: :decision(decision) })
    })
  }
}

// Rows that were copied from one of our lists may have the ' marks that `write` adds.
fn each_row<Row: Csv + Owned>(
  text: Str,
  is_from_our_list: Bool = false,
  handle: fn(Row) fails stockcount.ItemError,
) {
  var reader = csv.named_reader(text, ',')
  reader.rename_columns(name => name.trim())

  // This is tested even if there are no rows, so that an export that came out empty is noticed.
  for name in csv.column_names<Row>() {
    if not reader.names.has(name) { fail SheetError.missing_column(name) }
  }

  options = csv.RecordOptions { trim_cells: true, unescape_formulas: is_from_our_list }
  while reader.next() {
    row = reader.decode<Row>(options)
    handle(row) catch problem { fail SheetError.bad_item(reader.line, problem) }
  }
}

// Planners open these in spreadsheets, so a cell that would run as a formula gets a ' before it.
pub fn write<Row: Csv>(rows: [Row]) -> Text fails csv.RecordError {
  columns = List.filled(csv.column_names<Row>().size, csv.ColumnFormat.general)
  var writer = csv.Writer.for_people(',', columns, line_ending: :lf)
  writer.write_header<Row>()
  for row in rows { writer.write_record(row) }
  writer.take_text()
}
