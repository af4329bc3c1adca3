// stockcount LIST FOLDER [--at TIME]
//
// Reads a folder of CSV files into a journal, and prints one list from its review.
import cli
import io
import stockcount { Journal, Review }
import system
import time { Timestamp }
import stockcount/lists
import stockcount/sheets { Sheet }

// Says how far each stock figure can be trusted, and what to recount, adjust or escalate.
data Options {
  at: Timestamp?,  // review as of this time, such as 2027-01-08T06:00:00Z (default: now)
  command: Command,
}

type Command =
  | adjustments(folder: cli.File)      // the accepted adjustments
  | approvals(folder: cli.File)        // the counts that need a manager
  | counts(folder: cli.File, Horizon)  // the next count list
  | confidence(folder: cli.File)       // how far each figure can be trusted
  | refusals(folder: cli.File)         // the managers' decisions that had no effect

data Horizon {
  days: u16 = 1,  // include what falls due within this many days
}

Options is cli.Cli { at as "--at TIME", command as "COMMAND" }
Horizon is cli.Cli { days as "--days N" }

data BadInput { message: Text }

fn load(folder: Path, now: Moment) -> Journal {
  classes = io.read_text("{folder}/classes.csv")
  policy = sheets.read_policy(classes) catch e { fail BadInput { message: "classes.csv: {e}" } }
  var records = Journal.new(policy, now)
  for sheet in Sheet.all {
    name = "{sheet.name}.csv"
    text = io.read_text("{folder}/{name}")
    sheets.read_into(edit records, sheet, text) catch e { fail BadInput { message: "{name}: {e}" } }
  }

  records
}

fn review(folder: cli.File, now: Moment) -> Review {
  records = load(folder.path(), now)
  if records.later_events > 0 {
    later = records.later_events.with_noun("record", "records")
    io.print_error("stockcount: left out {later} dated after {Timestamp.of(now)}")
  }

  records.review()
}

fn list_for(command: Command, now: Moment) -> Text {
  match command {
    :adjustments(folder) => sheets.write(lists.adjustments(review(folder, now)))
    :approvals(folder) => sheets.write(lists.approvals(review(folder, now)))
    :counts(folder, horizon) =>
      sheets.write(lists.counts(review(folder, now), Int(horizon.days) * 24h))
    :confidence(folder) => sheets.write(lists.confidence(review(folder, now)))
    :refusals(folder) => sheets.write(lists.refusals(review(folder, now)))
  }
}

fn report_error(exit_code: u8, message: Str) -> u8 {
  io.report(exit_code, "stockcount: {system.unquoted_line(message)}")
}

fn main() -> u8 {
  options = cli.read<Options>("stockcount") catch e { return cli.report(e) }
  now = options.at?.moment() else Clock.now().round_down(1s)
  list = list_for(options.command, now) catch e {
    return match e {
      io.Error(problem) => report_error(2, "{problem}")
      BadInput(bad) => report_error(1, bad.message)
      else => report_error(1, "{e}")
    }
  }

  io.with_stdout(add => add(list)) catch e {
    return report_error(3, "the output is incomplete: {e}")
  }

  0
}
