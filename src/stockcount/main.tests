// These tests run the real main on a simulated machine, which has a copy of example/.
import server/scenarios { CommandResult, run_command, write_file }

const example = embed "../../example/"
const at = "--at 2027-01-08T06:00:00Z"

fn with_example(scene: fn()) {
  scenarios.run(main, autostart: false, () => {
    for (name, bytes) in example { write_file("example/{name}", bytes) }
    scene()
  })
}

fn expect_list(command: Str, expected: Str) {
  expect run_command("{command} example {at}") == CommandResult { stdout: "{expected}\n" }
}

test "the example's adjustments" with scenarios {
  with_example(
    () => expect_list(
      "adjustments",
      """
        store,item,counted_at,counted_by,counted,book,adjustment,value,basis,backed_by,accepted_at
        "York","drill","2027-01-05T09:00:00Z","Ann","11","12","-1","-129.00","approved","Meg","2027-01-06T08:00:00Z"
        "York","kettle","2027-01-04T16:00:00Z","Bob","41","47","-6","-149.94","agreed","Ann","2027-01-04T16:00:00Z"
        "York","razors","2026-12-08T09:00:00Z","Ann","77","80","-3","-24.00","small","","2026-12-08T09:00:00Z"
        "York","razors","2026-12-22T09:00:00Z","Bob","74","77","-3","-24.00","small","","2026-12-22T09:00:00Z"
        """,
    )
  )
}

test "the example's approvals" with scenarios {
  with_example(
    () => expect_list(
      "approvals",
      """
        store,item,counted_at,counted_by,difference,value,reason,small_total
        "Bath","toaster","2027-01-06T09:00:00Z","Cy","-5","-160.00","counts_disagree","0"
        "Bath","toaster","2027-01-06T17:00:00Z","Di","-3","-96.00","counts_disagree","0"
        "York","razors","2027-01-05T09:30:00Z","Ann","-2","-16.00","small_total","6"
        """,
    )
  )
}

test "the example's counts" with scenarios {
  with_example(
    () => expect_list(
      "counts",
      """
        store,item,reason,due,not_by
        Bath,drill,recount,2027-01-08T06:00:00Z,Cy
        Bath,batteries,failed_picks,2027-01-08T06:00:00Z,
        """,
    )
  )
}

test "the example's confidence" with scenarios {
  with_example(
    () => expect_list(
      "confidence",
      """
        store,item,class,book,confidence,next,last_count,sold_since,failed_picks_since,strikes,interval_days
        Bath,batteries,C,90,0,count:failed_picks,2026-12-15T09:00:00Z,0,3,0,60
        Bath,drill,A,6,0,count:recount,,0,0,0,14
        Bath,toaster,B,24,0,manager:counts_disagree,,1,0,0,30
        York,drill,A,9,72,count:interval,2027-01-05T09:00:00Z,2,0,1,14
        York,kettle,B,41,89,count:interval,2027-01-04T16:00:00Z,0,0,1,30
        York,razors,C,74,0,manager:small_total,2026-12-22T09:00:00Z,0,0,2,30
        York,soap,C,200,60,count:interval,2026-12-24T06:00:00Z,100,0,0,60
        """,
    )
  )
}

test "the example's refusals" with scenarios {
  with_example(
    () => expect_list(
      "refusals",
      """
        store,item,at,manager,reason
        Bath,drill,2027-01-07T12:00:00Z,Di,they weren't a manager of this store at that time
        """,
    )
  )
}

test "--days brings forward what falls due soon" with scenarios {
  with_example(() => {
    row = "York,drill,interval,2027-01-19T09:00:00Z,"
    expect not run_command("counts example --days 11 {at}").stdout.contains(row)
    expect run_command("counts example --days 12 {at}").stdout.contains(row)
  })
}

test "by default, the count list looks one day ahead" with scenarios {
  with_example(() => {
    row = "York,drill,interval,2027-01-19T09:00:00Z,"
    expect not run_command("counts example --at 2027-01-18T08:59:59Z").stdout.contains(row)
    expect run_command("counts example --at 2027-01-18T09:00:00Z").stdout.contains(row)
  })
}

test "by default, the review is as of now" with scenarios {
  with_example(() => {
    now = Clock.now().round_down(1s)
    expect run_command("counts example") == run_command("counts example --at {now}")
  })
}

test "the first five columns of an approval make a decision that's taken" with scenarios {
  (line, settled) = each(
    (1, "Bath,toaster,B,19,0,count:rejected"),
    (2, "Bath,toaster,B,21,95,count:interval"),
    (3, "York,razors,C,72,81,count:interval"),
  )
  with_example(() => {
    approvals = run_command("approvals example {at}").stdout
    copied = approvals.lines().map(row => row.split(',').list()[..5].join(","))
    manager = if settled.starts_with("Bath") { "Raj" } else { "Meg" }
    write_file(
      "example/decisions.csv",
      "{copied[0]},at,manager,verdict\n{copied[line]},2027-01-08T05:00:00Z,{manager},approve\n",
    )
    expect run_command("confidence example {at}").stdout.contains(settled)
  })
}

test "records after the review are left out, and it says so" with scenarios {
  with_example(() => {
    result = run_command("refusals example --at 2027-01-07T09:30:00Z")
    expect result == CommandResult {
      stdout: "store,item,at,manager,reason\n",
      stderr: "stockcount: left out 2 records dated after 2027-01-07T09:30:00Z\n",
    }
  })
}

test "a bad row exits with 1 and prints no list, and a missing file exits with 2" with scenarios {
  with_example(() => {
    write_file(
      "example/failed_picks.csv",
      "store,item,at,wanted\nYork,soap,2027-01-01T00:00:00Z,0\n",
    )
    expect run_command("counts example {at}") == CommandResult {
      exit_code: 1,
      stderr: "stockcount: failed_picks.csv: wanted: must be 1 to 1000000000, on line 2\n",
    }

    expect run_command("counts nowhere") == CommandResult {
      exit_code: 2,
      stderr: "stockcount: \"nowhere/classes.csv\": no such file or folder\n",
    }
  })
}

test "bad classes or values exit with 1 and say what's wrong" with scenarios {
  (file, right, wrong, message) = each(
    (
      "classes.csv",
      "C,0,",
      "C,1,",
      "classes.csv: one class needs a min_value of 0, so that every item has a class",
    ),
    ("classes.csv", "A,100,", "A,10,", "classes.csv: two classes have a min_value of 10.00"),
    ("items.csv", "toaster", "soap", "items.csv: item soap is listed twice, on line 7"),
    (
      "items.csv",
      "24.99",
      "90000000000000000",
      "the value of a difference in kettle at York is too large to hold",
    ),
  )
  with_example(() => {
    text = scenarios.read_file("example/{file}") else panic("the example has this file")
    write_file("example/{file}", text.replace(right, wrong))
    expect run_command("adjustments example {at}")
      == CommandResult { exit_code: 1, stderr: "stockcount: {message}\n" }
  })
}

test "a wrong option exits with 2 and prints no list" with scenarios {
  option = each("--days -1", "--at yesterday")
  with_example(() => {
    result = run_command("counts example {option}")
    expect result.exit_code == 2 and result.stdout == ""
  })
}

test "a damaged file gives a list or a message, and never a crash" (
  file: u8,
  position: u16,
  new_byte: u8?,
) with scenarios {
  (name, bytes) = example[Int(file) % example.size]
  var damaged = copy bytes
  index = Int(position) % damaged.size
  if new_byte is some(byte) { damaged[index] = byte } else { damaged.truncate(index) }
  with_example(() => {
    write_file("example/{name}", damaged)
    result = run_command("adjustments example {at}")
    if result.exit_code == 0 {
      expect result.stdout.starts_with("store,item,")
    } else {
      expect result.exit_code == if damaged.utf8() is none { 2 } else { 1 }
      expect result.stdout == "" and result.stderr.starts_with("stockcount: ")
    }
  })
}
