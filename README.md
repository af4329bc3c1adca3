# Stock Count Confidence

A library, and a small command called `stockcount`, that folds shelf counts, movements and failed
picks into how far each stock figure can be trusted. It lists the accepted adjustments, the approvals
needed and what to count next. It saves nothing: each run replays the whole history that it's given.

## Run it

    stet build src/stockcount/main.stet -o tmp/stockcount
    tmp/stockcount counts example --at 2027-01-08T06:00:00Z

    store,item,reason,due,not_by
    Bath,drill,recount,2027-01-08T06:00:00Z,Cy
    Bath,batteries,failed_picks,2027-01-08T06:00:00Z,

| Command | Prints, as CSV |
|-|-|
| `adjustments` | Every adjustment accepted so far, with the count, the book at that moment and who backed it |
| `approvals` | The counts that need a manager |
| `counts` | What's due now or within `--days N` (1 by default). It has no quantities, so counts are blind |
| `confidence` | Each figure's book, its confidence from 0 to 100, and what it needs next |
| `refusals` | The managers' decisions that had no effect, and why |

`--at` is the moment of the review, which is now by default. The exit code is 1 for bad data, 2 for
a wrong option or a file that can't be read as UTF-8, and 3 if the list couldn't all be written.

The folder has these seven files, as example/ does. Times are RFC 3339. Rows may come in any order,
but an item's counts or decisions at the very same moment are taken in the order given.

| File | Columns |
|-|-|
| classes.csv | `name`, `min_value` (the unit value where the class starts), `tolerance` and `small_limit` (both in units), `interval_days`, `shortest_days`, `sales_limit`, `pick_limit` |
| items.csv | `item`, `unit_value` |
| managers.csv | `store`, `manager`, `from`, `until` (either time may be blank) |
| movements.csv | `store`, `item`, `at`, `units`, `kind`: `opening`, `receipt`, `customer_return` or `transfer_in` adds, and `sale`, `transfer_out`, `supplier_return` or `waste` takes away |
| failed_picks.csv | `store`, `item`, `at`, `wanted` |
| counts.csv | `store`, `item`, `at`, `counted_by`, `units` |
| decisions.csv | The first five columns of `approvals`, then `at`, `manager`, and `verdict` (`approve` or `reject`) |

Don't feed adjustments back in as movements, since the book already includes them.

## How it decides

- A difference within the class's `tolerance` is **adjusted**, unless that would take the total of
  small adjustments past `small_limit`. Then it's **escalated** to a manager.
- A larger one calls for a **recount** by someone else. It's adjusted if the two counts agree,
  allowing for the movements between them, or if a manager approves. Two large differences that
  disagree are escalated.
- Each adjustment is a strike. Each strike after the first halves the counting interval, down to
  `shortest_days`.
- Confidence is 100 at an accepted count. It's multiplied by the share that's left of each of the
  interval, `sales_limit` and `pick_limit`, and a count is due when any runs out. It's also 0 for a
  figure that's disputed, negative or never counted. It's a score, and not a probability.

NOTES.md has the finer rules and the open questions.

## Use the library

Add it to a Stet program with `stet add DIR shop/stockcount`, and start from stockcount.stet. It takes
plain values, and only the command touches files or the clock. test/library.sh has a whole program.

    var records = Journal.new(Policy.new(classes), now)
    records.add_item("soap", 1.20)
    records.record("York", "soap", Event { at: opened, kind: :movement(:opening, 50) })
    records.record("York", "soap", Event { at: counted, kind: :count(ann, 40) })
    to_count = lists.counts(records.review(), 24h)  // A recount, not by Ann.

Ten million movements, over 500 stores of 1,000 items, take about 8 seconds and 2.5 GB. Stores are
independent, so a larger chain can be run a region at a time.

## What's proved

These hold for any records, from when they're given to a journal to the rows of its lists.

The records:
- Each record up to the moment of the review is applied once, to its own store and item, under that
  store's managers and the highest class that the item's value reaches.
- They're applied in time order. At one moment, that's movements, failed picks, counts and then
  decisions, and otherwise the order given.

The book:
- An adjustment is the units of a count on record minus the book at the moment of counting. That's
  every movement dated up to then, plus the adjustments already accepted.
- The book is the movements plus the adjustments. It's also the last accepted count plus the
  movements dated after it, however late that count was accepted.
- A large difference is accepted only if another person's count is on record and agrees, allowing
  for the movements between them, or there's an approval of that very difference on record, from
  someone else who was a manager at the time.
- The small adjustments made without a manager, since one last approved an escalation, never total
  more than the limit. No count ends an escalation.

Doubt:
- Confidence is 0, and a count or a manager is due, exactly when the figure is in doubt: no count
  has been accepted, one is waiting, a decision has called for a new one, the book is negative, or
  it has used up its time, sales or failed picks. Those are the ones dated after the last accepted
  count, however late it was accepted. A failed pick counts only if that count and the movements
  since left enough on the shelf.
- If a figure is trusted, each count dated after the accepted one agrees with it, or a manager
  rejected that count, or the same person counted again.
- A trusted figure falls due one interval after its count. Each strike after the first halves the
  interval, down to the shortest, so more strikes never lengthen it.

The lists:
- Each adjustment, and each count that's waiting for a manager, has exactly one row, with the right
  cells. There are no other rows. Those two lists fail only if a value is too large to hold.
- The count list has just the figures whose count is due by its horizon, and those whose one
  escalated count is by the store's only manager. It names who mustn't recount.
- The confidence list has each figure's book and score.
- A figure in doubt is on the count list or the approvals list. If its store has a manager, it's on
  the count list or has a row that a manager may decide on.

### Where the proofs stop

- Which counts are accepted, held or refused, and when a strike comes off, is proved to be what
  rules/rulebook.stet makes of the records. That restates the rules, so a change to one is made both
  there and in stock.stet. rules/laws.stet proves the rules above on books, backing and doubt of
  the rulebook, and proved.stet joins the claims up. A finer rule in NOTES.md could be misread
  in both files, and only tests would show that.
- The proofs take "the same person" from the program's own comparison of names, which can't tell
  that two different names are one person's.
- They're about calls that return, so they don't rule out a crash. Overflow, the ranges of the
  numbers that are read, and that no count is later than its review are checked at run time.

## What's only tested

Reading and writing CSV; the command's options, messages and exit codes; whether two names are one
person; the score between 1 and 100; which reason a row gives; the order of figures and of the count
list; the confidence list's other columns; and the refusals list.

All five lists are compared with a slow model (tests/comparison.tests), both directly and from CSV. It
has two stores, three classes, managers who come and go, late records and records at the same
moment. test/chain.py checks the built command against shelves whose true contents are known.
