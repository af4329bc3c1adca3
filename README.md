# Stock Count Confidence

A library, and a small command called `stockcount`, that folds shelf counts, movements and failed
picks into how far each stock figure can be trusted. It lists the accepted adjustments, the approvals
needed and what to count next. It saves nothing: each run replays the whole history that it's given.

## Run it

    stet build -o tmp/stockcount
    tmp/stockcount counts example --at 2027-01-08T06:00:00Z

    store,item,reason,due,not_by
    Bath,drill,recount,2027-01-08T06:00:00Z,Cy
    Bath,batteries,failed_picks,2027-01-08T06:00:00Z,

| Command | Prints, as CSV |
|-|-|
| `adjustments` | Every adjustment accepted so far, with the count, the book at that moment and who backed it |
| `approvals` | The counts that need a manager |
| `counts` | What's due now or within `--days N` (1 by default). It has no quantities, so counts are blind |
| `confidence` | Each figure's book, its confidence from 0 to 100, and what it needs next |
| `refusals` | The managers' decisions that had no effect, and why |

`--at` is the moment of the review, which is now by default. The exit code is 1 for bad data, and 2
for a wrong option or a file that can't be read.

The folder has these seven files, as example/ does. Rows may come in any order, and times are RFC 3339.

| File | Columns |
|-|-|
| classes.csv | `name`, `min_value` (the unit value where the class starts), `tolerance` and `small_limit` (both in units), `interval_days`, `shortest_days`, `sales_limit`, `pick_limit` |
| items.csv | `item`, `unit_value` |
| managers.csv | `store`, `manager`, `from`, `until` (either time may be blank) |
| movements.csv | `store`, `item`, `at`, `units`, `kind`: `opening`, `receipt`, `customer_return` or `transfer_in` adds, and `sale`, `transfer_out`, `supplier_return` or `waste` takes away |
| failed_picks.csv | `store`, `item`, `at`, `wanted` |
| counts.csv | `store`, `item`, `at`, `counted_by`, `units` |
| decisions.csv | The first five columns of `approvals`, then `at`, `manager`, and `verdict` (`approve` or `reject`) |

Don't feed adjustments back in as movements, since the book already includes them.

## How it decides

- A difference within the class's `tolerance` is **adjusted**, unless that would take the total of
  small adjustments past `small_limit`. Then it's **escalated** to a manager.
- A larger one calls for a **recount** by someone else. It's adjusted if the two counts agree,
  allowing for the movements between them, or if a manager approves. Two large differences that
  disagree are escalated.
- Each adjustment is a strike. Each strike after the first halves the counting interval, down to
  `shortest_days`.
- Confidence is 100 at an accepted count. It's multiplied by the share that's left of each of the
  interval, `sales_limit` and `pick_limit`, and a count is due when any runs out. It's also 0 for a
  figure that's disputed, negative or never counted. It's a score, and not a probability.

NOTES.md has the finer rules and the open questions.

## Use the library

Start from src/journal.stet. It takes plain values, and only src/main.stet touches files or the clock.

    var records = Journal.new(Policy.new(classes), now)
    records.add_item("soap", 1.20)
    records.record("York", "soap", Event { at: opened, kind: :movement(:opening, 50) })
    records.record("York", "soap", Event { at: counted, kind: :count(ann, 40) })
    to_count = lists.counts(records.review(), 24h)  // A recount, not by Ann.

Ten million movements, over 500 stores of 1,000 items, take about 8 seconds and 2.5 GB. Stores are
independent, so a larger chain can be run a region at a time.

## What's proved

For each item in each store, whatever its history:

- An adjustment is the counted units minus the book at the moment of counting.
- The book is the movements plus the listed adjustments. Accepting a count, however late, leaves the
  book at that count plus what has moved since.
- A large difference is accepted only if another person's count agrees, allowing for the movements
  between them, or a manager who didn't make that count approves that very difference.
- The small adjustments made without a manager, since one last approved an escalation, never total
  more than the limit. No count ends an escalation.
- Confidence is 0, and a count or a manager is due, exactly when the figure is in doubt: it's never
  been counted, has a count waiting or rejected, is negative, or has used up its time, sales or picks.
- An item gets the highest class that its value reaches. More strikes never lengthen its interval.

## What's only tested

Putting events in time order and under the right store and item; each movement's direction; whether
two names are one person, and who was a manager when; tallying sales and failed picks; which counts
are rejected or overruled; taking strikes off; the score between 1 and 100; building the lists; and
reading and writing CSV. The fold is also compared with a slow model, and test/chain.py checks the
built command against shelves whose true contents are known. The ranges of numbers are checked as
they're read.
