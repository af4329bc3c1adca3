# Notes

## Open questions for the owner
SPEC.md leaves these open. Each has the answer that the program uses today.

1. **Is the small adjustment that passes the limit made, or held?** It's held, and until a manager
   decides, no other count adjusts that item in that store.
2. **Do small gains cancel small losses in the total?** No: -2 and +2 make 4. The total doesn't fade
   with time, and starts again only when a manager approves a count that it escalated.
3. **May a manager approve or reject their own count?** No, since one person could then write off
   any amount alone.
4. **How closely must two counts agree?** Exactly, once the movements between them are allowed for.
5. **Are tolerances in units or in money?** In units. An item's value chooses its class, and the
   class has the tolerance.
6. **Should past decisions be frozen?** They aren't. Each run replays the whole history under today's
   classes and unit values, so changing those, or adding a late movement, can change an adjustment
   that an earlier run listed. Whoever posts adjustments has to compare with what they've posted.
7. **Is an opening figure trusted?** No. An item is due, with confidence 0, until it's first counted.
8. **Which of two counts at the same moment is the later?** The one that's given second, so the order
   of those rows can change what's accepted: against a book of 50, Ann's 10 and then Bob's 50 is
   trusted, and the other way round calls for a recount. Such a tie could go to a manager instead.
9. **Is there a list of staff?** There's none, so "A. Lee" and "Ann Lee" are two people who can
   confirm each other, as are names with look-alike letters from another alphabet. Two people with
   one name are taken for one. With a list of staff numbers, any other name could be refused.
10. **Is there a list of stores, and of what each stocks?** There's none. A mistyped store, such as
    "york", is a new one, so a sale entered there looks like a loss at York and may be adjusted. An
    item with no record in a store is on none of its lists. With a list, the first could be refused
    and the second counted.
11. **Should a book that went negative stay in doubt after a delivery lifts it?** It doesn't, since
    a delivery is often booked after its first sales. It could stay due until it's counted.
12. **Should an `opening` after an item's first record be refused?** It's added like a receipt, so
    joining two exports that each have one inflates a book that's still trusted.
13. **Who decides in a store with no manager?** Nobody. Its escalated counts stay on the approvals
    list, and off the count list, until managers.csv names someone.

## What must always hold
1. An adjustment is the counted units minus the book figure at the moment of counting.
2. No sale or delivery is lost, and no difference is adjusted twice: once a count is accepted, the
   book is that count plus whatever has moved since.
3. A large difference is accepted only after two different people's counts agree, allowing for the
   movements between them, or a manager approves it.
4. Small adjustments never add up to more than the limit without a manager seeing them.
5. A figure that's in doubt is never shown as trusted, and is always on the count list or waiting
   for a manager. If the store has one, it's never left to a manager who may not decide.
6. An item that keeps being wrong is never counted less often for it.

## Other rules
Counts:
- A person's new count replaces their waiting one, and never clears it, even if it matches the book.
- An independent recount that's within the tolerance is accepted, and overrules the first count.
- Once two people's counts are waiting, a further count is accepted only if it agrees with one.
- Accepting a count closes all the others that were waiting. One that matches the book makes no
  adjustment.
- A count that matches the book takes one strike off, if it's at least `shortest_days` after the
  count that last changed the strikes.
- A failed pick is ignored if the last accepted count and the movements since (or the movements alone,
  if there's no such count) left fewer units than the picker wanted.
- Time, sales and failed picks are measured from when the last accepted count was taken.

Managers:
- A manager may decide on any waiting count, even one that isn't on the approvals list yet.
- A decision is refused if its difference isn't the count's, as when a late movement has changed it.
- Rejecting the last waiting count, or approving one when a later one found a different difference,
  calls for a new count, with the reason `rejected`.
- An appointment includes `from` and excludes `until`. Keep a past manager's row, or their decisions
  are refused.

Lists:
- Confidence is rounded up after each of time, sales and failed picks. A halved interval is rounded
  down to whole days.
- A figure that's waiting for a manager isn't on the count list, unless its one waiting count is by
  the store's only manager. Then it's on both lists, for a `recount` that the manager may decide on.
- The count list has all that's already due, even if a caller asks it to look a negative time ahead.
- Each store's count list goes by reason (`recount`, `rejected`, `negative_book`, `failed_picks`,
  `never_counted`, `sales`, `interval`), then by the earliest due, then by the highest unit value.
- Times are printed in UTC, and a day is 24 hours.
- A cell that a spreadsheet would run as a formula gets a ' before it, and a row with a minus sign
  may be in quotes. That ' comes off again when the cell is read from decisions.csv.

Input:
- Records at the same moment go in the order movements, failed picks, counts, decisions, and then in
  the order given.
- Records dated after the review are left out, and the command says how many.
- Names are compared without regard to case, extra spaces, invisible characters, full-width letters,
  the style of an apostrophe or dash, a leading ' or a staff number's leading zeros. Accents count.
  Store and item codes keep their case.
- A book starts at 0, and `opening` adds to it. Two identical movements are two movements.
- A bad row, or an item that isn't in items.csv, stops the run, since a skipped sale would look like a
  loss. Every file needs its header, even with no rows.
- One class has to start at a value of 0, and no two at the same value.
- A quantity is a whole number up to a billion, an interval is 1 to 36,500 days, and money has two
  decimal places.
