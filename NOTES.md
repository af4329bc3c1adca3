# Notes

## Open questions for the owner
SPEC.md leaves these open. Each has the answer that the program uses today.

1. **Is the small adjustment that passes the limit made, or held?** It's held, and until a manager
   decides, no other count adjusts that item in that store.
2. **Do small gains cancel small losses in the total?** No: -2 and +2 make 4. The total doesn't fade
   with time, and starts again only when a manager approves a count that it escalated.
3. **May a manager approve or reject their own count?** No, since one person could then write off
   any amount alone.
4. **How closely must two counts agree?** Exactly, once the movements between them are allowed for.
5. **Are tolerances in units or in money?** In units. An item's value chooses its class, and the
   class has the tolerance.

## What must always hold
1. An adjustment is the counted units minus the book figure at the moment of counting.
2. No sale or delivery is lost, and no difference is adjusted twice: once a count is accepted, the
   book is that count plus whatever has moved since.
3. A large difference is accepted only after two different people's counts agree, allowing for the
   movements between them, or a manager approves it.
4. Small adjustments never add up to more than the limit without a manager seeing them.
5. A figure that's in doubt is never shown as trusted, and is always on the count list or waiting
   for a manager.
6. An item that keeps being wrong is never counted less often for it.
