# Notes

## Open questions
None.

## Rules that must always hold
1. Moving, splitting, combining, folding or repricing never adds or loses a minute that I worked.
2. An invoice that has gone out never changes.
3. A credit gives back exactly what I was charged, and always comes with a charge for the same minutes where they now belong.
4. Nobody pays twice for the same work, and no invoiced work is left unbilled by a move or a change of rate.
5. Moved work costs what its new project's rounding, and its rate for the day that I worked, say.
6. A client sees only their own entries, invoices and corrections, and never the name or notes of the client on the other side of a move.
7. Only the consultant and her bookkeeper change the books, and nothing is saved with a token once I've ended or replaced it.
8. All open and billed work has its category's rate for the day it was worked, in whatever order I entered the rates and the work. The one exception is an entry from before rates had dates, and what it's split or combined into in place. That keeps its rate until a change or removal covers its day.
9. A refused request or a preview changes nothing, including who reads a reason. A preview's figures are those of the same request made for real on the same books.
10. A reason on a correction is that of the refiling that issued it, as I typed it, and of no other. Staff read every one. Showing or hiding it changes no amount, minute or invoice.
11. No client is sent the reason of a crossing, which is a refiling that involves more than one client. Nor are they sent that of a refiling that led to one of its entries or follows from one, through any number of steps.

## Other rules
### Prices
- A category's first rate has no start, and can be replaced but not removed. Each other rate holds from its day until the next one starts. A change or removal reprices the entries on just those days whose rate differs, even if the rate that's sent is the one that was already set.
- Rounding has no dates. A change to it applies to work that's recorded or moved afterward, and entries that exist keep their price.
- Each entry is rounded by itself, so a split may change the billed time: 30 minutes in three parts, rounded up to 15, bill as 45. With `nearest`, a tie rounds up. With `nearest` or `down`, a short entry can bill nothing. Half a cent rounds up.

### Entries, invoices and corrections
- An open entry that's wrong can be withdrawn and recorded again, but a billed one can only be refiled. Replaced and withdrawn entries are kept, and only staff see them. A client's invoices and corrections still list that work.
- An entry can't be moved to the category that it's in.
- A merge is all or nothing, and can't be undone. The merged project takes no more work, and its rates can be listed but not changed or removed. Its categories aren't copied, and only those with work need a place.
- A correction is issued at once, even for a move within one client or at the same price. Neither it nor its work appears on a later invoice.
- Invoices and corrections have no notes, since they could never be taken back. Nor can staff edit a reason, or take it back.
- Invoices are numbered from 1 across all clients, with no gaps. Invoices and corrections are dated by the database's clock as they're saved, so their dates are in the order of issue.

### What a client may read
- **The other side.** For new notes, it's every other client in the same request, or in a refiling that led to one of its entries. For a reason, it's every client who has been on the other side of any of the reader's crossings. After a refiling within one client, each entry has just the other sides of those that it replaced, and no two clients have become each other's.
- **Notes.** Once an entry crosses, neither client sees its old notes, since they may describe either's work. Staff still do, and can write new ones. Only notes that are written during or after a refiling, on its entries, are checked for names. A client's own project names, category names and earlier notes aren't. So work that's moved from Acme to Bolt's project "Acme rollout" shows that name on Bolt's correction, for good.
- **Reasons.** No refiling is refused for what its reason says. Rule 11 follows each entry's own history: one such entry hides the reason on all of its refiling's corrections, but not the earlier or later reasons of that refiling's other entries. Every entry in a crossing counts, even one that stays with its client, is open, or is later withdrawn or moved back. Any other reason is searched once, when it's saved. Later names, notes and moves of other work don't change who reads it, so a client keeps "As for Bolt" if Bolt only becomes their other side afterward.

### Requests
- **Waiting for a turn.** Changes to the books take turns, and so do previews, which reserve nothing. So recording time waits while a large refiling runs, which takes about half a second for each 1,000 entries. After 30 seconds it gets 503, and nothing is saved. Once 13 changes are waiting, statements and changes to accounts wait too. Ending or replacing a token waits for any change that it's saving, and one that's still waiting its turn gets 401.
- `after` and `limit` aren't filters, so an empty `after` asks for the first page. A statement takes neither. A read of one row, such as `GET /entries/1`, ignores its query string.
- Names of clients are unique, as are those of a client's projects. Those of a project's categories are unique whatever their case.
- An entry has 1 to 100,000 minutes, on a day in the years 1900 to 9999. A rate is 0 to 100,000,000 cents an hour and starts in those years, and an increment is 1 to 1,440 minutes. A name has up to 200 characters, and notes or a reason 4,000. A split has up to 1,000 parts, and a request up to 1 MiB.
