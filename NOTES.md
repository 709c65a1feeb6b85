# Notes

## Open questions
- **How far should the service go to stop staff from naming the other side?** Only notes that are written during or after a refiling, on its entries, are checked. A client still reads whatever else staff call their own projects and categories, or wrote on their entries. So work that's moved from Acme to Bolt's project "Acme rollout" shows that name on Bolt's correction, for good. Refusing that would block a subcontractor's moves until the project was renamed.
- **Should clients have a list of other names?** New notes can still say "Dune" for Dune Holdings, "Acme Corp" for AcmeCorp, or a name that a client used to have. They can also repeat the old notes. Guessing at short forms would refuse many harmless notes.
- **Is it acceptable that a very large merge holds others up?** A merge takes about half a second for each 1,000 entries, and other changes wait for it. Once 13 are waiting they've taken the database's connections, so statements and changes to accounts wait too. A queue that holds no connection would cure that.
- **Whose are the notes on a misfiled entry?** They may describe either client's work. So once an entry crosses to another client, neither client sees them. Staff still do, and can write new ones.
- **What does "combines" cover?** Both readings are built: folding one project into another, and joining one day's entries into one.
- **Should a split keep the billed time as well as the time worked?** It doesn't. Each part is rounded by itself, so 30 minutes in three parts, rounded up to 15, bill as 45.
- **Which rate applies to old work that's moved?** The destination's rate on the day of the move. Rates have no history.

## Rules that must always hold
1. Moving, splitting, combining or folding never adds or loses a minute that I worked.
2. An invoice that has gone out never changes.
3. A credit gives back exactly what I was charged, and always comes with a charge for the same minutes where they now belong.
4. Nobody pays twice for the same work, and no invoiced work is left unbilled by a move.
5. Moved work costs what its new project's rates and rounding say.
6. A client sees only their own entries, invoices and corrections, and never the name or notes of the client on the other side of a move.
7. Only the consultant and her bookkeeper change the books, and nothing is saved with a token once I've ended or replaced it.

## Other rules
- One server holds one consultant's books, in one currency, with no tax and no record of payments.
- A change of rate or rounding applies to work that's recorded or moved afterward. Entries that exist keep their price.
- A part of a split that stays in its category keeps the entry's old rate and rounding. So does a combination, if all of its entries were in that category on the same terms.
- An entry can't be moved to the category that it's in.
- An entry's day, minutes and price are never edited. An open entry can be withdrawn and recorded again. A billed one can only be refiled.
- A correction is issued at once, and stands by itself. Neither it nor its work appears on a later invoice.
- Moving billed work within one client, or at the same price, still makes a pair of corrections.
- Replaced and withdrawn entries are kept, and only staff see them. A client's invoices and corrections still list that work.
- The other side, for the check on new notes, is every other client in the same request, or in a refiling that led to one of its entries.
- Invoices and corrections have no notes, since they could never be taken back.
- A merge is all or nothing. The merged project takes no more work, and that can't be undone. Its categories aren't copied, and only those with work need a place.
- With `nearest`, a tie rounds up. With `nearest` or `down`, a short entry can bill nothing. Half a cent rounds up, on each entry.
- Invoices are numbered from 1 across all clients, with no gaps. Invoices and corrections are dated by the database's clock as they're saved, so their dates are in the order of issue.
- Names of clients are unique, as are those of a client's projects. Those of a project's categories are unique whatever their case.
- Changes to the books take turns, so recording time waits while a large merge runs. After 30 seconds it gets 503, and nothing is saved.
- Ending or replacing a token waits for any change that it's saving. One that's still waiting its turn gets 401.
- `ADMIN_TOKEN` always signs in the consultant, until the setting is changed.
- An entry has 1 to 100,000 minutes, on a day in the years 1900 to 9999. A rate is 0 to 100,000,000 cents an hour, and an increment 1 to 1,440 minutes. A name has up to 200 characters, and notes 4,000. A split has up to 1,000 parts, and a request up to 1 MiB.
