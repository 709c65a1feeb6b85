# Notes

## Open questions
- **Whose are the notes on a misfiled entry?** They may describe either client's work. So once an entry crosses to another client, neither client sees them. Staff still do, and can write new ones.
- **What does "combines" cover?** Both readings are built: folding one project into another, and joining one day's entries into one.
- **Should a split keep the billed time as well as the time worked?** It doesn't. Each part is rounded by itself, so 30 minutes in three parts, rounded up to 15, bill as 45.
- **Which rate applies to old work that's moved?** The destination's rate on the day of the move. Rates have no history.

## Rules that must always hold
1. Moving, splitting, combining or folding never adds or loses a minute that I worked.
2. An invoice that has gone out never changes.
3. A credit gives back exactly what I was charged, and always comes with a charge for the same minutes where they now belong.
4. Nobody pays twice for the same work, and no invoiced work is left unbilled by a move.
5. Moved work costs what its new project's rates and rounding say.
6. A client sees only their own entries, invoices and corrections, and never the name or notes of the client on the other side of a move.
7. Only the consultant and her bookkeeper change the books.
