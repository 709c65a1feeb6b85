# Reviews

The six bugs in the reviews of 7a9c801 and 3aac497 have since been fixed, and the owner has settled their questions.

## 2027-01-07, of 7a9c801
I found three bugs, all in what a client may read after a move. I found none in minutes, money or invoices.

### Bugs
Each starts with 50 minutes that Acme has been invoiced for, unless it says otherwise.

1. **A reason shows the other side's name, if that name has punctuation in it.**
   - Input: move the entry to the client "AT&T Inc.", with the reason "Moved to AT&T".
   - Right answer: Acme's credit has no `reason`, as with "Bolt Inc." and "Moved to Bolt". SPEC.md says that no client sees the other side's name, and NOTES.md that one word of it is enough.
   - What it did: Acme's token gets `"reason": "Moved to AT&T"`, in `GET /corrections` and its statement. It can't be taken back. The screening of older reasons at the start lets it through too.
   - The same for B&Q ("B&Q plc"), H&M ("H&M Group"), E.ON ("E.ON SE"), I.B.M. ("I.B.M. Corp"), McDonalds ("McDonald's Corp"), LOreal ("L'Oréal SA") and CocaCola ("Coca-Cola Co").
2. **The other side's whole name gets through, if its Ø or Ł is typed as O or L.**
   - Input: move an open entry from the client "Ørsted" to Acme, with the notes "From Orsted". Or move Acme's entry to Ørsted, with the reason "Moved to Orsted".
   - Right answer: 422 `names_other_client` for the notes, as with "Nestlé" and "From Nestle", and no `reason` for Acme. It's the other side's name, and README.md says that the check ignores accents.
   - What it did: 201, and Acme reads both. The same for "Łódź" and "Lodz".
3. **A reason shows a client their old notes on work that went to another client.**
   - Input: the entry has the notes "Plant closure in Leeds". Move it to Bolt. Then move another of Acme's billed entries to Cove, with the reason "Like the plant closure in Leeds".
   - Right answer: Acme's second credit has no `reason`. This refiling crosses clients, so NOTES.md keeps back "the client's own old notes on work that crossed". They may describe Bolt's work.
   - What it did: Acme reads the reason.
   - The same if an entry is split in place, and a part is then moved to Bolt with a reason that quotes the first entry's notes.

### For the owner to decide
I saw each of these. All but the last are gaps that README.md or NOTES.md names.
- **Should a later move hide an earlier reason?** Split Acme's entry in place with the reason "30 minutes were Bolt's", and then move that part to Bolt. Acme reads the reason for good, though Bolt is now the other side.
- **Should staff be able to take a reason back, or see who reads it?** Today a slip is permanent. And staff's copy of Acme's statement shows "As for Bolt" with no mark that Acme doesn't, so forwarding it gives Bolt away.
- **Should a reason be hidden whenever its work crosses clients?** Acme reads "Moved to Acme Corp" for the client AcmeCorp, "東芝へ移動" for 株式会社東芝, "Müllers Arbeit" for Müller GmbH, a former name that's on no invoice, and "Belongs in Falcon takeover", which is Bolt's project.
- **Should every reason be searched for entries' notes?** After a move from Acme to Bolt, a rate change on Acme's other work can quote the notes of Bolt's entries, or of the entry that crossed, and Acme reads them. A move to a third client can quote Bolt's too. Rule 6 says never.
- **Should very short notes hide a reason?** If any of Bolt's entries has the notes "-", "." or "work", Acme gets no reason for a move to Bolt that says "Mis-filed: this was tax work." Nor does it get "This was tax work" for a move to Tax Partners. Staff aren't told.
- **Is a slow first start acceptable?** With 2,000 unscreened moves among 20,000 entries, the server served nothing for 82 seconds. I put those reasons in by SQL.
- **You've already accepted these, and they still happen:** new notes can repeat the old notes or use a short name, and Bolt's project "Acme rollout" is named on Bolt's correction.
- **Should a write refuse a query string?** `POST /moves?preview=true` ignores it, answers 201 and issues real corrections. In the body, a misspelled `preview` gets 400.

### What else I tried, and found right
- 2,500 random refilings and invoices, from 8 callers at once on two servers with one database. Minutes, invoices, statements' and refilings' totals, each day's rate and the reasons on 13,421 corrections were exact.
- Killing the server during a rate change of 20,000 entries saved nothing, and retries with the same key saved it once. A repeat of so large a request gets 409 `already_done`, and not the first reply.
- A stranger, a client who asks for another's rows, and a key that's reused by a client, for another body or after a preview.
- Malformed bodies, the first and last days at the highest rate and minutes, pages of one item, and names in Cyrillic, Korean and bold letters.
- Invoices, rate changes and merges of 15,000 to 20,000 entries, with the longest notes too, took under 8 seconds each. Statements took under 0.1, even when full of the longest notes and reasons.

## 2027-01-07, a second look, of 3aac497
The code is as it was for the review above, so its three bugs are still open. I found three more, again in what a client may read, and none in minutes, money or invoices.

### Bugs
1. **A client reads the other side's whole name, if a digit or another word is joined to it.**
   - Input: move Acme's billed entry to Bolt, with the reason "See BoltLaunch.xlsx". Or move Bolt's open entry to Acme, with those notes.
   - Right answer: no `reason` for Acme, and 422 `names_other_client` for the notes. It's Bolt's whole name as it's spelled today, which README.md says is found, and SPEC.md that no client sees. Neither README.md nor NOTES.md names this gap. Unlike "Bolton", it isn't another word.
   - What it did: 201, and Acme's token reads both. The reason can't be taken back.
   - The same for "Moved to Juniper2026", with the client Juniper.
2. **A merge within one client hides later reasons that give nothing away, even from other clients.**
   - Input: move an open entry of Dune's to Cove's project. In another request, move one from the client "Tax Partners" there. Merge that project into another of Cove's. Then move a billed entry between two of Dune's own projects, with the reason "This was tax work", as in the ticket's case 1.
   - Right answer: Dune reads the reason, as it does before the merge. NOTES.md hides only the name of a client who was on the other side of one of Dune's refilings. Tax Partners never was, and the merge changed nothing of Dune's.
   - What it did: neither of Dune's corrections has a `reason`, and staff aren't told.
   - The same with notes. Bolt has an entry with the notes "Tax work". Move another of Bolt's to Acme's project, and merge that into another of Acme's. Then move a billed entry of that project, which has always been Acme's, to Acme's Tax with the same reason. Acme gets no `reason`, though NOTES.md searches entries' notes only if the refiling's work "has ever crossed between clients". Before the merge, Acme gets it.
3. **In books from the first release, a client reads the name of another who was in the same move.**
   - Input: with a build of b0e89bc, move a billed entry of Acme's and one of Cove's to Bolt in one request, with the reason "Misfiled with Cove's hours". Then open those books with today's program.
   - Right answer: Acme's credit has no `reason`, as when today's program makes that move. NOTES.md counts every other client in the request as the other side, and this reason was typed for staff alone.
   - What it did: Acme's token reads the reason. And `PATCH /entries/:id`, on the entry that Bolt got from Acme, takes the notes "From Cove" with 200. It gets 422 in newer books.
   - The same move made by 923389c or da53b63 is screened rightly.

More inputs for the earlier review's bugs: for its first, "Moved to O₂" with the client "O₂ Ltd". For its second, "Moved to O₂" with the client "O2", or the other way round, and "ارامكو" for "أرامكو".

### For the owner to decide
I saw each of these.
- **Should part of the other side's notes hide a reason?** If their notes are "Facing insolvency. Ask for payment in advance from now on.", the client reads the reason "They are facing insolvency". A whole second line of the notes gets through too. NOTES.md names this gap, and rule 6 says never.
- **Should there be a way to cancel work that was billed by mistake?** Ten hours that were typed as 2062, for 2026, went on the next invoice. Withdrawing them gets 409, and any refiling keeps that day and those minutes.
- **Should moving work back bring its notes back?** After a move to another client and back, the entry's notes are empty. Staff have to type them again, one entry at a time.
- **Does merging an empty project into another client's make them the other side?** Today it doesn't, so a later reason can name them.
- **Should a list refuse a filter that it doesn't know, or an empty one?** For staff, `GET /entries?client=3` and `?client_id=` answer 200 with every client's entries.
- **Should paging hold still during a refiling?** A client read 4 of their 9 entries, a rate was changed, and the rest of the list had only 3. Two entries were on neither page.
- **Should clients' names have to look different?** "Acme", "acme" and "Acme " can be three clients, and a zero-width space can be a name.

### What else I tried, and found right
- Books written by builds of b0e89bc, 923389c and da53b63, opened by today's. Entries, the invoice that I compared, refilings and corrections' other fields were unchanged. Old work could be repriced, and an old key got its first reply.
- Cutting the database's connections 28 times while four callers moved work and retried with keys. Each of 1,030 moves was saved once, and the totals were exact.
- 3,903 statements read during 1,452 moves. In each, the totals, the entries and the latest correction agreed.
- Two consultants ending each other's tokens at once, where just one wins, and a bookkeeper on the accounts' routes.
- A null, quoted or repeated `preview`, bad dates, and a `PATCH` of a rate, a project's client or an entry's minutes. Each got 400.
- Full pages of the longest notes and reasons in Chinese, emoji and control characters.
- A merge and a rate change of 20,000 entries with 150 other sides took under 9 seconds each, and a split into 1,000 parts among 150 clients half a second. With 80,000 entries, an invoice took 13 seconds and a merge 41.
