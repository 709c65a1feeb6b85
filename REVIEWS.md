# Reviews

## 2027-01-07, of 7a9c801
I found three bugs, all in what a client may read after a move. I found none in minutes, money or invoices.

### Bugs
Each starts with 50 minutes that Acme has been invoiced for, unless it says otherwise.

1. **A reason shows the other side's name, if that name has punctuation in it.**
   - Input: move the entry to the client "AT&T Inc.", with the reason "Moved to AT&T".
   - Right answer: Acme's credit has no `reason`, as with "Bolt Inc." and "Moved to Bolt". SPEC.md says that no client sees the other side's name, and NOTES.md that one word of it is enough.
   - What it did: Acme's token gets `"reason": "Moved to AT&T"`, in `GET /corrections` and its statement. It can't be taken back. The screening of older reasons at the start lets it through too.
   - The same for B&Q ("B&Q plc"), H&M ("H&M Group"), E.ON ("E.ON SE"), I.B.M. ("I.B.M. Corp"), McDonalds ("McDonald's Corp"), LOreal ("L'Oréal SA") and CocaCola ("Coca-Cola Co").
2. **The other side's whole name gets through, if its Ø or Ł is typed as O or L.**
   - Input: move an open entry from the client "Ørsted" to Acme, with the notes "From Orsted". Or move Acme's entry to Ørsted, with the reason "Moved to Orsted".
   - Right answer: 422 `names_other_client` for the notes, as with "Nestlé" and "From Nestle", and no `reason` for Acme. It's the other side's name, and README.md says that the check ignores accents.
   - What it did: 201, and Acme reads both. The same for "Łódź" and "Lodz".
3. **A reason shows a client their old notes on work that went to another client.**
   - Input: the entry has the notes "Plant closure in Leeds". Move it to Bolt. Then move another of Acme's billed entries to Cove, with the reason "Like the plant closure in Leeds".
   - Right answer: Acme's second credit has no `reason`. This refiling crosses clients, so NOTES.md keeps back "the client's own old notes on work that crossed". They may describe Bolt's work.
   - What it did: Acme reads the reason.
   - The same if an entry is split in place, and a part is then moved to Bolt with a reason that quotes the first entry's notes.

### For the owner to decide
I saw each of these. All but the last are gaps that README.md or NOTES.md names.
- **Should a later move hide an earlier reason?** Split Acme's entry in place with the reason "30 minutes were Bolt's", and then move that part to Bolt. Acme reads the reason for good, though Bolt is now the other side.
- **Should staff be able to take a reason back, or see who reads it?** Today a slip is permanent. And staff's copy of Acme's statement shows "As for Bolt" with no mark that Acme doesn't, so forwarding it gives Bolt away.
- **Should a reason be hidden whenever its work crosses clients?** Acme reads "Moved to Acme Corp" for the client AcmeCorp, "東芝へ移動" for 株式会社東芝, "Müllers Arbeit" for Müller GmbH, a former name that's on no invoice, and "Belongs in Falcon takeover", which is Bolt's project.
- **Should every reason be searched for entries' notes?** After a move from Acme to Bolt, a rate change on Acme's other work can quote the notes of Bolt's entries, or of the entry that crossed, and Acme reads them. A move to a third client can quote Bolt's too. Rule 6 says never.
- **Should very short notes hide a reason?** If any of Bolt's entries has the notes "-", "." or "work", Acme gets no reason for a move to Bolt that says "Mis-filed: this was tax work." Nor does it get "This was tax work" for a move to Tax Partners. Staff aren't told.
- **Is a slow first start acceptable?** With 2,000 unscreened moves among 20,000 entries, the server served nothing for 82 seconds. I put those reasons in by SQL.
- **You've already accepted these, and they still happen:** new notes can repeat the old notes or use a short name, and Bolt's project "Acme rollout" is named on Bolt's correction.
- **Should a write refuse a query string?** `POST /moves?preview=true` ignores it, answers 201 and issues real corrections. In the body, a misspelled `preview` gets 400.

### What else I tried, and found right
- 2,500 random refilings and invoices, from 8 callers at once on two servers with one database. Minutes, invoices, statements' and refilings' totals, each day's rate and the reasons on 13,421 corrections were exact.
- Killing the server during a rate change of 20,000 entries saved nothing, and retries with the same key saved it once. A repeat of so large a request gets 409 `already_done`, and not the first reply.
- A stranger, a client who asks for another's rows, and a key that's reused by a client, for another body or after a preview.
- Malformed bodies, the first and last days at the highest rate and minutes, pages of one item, and names in Cyrillic, Korean and bold letters.
- Invoices, rate changes and merges of 15,000 to 20,000 entries, with the longest notes too, took under 8 seconds each. Statements took under 0.1, even when full of the longest notes and reasons.
