// What's left to do, after the migrations, on books that an earlier release wrote.
import sql { Row }
import server/db
import ./access { RefilingId }
import ./reasons

data Older is Row { reason: Text, reason_was_shown: Bool }

// Decides who reads each reason that an earlier release saved. Each is committed by itself, so a
// start that's cut short loses nothing.
pub fn screen_older_reasons() {
  screener = access.screener_at_start()
  ids = db.all<RefilingId>("select id from {screener.unscreened()} order by id")
  if ids.is_empty() { return }

  db.transaction(tx => {
    crossing_ids = tx.all<RefilingId>("select id from {screener.crossings()}")
    reasons.withhold_history(screener, edit tx, crossing_ids)
  })

  for id in ids {
    db.transaction(tx => {
      // It may have been withheld above, or another copy of the server may have got there first.
      older = tx.one<Older>("select * from {screener.unscreened()} where id = {id}") else return

      // As with a new reason, one that was shown isn't lost to a later move of other work.
      var crossings = screener.crossings()
      if older.reason_was_shown { crossings = crossings.where("id < {id}") }
      reasons.screen(screener, edit tx, id, older.reason, crossings)
    })
  }
}
