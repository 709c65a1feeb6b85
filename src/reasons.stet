// Decides which clients may read a refiling's reason on their corrections. It's free text, so no
// client reads that of a crossing, or of a refiling that led to or follows from one. Any other is
// searched for the other side of their moves. The answer is saved with the refiling, and until then
// no client reads it. A reason that's kept back stays so, even if a client is renamed.
import sql { Row, Rows }
import server/db { Tx }
import ./access { ClientId, RefilingId, Refilings, Screener }
import ./discretion { has_notes, has_part_of_name }
import ./sides { Crossing }

// A client, with their name now and on each of their invoices.
data Party is Row { id: ClientId, names: List<Text>, notes: Text }

fn is_mentioned(text: [Char], party: Party) -> Bool {
  party.names.any(name => has_part_of_name(text, name)) or has_notes(text, party.notes)
}

// Returns those of the corrected clients to whom the reason gives nothing away.
fn readers_of(
  reason: Str,
  corrected: [ClientId],
  crossings: [Crossing],
  parties: [Party],
) -> List<ClientId> {
  // No reader finds the name or notes of a client who has shared a crossing with them.
  claim every reader in result {
    every party in parties {
      if party.id != reader and sides.share_crossing(crossings, reader, party.id) {
        not has_notes(discretion.folded(reason), party.notes)
          and every name in party.names { not has_part_of_name(discretion.folded(reason), name) }
      }
    }
  }

  // Nobody is left out for any other cause.
  claim every reader in corrected {
    result.has(reader) or any party in parties {
      party.id != reader
        and sides.share_crossing(crossings, reader, party.id)
        and is_mentioned(discretion.folded(reason), party)
    }
  }

  text = discretion.folded(reason)
  mentioned = parties.filter(party => is_mentioned(text, party))
  corrected.filter(
    reader => not mentioned.any(party => sides.are_other_sides(crossings, reader, party.id))
  )
}

// Call this once the refiling's entries and corrections have been saved.
pub fn screen(screener: Screener, edit tx: Tx, id: RefilingId, reason: Str) {
  decide(screener, edit tx, id, reason, screener.crossings())
}

// Takes back the reasons of these crossings, and of each refiling that led to one of their entries.
// It goes by replacements, since a refiling's other entries have pasts of their own. Postgres plans
// a recursive query for this as a scan of all entries.
pub fn withhold_history(screener: Screener, edit tx: Tx, crossing_ids: [RefilingId]) {
  replacements = screener.replacements()
  var past = Set<Int>()
  var found = tx.all<Int>("select id from {replacements} where refiling_id = any({crossing_ids})")
  while not found.is_empty() {
    past.extend(found)
    found = tx.all<Int>("""
      select distinct made_in from {screener.entries()}
      where replaced_in = any({found}) and made_in is not null
      """)
    found.retain(id => not past.has(id))
  }

  ids = tx.all<RefilingId>(
    "select distinct refiling_id from {replacements} where id = any({past.keys()})"
  )
  screener.withhold(edit tx, ids)
}

data Older is Row { reason: Text, reason_was_shown: Bool }

// Screens the refilings that an older build saved. Each is committed by itself, so a start that's
// cut short loses nothing.
pub fn screen_older() {
  screener = access.screener_at_start()
  ids = db.all<RefilingId>("select id from {screener.unscreened()} order by id")
  if ids.is_empty() { return }

  db.transaction(tx => {
    crossing_ids = tx.all<RefilingId>("select id from {screener.crossings()}")
    withhold_history(screener, edit tx, crossing_ids)
  })

  for id in ids {
    db.transaction(tx => {
      // It may have been withheld above, or another copy of the server may have got there first.
      older = tx.one<Older>("select * from {screener.unscreened()} where id = {id}") else return

      // As with a new reason, one that was shown isn't lost to a later move of other work.
      var crossings = screener.crossings()
      if older.reason_was_shown { crossings = crossings.where("id < {id}") }
      decide(screener, edit tx, id, older.reason, crossings)
    })
  }
}

fn decide(
  screener: Screener,
  edit tx: Tx,
  id: RefilingId,
  reason: Str,
  crossings: Rows<Refilings>,
) {
  replacement_ids = tx.all<Int>("select id from {screener.replacements()} where refiling_id = {id}")
  side_counts = tx.all<Int>("""
    select distinct cardinality(involved_client_ids) from {screener.entries()}
    where made_in = any({replacement_ids})
    """)
  if side_counts.any(count => count > 1) { return screener.withhold(edit tx, [id]) }

  corrected = tx.all<ClientId>("""
    select distinct client_id from {screener.lines()} where replacement_id = any({replacement_ids})
    """)
  theirs = tx.all<Crossing>("""
    select distinct side_ids from {crossings} where side_ids && {corrected}::bigint[]
    """)
  side_ids = Set.of(theirs.flat_map(crossing => copy crossing.side_ids)).keys()
  readers = readers_of(reason, corrected, theirs, find_parties(screener, edit tx, side_ids))
  tx.execute(
    "update {screener.unscreened()} set reason_reader_ids = {readers}::bigint[] where id = {id}"
  )
}

fn find_parties(screener: Screener, edit tx: Tx, ids: [ClientId]) -> List<Party> {
  tx.all<Party>("""
    select id, notes, array(
      select client.name
      union select invoice.client_name from {screener.invoices()}
      where invoice.client_id = client.id) as names
    from {screener.clients()} where id = any({ids})
    """)
}
