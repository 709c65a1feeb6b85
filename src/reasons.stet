// Decides which clients may read a refiling's reason on their corrections. It's free text, so no
// client reads that of a crossing, or of a refiling that led to or follows from one. Any other is
// searched for the other side of their moves. The answer is saved with the refiling, and until then
// no client reads it. A reason that's kept back stays so, even if a client is renamed.
import sql { Row, Rows }
import server/db { Tx }
import ./access { ClientId, RefilingId, Refilings, Screener }
import ./search { folded, has_part_of_name, quotes_notes }
import ./sides { Crossing }

// Call this once a refiling's entries and corrections have been saved.
pub fn settle(screener: Screener, edit tx: Tx, id: RefilingId, reason: Str, is_crossing: Bool) {
  if not reason.is_empty() { screen(screener, edit tx, id, reason, screener.crossings()) }
  if is_crossing { withhold_history(screener, edit tx, [id]) }
}

// Saves who may read one reason. The `crossings` say who is on each client's other side.
pub fn screen(
  screener: Screener,
  edit tx: Tx,
  id: RefilingId,
  reason: Str,
  crossings: Rows<Refilings>,
) {
  replacement_ids = tx.all<Int>("select id from {screener.replacements()} where refiling_id = {id}")
  if is_or_follows_crossing(screener, edit tx, replacement_ids) {
    return screener.withhold(edit tx, [id])
  }

  corrected = tx.all<ClientId>("""
    select distinct client_id from {screener.lines()} where replacement_id = any({replacement_ids})
    """)
  theirs = tx.all<Crossing>("""
    select distinct side_ids from {crossings} where side_ids && {corrected}::bigint[]
    """)
  side_ids = Set.of(theirs.flat_map(crossing => copy crossing.side_ids)).keys()
  readers = readers_of(reason, corrected, theirs, find_parties(screener, edit tx, side_ids))
  tx.execute(
    "update {screener.unscreened()} set reason_reader_ids = {readers}::bigint[] where id = {id}"
  )
}

// ## Reasons that no client reads

// These are the two halves of rule 11 in NOTES.md.

// What comes after a crossing is known as it's saved. Only a crossing gives an entry more than one
// side, and each entry hands its sides on to those that replace it. So a refiling is a crossing, or
// follows from one, exactly if an entry that it made has more than one.
fn is_or_follows_crossing(screener: Screener, edit tx: Tx, replacement_ids: [Int]) -> Bool {
  side_counts = tx.all<Int>("""
    select distinct cardinality(involved_client_ids) from {screener.entries()}
    where made_in = any({replacement_ids})
    """)
  side_counts.any(count => count > 1)
}

// What came before a crossing has to be taken back: the reasons of these crossings, and of each
// refiling that led to one of their entries. It goes by replacements, since a refiling's other
// entries have pasts of their own. Postgres plans a recursive query for this as a scan of all
// entries.
pub fn withhold_history(screener: Screener, edit tx: Tx, crossing_ids: [RefilingId]) {
  replacements = screener.replacements()
  var past = Set<Int>()
  var found = tx.all<Int>("select id from {replacements} where refiling_id = any({crossing_ids})")
  while not found.is_empty() {
    past.extend(found)
    found = tx.all<Int>("""
      select distinct made_in from {screener.entries()}
      where replaced_in = any({found}) and made_in is not null
      """)
    found.retain(id => not past.has(id))
  }

  ids = tx.all<RefilingId>(
    "select distinct refiling_id from {replacements} where id = any({past.keys()})"
  )
  screener.withhold(edit tx, ids)
}

// ## Reasons that mention the other side

// A client, with their name now and on each of their invoices.
data Party is Row { id: ClientId, names: List<Text>, notes: Text }

fn find_parties(screener: Screener, edit tx: Tx, ids: [ClientId]) -> List<Party> {
  tx.all<Party>("""
    select id, notes, array(
      select client.name
      union select invoice.client_name from {screener.invoices()}
      where invoice.client_id = client.id) as names
    from {screener.clients()} where id = any({ids})
    """)
}

fn is_mentioned(text: [Char], party: Party) -> Bool {
  party.names.any(name => has_part_of_name(text, name)) or quotes_notes(text, party.notes)
}

// Returns those of the corrected clients to whom the reason gives nothing away.
fn readers_of(
  reason: Str,
  corrected: [ClientId],
  crossings: [Crossing],
  parties: [Party],
) -> List<ClientId> {
  // No reader finds the name or notes of a client who has shared a crossing with them.
  claim every reader in result {
    every party in parties {
      if party.id != reader and sides.share_crossing(crossings, reader, party.id) {
        not quotes_notes(folded(reason), party.notes)
          and every name in party.names { not has_part_of_name(folded(reason), name) }
      }
    }
  }

  // Nobody is left out for any other cause.
  claim every reader in corrected {
    result.has(reader) or any party in parties {
      party.id != reader
        and sides.share_crossing(crossings, reader, party.id)
        and is_mentioned(folded(reason), party)
    }
  }

  text = folded(reason)
  mentioned = parties.filter(party => is_mentioned(text, party))
  corrected.filter(
    reader => not mentioned.any(party => sides.are_other_sides(crossings, reader, party.id))
  )
}
