// Decides which clients may read a refiling's reason on their corrections. It's free text, so it
// may give away the other side of a move. The answer is saved with the refiling, and until then no
// client reads it. Deciding again after a client was renamed could reveal the old name, or hint at
// the new.
import sql { Row }
import server/db { Tx }
import ./access { ClientId, RefilingId, Screener }
import ./discretion { has_notes, has_part_of_name, opening_size }

// A client, with their name now and on each of their invoices.
data Party is Row { id: ClientId, names: List<Text>, notes: Text }

// How an entry's notes begin. If they crossed between clients, they may describe either's work.
data EntryNotes is Row { client_id: ClientId, opening: Text, has_crossed: Bool }

// Clients who have all been involved in one crossing.
data Sides is Row { client_ids: List<ClientId> }

spec fn shares_refiling(all_sides: [Sides], a: ClientId, b: ClientId) -> Bool {
  any sides in all_sides { sides.client_ids.has(a) and sides.client_ids.has(b) }
}

fn are_opposite(all_sides: [Sides], reader: ClientId, other: ClientId) -> Bool {
  reader != other
    and all_sides.any(sides => sides.client_ids.has(reader) and sides.client_ids.has(other))
}

fn is_mentioned(text: [Char], party: Party) -> Bool {
  party.names.any(name => has_part_of_name(text, name)) or has_notes(text, party.notes)
}

// Returns those of the corrected clients to whom the reason gives nothing away.
fn readers_of(
  reason: Str,
  corrected: [ClientId],
  all_sides: [Sides],
  parties: [Party],
  notes: [EntryNotes],
) -> List<ClientId> {
  // No reader finds the name or notes of a client who has shared a refiling with them.
  claim every reader in result {
    every party in parties {
      if party.id != reader and shares_refiling(all_sides, reader, party.id) {
        not has_notes(discretion.folded(reason), party.notes)
          and every name in party.names { not has_part_of_name(discretion.folded(reason), name) }
      }
    }
  }

  // The only entries' notes that a reader finds are their own, and never crossed.
  claim every reader in result {
    every entry in notes {
      if has_notes(discretion.folded(reason), entry.opening) {
        entry.client_id == reader and not entry.has_crossed
      }
    }
  }

  // Nobody is left out for any other cause.
  claim every reader in corrected {
    result.has(reader)
      or (any party in parties {
        party.id != reader
          and shares_refiling(all_sides, reader, party.id)
          and is_mentioned(discretion.folded(reason), party)
      })
      or any entry in notes {
        (entry.client_id != reader or entry.has_crossed)
          and has_notes(discretion.folded(reason), entry.opening)
      }
  }

  text = discretion.folded(reason)
  mentioned = parties.filter(party => is_mentioned(text, party))
  quoted = notes.filter(entry => has_notes(text, entry.opening))
  corrected.filter(reader => {
    not mentioned.any(party => are_opposite(all_sides, reader, party.id))
      and not quoted.any(entry => entry.has_crossed or entry.client_id != reader)
  })
}

// Call this once the refiling's entries and corrections have been saved.
pub fn screen(screener: Screener, edit tx: Tx, id: RefilingId, reason: Str) {
  decide(screener, edit tx, id, reason, find_sides(screener, edit tx))
}

// Screens the refilings that an older build saved. Each is committed by itself, so a start that's
// cut short loses nothing.
pub fn screen_older() {
  screener = access.screener_at_start()
  ids = db.all<RefilingId>("select id from {screener.unscreened()} order by id")
  if ids.is_empty() { return }

  all_sides = db.snapshot(tx => find_sides(screener, edit tx))
  for id in ids {
    db.transaction(tx => {
      // Another copy of the server may have got there first.
      reason =
        tx.one<Text>("select reason from {screener.unscreened()} where id = {id}") else return
      decide(screener, edit tx, id, reason, all_sides)
    })
  }
}

fn decide(screener: Screener, edit tx: Tx, id: RefilingId, reason: Str, all_sides: [Sides]) {
  corrected = tx.all<ClientId>("""
    select distinct client_id from {screener.lines()}
    where replacement_id in (select id from {screener.replacements_of(id)})
    """)
  involved = all_sides
    .filter(sides => corrected.any(reader => sides.client_ids.has(reader)))
    .flat_map(sides => copy sides.client_ids)

  readers = if involved.is_empty() {
    corrected
  } else {
    parties = find_parties(screener, edit tx, Set.of(involved).keys())
    readers_of(reason, corrected, all_sides, parties, find_notes(screener, edit tx, id))
  }

  tx.execute(
    "update {screener.unscreened()} set reason_reader_ids = {readers}::bigint[] where id = {id}"
  )
}

fn find_sides(screener: Screener, edit tx: Tx) -> List<Sides> {
  tx.all<Sides>("select distinct side_ids as client_ids from {screener.crossings()}")
}

fn find_parties(screener: Screener, edit tx: Tx, ids: [ClientId]) -> List<Party> {
  tx.all<Party>("""
    select id, notes, array(
      select client.name
      union select invoice.client_name from {screener.invoices()}
      where invoice.client_id = client.id) as names
    from {screener.clients()} where id = any({ids})
    """)
}

// If the refiling's work has ever crossed between clients, these are the notes of all their
// entries.
fn find_notes(screener: Screener, edit tx: Tx, id: RefilingId) -> List<EntryNotes> {
  client_ids = tx.all<ClientId>("""
    select distinct client_id from (
      select unnest(involved_client_ids) as client_id from {screener.entries()}
      where cardinality(involved_client_ids) > 1
        and made_in in (select id from {screener.replacements_of(id)})) involved
    where client_id is not null
    """)
  if client_ids.is_empty() { return [] }

  (entries, blanks) = (screener.entries().where("client_id = any({client_ids})"), " \t\r\n")
  tx.all<EntryNotes>("""
    select distinct client_id, left(ltrim(notes, {blanks}), {opening_size + 1}::int) as opening,
      crossing.id is not null as has_crossed
    from {entries} left join (
      select id from (
        select made_in as id, client_id from {entries}
        union select replaced_in, client_id from {entries}) sides
      group by id having count(*) > 1
    ) crossing on crossing.id = entry.replaced_in
    where notes <> ''
    """)
}
