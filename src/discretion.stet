// Stops staff from writing notes such as "moved from Acme" on an entry that another client reads.
// Each entry remembers the clients that the refilings behind it have involved.
import error
import sql { Row }
import unicode
import server/db { Tx }
import ./access { ClientId, Editor }

// New notes, the client who will read them, and the clients that their entry has involved.
pub data Draft { notes: Text, reader: ClientId, involved: List<ClientId> }

data Named is Row { id: ClientId, name: Text }

pub fn check_notes(editor: Editor, edit tx: Tx, drafts: [Draft]) {
  ids = Set.of(drafts.flat_map(draft => copy draft.involved)).keys()
  clients = tx.all<Named>("select id, name from {access.clients(editor)} where id = any({ids})")
  for draft in drafts {
    others = clients.filter(client => client.id != draft.reader and draft.involved.has(client.id))
    if others.first_where(client => mentions(draft.notes, client.name)) is some(named) {
      fail error.new(
        422,
        "client {draft.reader.value} would read these notes, which name client {named.id.value}",
        code: "names_other_client",
      )
    }
  }
}

// Case and spacing are ignored, and a name doesn't count as part of a longer word.
fn mentions(notes: Str, name: Str) -> Bool {
  (text, wanted) = (normalized(notes), normalized(name))
  for start in 0..=text.size - wanted.size {
    if text.bytes[start..].starts_with(wanted)
        and not is_word_byte(text.get(start - 1))
        and not is_word_byte(text.get(start + wanted.size)) {
      return true
    }
  }

  false
}

fn normalized(text: Str) -> Text { unicode.name_key(text).words().list().join(" ") }

// Only ASCII counts, so that a name is still found in a script that has no spaces.
fn is_word_byte(byte: u8?) -> Bool { byte is some(b) and (b.is_letter() or b.is_digit()) }
