// Stops staff from writing notes such as "moved from Acme" on an entry that another client reads.
// The notes are searched for the whole name of each side but their reader (see sides.stet).
import error
import sql { Row }
import server/db { Tx }
import ./access { ClientId, Editor }
import ./search { folded, folded_phrase, has_phrase }

// New notes, and the client who will read them.
pub data Draft { notes: Text, reader: ClientId }

data Named is Row { id: ClientId, name: Text }

pub fn check_notes(editor: Editor, edit tx: Tx, drafts: [Draft], side_ids: [ClientId]) {
  claim if succeeds {
    any Tx.all<Named>(_, _) returned clients { not names_another(drafts, clients) }
  }

  clients =
    tx.all<Named>("select id, name from {access.clients(editor)} where id = any({side_ids})")
  refuse_names(drafts, clients)
}

spec fn names_another(drafts: [Draft], clients: [Named]) -> Bool {
  any draft in drafts {
    any client in clients {
      client.id != draft.reader and has_phrase(folded(draft.notes), folded_phrase(client.name))
    }
  }
}

fn refuse_names(drafts: [Draft], clients: [Named]) {
  claim fails == names_another(drafts, clients)

  names = clients.map(client => folded_phrase(client.name))
  for draft in drafts {
    text = folded(draft.notes)
    for at, client in clients {
      if client.id != draft.reader and has_phrase(text, names[at]) {
        fail error.new(
          422,
          "client {draft.reader.value} would read these notes, which name client {client.id.value}",
          code: "names_other_client",
        )
      }
    }
  }
}
