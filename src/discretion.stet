// Stops staff from writing notes such as "moved from Acme" on an entry that another client reads.
// Each entry remembers the clients that the refilings behind it have involved.
import error
import sql { Row }
import unicode
import server/db { Tx }
import ./access { ClientId, Editor }

// New notes, and the client who will read them.
pub data Draft { notes: Text, reader: ClientId }

data Named is Row { id: ClientId, name: Text }

pub fn check_notes(editor: Editor, edit tx: Tx, drafts: [Draft], involved: [ClientId]) {
  claim if succeeds {
    any Tx.all<Named>(_, _) returned clients { not names_another(drafts, clients) }
  }

  clients =
    tx.all<Named>("select id, name from {access.clients(editor)} where id = any({involved})")
  refuse_names(drafts, clients)
}

spec fn names_another(drafts: [Draft], clients: [Named]) -> Bool {
  any draft in drafts {
    any client in clients {
      client.id != draft.reader and has_name(folded(draft.notes), folded_name(client.name))
    }
  }
}

fn refuse_names(drafts: [Draft], clients: [Named]) {
  claim fails == names_another(drafts, clients)

  names = clients.map(client => folded_name(client.name))
  for draft in drafts {
    text = folded(draft.notes)
    for at, client in clients {
      if client.id != draft.reader and has_name(text, names[at]) {
        fail error.new(
          422,
          "client {draft.reader.value} would read these notes, which name client {client.id.value}",
          code: "names_other_client",
        )
      }
    }
  }
}

fn folded(text: Str) -> List<Char> { unicode.name_key(text).char_list() }

fn folded_name(name: Str) -> List<Char> {
  folded(name).filter(c => not unicode.is_default_ignorable(c))
}

// Characters that can't be seen are ignored. Where the name has a space, the text may have any kind
// of spacing, or none. A name doesn't count as part of a longer word.
fn has_name(text: [Char], name: [Char]) -> Bool {
  first = name.first_where(c => not c.is_space()) else return false
  for start, c in text {
    if c == first
        and not is_word_char(text.get(start - 1))
        and end_of_name(text, start, name) is some(end)
        and not is_word_char(text.get(end)) {
      return true
    }
  }

  false
}

// Returns none unless the text has this name at `start`.
fn end_of_name(text: [Char], start: Int, name: [Char]) -> Int? {
  var at = start, is_between_words = false
  for wanted in name {
    if not wanted.is_space() {
      while text.get(at) is some(c)
          and (unicode.is_default_ignorable(c) or (is_between_words and c.is_space())) {
        at += 1
      }

      if text.get(at) != wanted { return none }
      at += 1
    }

    is_between_words = wanted.is_space()
  }

  at
}

// Only ASCII counts, so that a name is still found in a script that has no spaces.
fn is_word_char(c: Char?) -> Bool { c is some('a'..='z' | '0'..='9') }
