// Stops staff from writing notes such as "moved from Acme" on an entry that another client reads.
// Each entry remembers the clients that the refilings behind it have involved.
import error
import sql { Row }
import unicode
import server/db { Tx }
import ./access { ClientId, Editor }

// New notes, the client who will read them, and the clients that their entry has involved.
pub data Draft { notes: Text, reader: ClientId, involved: List<ClientId> }

data Named is Row { id: ClientId, name: Text }

pub fn check_notes(editor: Editor, edit tx: Tx, drafts: [Draft]) {
  ids = Set.of(drafts.flat_map(draft => copy draft.involved)).keys()
  clients = tx.all<Named>("select id, name from {access.clients(editor)} where id = any({ids})")
  for draft in drafts {
    others = clients.filter(client => client.id != draft.reader and draft.involved.has(client.id))
    if others.first_where(client => mentions(draft.notes, client.name)) is some(named) {
      fail error.new(
        422,
        "client {draft.reader.value} would read these notes, which name client {named.id.value}",
        code: "names_other_client",
      )
    }
  }
}

// Case is ignored, and so are characters that can't be seen. Where the name has a space, the notes
// may have any kind of spacing, or none. A name doesn't count as part of a longer word.
fn mentions(notes: Str, name: Str) -> Bool {
  text = unicode.name_key(notes).char_list()
  wanted = unicode.name_key(name).char_list().filter(c => not unicode.is_default_ignorable(c))
  first = wanted.first_where(c => not c.is_space()) else return false
  for start, c in text {
    if c == first
        and not is_word_char(text.get(start - 1))
        and end_of_name(text, start, wanted) is some(end)
        and not is_word_char(text.get(end)) {
      return true
    }
  }

  false
}

// Returns none unless the text has this name at `start`.
fn end_of_name(text: [Char], start: Int, name: [Char]) -> Int? {
  var at = start, is_between_words = false
  for wanted in name {
    if not wanted.is_space() {
      while text.get(at) is some(c)
          and (unicode.is_default_ignorable(c) or (is_between_words and c.is_space())) {
        at += 1
      }

      if text.get(at) != wanted { return none }
      at += 1
    }

    is_between_words = wanted.is_space()
  }

  at
}

// Only ASCII counts, so that a name is still found in a script that has no spaces.
fn is_word_char(c: Char?) -> Bool { c is some('a'..='z' | '0'..='9') }
