// Stops staff from writing notes such as "moved from Acme" on an entry that another client reads.
// Each entry remembers the clients that the refilings behind it have involved.
import error
import sql { Row }
import unicode
import server/db { Tx }
import ./access { ClientId, Editor }

// New notes, and the client who will read them.
pub data Draft { notes: Text, reader: ClientId }

data Named is Row { id: ClientId, name: Text }

pub fn check_notes(editor: Editor, edit tx: Tx, drafts: [Draft], side_ids: [ClientId]) {
  claim if succeeds {
    any Tx.all<Named>(_, _) returned clients { not names_another(drafts, clients) }
  }

  clients =
    tx.all<Named>("select id, name from {access.clients(editor)} where id = any({side_ids})")
  refuse_names(drafts, clients)
}

spec fn names_another(drafts: [Draft], clients: [Named]) -> Bool {
  any draft in drafts {
    any client in clients {
      client.id != draft.reader and has_name(folded(draft.notes), folded_name(client.name))
    }
  }
}

fn refuse_names(drafts: [Draft], clients: [Named]) {
  claim fails == names_another(drafts, clients)

  names = clients.map(client => folded_name(client.name))
  for draft in drafts {
    text = folded(draft.notes)
    for at, client in clients {
      if client.id != draft.reader and has_name(text, names[at]) {
        fail error.new(
          422,
          "client {draft.reader.value} would read these notes, which name client {client.id.value}",
          code: "names_other_client",
        )
      }
    }
  }
}

// ## Searching

// Words that don't tell which client is meant.
const common_words: Str = "an and at by co for gmbh in inc llc llp ltd of on plc the to"

fn is_common(word: [Char]) -> Bool {
  common_words.words().any(common => common.char_list() == word)
}

// Finds the whole name, or a word of it that may stand for it, as Dune does for Dune Holdings.
pub fn has_part_of_name(text: [Char], name: Str) -> Bool {
  whole = folded_name(name)
  words = whole.split_where(c => c.is_space())
  has_name(text, whole)
    or words.any(word => word.size > 1 and not is_common(word) and has_name(text, word))
    or unicode.words(name).any(word => has_punctuated(text, unicode.trim_where(word, is_sign)))
}

// Finds a word that has signs inside it, as AT&T does. They needn't be typed, unless it would be a
// common word without them, as C&O would.
fn has_punctuated(text: [Char], word: Str) -> Bool {
  pieces = folded_name(word)
  joined = pieces.filter(c => not c.is_space())
  joined != pieces and has_name(text, if is_common(joined) { folded(word) } else { pieces })
}

// Longer notes are known by how they begin, so one more character than this is enough to search by.
const opening_size = 40

pub fn has_notes(text: [Char], stored: Str) -> Bool {
  notes = unicode.trim(stored)
  opening = folded_name(notes.first_chars(opening_size + 1))
  if notes.char_count() <= opening_size { return has_name(text, opening) }

  // The last character may have been cut off from its marks, so it's left out, unless it's alone.
  has_name(text, opening.first_items(max(opening.size - 1, 1)), may_go_on: true)
}

// Letters and digits lose their case, accents and width. Signs stay as they are, or the ™ after a
// name would become two more of its letters. Where a capital follows a small letter, a zero-width
// space is put between them. It ends a word of a text, and a name loses it again.
pub fn folded(text: Str) -> List<Char> {
  var divided = "", follows_small = false
  for c in without_accents(text).chars {
    if follows_small and unicode.is_upper(c) { divided.push_char('\u{200b}') }
    divided.push_char(c)
    follows_small = unicode.is_lower(c)
  }

  var plain = List<Char>()
  for c in unicode.name_key(divided).chars {
    match c {
      'ı' => plain.push('i')  // Turkish has a dotless ı, whose capital is I.
      'ø' => plain.push('o')
      'ł' => plain.push('l')
      'đ' => plain.push('d')
      'æ' => plain.extend(['a', 'e'])
      'œ' => plain.extend(['o', 'e'])
      '\u{622}' | '\u{623}' | '\u{625}' => plain.push('\u{627}')  // Alef loses its madda or hamza.
      else => plain.push(c)
    }
  }

  plain
}

fn without_accents(text: Str) -> Text {
  var bare = ""
  for c in text.chars {
    if Int(c) < 0x80 or is_sign(c) {
      bare.push_char(c)
    } else {
      for part in unicode.nfkd("{c}").chars {
        if not is_accent(part) { bare.push_char(part) }
      }
    }
  }

  bare
}

// A name's signs only divide its words, unless it would be next to nothing without them, as A+ is.
fn folded_name(name: Str) -> List<Char> {
  chars = folded(name).filter(c => not unicode.is_default_ignorable(c))
  if chars.count(c => not is_sign(c)) < 2 { return chars }
  chars.map(c => if is_sign(c) { ' ' } else { c })
}

// Signs in the text are passed over, but spaces only between the name's words. A name doesn't count
// as part of a longer word, unless its last word `may_go_on`.
fn has_name(text: [Char], name: [Char], may_go_on: Bool = false) -> Bool {
  first = name.first_where(c => not c.is_space()) else return false
  for start, c in text {
    if c == first
        and not is_inside_word(text, start)
        and end_of_name(text, start, name) is some(end)
        and (may_go_on or not is_inside_word(text, end)) {
      return true
    }
  }

  false
}

// Returns none unless the text has this name at `start`.
fn end_of_name(text: [Char], start: Int, name: [Char]) -> Int? {
  var at = start, is_between_words = false
  for wanted in name {
    if not wanted.is_space() {
      while text.get(at) is some(c)
          and c != wanted
          and is_sign(c)
          and (is_between_words or not c.is_space()) {
        at += 1
      }

      if text.get(at) != wanted { return none }
      at += 1
    }

    is_between_words = wanted.is_space()
  }

  at
}

// Spaces, punctuation, symbols and characters that can't be seen.
fn is_sign(c: Char) -> Bool {
  match unicode.category(c) {
    :uppercase_letter | :lowercase_letter | :titlecase_letter | :decimal_number => false
    :other_letter | :nonspacing_mark | :spacing_mark => unicode.is_default_ignorable(c)
    :modifier_letter => c < '\u{3000}'  // such as the apostrophe ʼ, but not Japanese ー
    :other_number => c is not '₀'..='₉'
    else => true
  }
}

// Those of Latin, Greek and Cyrillic. In other scripts, a mark may be a vowel.
fn is_accent(c: Char) -> Bool { c is '\u{300}'..='\u{36f}' }

// A word is a run of letters, or of digits. Only ASCII counts, so that a name is still found in a
// script that has no spaces.
fn is_inside_word(text: [Char], at: Int) -> Bool {
  (text.get(at - 1), text.get(at)) is (some('a'..='z'), some('a'..='z'))
    | (some('0'..='9'), some('0'..='9'))
}
