// Finds a client's name or notes in free text, however they're typed. Both are folded first, and
// what's looked for is called a phrase.
import unicode

// ## Whole phrases

// New notes are searched only this way, for a whole name. The searches of a reason build on it.

// Signs in the text are passed over, but spaces only between the phrase's words. A phrase doesn't
// count as part of a longer word, unless its last word `may_go_on`.
pub fn has_phrase(text: [Char], phrase: [Char], may_go_on: Bool = false) -> Bool {
  first = phrase.first_where(c => not c.is_space()) else return false
  for start, c in text {
    if c == first
        and not is_inside_word(text, start)
        and end_of_phrase(text, start, phrase) is some(end)
        and (may_go_on or not is_inside_word(text, end)) {
      return true
    }
  }

  false
}

// Returns none unless the text has this phrase at `start`.
fn end_of_phrase(text: [Char], start: Int, phrase: [Char]) -> Int? {
  var at = start, is_between_words = false
  for wanted in phrase {
    if not wanted.is_space() {
      while text.get(at) is some(c)
          and c != wanted
          and is_sign(c)
          and (is_between_words or not c.is_space()) {
        at += 1
      }

      if text.get(at) != wanted { return none }
      at += 1
    }

    is_between_words = wanted.is_space()
  }

  at
}

// A word is a run of letters, or of digits. Only ASCII counts, so that a name is still found in a
// script that has no spaces.
fn is_inside_word(text: [Char], at: Int) -> Bool {
  (text.get(at - 1), text.get(at)) is (some('a'..='z'), some('a'..='z'))
    | (some('0'..='9'), some('0'..='9'))
}

// ## Looser searches, only for reasons

// Words that don't tell which client is meant.
const common_words: Str = "an and at by co for gmbh in inc llc llp ltd of on plc the to"

fn is_common(word: [Char]) -> Bool {
  common_words.words().any(common => common.char_list() == word)
}

// Finds the whole name, or a word of it that may stand for it, as Dune does for Dune Holdings.
pub fn has_part_of_name(text: [Char], name: Str) -> Bool {
  whole = folded_phrase(name)
  words = whole.split_where(c => c.is_space())
  has_phrase(text, whole)
    or words.any(word => word.size > 1 and not is_common(word) and has_phrase(text, word))
    or unicode.words(name).any(word => has_punctuated(text, unicode.trim_where(word, is_sign)))
}

// Finds a word that has signs inside it, as AT&T does. They needn't be typed, unless it would be a
// common word without them, as C&O would.
fn has_punctuated(text: [Char], word: Str) -> Bool {
  pieces = folded_phrase(word)
  joined = pieces.filter(c => not c.is_space())
  joined != pieces and has_phrase(text, if is_common(joined) { folded(word) } else { pieces })
}

// Notes with this many characters are long. They're known by how they begin, and others only whole.
const long_size = 41

pub fn quotes_notes(text: [Char], stored: Str) -> Bool {
  notes = unicode.trim(stored)
  if notes.char_count() < long_size { return has_phrase(text, folded_phrase(notes)) }

  opening = without_cut_letter(folded_phrase(notes.first_chars(long_size)))
  has_phrase(text, opening, may_go_on: true)
}

// A cut can part a letter from its mark, and leave カ where the notes have ガ. So the last letter
// before a cut can't be relied on, and is left out unless it's the only one.
fn without_cut_letter(phrase: [Char]) -> List<Char> { phrase.first_items(max(phrase.size - 1, 1)) }

// ## Folding

// Letters and digits lose their case, accents and width. Signs stay as they are, or the ™ after a
// name would become two more of its letters. Where a capital follows a small letter, a zero-width
// space is put between them. It ends a word of a text, and a phrase loses it again.
pub fn folded(text: Str) -> List<Char> {
  var divided = "", follows_small = false
  for c in without_accents(text).chars {
    if follows_small and unicode.is_upper(c) { divided.push_char('\u{200b}') }
    divided.push_char(c)
    follows_small = unicode.is_lower(c)
  }

  var plain = List<Char>()
  for c in unicode.name_key(divided).chars {
    match c {
      'ı' => plain.push('i')  // Turkish has a dotless ı, whose capital is I.
      'ø' => plain.push('o')
      'ł' => plain.push('l')
      'đ' => plain.push('d')
      'æ' => plain.extend(['a', 'e'])
      'œ' => plain.extend(['o', 'e'])
      '\u{622}' | '\u{623}' | '\u{625}' => plain.push('\u{627}')  // Alef loses its madda or hamza.
      else => plain.push(c)
    }
  }

  plain
}

fn without_accents(text: Str) -> Text {
  var bare = ""
  for c in text.chars {
    if Int(c) < 0x80 or is_sign(c) {
      bare.push_char(c)
    } else {
      for part in unicode.nfkd("{c}").chars {
        if not is_accent(part) { bare.push_char(part) }
      }
    }
  }

  bare
}

// A phrase's signs only divide its words, unless it's next to nothing without them, as A+ is.
pub fn folded_phrase(phrase: Str) -> List<Char> {
  chars = folded(phrase).filter(c => not unicode.is_default_ignorable(c))
  if chars.count(c => not is_sign(c)) < 2 { return chars }
  chars.map(c => if is_sign(c) { ' ' } else { c })
}

// Spaces, punctuation, symbols and characters that can't be seen.
fn is_sign(c: Char) -> Bool {
  match unicode.category(c) {
    :uppercase_letter | :lowercase_letter | :titlecase_letter | :decimal_number => false
    :other_letter | :nonspacing_mark | :spacing_mark => unicode.is_default_ignorable(c)
    :modifier_letter => c < '\u{3000}'  // such as the apostrophe ʼ, but not Japanese ー
    :other_number => c is not '₀'..='₉'
    else => true
  }
}

// Those of Latin, Greek and Cyrillic. In other scripts, a mark may be a vowel.
fn is_accent(c: Char) -> Bool { c is '\u{300}'..='\u{36f}' }
