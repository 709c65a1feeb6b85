import unicode

fn mentions(notes: Str, name: Str) -> Bool { has_phrase(folded(notes), folded_phrase(name)) }

test mentions {
  "Moved from Acme", "Acme"      => true
  "ACME's audit", "Acme"         => true
  "for acme\n  ltd.", "Acme Ltd" => true
  "Bolted on, for Bolt", "Bolt"  => true
  "Bolted on a deadbolt", "Bolt" => false
  "DEADBOLT", "Bolt"             => false
  "BOLT2", "Bolt"                => true
  "Für MÜLLER", "Müller"         => true
  "東芝の監査", "東芝"           => true
  "", "Acme"                     => false
}

test "a name is found whatever stands for its spaces, in the notes or in the name" {
  // A no-break, a narrow, an ideographic and a zero-width space, a line separator, and nothing.
  space = each("\u{a0}", "\u{202f}", "\u{3000}", "\u{200b}", "\u{2028}", " \u{a0} ", "")
  expect mentions("From Acme{space}Holdings Ltd.", "Acme Holdings Ltd")
  expect mentions("From Acme{space}Holdings Ltd.", "Acme\u{a0}Holdings\u{a0}Ltd")
}

test "characters that can't be seen don't hide a name, and aren't one" {
  expect mentions("From Hold\u{ad}ings", "Holdings")
  expect mentions("From Holdings", "\u{feff}Hold\u{ad}ings\u{200e}")
  expect mentions("From\u{200b}Acme\u{2122}", "Acme")
  expect not mentions("Call", "\u{200b}")
}

table Word | text: Str {
  acme     | "Acme"
  o        | "O"
  three_m  | "3M"
  muller   | "Müller"
  isik     | "Işık"
  ipek     | "İpek"
  weiss    | "Weiß"
  odos     | "Οδός"
  mir      | "Мир"
  toshiba  | "東芝"
  gas      | "ガス"
  samsung  | "삼성"
}

// What may come between two words, or at either end of a name.
table Joint  | text: Str {
  space      | " "
  no_break   | "\u{a0}"
  comma      | ", "
  stop       | "."
  hyphen     | "-"
  dash       | " \u{2013} "
  apostrophe | "'"
  curly      | "\u{2019}"
  modifier   | "\u{2bc}"
  acute      | "\u{b4}"
  ampersand  | " & "
  dot        | "・"
  trademark  | "™"
}

type Typing = as_it_is | capitals | small | accents_apart | no_accents | full_width

fn Typing.of(self, word: Str) -> Text {
  match self {
    :as_it_is => word
    :capitals => unicode.upper(word)
    :small => unicode.lower(word)
    :accents_apart => unicode.nfd(word)
    :no_accents =>
      retyped(unicode.nfd(word), c => if c is '\u{300}'..='\u{36f}' { none } else { c })
    :full_width =>
      retyped(word, c => if c is '0'..='z' { Char.of(u32(Int(c) + 0xfee0)) } else { c })
  }
}

fn retyped(text: Str, change: fn(Char) -> Char?) -> Text {
  text.char_list().filter_map(change).map(c => "{c}").join("")
}

// A word of a name, as it's stored and as it's typed in notes.
data Spelling { word: Word, stored_joint: Joint, typed_joint: Joint?, typing: Typing }

test "a name is found however its words are typed and joined" (
  first: Spelling,
  rest: List<Spelling>,
) {
  words = [first] + rest.first_items(3) + [Spelling { ..first, word: :acme }]
  name = words.map(each => "{each.word.text}{each.stored_joint.text}").join("")
  typed = words.map(each => "{each.typing.of(each.word.text)}{each.typed_joint?.text else ""}")
  expect mentions("From {typed.join("")} (call)", name)
  expect mentions("今日は{typed.join("")}の監査", name)
  expect not mentions("From {typed[1..].join("")} (call)", name)
  expect not mentions("From {typed[0]}x{typed[1..].join("")} (call)", name)
}

// Two ways to write the same part of a name.
table Alike     | special: Str | plain: Str {
  o_slash       | "Ø"          | "O"
  o_slash_acute | "Ǿ"          | "O"
  l_stroke      | "Ł"          | "L"
  d_stroke      | "Đ"          | "D"
  ash           | "Æ"          | "AE"
  ethel         | "Œ"          | "OE"
  subscripts    | "₀₁₂₃₄₅₆₇₈₉" | "0123456789"
  hamza_above   | "\u{623}"    | "\u{627}"
  hamza_below   | "\u{625}"    | "\u{627}"
  madda         | "\u{622}"    | "\u{627}"
}

data Letter { alike: Alike, is_stored_plain: Bool, is_typed_plain: Bool, typing: Typing }

fn Alike.written(self, is_plain: Bool) -> Str {
  if is_plain { @plain } else { @special }
}

test "a name is found whichever of its letters are stored or typed plainly" (
  first: Letter,
  rest: List<Letter>,
) {
  letters = [first] + rest.first_items(5)
  name = letters.map(each => each.alike.written(each.is_stored_plain)).join("")
  typed = letters.map(each => each.typing.of(each.alike.written(each.is_typed_plain)))
  expect mentions("From {typed.join("")}", name) and hints_at("As for {typed.join("")}", name)
  expect not mentions("From {typed[1..].join("")}", name)
}

table Class | samples: Str {
  small     | "aéøßæｚ"
  capital   | "AÉØẞÆＺ"
  digit     | "07₂９"
}

test "a word ends just where a letter meets a digit, or a capital follows a small letter" {
  (left, right) = (each(Class.all), each(Class.all))
  ends = (left == :digit) != (right == :digit) or (left == :small and right == :capital)
  for a in left.samples.chars {
    for b in right.samples.chars {
      for name in ["bol{a}", "{b}olt"] {
        expect mentions("bol{a}{b}olt", name) == ends
        expect hints_at("bol{a}{b}olt", "{name} Works") == ends
      }

      expect mentions("bol{a}{b}olt", unicode.lower("bol{a}{b}olt"))
    }
  }
}

test "any name that can be seen is found as it's stored" (name: Text) {
  is_visible =
    name.char_list().any(c => unicode.is_letter(c) and not unicode.is_default_ignorable(c))
  expect not is_visible or mentions("From {name} (call)", name)
}

test "a name in a script without spaces is found beside anything" (before: Char, after: Char) {
  expect mentions("{before}東芝{after}", "東芝") and mentions("Q1東芝HQ", "東芝")
}

test "a name that's mostly signs is found by them" {
  name = each("A+", "C++", "!!!", "🚀")
  expect mentions("From {name}, today", name) and not mentions("A call on plan C!", name)
}

test "separate words aren't joined to make a name" {
  expect not mentions("Workshop at a hotel", "ATA")
  expect not mentions("Acme Holdings", "Acme Holdings Ltd")
}

fn hints_at(reason: Str, name: Str) -> Bool { has_part_of_name(folded(reason), name) }

test hints_at {
  "This was dune's", "Dune Holdings Ltd"      => true
  "For DuneHoldings", "Dune Holdings"         => true
  "Leeds work", "The University of Leeds"     => true
  "The end of Acme Ltd", "The Bank of O, Ltd" => false
  "A call", "Plan A"                          => false
  "For A&M", "A&M"                            => true
  "For The Co", "The Co"                      => true
  "Attend at ten", "AT&T Inc."                => false
  "For Acme LLC", "Bolt L.L.C."               => false
  "As for C&O", "C&O Railway"                 => true
  "A call", "A+ Tutors"                       => false
  "A launch", "BoltLaunch Ltd"                => false
  "Bolted on", "Bolt Works"                   => false
}

test "a reason has a word of a name whatever punctuation is inside it, typed or not" {
  pieces = each("AT T", "B Q", "I B M", "McDonald s", "L Oréal", "Coca Cola").words().list()
  (stored, typed) = (each("&", ".", "-", "'", "\u{2019}"), each("", "&", ".", "'"))
  name = "The {pieces.join(stored)}\u{a0}Group, Inc."
  text = "As for {pieces.join(typed)}, today"
  expect hints_at(text, name) and hints_at(unicode.lower(text), name)
  expect not mentions(text, name)
}

fn quotes(reason: Str, notes: Str) -> Bool { quotes_notes(folded(reason), notes) }

test quotes {
  "It was the SECRET merger call", "Secret merger." => true
  "It was a merger", "Secret merger"                => false
  "Called back", "Call"                             => false
  "Anything", ""                                    => false
}

test "long notes are found by how they begin, wherever that ends" {
  notes = "Talked through the takeover of the firm next door, and its price"
  padded = "{"x".repeat(each(0..12))} {notes}"
  expect quotes("See: {padded}", padded) and quotes("See: {padded.first_chars(40)}", padded)
  expect not quotes("See: {padded.first_chars(38)}", padded)
}

test "long notes are cut after 41 characters, and their last letter before the cut isn't needed" {
  (start, rest) = ("x".repeat(39), " and so on")
  expect not quotes("{start}yy", "{start}y") and quotes("{start}yy", "{start}yz")

  // An accent is no letter, and æ is two.
  expect quotes(start, "{start}e\u{301}{rest}")
  expect quotes("{start}ya", "{start}yæ{rest}") and not quotes("{start}y", "{start}yæ{rest}")

  marked = "{start}yカ\u{3099}{rest}"
  expect quotes(marked, marked)
}

test "notes aren't lost among the blanks around them" {
  expect quotes("See N (call)", "N{each("\n", "\u{200b}").repeat(42)}")
  expect quotes("They're slow to pay", "{" ".repeat(42)}Slow to pay")
  expect not quotes("A new slot", "Slow{" ".repeat(42)}")
}

test "any notes that begin with a letter are found as they're stored" (rest: Text, times: u8) {
  notes = "N{rest.repeat(1 + Int(times) % 8)}"
  expect quotes("See {notes} (call)", notes)
}
