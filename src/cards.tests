// The claims about separation compare keys, so these tests say which spellings share one.

table Letter | text: Str {
  a          | "a"
  e          | "e"
  e_acute    | "é"
  i          | "i"
  i_acute    | "í"
  o_slash    | "ø"
  s_cedilla  | "ş"
  sigma      | "σ"
  han        | "한"
  digit      | "2"
  ampersand  | "&"
}

type Typing = plain | upper | decomposed | hidden_before(u16) | hidden_inside(u16)
type Word = List<(Letter, Typing)> where not it.is_empty()

table Gap | text: Str {
  space   | " "
  double  | "  "
  fixed   | "\u{a0}"
  wide    | "\u{3000}"
  padded  | " \u{200b} "
}

fn chars_with(property: Str) -> List<Char> {
  ranges = unicode.property_ranges(property) else panic("it isn't a property")
  var chars = List<Char>()
  for range in ranges.chunks(2) {
    for code in range[0]..=range[1] {
      if Char.of(u32(code)) is some(c) { chars.push(c) }
    }
  }

  chars
}

const invisibles: List<Char> = chars_with("Default_Ignorable_Code_Point")

fn Letter.typed(self, typing: Typing) -> Text {
  match typing {
    :plain => @text
    :upper => unicode.upper(@text)
    :decomposed => unicode.nfd(@text)
    :hidden_before(n) => "{invisibles[n % invisibles.size]}{@text}"
    :hidden_inside(n) =>
      unicode.nfd(@text).char_list().map(c => "{c}{invisibles[n % invisibles.size]}").join("")
  }
}

data Spelling { words: List<Word>, gap: Gap }

fn Spelling.typed(self) -> Text {
  @words.map(word => word.map(((letter, typing)) => letter.typed(typing)).join("")).join(@gap.text)
}

fn Spelling.plain(self) -> Text {
  @words.map(word => word.map(((letter, _)) => copy letter.text).join("")).join(" ")
}

test "two spellings are one artist exactly when they read the same" (a: Spelling, b: Spelling) {
  expect key_of(a.typed()) == key_of(a.plain())
  expect (key_of(a.typed()) == key_of(b.typed())) == (a.plain() == b.plain())
}

test "no invisible character makes another artist, wherever it is" {
  name = "Mo\u{301} Z"
  for c in invisibles {
    for at in [0, 1, 2, 4, 5, 6] { expect key_of("{name[..at]}{c}{name[at..]}") == key_of(name) }
  }
}

// These change, combine or swap places when their case is folded or their accents are sorted.
const awkward: List<Char> =
  "iIıİįαᾳΐßẞǰ \u{a0}\u{200b}\u{34f}\u{301}\u{307}\u{315}\u{323}\u{345}\u{1112}\u{1161}".char_list()

test "a key's key is itself, so a restart never parts a play from its cards" (
  any_text: Text,
  picks: List<u8>,
) {
  for artist in [any_text, picks.map(n => "{awkward[n % awkward.size]}").join("")] {
    key = key_of(artist)
    expect key_of(Text(key)) == key
  }
}

test "no letter's case makes another artist, in any alphabet" {
  for c in chars_with("Cased") {
    name = "a{c}b {c}"
    for other in [unicode.upper(name), unicode.lower(name), unicode.lower_simple(name)] {
      expect key_of(other) == key_of(name)
    }
  }
}
