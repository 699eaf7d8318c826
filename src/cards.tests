// The claims about separation compare keys, so these tests say which spellings share one.

// `variant` is a compatibility form of `text`, and `reading` is what counts of either.
table Letter | text: Str | variant: Str   | reading: Str {
  a          | "a"       | "ａ"           | "a"
  e          | "e"       | "Ⓔ"            | "e"
  e_acute    | "é"       | "ｅ\u{301}"    | "e"
  i          | "i"       | "Ⅰ"            | "i"
  i_acute    | "í"       | "𝚤\u{301}"     | "i"
  o          | "o"       | "º"            | "o"
  o_slash    | "ø"       | "\u{107a2}"    | "ø"
  s_cedilla  | "ş"       | "ſ\u{327}"     | "s"
  sigma      | "σ"       | "𝚺"            | "σ"
  han        | "한"      | "ㅎㅏ\u{11ab}" | "한"
  ka         | "カ"      | "ｶ"            | "カ"
  ga         | "ガ"      | "ｶﾞ"           | "ガ"
  digit      | "2"       | "²"            | "2"
  ampersand  | "&"       | "＆"           | "&"
  plus       | "+"       | "⁺"            | "+"
}

type Typing =
  | plain
  | upper
  | decomposed
  | variant
  | accented(u8)
  | hidden_before(u16)
  | hidden_inside(u16)

type Word = List<(Letter, Typing)> where not it.is_empty()

table Gap | text: Str {
  nothing | ""
  space   | " "
  double  | "  "
  fixed   | "\u{a0}"
  wide    | "\u{3000}"
  padded  | " \u{200b} "
}

fn chars_with(property: Str) -> List<Char> {
  ranges = unicode.property_ranges(property) else panic("it isn't a property")
  var chars = List<Char>()
  for range in ranges.chunks(2) {
    for code in range[0]..=range[1] {
      if Char.of(u32(code)) is some(c) { chars.push(c) }
    }
  }

  chars
}

const invisibles: List<Char> = chars_with("Default_Ignorable_Code_Point")

// All the marks from U+0300 to U+036F but U+0345, whose capital is the letter Ι.
const accents: List<Char> = chars_with("M").filter(c => 0x300 <= Int(c) <= 0x36f and c != '\u{345}')

fn Letter.typed(self, typing: Typing) -> Text {
  match typing {
    :plain => @text
    :upper => unicode.upper(@text)
    :decomposed => unicode.nfd(@text)
    :variant => @variant
    :accented(n) => "{@text}{accents[n % accents.size]}"
    :hidden_before(n) => "{invisibles[n % invisibles.size]}{@text}"
    :hidden_inside(n) =>
      unicode.nfd(@text).char_list().map(c => "{c}{invisibles[n % invisibles.size]}").join("")
  }
}

data Spelling { words: List<Word>, gap: Gap }

fn Spelling.typed(self) -> Text {
  @words.map(word => word.map(((letter, typing)) => letter.typed(typing)).join("")).join(@gap.text)
}

// The letters and digits in order, or the punctuation and symbols if there are none.
fn Spelling.plain(self) -> Text {
  all = @words.flat_map(word => word.map(((letter, _)) => letter))
  letters = all.filter(letter => letter is not :ampersand | :plus)
  (if letters.is_empty() { all } else { letters }).map(letter => copy letter.reading).join("")
}

test "two spellings are one artist exactly when they read the same" (a: Spelling, b: Spelling) {
  expect key_of(a.typed()) == key_of(a.plain())
  expect (key_of(a.typed()) == key_of(b.typed())) == (a.plain() == b.plain())
}

// The visible characters in these general categories that aren't another form of something else.
fn plain_chars(categories: [Str]) -> List<Char> {
  categories
    .flat_map(category => chars_with(category))
    .filter(c => not unicode.is_default_ignorable(c) and unicode.nfkd("{c}") == "{c}")
}

test "no punctuation or symbol counts, unless the name has no letter or digit" {
  for c in plain_chars(["P", "S"]) {
    expect key_of("{c}a{c}2{c}") == key_of("a2") and key_of("2{c}") == key_of("2")
    expect key_of("! {c}") == key_of("!{c}") and key_of("!{c}") != key_of("!")
  }
}

test "no space or accent counts, in any name" {
  for c in chars_with("Z") + accents {
    expect key_of("{c}a{c}b{c}") == key_of("ab") and key_of("{c}!{c}?{c}") == key_of("!?")
  }
}

test "every letter, every digit and every mark but an accent counts" {
  for c in plain_chars(["L", "N"]) {
    expect key_of("a{c}") != key_of("a") and key_of("!{c}") == key_of("{c}")
  }

  for c in plain_chars(["M"]).filter(c => c is not '\u{300}'..='\u{36f}') {
    expect key_of("a{c}") != key_of("a") and key_of("!{c}") != key_of("?{c}")
  }
}

// Case and compatibility forms are made plain before accents and symbols are left out.
expect key_of("ᾳ") == key_of("ΑΙ") and key_of("ᾳ") != key_of("α")
expect key_of("ABBA™") == key_of("ABBA TM") and key_of("ABBA®") == key_of("ABBA")

test "every compatibility form counts as its plain form" {
  for c in chars_with("Grapheme_Base") + chars_with("Grapheme_Extend") {
    plain = unicode.nfkd("{c}")
    if plain == "{c}" { continue }
    expect key_of("{c}") == key_of(plain) and key_of("a{c}b") == key_of("a{plain}b")
  }
}

test "no invisible character makes another artist, wherever it is" {
  name = "Mo\u{301} Z"
  for c in invisibles {
    for at in [0, 1, 2, 4, 5, 6] { expect key_of("{name[..at]}{c}{name[at..]}") == key_of(name) }
  }
}

// The key that builds saved while spaces, punctuation and accents counted. Data may still hold it.
fn earlier_key(artist: Str) -> Text {
  var spaced = ""
  for c in artist.chars {
    if unicode.is_default_ignorable(c) { continue }
    spaced.push_char(if c.is_space() { ' ' } else { c })
  }

  var plain = ""
  for c in unicode.nfd(unicode.name_key(spaced.words().list().join(" "))).chars {
    if c == '\u{307}' and plain.ends_with("i") { continue }
    plain.push_char(if c == 'ı' { 'i' } else { c })
  }

  unicode.nfc(plain)
}

// A play is saved by its key alone. If this holds, then two spellings that shared an earlier key
// still share one.
fn expect_saved_keys_to_match(artist: Str) {
  key = key_of(artist)
  expect key_of(Text(key)) == key
  expect key_of(earlier_key(artist)) == key
}

// These change, combine or swap places when their case is folded, their marks are sorted or what's
// between them is left out.
const awkward: List<Char> = [
  "iIıİį𝚤αᾳͺΐßẞǰ™´゛ｶﾞ-≠ \u{a0}\u{200b}\u{34f}\u{301}\u{307}\u{315}\u{323}\u{345}",
  "\u{5b0}\u{93c}\u{94d}\u{3099}\u{1112}\u{1161}",
].flat_map(text => text.char_list())

test "neither a restart nor a new build parts a play from its cards" (
  any_text: Text,
  picks: List<u8>,
) {
  expect_saved_keys_to_match(any_text)
  expect_saved_keys_to_match(picks.map(n => "{awkward[n % awkward.size]}").join(""))
}

test "saved keys still match for every character, and any three awkward ones" {
  for c in chars_with("Grapheme_Base") + chars_with("Grapheme_Extend") {
    expect_saved_keys_to_match("{c}")
  }

  for a in awkward {
    for b in awkward {
      for c in awkward { expect_saved_keys_to_match("{a}{b}{c}") }
    }
  }
}

test "no letter's case makes another artist, in any alphabet" {
  for c in chars_with("Cased") {
    name = "a{c}b {c}"
    for other in [unicode.upper(name), unicode.lower(name), unicode.lower_simple(name)] {
      expect key_of(other) == key_of(name)
    }
  }
}

fn is_waterloo(artist: Str, title: Str) -> Bool {
  song_of(artist, title) == song_of("ABBA", "Waterloo")
}

test is_waterloo {
  "A.B.B.A.", "WATERLOO!"         => true
  "ＡＢＢＡ", "Wáter loo"         => true
  "ABBA", "Waterloo (Live)"       => false
  "Stonewall Jackson", "Waterloo" => false
  "AB", "BA Waterloo"             => false
  "Waterloo", "ABBA"              => false
}

// A title with no letter or digit keeps its symbols, even if its artist has letters.
expect song_of("Ed Sheeran", "+") != song_of("Ed Sheeran", "÷")

test "two titles are one song exactly when they read the same" (a: Spelling, b: Spelling) {
  expect (song_of("ABBA", a.typed()) == song_of("ABBA", b.typed())) == (a.plain() == b.plain())
}

test "a card that was saved before titles had keys is read with its song" {
  saved = CardV1 { id: "a1", artist: "ABBA", title: "S.O.S.", artist_key: ArtistKey("abba") }
  expect bytes.try_decode<Card>(bytes.encode(saved))?.song == song_of("ABBA", "SOS")
}
