// Song cards, and the names that clients use. Each limit is part of a type, so it's checked where a
// value is read from a request or from the disk.
import bytes { Bytes }
import unicode

// The name of a station, a category or a card.
pub type Name = Text where is_name(it)

// An artist or a title.
pub type Label = Text where is_label(it)

// What all the spellings of one artist have in common.
pub type ArtistKey = distinct Text

// The same for a title.
pub type TitleKey = distinct Text

// What all the cards of one song have in common.
pub data SongKey { artist: ArtistKey, title: TitleKey }

pub SongKey is Bytes

fn is_name(text: Str) -> Bool {
  1 <= text.size <= 64
    and text.bytes.all(c => c is 'a'..='z' | 'A'..='Z' | '0'..='9' | '-' | '_' | '.')
}

fn is_label(text: Str) -> Bool {
  1 <= text.size <= 200 and not text.char_list().any(c => c.is_unsafe_to_print())
}

pub type Card {
  pub readonly id: Name,
  pub readonly artist: Label,
  pub readonly title: Label,
  pub readonly song: SongKey,
}

pub Card is Bytes {
  is_saved = true
  version = 2
  fn upgrade(take old: CardV1) -> Card { Card(old.id, old.artist, old.title) }
}

// A card as it was saved before titles had keys.
data CardV1 { id: Name, artist: Label, title: Label, artist_key: ArtistKey }

pub CardV1 is Bytes

pub fn Card.new(id: Name, artist: Label, title: Label) -> Card {
  claim result.id == id and result.artist == artist and result.title == title
  claim result.song == song_of(artist, title)

  Card { id, artist, title, song: song_of(artist, title) }
}

pub fn format_card(card: Card) -> Text { "{card.id} {card.artist} | {card.title}" }

// Titles are compared by the rule for artists, and apart from the artist.
pub fn song_of(artist: Str, title: Str) -> SongKey {
  claim result.artist == key_of(artist) and Text(result.title) == Text(key_of(title))

  SongKey { artist: key_of(artist), title: TitleKey(Text(key_of(title))) }
}

// Two artists are one if they have the same letters and digits, by the rule in README.md. Saved
// keys come through here again, so a name's key from this build or an earlier one has to give the
// same key as the name does.
pub fn key_of(artist: Str) -> ArtistKey {
  plain = plain_form(artist)
  symbols_count = not plain.chars.any(c => is_letter_or_digit(c))

  var key = ""
  for c in plain.chars {
    if c.is_space() or is_accent(c) { continue }
    if symbols_count or is_letter_or_digit(c) or is_mark(c) { key.push_char(c) }
  }

  ArtistKey(unicode.nfc(key))  // Marks that have come together are put in order.
}

// The name with no case, invisible characters or compatibility forms, and with its marks apart from
// their letters.
fn plain_form(name: Str) -> Text {
  var visible = ""
  for c in name.chars {
    if not unicode.is_default_ignorable(c) { visible.push_char(c) }
  }

  // Case is folded twice, as in Unicode's compatibility caseless match, since ℡ becomes TEL.
  folded = unicode.fold_full(unicode.nfkd(unicode.name_key(visible)))

  // I is the capital of both i and the Turkish ı, so they have to be one letter.
  unicode.nfd(folded).replace("ı", "i")
}

fn is_letter_or_digit(c: Char) -> Bool {
  unicode.is_letter(c) or unicode.category(c) is :decimal_number | :letter_number | :other_number
}

fn is_mark(c: Char) -> Bool {
  unicode.category(c) is :nonspacing_mark | :spacing_mark | :enclosing_mark
}

fn is_accent(c: Char) -> Bool { c is '\u{300}'..='\u{36f}' }

expect key_of("The  BEATLES ") == key_of("the\u{a0}beatles")
expect key_of("BEYONCÉ") == key_of("Beyonce\u{301}")
expect key_of("R.E.M.") == key_of("ｒｅｍ")
expect key_of("The Who") != key_of("The Guess Who")
