// Song cards, and the names that clients use. Each limit is part of a type, so it's checked where a
// value is read from a request or from the disk.
import bytes { Bytes }
import unicode

// The name of a station, a category or a card.
pub type Name = Text where is_name(it)

// An artist or a title.
pub type Label = Text where is_label(it)

// What all the spellings of one artist have in common.
pub type ArtistKey = distinct Text

fn is_name(text: Str) -> Bool {
  1 <= text.size <= 64
    and text.bytes.all(c => c is 'a'..='z' | 'A'..='Z' | '0'..='9' | '-' | '_' | '.')
}

fn is_label(text: Str) -> Bool {
  1 <= text.size <= 200 and not text.char_list().any(c => c.is_unsafe_to_print())
}

pub type Card {
  pub readonly id: Name,
  pub readonly artist: Label,
  pub readonly title: Label,
  pub readonly artist_key: ArtistKey,
}

pub Card is Bytes

pub fn Card.new(id: Name, artist: Label, title: Label) -> Card {
  claim result.id == id and result.artist == artist and result.title == title
  claim result.artist_key == key_of(artist)

  Card { id, artist, title, artist_key: key_of(artist) }
}

// A difference in case, in spacing, in invisible characters or in how an accent was typed mustn't
// let an artist repeat. A key's own key has to be itself, since saved keys come through here again.
pub fn key_of(artist: Str) -> ArtistKey {
  var spaced = ""
  for c in artist.chars {
    if unicode.is_default_ignorable(c) { continue }
    spaced.push_char(if c.is_space() { ' ' } else { c })
  }

  ArtistKey(with_plain_i(unicode.name_key(spaced.words().list().join(" "))))
}

// I is the capital of both i and the Turkish ı, and İ is the Turkish capital of i. So all four have
// to be one letter, where `name_key` keeps ı, and makes İ an i with a second dot.
fn with_plain_i(key: Str) -> Text {
  var plain = ""
  for c in unicode.nfd(key).chars {
    if c == '\u{307}' and plain.ends_with("i") { continue }
    plain.push_char(if c == 'ı' { 'i' } else { c })
  }

  unicode.nfc(plain)
}

expect key_of("The  BEATLES ") == key_of("the\u{a0}beatles")
expect key_of("BEYONCÉ") == key_of("Beyonce\u{301}")
expect key_of("The Who") != key_of("The Guess Who")
