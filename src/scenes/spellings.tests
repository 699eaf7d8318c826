// Which spellings count as one artist.
import server/scenarios
import ../main { expect_takes, send, set_up, sign_on, with_server, with_waterloo }

with scenarios

test "an artist can't repeat under another spelling, but a different name can air" {
  with_server(() => {
    set_up(["CATEGORY hits", "ADD hits c1 Céline Dion | Think Twice"])
    set_up([
      "ADD hits c2 CÉLINE  DION | Ashes",
      "ADD hits c3 Ce\u{301}line\u{a0}Dion | Taking Chances",
    ])
    set_up([
      "ADD hits c4 Celine Dion | Think Twice",
      "ADD hits c5 Céline Dion & Bee Gees | Immortality",
    ])
    sign_on("wxyz", 60)
    for id in ["c1", "c5"] { expect send("wxyz", "TAKE hits 0").starts_with("CARD {id} ") }
    expect send("wxyz", "TAKE hits 0") == "TIMEOUT"
  })
}

test "an invisible character doesn't let an artist repeat" {
  with_server(() => {
    set_up(["CATEGORY hits", "ADD hits m1 Metallica | One"])
    set_up([
      "ADD hits m2 \u{feff}Metallica | Fuel",
      "ADD hits m3 Metal\u{ad}lica\u{200b} | Battery",
    ])
    sign_on("wxyz", 60)
    expect send("wxyz", "TAKE hits 0") == "CARD m1 Metallica | One"
    expect send("wxyz", "TAKE hits 0") == "TIMEOUT"
  })
}

test "a Turkish name in capitals doesn't let its artist repeat" {
  (usual, capitals) = each(("Barış Manço", "BARIŞ MANÇO"), ("Sibel Can", "SİBEL CAN"))
  with_server(() => {
    set_up(["CATEGORY hits", "ADD hits t1 {usual} | Bir", "ADD hits t2 {capitals} | İki"])
    sign_on("wxyz", 60)
    expect send("wxyz", "TAKE hits 0") == "CARD t1 {usual} | Bir"
    expect send("wxyz", "TAKE hits 0") == "TIMEOUT"
  })
}

test "a curly apostrophe doesn't let an artist repeat, and cards keep their spelling" {
  with_server(() => {
    g1 = "g1 Guns N' Roses | Patience"
    g2 = "g2 Guns N’ Roses | Paradise City"
    b1 = "b1 Blondie | Call Me"
    set_up(["CATEGORY hits", "ADD hits {g1}", "ADD hits {g2}", "ADD hits {b1}"])
    sign_on("wxyz", 60)
    for reply in ["CARD {g1}", "CARD {b1}", "TIMEOUT"] {
      expect send("wxyz", "TAKE hits 0") == reply
    }

    expect send("wxyz", "LIST hits") == "OK 3\n{g2}\n{g1}\n{b1}"

    sign_on("kabc", 60)
    for card in [g2, b1] { expect send("kabc", "TAKE hits 0") == "CARD {card}" }
  })
}

test "a symbol for letters counts as them, and a letter that looks like an apostrophe counts too" {
  with_waterloo(() => {
    set_up(["CATEGORY odd", "ADD odd n1 № 1 | One", "ADD odd n2 No. 1 | Two"])
    set_up(["ADD odd h1 Hawai\u{2bb}i | One", "ADD odd h2 Hawai'i | Two"])
    sign_on("wxyz", 60)
    expect_takes("wxyz", "odd", "n1 h1 h2 TIMEOUT")
  })
}

// A new station takes from a new category, which has a card by each artist. Returns the reply to
// its second take.
fn second_take(name: Str, first: Str, second: Str) -> Text {
  set_up(["CATEGORY {name}"])
  set_up(["ADD {name} {name}.1 {first} | One", "ADD {name} {name}.2 {second} | Two"])
  sign_on(name, 60)
  expect send(name, "TAKE {name} 0") == "CARD {name}.1 {first} | One"
  send(name, "TAKE {name} 0")
}

test "punctuation, accents and width don't let an artist repeat" {
  pairs: List<(Text, Text)> = [
    ("Jay-Z", "JayZ"),
    ("Jay-Z", "Jay Z"),
    ("R.E.M.", "rem"),
    ("AC/DC", "AC / DC"),
    ("blink-182", "Blink–182"),
    ("Florence + the Machine", "Florence & The Machine"),
    ("Mötley Crüe", "MOTLEY CRUE"),
    ("Beyoncé", "Beyonce"),
    ("ABBA", "ＡＢＢＡ"),
    ("ガガ", "ｶﾞｶﾞ"),
    ("!!!", "！ ！ ！"),
  ]
  with_server(() => {
    for i, (a, b) in pairs {
      expect second_take("forward{i}", a, b) == "TIMEOUT"
      expect second_take("backward{i}", b, a) == "TIMEOUT"
    }
  })
}

test "names that only look or sound alike are different artists" {
  pairs: List<(Text, Text)> = [
    ("The Beatles", "Beatles"),
    ("P!nk", "Pink"),
    ("MØ", "MO"),
    ("Maroon 5", "Maroon 6"),
    ("ガガ", "カカ"),
    ("राम", "रोम"),
    ("!!!", "???"),
  ]
  with_server(() => {
    for i, (a, b) in pairs { expect second_take("p{i}", a, b) == "CARD p{i}.2 {b} | Two" }
  })
}
