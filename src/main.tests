// Helpers for the tests in scenes/, which run the real main on a simulated network, disk and clock.
// They're here because only main's own tests can start it.
import tasks
import server/scenarios {
  checkpoint, close, kill, move_clock, power_loss, send_sigterm, start, wait, write_bytes,
}

with scenarios

// ## The server and its clock

pub fn with_server(scene: fn()) { with_server_on([], scene) }

// Starts the server on a disk that has these files, each of which is a path and its bytes.
pub fn with_server_on(files: [(Str, [u8])], scene: fn()) {
  scenarios.run(main, settings: ["--listen", "127.0.0.1:8090"], files: files, scene)
}

// Starts a fresh server whose only card is a1, in hits.
pub fn with_waterloo(scene: fn()) {
  with_server(() => {
    set_up(["CATEGORY hits", "ADD hits a1 ABBA | Waterloo"])
    scene()
  })
}

// Sets the clock to the start of that minute of the day.
pub fn set_clock(hour: Int, minute: Int) {
  move_clock(1h * hour + 1m * minute - Duration.from_ms(checkpoint().at % 24h.ms()))
}

// Restarts the server after a kill, and then after a shutdown. Each time, `check` gets the name of
// a new connection.
pub fn after_each_kind_of_restart(check: fn(Str)) {
  kill()
  start([])
  check("killed")

  send_sigterm()
  start([])
  check("stopped")
}

// ## Connections

// Sends a request on the named connection, which stays open. Returns the reply, which is empty if
// none arrives in time.
pub fn send(connection: Str, request: Str, timeout: Duration = 2s) -> Text {
  exchange(connection, "{request}\n", timeout)
}

// Returns what has arrived on the connection, or arrives in time.
pub fn receive(connection: Str, timeout: Duration = 2s) -> Text {
  exchange(connection, "", timeout)
}

// Every reply has to end with a newline, which is left off.
fn exchange(connection: Str, text: Str, timeout: Duration) -> Text {
  reply = write_bytes(connection, text, timeout).bytes().utf8_lossy()
  if reply.is_empty() { return "" }
  reply.strip_suffix("\n") else panic("a reply has no newline: {reply}")
}

// When the reply that was just read arrived, in milliseconds. write_bytes only returns once nothing
// more has come for 100 ms.
pub fn last_reply_at() -> Int { checkpoint().at - 100 }

// Whether the server has closed the connection, or does within a second.
pub fn is_closed(connection: Str) -> Bool { write_bytes(connection, "", 1s).is_closed() }

// ## Requests

pub fn set_up(requests: [Str]) {
  for request in requests { expect send("director", request) == "OK" }
}

// Opens a connection that's named after its station.
pub fn sign_on(station: Str, separation: Int) {
  expect send(station, "STATION {station} {separation}") == "OK"
}

// Leaves wxyz unable to air the only card in hits for two minutes. kabc can air it at any time.
pub fn block_wxyz() {
  set_up(["CATEGORY hits", "ADD hits a1 ABBA | Waterloo"])
  sign_on("wxyz", 2)
  sign_on("kabc", 0)
  expect send("wxyz", "TAKE hits") == "CARD a1 ABBA | Waterloo"
}

// Returns the ids of a category's cards, in order.
pub fn rotation(category: Str) -> Text {
  lines = send("auditor", "LIST {category}").lines().map(line => copy line)
  expect lines[0] == "OK {lines.size - 1}"
  lines[1..].map(line => copy line.cut(' ').0).join(" ")
}

// Sends a take of 0 seconds for each word, and expects that card or TIMEOUT.
pub fn expect_takes(connection: Str, category: Str, expected: Str) {
  for word in expected.words() {
    reply = send(connection, "TAKE {category} 0")
    expect if word == "TIMEOUT" { reply == word } else { reply.starts_with("CARD {word} ") }
  }
}

// Expects DUE to give these lines, which have commas between them here.
pub fn expect_due(connection: Str, category: Str, lines: Str) {
  expect send(connection, "DUE {category}") == lines.replace(", ", "\n")
}

// Makes a change, and expects it to get a waiting station that card within a second.
pub fn expect_served_within_a_second(station: Str, change: Str, card: Str) {
  set_up([change])
  changed_at = last_reply_at()
  expect receive(station) == "CARD {card}"
  expect last_reply_at() <= changed_at + 1_000
}

// ## Tests

test "a category lists its cards in the order they were added, even after a power failure" {
  with_server(() => {
    set_up(["CATEGORY hits", "ADD hits a1 ABBA | Waterloo", "ADD hits b1 Björk | Army of Me"])
    power_loss()
    start([])
    expect send("reader", "CATEGORY hits") == "OK"
    expect send("reader", "LIST hits") == "OK 2\na1 ABBA | Waterloo\nb1 Björk | Army of Me"
  })
}

test "a card can't be added twice, or to a category that doesn't exist" {
  with_server(() => {
    set_up(["CATEGORY hits", "CATEGORY gold", "ADD hits a1 ABBA | Waterloo"])
    expect send("director", "ADD hits a1 ABBA | SOS") == "ERR card_exists"
    expect send("director", "ADD gold a1 ABBA | Waterloo") == "ERR card_exists"
    expect send("director", "ADD jazz a2 ABBA | SOS") == "ERR no_such_category"
    expect send("director", "LIST jazz") == "ERR no_such_category"
    expect rotation("hits") == "a1" and rotation("gold") == ""
  })
}

test "a line that isn't a command closes the connection, and the lines after it aren't run" {
  with_server(() => {
    reply = write_bytes("stranger", "LIST\nHELLO\nCATEGORY hits\n", 2s)
    expect reply.bytes() == "ERR bad_arguments\nERR unknown_command\n" and reply.is_closed()
    expect send("rambler", "x".repeat(1_025)) == "ERR line_too_long"
    expect send("reader", "LIST hits") == "ERR no_such_category"
  })
}

test "a line may have 1,024 bytes, with either line ending" {
  with_server(() => {
    for ending in ["", "\r"] {
      expect send("director", "CATEGORY hits".pad_end(1_024) + ending) == "OK"
    }
  })
}

test "a connection is closed after 24 hours of silence, and no sooner" {
  with_server(() => {
    set_up(["CATEGORY hits"])
    wait(24h - 2s)
    expect not is_closed("director")
    wait(1s)
    expect is_closed("director")
  })
}

test "a line has 30 seconds to arrive, and half of one is never run" {
  with_server(() => {
    set_up(["CATEGORY hits", "ADD hits a1 ABBA | Waterloo"])
    expect write_bytes("director", "CATEGORY", 29s).bytes() == ""
    set_up([" gold"])

    expect not write_bytes("director", "REMOVE a", 20s).is_closed()
    expect not write_bytes("director", "1", 9s).is_closed()
    wait(1s)
    expect is_closed("director")

    expect write_bytes("quitter", "REMOVE a1", 1s).bytes() == ""
    close("quitter")
    wait(1s)
    expect rotation("hits") == "a1"
  })
}

test "a take gives the first card that can air, and sends it to the back" {
  with_server(() => {
    set_up(["CATEGORY hits", "ADD hits a1 ABBA | Waterloo", "ADD hits a2 Abba | SOS"])
    set_up(["ADD hits b1 Blondie | Call Me", "ADD hits c1 Cher | Believe"])
    sign_on("wxyz", 60)
    sign_on("kabc", 60)
    expect send("wxyz", "TAKE hits") == "CARD a1 ABBA | Waterloo"
    expect send("wxyz", "TAKE hits") == "CARD b1 Blondie | Call Me"
    expect rotation("hits") == "a2 c1 a1 b1"

    // Another station's plays don't count.
    expect send("kabc", "TAKE hits") == "CARD a2 Abba | SOS"
  })
}

test "separation holds across categories, connections and a power failure" {
  with_server(() => {
    set_up([
      "CATEGORY hits",
      "ADD hits a1 ABBA | Waterloo",
      "CATEGORY gold",
      "ADD gold a2 ABBA | SOS",
    ])
    sign_on("wxyz", 60)
    expect send("wxyz", "TAKE hits") == "CARD a1 ABBA | Waterloo"

    power_loss()
    start([])
    move_clock(59m)
    expect send("again", "STATION wxyz 60") == "OK"
    expect send("again", "TAKE gold 0") == "TIMEOUT"
    move_clock(1m)
    expect send("again", "TAKE gold") == "CARD a2 ABBA | SOS"
  })
}

test "an artist can't repeat under another spelling, but a different name can air" {
  with_server(() => {
    set_up(["CATEGORY hits", "ADD hits c1 Céline Dion | Think Twice"])
    set_up([
      "ADD hits c2 CÉLINE  DION | Ashes",
      "ADD hits c3 Ce\u{301}line\u{a0}Dion | Taking Chances",
    ])
    set_up([
      "ADD hits c4 Celine Dion | Think Twice",
      "ADD hits c5 Céline Dion & Bee Gees | Immortality",
    ])
    sign_on("wxyz", 60)
    for id in ["c1", "c5"] { expect send("wxyz", "TAKE hits 0").starts_with("CARD {id} ") }
    expect send("wxyz", "TAKE hits 0") == "TIMEOUT"
  })
}

test "an invisible character doesn't let an artist repeat" {
  with_server(() => {
    set_up(["CATEGORY hits", "ADD hits m1 Metallica | One"])
    set_up([
      "ADD hits m2 \u{feff}Metallica | Fuel",
      "ADD hits m3 Metal\u{ad}lica\u{200b} | Battery",
    ])
    sign_on("wxyz", 60)
    expect send("wxyz", "TAKE hits 0") == "CARD m1 Metallica | One"
    expect send("wxyz", "TAKE hits 0") == "TIMEOUT"
  })
}

test "a Turkish name in capitals doesn't let its artist repeat" {
  (usual, capitals) = each(("Barış Manço", "BARIŞ MANÇO"), ("Sibel Can", "SİBEL CAN"))
  with_server(() => {
    set_up(["CATEGORY hits", "ADD hits t1 {usual} | Bir", "ADD hits t2 {capitals} | İki"])
    sign_on("wxyz", 60)
    expect send("wxyz", "TAKE hits 0") == "CARD t1 {usual} | Bir"
    expect send("wxyz", "TAKE hits 0") == "TIMEOUT"
  })
}

test "a curly apostrophe doesn't let an artist repeat, and cards keep their spelling" {
  with_server(() => {
    g1 = "g1 Guns N' Roses | Patience"
    g2 = "g2 Guns N’ Roses | Paradise City"
    b1 = "b1 Blondie | Call Me"
    set_up(["CATEGORY hits", "ADD hits {g1}", "ADD hits {g2}", "ADD hits {b1}"])
    sign_on("wxyz", 60)
    for reply in ["CARD {g1}", "CARD {b1}", "TIMEOUT"] {
      expect send("wxyz", "TAKE hits 0") == reply
    }

    expect send("wxyz", "LIST hits") == "OK 3\n{g2}\n{g1}\n{b1}"

    sign_on("kabc", 60)
    for card in [g2, b1] { expect send("kabc", "TAKE hits 0") == "CARD {card}" }
  })
}

// A new station takes from a new category, which has a card by each artist. Returns the reply to
// its second take.
fn second_take(name: Str, first: Str, second: Str) -> Text {
  set_up(["CATEGORY {name}"])
  set_up(["ADD {name} {name}.1 {first} | One", "ADD {name} {name}.2 {second} | Two"])
  sign_on(name, 60)
  expect send(name, "TAKE {name} 0") == "CARD {name}.1 {first} | One"
  send(name, "TAKE {name} 0")
}

test "punctuation, accents and width don't let an artist repeat" {
  pairs: List<(Text, Text)> = [
    ("Jay-Z", "JayZ"),
    ("Jay-Z", "Jay Z"),
    ("R.E.M.", "rem"),
    ("AC/DC", "AC / DC"),
    ("blink-182", "Blink–182"),
    ("Florence + the Machine", "Florence & The Machine"),
    ("Mötley Crüe", "MOTLEY CRUE"),
    ("Beyoncé", "Beyonce"),
    ("ABBA", "ＡＢＢＡ"),
    ("ガガ", "ｶﾞｶﾞ"),
    ("!!!", "！ ！ ！"),
  ]
  with_server(() => {
    for i, (a, b) in pairs {
      expect second_take("forward{i}", a, b) == "TIMEOUT"
      expect second_take("backward{i}", b, a) == "TIMEOUT"
    }
  })
}

test "names that only look or sound alike are different artists" {
  pairs: List<(Text, Text)> = [
    ("The Beatles", "Beatles"),
    ("P!nk", "Pink"),
    ("MØ", "MO"),
    ("Maroon 5", "Maroon 6"),
    ("ガガ", "カカ"),
    ("राम", "रोम"),
    ("!!!", "???"),
  ]
  with_server(() => {
    for i, (a, b) in pairs { expect second_take("p{i}", a, b) == "CARD p{i}.2 {b} | Two" }
  })
}

test "a longer separation applies to earlier plays" {
  with_server(() => {
    set_up(["CATEGORY hits", "ADD hits a1 ABBA | Waterloo", "ADD hits b1 Blondie | Call Me"])
    sign_on("wxyz", 10)
    expect send("wxyz", "TAKE hits") == "CARD a1 ABBA | Waterloo"
    move_clock(48h)
    expect send("wxyz", "TAKE hits") == "CARD b1 Blondie | Call Me"
    sign_on("wxyz", 72 * 60)
    expect send("wxyz", "TAKE hits 0") == "TIMEOUT"
  })
}

test "a take needs a station and a category" {
  with_server(() => {
    set_up(["CATEGORY hits", "ADD hits a1 ABBA | Waterloo"])
    expect send("wxyz", "TAKE hits") == "ERR no_station"
    sign_on("wxyz", 60)
    expect send("wxyz", "TAKE jazz") == "ERR no_such_category"
  })
}

test "a station that takes from two categories at once gets an artist only once" {
  with_server(() => {
    set_up(["CATEGORY c0", "ADD c0 a0 ABBA | SOS", "CATEGORY c1", "ADD c1 a1 ABBA | SOS"])
    for i in 0..2 { expect send("studio-{i}", "STATION wxyz 60") == "OK" }
    replies = simulate(only: [], () => tasks.map_index(2, i => send("studio-{i}", "TAKE c{i} 1")))
    expect replies == ["CARD a0 ABBA | SOS", "TIMEOUT"]
      or replies == ["TIMEOUT", "CARD a1 ABBA | SOS"]
  })
}

test "a card that's moved leaves its category, and can serve a station that's waiting" {
  with_server(() => {
    block_wxyz()
    set_up(["CATEGORY new", "ADD new b1 Blondie | Call Me"])
    expect send("director", "MOVE b1 jazz") == "ERR no_such_category"
    expect send("director", "MOVE z9 hits") == "ERR no_such_card"
    expect rotation("new") == "b1"

    expect send("wxyz", "TAKE hits") == ""
    set_up(["MOVE b1 hits"])
    expect receive("wxyz") == "CARD b1 Blondie | Call Me"
    expect rotation("new") == "" and rotation("hits") == "a1 b1"
  })
}

test "removing a card and adding it again doesn't let its artist repeat" {
  with_server(() => {
    block_wxyz()
    set_up(["REMOVE a1"])
    expect send("director", "REMOVE a1") == "ERR no_such_card"
    expect rotation("hits") == ""

    set_up(["ADD hits a1 ABBA | Waterloo"])
    expect send("wxyz", "TAKE hits 0") == "TIMEOUT"
  })
}

test "a blank line isn't a command, and nor is one in lower case or with a tab after it" {
  with_waterloo(() => {
    for i, line in ["", "list hits", "LIST\thits"] {
      reply = write_bytes("stranger-{i}", "{line}\n", 2s)
      expect reply.bytes() == "ERR unknown_command\n" and reply.is_closed()
    }
  })
}

test "an artist or a title can't have a tab, or a mark that changes the direction of text" {
  with_waterloo(() => {
    for request in ["ADD hits b1", "EDIT a1"] {
      for song in ["Blondie | Call\u{202e} Me", "Blon\tdie | Call Me"] {
        expect send("director", "{request} {song}") == "ERR bad_arguments"
      }
    }

    expect send("director", "LIST hits") == "OK 1\na1 ABBA | Waterloo"
  })
}

test "where two refusals apply, MOVE names the card, and ADD the category" {
  with_waterloo(() => {
    expect send("director", "MOVE z9 jazz") == "ERR no_such_card"
    expect send("director", "ADD jazz a1 ABBA | SOS") == "ERR no_such_category"
  })
}

test "case matters in the name of a station or a category" {
  with_waterloo(() => {
    set_up(["STATION wxyz 60"])
    expect send("director", "TAKE hits 0") == "CARD a1 ABBA | Waterloo"
    expect send("director", "TAKE hits 0") == "TIMEOUT"

    set_up(["STATION WXYZ 60"])
    expect send("director", "TAKE Hits 0") == "ERR no_such_category"
    expect send("director", "TAKE hits 0") == "CARD a1 ABBA | Waterloo"
  })
}

test "a symbol for letters counts as them, and a letter that looks like an apostrophe counts too" {
  with_waterloo(() => {
    set_up(["CATEGORY odd", "ADD odd n1 № 1 | One", "ADD odd n2 No. 1 | Two"])
    set_up(["ADD odd h1 Hawai\u{2bb}i | One", "ADD odd h2 Hawai'i | Two"])
    sign_on("wxyz", 60)
    expect_takes("wxyz", "odd", "n1 h1 h2 TIMEOUT")
  })
}
