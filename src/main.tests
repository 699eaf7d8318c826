// Helpers for the tests in scenes/, which run the real main on a simulated network, disk and clock.
// They're here because only main's own tests can start it.
import server/scenarios {
  checkpoint, close, kill, move_clock, power_loss, send_sigterm, start, wait, write_bytes,
}

with scenarios

// ## The server and its clock

pub fn with_server(scene: fn()) { with_server_on([], scene) }

// Starts the server on a disk that has these files, each of which is a path and its bytes.
pub fn with_server_on(files: [(Str, [u8])], scene: fn()) {
  scenarios.run(main, settings: ["--listen", "127.0.0.1:8090"], files: files, scene)
}

// Starts a fresh server whose only card is a1, in hits.
pub fn with_waterloo(scene: fn()) {
  with_server(() => {
    set_up(["CATEGORY hits", "ADD hits a1 ABBA | Waterloo"])
    scene()
  })
}

// Sets the clock to the start of that minute of the day.
pub fn set_clock(hour: Int, minute: Int) {
  move_clock(1h * hour + 1m * minute - Duration.from_ms(checkpoint().at % 24h.ms()))
}

// Restarts the server after a kill, and then after a shutdown. Each time, `check` gets the name of
// a new connection.
pub fn after_each_kind_of_restart(check: fn(Str)) {
  kill()
  start([])
  check("killed")

  send_sigterm()
  start([])
  check("stopped")
}

// ## Connections

// Sends a request on the named connection, which stays open. Returns the reply, which is empty if
// none arrives in time.
pub fn send(connection: Str, request: Str, timeout: Duration = 2s) -> Text {
  exchange(connection, "{request}\n", timeout)
}

// Returns what has arrived on the connection, or arrives in time.
pub fn receive(connection: Str, timeout: Duration = 2s) -> Text {
  exchange(connection, "", timeout)
}

// Every reply has to end with a newline, which is left off.
fn exchange(connection: Str, text: Str, timeout: Duration) -> Text {
  reply = write_bytes(connection, text, timeout).bytes().utf8_lossy()
  if reply.is_empty() { return "" }
  reply.strip_suffix("\n") else panic("a reply has no newline: {reply}")
}

// When the reply that was just read arrived, in milliseconds. write_bytes only returns once nothing
// more has come for 100 ms.
pub fn last_reply_at() -> Int { checkpoint().at - 100 }

// Whether the server has closed the connection, or does within a second.
pub fn is_closed(connection: Str) -> Bool { write_bytes(connection, "", 1s).is_closed() }

// ## Requests

pub fn set_up(requests: [Str]) {
  for request in requests { expect send("director", request) == "OK" }
}

// Opens a connection that's named after its station.
pub fn sign_on(station: Str, separation: Int) {
  expect send(station, "STATION {station} {separation}") == "OK"
}

// Leaves wxyz unable to air the only card in hits for two minutes. kabc can air it at any time.
pub fn block_wxyz() {
  set_up(["CATEGORY hits", "ADD hits a1 ABBA | Waterloo"])
  sign_on("wxyz", 2)
  sign_on("kabc", 0)
  expect send("wxyz", "TAKE hits") == "CARD a1 ABBA | Waterloo"
}

// Returns the ids of a category's cards, in order.
pub fn rotation(category: Str) -> Text {
  lines = send("auditor", "LIST {category}").lines().map(line => copy line)
  expect lines[0] == "OK {lines.size - 1}"
  lines[1..].map(line => copy line.cut(' ').0).join(" ")
}

// Sends a take of 0 seconds for each word, and expects that card or TIMEOUT.
pub fn expect_takes(connection: Str, category: Str, expected: Str) {
  for word in expected.words() {
    reply = send(connection, "TAKE {category} 0")
    expect if word == "TIMEOUT" { reply == word } else { reply.starts_with("CARD {word} ") }
  }
}

// Expects DUE to give these lines, which have commas between them here.
pub fn expect_due(connection: Str, category: Str, lines: Str) {
  expect send(connection, "DUE {category}") == lines.replace(", ", "\n")
}

// Makes a change, and expects it to get a waiting station that card within a second.
pub fn expect_served_within_a_second(station: Str, change: Str, card: Str) {
  set_up([change])
  changed_at = last_reply_at()
  expect receive(station) == "CARD {card}"
  expect last_reply_at() <= changed_at + 1_000
}

// ## Tests

test "a category lists its cards in the order they were added, even after a power failure" {
  with_server(() => {
    set_up(["CATEGORY hits", "ADD hits a1 ABBA | Waterloo", "ADD hits b1 Björk | Army of Me"])
    power_loss()
    start([])
    expect send("reader", "CATEGORY hits") == "OK"
    expect send("reader", "LIST hits") == "OK 2\na1 ABBA | Waterloo\nb1 Björk | Army of Me"
  })
}

test "a card can't be added twice, or to a category that doesn't exist" {
  with_server(() => {
    set_up(["CATEGORY hits", "CATEGORY gold", "ADD hits a1 ABBA | Waterloo"])
    expect send("director", "ADD hits a1 ABBA | SOS") == "ERR card_exists"
    expect send("director", "ADD gold a1 ABBA | Waterloo") == "ERR card_exists"
    expect send("director", "ADD jazz a2 ABBA | SOS") == "ERR no_such_category"
    expect send("director", "LIST jazz") == "ERR no_such_category"
    expect rotation("hits") == "a1" and rotation("gold") == ""
  })
}

test "a line that isn't a command closes the connection, and the lines after it aren't run" {
  with_server(() => {
    reply = write_bytes("stranger", "LIST\nHELLO\nCATEGORY hits\n", 2s)
    expect reply.bytes() == "ERR bad_arguments\nERR unknown_command\n" and reply.is_closed()
    expect send("rambler", "x".repeat(1_025)) == "ERR line_too_long"
    expect send("reader", "LIST hits") == "ERR no_such_category"
  })
}

test "a line may have 1,024 bytes, with either line ending" {
  with_server(() => {
    for ending in ["", "\r"] {
      expect send("director", "CATEGORY hits".pad_end(1_024) + ending) == "OK"
    }
  })
}

test "a connection is closed after 24 hours of silence, and no sooner" {
  with_server(() => {
    set_up(["CATEGORY hits"])
    wait(24h - 2s)
    expect not is_closed("director")
    wait(1s)
    expect is_closed("director")
  })
}

test "a line has 30 seconds to arrive, and half of one is never run" {
  with_server(() => {
    set_up(["CATEGORY hits", "ADD hits a1 ABBA | Waterloo"])
    expect write_bytes("director", "CATEGORY", 29s).bytes() == ""
    set_up([" gold"])

    expect not write_bytes("director", "REMOVE a", 20s).is_closed()
    expect not write_bytes("director", "1", 9s).is_closed()
    wait(1s)
    expect is_closed("director")

    expect write_bytes("quitter", "REMOVE a1", 1s).bytes() == ""
    close("quitter")
    wait(1s)
    expect rotation("hits") == "a1"
  })
}

test "a card that's moved leaves its category, and can serve a station that's waiting" {
  with_server(() => {
    block_wxyz()
    set_up(["CATEGORY new", "ADD new b1 Blondie | Call Me"])
    expect send("director", "MOVE b1 jazz") == "ERR no_such_category"
    expect send("director", "MOVE z9 hits") == "ERR no_such_card"
    expect rotation("new") == "b1"

    expect send("wxyz", "TAKE hits") == ""
    set_up(["MOVE b1 hits"])
    expect receive("wxyz") == "CARD b1 Blondie | Call Me"
    expect rotation("new") == "" and rotation("hits") == "a1 b1"
  })
}

test "a blank line isn't a command, and nor is one in lower case or with a tab after it" {
  with_waterloo(() => {
    for i, line in ["", "list hits", "LIST\thits"] {
      reply = write_bytes("stranger-{i}", "{line}\n", 2s)
      expect reply.bytes() == "ERR unknown_command\n" and reply.is_closed()
    }
  })
}

test "an artist or a title can't have a tab, or a mark that changes the direction of text" {
  with_waterloo(() => {
    for request in ["ADD hits b1", "EDIT a1"] {
      for song in ["Blondie | Call\u{202e} Me", "Blon\tdie | Call Me"] {
        expect send("director", "{request} {song}") == "ERR bad_arguments"
      }
    }

    expect send("director", "LIST hits") == "OK 1\na1 ABBA | Waterloo"
  })
}

test "where two refusals apply, MOVE names the card, and ADD the category" {
  with_waterloo(() => {
    expect send("director", "MOVE z9 jazz") == "ERR no_such_card"
    expect send("director", "ADD jazz a1 ABBA | SOS") == "ERR no_such_category"
  })
}
