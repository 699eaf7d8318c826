// Helpers for the tests in scenes/, which run the real main on a simulated network, disk and clock.
// They're here because only main's own tests can start it.
import server/scenarios { checkpoint, kill, move_clock, send_sigterm, start, write_bytes }

// ## The server and its clock

pub fn with_server(scene: fn()) { with_server_on([], scene) }

// Starts the server on a disk that has these files, each of which is a path and its bytes.
pub fn with_server_on(files: [(Str, [u8])], scene: fn()) {
  scenarios.run(main, settings: ["--listen", "127.0.0.1:8090"], files: files, scene)
}

// Starts a fresh server whose only card is a1, in hits.
pub fn with_waterloo(scene: fn()) {
  with_server(() => {
    set_up(["CATEGORY hits", "ADD hits a1 ABBA | Waterloo"])
    scene()
  })
}

// Sets the clock to the start of that minute of the day.
pub fn set_clock(hour: Int, minute: Int) {
  move_clock(1h * hour + 1m * minute - Duration.from_ms(checkpoint().at % 24h.ms()))
}

// Restarts the server after a kill, and then after a shutdown. Each time, `check` gets the name of
// a new connection.
pub fn after_each_kind_of_restart(check: fn(Str)) {
  kill()
  start([])
  check("killed")

  send_sigterm()
  start([])
  check("stopped")
}

// ## Connections

// Sends a request on the named connection, which stays open. Returns the reply, which is empty if
// none arrives in time.
pub fn send(connection: Str, request: Str, timeout: Duration = 2s) -> Text {
  exchange(connection, "{request}\n", timeout)
}

// Returns what has arrived on the connection, or arrives in time.
pub fn receive(connection: Str, timeout: Duration = 2s) -> Text {
  exchange(connection, "", timeout)
}

// Every reply has to end with a newline, which is left off.
fn exchange(connection: Str, text: Str, timeout: Duration) -> Text {
  reply = write_bytes(connection, text, timeout).bytes().utf8_lossy()
  if reply.is_empty() { return "" }
  reply.strip_suffix("\n") else panic("a reply has no newline: {reply}")
}

// When the reply that was just read arrived, in milliseconds. write_bytes only returns once nothing
// more has come for 100 ms.
pub fn last_reply_at() -> Int { checkpoint().at - 100 }

// Whether the server has closed the connection, or does within a second.
pub fn is_closed(connection: Str) -> Bool { write_bytes(connection, "", 1s).is_closed() }

// ## Requests

pub fn set_up(requests: [Str]) {
  for request in requests { expect send("director", request) == "OK" }
}

// Opens a connection that's named after its station.
pub fn sign_on(station: Str, separation: Int) {
  expect send(station, "STATION {station} {separation}") == "OK"
}

// Leaves wxyz unable to air the only card in hits for two minutes. kabc can air it at any time.
pub fn block_wxyz() {
  set_up(["CATEGORY hits", "ADD hits a1 ABBA | Waterloo"])
  sign_on("wxyz", 2)
  sign_on("kabc", 0)
  expect send("wxyz", "TAKE hits") == "CARD a1 ABBA | Waterloo"
}

// Returns the ids of a category's cards, in order.
pub fn rotation(category: Str) -> Text {
  lines = send("auditor", "LIST {category}").lines().map(line => copy line)
  expect lines[0] == "OK {lines.size - 1}"
  lines[1..].map(line => copy line.cut(' ').0).join(" ")
}

// Sends a take of 0 seconds for each word, and expects that card or TIMEOUT.
pub fn expect_takes(connection: Str, category: Str, expected: Str) {
  for word in expected.words() {
    reply = send(connection, "TAKE {category} 0")
    expect if word == "TIMEOUT" { reply == word } else { reply.starts_with("CARD {word} ") }
  }
}

// Expects DUE to give these lines, which have commas between them here.
pub fn expect_due(connection: Str, category: Str, lines: Str) {
  expect send(connection, "DUE {category}") == lines.replace(", ", "\n")
}

// Makes a change, and expects it to get a waiting station that card within a second.
pub fn expect_served_within_a_second(station: Str, change: Str, card: Str) {
  set_up([change])
  changed_at = last_reply_at()
  expect receive(station) == "CARD {card}"
  expect last_reply_at() <= changed_at + 1_000
}
