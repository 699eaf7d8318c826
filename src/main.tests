// These tests run the real main on a simulated network, disk and clock.
import server/scenarios { move_clock, power_loss, start, write_bytes }

with scenarios

fn with_server(scene: fn()) {
  scenarios.run(main, settings: ["--listen", "127.0.0.1:8090"], scene)
}

// Sends a request on the named connection, which stays open. Returns the reply, which is empty if
// none arrives within two seconds.
fn send(connection: Str, request: Str) -> Text {
  write_bytes(connection, "{request}\n", 2s).bytes().utf8_lossy().trim_end()
}

fn set_up(requests: [Str]) {
  for request in requests { expect send("director", request) == "OK" }
}

// Returns the ids of a category's cards, in order.
fn rotation(category: Str) -> Text {
  lines = send("auditor", "LIST {category}").lines().map(line => copy line)
  expect lines[0] == "OK {lines.size - 1}"
  lines[1..].map(line => copy line.cut(' ').0).join(" ")
}

test "a category lists its cards in the order they were added, even after a power failure" {
  with_server(() => {
    set_up(["CATEGORY hits", "ADD hits a1 ABBA | Waterloo", "ADD hits b1 Björk | Army of Me"])
    power_loss()
    start([])
    expect send("reader", "CATEGORY hits") == "OK"
    expect send("reader", "LIST hits") == "OK 2\na1 ABBA | Waterloo\nb1 Björk | Army of Me"
  })
}

test "a card can't be added twice, or to a category that doesn't exist" {
  with_server(() => {
    set_up(["CATEGORY hits", "CATEGORY gold", "ADD hits a1 ABBA | Waterloo"])
    expect send("director", "ADD hits a1 ABBA | SOS") == "ERR card_exists"
    expect send("director", "ADD gold a1 ABBA | Waterloo") == "ERR card_exists"
    expect send("director", "ADD jazz a2 ABBA | SOS") == "ERR no_such_category"
    expect send("director", "LIST jazz") == "ERR no_such_category"
    expect rotation("hits") == "a1" and rotation("gold") == ""
  })
}

test "a line that isn't a command closes the connection, and the lines after it aren't run" {
  with_server(() => {
    reply = write_bytes("stranger", "LIST\nHELLO\nCATEGORY hits\n", 2s)
    expect reply.bytes() == "ERR bad_arguments\nERR unknown_command\n" and reply.is_closed()
    expect send("rambler", "x".repeat(1_025)) == "ERR line_too_long"
    expect send("reader", "LIST hits") == "ERR no_such_category"
  })
}

// Opens a connection that's named after its station.
fn sign_on(station: Str, separation: Int) {
  expect send(station, "STATION {station} {separation}") == "OK"
}

test "a take gives the first card that can air, and sends it to the back" {
  with_server(() => {
    set_up(["CATEGORY hits", "ADD hits a1 ABBA | Waterloo", "ADD hits a2 Abba | SOS"])
    set_up(["ADD hits b1 Blondie | Call Me", "ADD hits c1 Cher | Believe"])
    sign_on("wxyz", 60)
    sign_on("kabc", 60)
    expect send("wxyz", "TAKE hits") == "CARD a1 ABBA | Waterloo"
    expect send("wxyz", "TAKE hits") == "CARD b1 Blondie | Call Me"
    expect rotation("hits") == "a2 c1 a1 b1"

    // Another station's plays don't count.
    expect send("kabc", "TAKE hits") == "CARD a2 Abba | SOS"
  })
}

test "separation holds across categories, connections and a power failure" {
  with_server(() => {
    set_up([
      "CATEGORY hits",
      "ADD hits a1 ABBA | Waterloo",
      "CATEGORY gold",
      "ADD gold a2 ABBA | SOS",
    ])
    sign_on("wxyz", 60)
    expect send("wxyz", "TAKE hits") == "CARD a1 ABBA | Waterloo"

    power_loss()
    start([])
    move_clock(59m)
    expect send("again", "STATION wxyz 60") == "OK"
    expect send("again", "TAKE gold") == "ERR nothing_can_air"
    move_clock(1m)
    expect send("again", "TAKE gold") == "CARD a2 ABBA | SOS"
  })
}

test "a longer separation applies to earlier plays" {
  with_server(() => {
    set_up(["CATEGORY hits", "ADD hits a1 ABBA | Waterloo", "ADD hits b1 Blondie | Call Me"])
    sign_on("wxyz", 10)
    expect send("wxyz", "TAKE hits") == "CARD a1 ABBA | Waterloo"
    move_clock(48h)
    expect send("wxyz", "TAKE hits") == "CARD b1 Blondie | Call Me"
    sign_on("wxyz", 72 * 60)
    expect send("wxyz", "TAKE hits") == "ERR nothing_can_air"
  })
}

test "a take needs a station and a category" {
  with_server(() => {
    set_up(["CATEGORY hits", "ADD hits a1 ABBA | Waterloo"])
    expect send("wxyz", "TAKE hits") == "ERR no_station"
    sign_on("wxyz", 60)
    expect send("wxyz", "TAKE jazz") == "ERR no_such_category"
  })
}
