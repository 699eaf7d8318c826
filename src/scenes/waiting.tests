// Stations that wait in a category's line.
import tasks
import server/scenarios { checkpoint, close, move_clock, send_sigterm, set_disk_fault, wait }
import ../main {
  block_wxyz, expect_served_within_a_second, expect_takes, last_reply_at, receive, send, set_up,
  sign_on, with_server,
}

with scenarios

// ## When a wait ends

test "a station waits until the minute when its separation is over" {
  with_server(() => {
    block_wxyz()
    clears_at = (checkpoint().at / 60_000 + 2) * 60_000
    expect send("wxyz", "TAKE hits", 5m) == "CARD a1 ABBA | Waterloo"
    expect clears_at <= last_reply_at() <= clears_at + 100
  })
}

test "stations that give no timeout wait for as long as it takes, and keep their places" {
  with_server(() => {
    set_up(["CATEGORY hits", "CATEGORY new", "ADD new a1 ABBA | Waterloo"])
    for station in ["wxyz", "kabc"] {
      sign_on(station, 60)
      expect send(station, "TAKE hits") == ""
    }

    wait(24h * 400)
    expect send("editor", "MOVE a1 hits") == "OK"
    expect receive("wxyz") == "CARD a1 ABBA | Waterloo"
    expect receive("kabc") == "CARD a1 ABBA | Waterloo"
  })
}

test "a station waits on an empty category, and its other requests are answered in order" {
  with_server(() => {
    set_up(["CATEGORY hits"])
    expect send("wxyz", "STATION wxyz 60\nTAKE hits 9223372036854775807\nLIST hits") == "OK"
    set_up(["ADD hits a1 ABBA | Waterloo"])
    wait(1s)
    expect receive("wxyz") == "CARD a1 ABBA | Waterloo\nOK 1\na1 ABBA | Waterloo"
  })
}

test "the station at the front gets a new card within a second, whenever it's added" {
  delay = 250ms * each(0..12)
  with_server(() => {
    block_wxyz()
    expect send("wxyz", "TAKE hits") == ""
    wait(delay)
    expect_served_within_a_second("wxyz", "ADD hits b1 Blondie | Call Me", "b1 Blondie | Call Me")
  })
}

test "a shorter separation serves a station that's already waiting" {
  with_server(() => {
    block_wxyz()
    expect send("wxyz", "TAKE hits") == ""
    set_up(["STATION wxyz 0"])
    expect receive("wxyz") == "CARD a1 ABBA | Waterloo"
  })
}

test "an edit that lets a card air serves the station at the front within a second" {
  delay = 250ms * each(0..4)
  with_server(() => {
    set_up(["CATEGORY hits", "ADD hits a1 ABBA | Waterloo", "ADD hits c1 ABBA | Believe"])
    sign_on("wxyz", 60)
    expect_takes("wxyz", "hits", "a1")
    expect send("wxyz", "TAKE hits") == ""
    wait(delay)
    expect_served_within_a_second("wxyz", "EDIT c1 Cher | Believe", "c1 Cher | Believe")
  })
}

test "nobody passes a station that waits for a song, and a shorter rest serves it in a second" {
  delay = 250ms * each(0..4)
  with_server(() => {
    set_up(["CATEGORY hits", "ADD hits a1 ABBA | Waterloo"])
    for station in ["wxyz", "kabc"] { sign_on(station, 0) }
    expect send("wxyz", "REST hits 180") == "OK"
    expect_takes("wxyz", "hits", "a1")
    for station in ["wxyz", "kabc"] { expect send(station, "TAKE hits") == "" }

    set_up(["STATION wxyz 0"])
    expect send("director", "DUE hits", 50ms) == "OK 1\na1 0 180"
    for station in ["wxyz", "kabc"] { expect receive(station) == "" }
    wait(delay)
    expect_served_within_a_second("wxyz", "REST hits 0", "a1 ABBA | Waterloo")
    expect receive("kabc") == "CARD a1 ABBA | Waterloo"
  })
}

test "setting the clock back lets no artist repeat, and doesn't stretch a timeout" {
  with_server(() => {
    block_wxyz()
    expect send("wxyz", "TAKE hits 3") == ""
    move_clock(-1h)
    expect receive("wxyz") == "TIMEOUT"
  })
}

test "a shutdown refuses the stations that are waiting" {
  with_server(() => {
    block_wxyz()
    for station in ["wxyz", "kabc"] { expect send(station, "TAKE hits") == "" }
    since = checkpoint()
    send_sigterm()
    expect since.exit_codes() == [0]
    for station in ["wxyz", "kabc"] { expect receive(station) == "ERR unavailable" }
  })
}

// ## Who is served first

test "a station that can't be served holds up its own category, and no other" {
  with_server(() => {
    block_wxyz()
    set_up(["CATEGORY gold", "ADD gold c1 Cher | Believe"])
    expect send("wxyz", "TAKE hits") == ""
    expect send("kabc", "TAKE hits 0") == "TIMEOUT"
    expect send("kabc", "TAKE hits 1") == "TIMEOUT"
    expect send("kabc", "TAKE gold") == "CARD c1 Cher | Believe"
    expect send("kabc", "TAKE hits") == ""

    set_up(["ADD hits b1 Blondie | Call Me"])
    expect receive("wxyz") == "CARD b1 Blondie | Call Me"
    expect receive("kabc") == "CARD a1 ABBA | Waterloo"
  })
}

test "a station that times out takes nothing, and the next one is served" {
  with_server(() => {
    block_wxyz()
    expect send("wxyz", "TAKE hits 7") == ""
    expect send("kabc", "TAKE hits") == ""
    expect receive("wxyz") == ""
    expect receive("wxyz") == "TIMEOUT"
    expect receive("kabc") == "CARD a1 ABBA | Waterloo"

    move_clock(2m)
    expect send("wxyz", "TAKE hits 0") == "CARD a1 ABBA | Waterloo"
  })
}

test "stations that disconnect take nothing, whether or not they have the turn" {
  with_server(() => {
    block_wxyz()
    sign_on("quitter", 60)
    for station in ["wxyz", "quitter", "kabc"] { expect send(station, "TAKE hits") == "" }
    close("quitter")
    close("wxyz")
    expect receive("kabc") == "CARD a1 ABBA | Waterloo"

    sign_on("quitter", 60)
    expect send("quitter", "TAKE hits 0") == "CARD a1 ABBA | Waterloo"
  })
}

test "stations that arrive during a slow save are served in the order they arrived" {
  with_server(() => {
    set_up(["CATEGORY hits"])
    for i in 0..4 {
      set_up(["ADD hits c{i} Artist {i} | Song"])
      sign_on("station-{i}", 60)
    }

    set_disk_fault(:slow(2s))
    replies = simulate(only: [], () => tasks.map_index(4, i => {
      wait(300ms * i)
      send("station-{i}", "TAKE hits", 1m)
    }))

    expect replies == List.filled_by(4, i => "CARD c{i} Artist {i} | Song")
  })
}

test "a station's card doesn't wait for the requests that it sent after the TAKE" {
  with_server(() => {
    block_wxyz()
    set_disk_fault(:slow(2s))
    requests = "TAKE hits 3" + "\nMOVE a1 hits".repeat(10)
    expect send("kabc", requests, 3s) == "CARD a1 ABBA | Waterloo"
  })
}

// ## Categories that don't exist

test "stations that take at once from a category that doesn't exist are all told so" {
  request = each("TAKE nope 0", "TAKE nope 5", "TAKE nope")
  with_server(() => {
    for i in 0..20 { sign_on("s{i}", 60) }
    replies = simulate(only: [], () => tasks.map_index(20, i => send("s{i}", request)))
    expect replies == List.filled(20, "ERR no_such_category")
    expect send("stranger", request) == "ERR no_station"
  })
}

type Seconds = Int where 0 <= it <= 3
type Patiences = List<Seconds> where it.size <= 4

test "behind a slow save, a take times out punctually, and only if its category exists" (
  category_exists: Bool,
  patiences: Patiences,
) {
  with_server(() => {
    set_up(["CATEGORY {if category_exists { "hits" } else { "gold" }}"])
    for i in 0..=patiences.size { sign_on("s{i}", 60) }
    set_disk_fault(:slow(20s))
    expect send("director", "CATEGORY new") == ""
    expect send("s{patiences.size}", "TAKE hits") == ""  // It has the turn, and waits for the save.

    replies = tasks.map_index(patiences.size, i => {
      send("s{i}", "TAKE hits {patiences[i]}", 1s * patiences[i] + 200ms)
    })

    expected: Text = if category_exists { "TIMEOUT" } else { "ERR no_such_category" }
    expect replies == List.filled(patiences.size, expected)
  })
}
