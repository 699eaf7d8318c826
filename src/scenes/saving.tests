// What's saved, through restarts, a bad disk and crashes.
import server/scenarios {
  count_writes_containing, send_sigterm, set_disk_fault, start, start_build, wait,
}
import ../main {
  after_each_kind_of_restart, block_wxyz, expect_due, expect_takes, receive, rotation, send,
  set_clock, set_up, sign_on, with_server, with_waterloo,
}

with scenarios

// ## Restarts

test "rotations and plays survive a shutdown, and a new build" {
  with_server(() => {
    set_up([
      "CATEGORY hits",
      "ADD hits a1 ABBA | Waterloo",
      "ADD hits a2 ABBA | SOS",
      "CATEGORY new",
    ])
    sign_on("wxyz", 60)
    expect send("wxyz", "TAKE hits") == "CARD a1 ABBA | Waterloo"

    send_sigterm()
    start_build(1, [])
    expect rotation("hits") == "a2 a1" and rotation("new") == ""
    expect send("again", "STATION wxyz 60") == "OK"
    expect send("again", "TAKE hits 0") == "TIMEOUT"
  })
}

test "after a shutdown each station has its own plays, and a new station has none" {
  with_waterloo(() => {
    set_up(["ADD hits b1 Blondie | Call Me"])
    for station in ["zulu", "alpha", "mike"] { sign_on(station, 60) }
    expect_takes("zulu", "hits", "a1")
    expect_takes("mike", "hits", "b1")

    send_sigterm()
    start([])
    waits: List<(Text, Text)> = [
      ("bravo", "OK 2, a1 0 0, b1 0 0"),
      ("zulu", "OK 2, a1 60 0, b1 0 0"),
      ("mike", "OK 2, a1 0 0, b1 60 0"),
      ("alpha", "OK 2, a1 0 0, b1 0 0"),
    ]
    for (station, lines) in waits {
      expect send("again", "STATION {station} 60") == "OK"
      expect_due("again", "hits", lines)
    }
  })
}

test "rests and songs' plays survive a kill, and then a shutdown" {
  with_server(() => {
    set_up(["CATEGORY hits", "ADD hits a1 ABBA | Waterloo", "STATION wxyz 60", "REST hits 180"])
    set_clock(9, 0)
    expect_takes("director", "hits", "a1")
    after_each_kind_of_restart(connection => {
      set_clock(10, 0)
      expect send(connection, "STATION wxyz 60") == "OK"
      expect_due(connection, "hits", "OK 1, a1 0 120")
    })
  })
}

test "an edit survives a kill, and then a shutdown" {
  with_server(() => {
    set_up(["CATEGORY hits", "ADD hits b1 Blondei | Cal Me", "ADD hits c1 Cher | Believe"])
    set_up(["EDIT b1 Blondie | Call Me"])
    after_each_kind_of_restart(connection => {
      expect send(connection, "LIST hits") == "OK 2\nb1 Blondie | Call Me\nc1 Cher | Believe"
    })
  })
}

// ## A disk that's full or failing

test "a take that can't be saved changes nothing, and holds nobody up" {
  with_server(() => {
    set_up(["CATEGORY hits", "ADD hits a1 ABBA | Waterloo", "ADD hits b1 Blondie | Call Me"])
    sign_on("wxyz", 60)
    sign_on("kabc", 60)
    set_disk_fault(:full)
    for station in ["wxyz", "kabc"] { expect send(station, "TAKE hits", 1m) == "ERR unavailable" }

    set_disk_fault(:ok)
    wait(1m)
    expect rotation("hits") == "a1 b1"
    expect send("wxyz", "TAKE hits") == "CARD a1 ABBA | Waterloo"
  })
}

test "a take whose sync fails gives no card, and is reported as unconfirmed" {
  with_server(() => {
    set_up(["CATEGORY hits", "ADD hits a1 ABBA | Waterloo"])
    sign_on("wxyz", 60)
    set_disk_fault(:error)
    expect send("wxyz", "TAKE hits", 5m) == "ERR unconfirmed"
  })
}

test "a STATION that's refused doesn't change whom the connection speaks for" {
  with_server(() => {
    set_up(["CATEGORY hits", "ADD hits a1 ABBA | Waterloo", "STATION kabc 0"])
    sign_on("wxyz", 60)
    expect send("wxyz", "TAKE hits") == "CARD a1 ABBA | Waterloo"

    set_disk_fault(:full)
    for connection in ["wxyz", "stranger"] {
      expect send(connection, "STATION kabc 0", 1m) == "ERR unavailable"
    }

    set_disk_fault(:ok)
    wait(1m)
    expect send("wxyz", "TAKE hits 0") == "TIMEOUT"
    expect send("stranger", "TAKE hits 0") == "ERR no_station"

    expect send("wxyz", "STATION kabc 0") == "OK"
    expect send("wxyz", "TAKE hits 0") == "CARD a1 ABBA | Waterloo"
  })
}

test "a REST that can't be saved changes nothing" {
  with_server(() => {
    set_up(["CATEGORY hits", "ADD hits a1 ABBA | Waterloo"])
    sign_on("wxyz", 0)
    set_disk_fault(:full)
    expect send("wxyz", "REST hits 180", 1m) == "ERR unavailable"

    set_disk_fault(:ok)
    wait(1m)
    expect_takes("wxyz", "hits", "a1 a1")
  })
}

test "an EDIT that can't be saved changes nothing" {
  with_server(() => {
    set_up(["CATEGORY hits", "ADD hits b1 Blondei | Cal Me"])
    set_disk_fault(:full)
    expect send("director", "EDIT b1 Blondie | Call Me", 1m) == "ERR unavailable"

    set_disk_fault(:ok)
    wait(1m)
    expect send("director", "LIST hits") == "OK 1\nb1 Blondei | Cal Me"
  })
}

test "a waiting station's tries aren't saved, so a full disk doesn't cost it its place" {
  with_server(() => {
    block_wxyz()
    writes = count_writes_containing("wxyz")
    expect send("wxyz", "TAKE hits") == ""
    wait(10s)
    expect count_writes_containing("wxyz") == writes

    set_disk_fault(:full, optional: true)
    wait(30s)
    set_disk_fault(:ok)
    expect receive("wxyz", 2m) == "CARD a1 ABBA | Waterloo"
  })
}

test "DUE saves nothing, so it works on a full disk" {
  with_server(() => {
    block_wxyz()
    writes = count_writes_containing("hits")
    expect_due("wxyz", "hits", "OK 1, a1 2 0")
    expect count_writes_containing("hits") == writes

    set_disk_fault(:full, optional: true)
    expect_due("wxyz", "hits", "OK 1, a1 2 0")
  })
}

// ## Every fault
// These run many times, with a crash, a power loss or a bad disk at each write and sync in turn.

test "whatever fails, a take happens whole or not at all, and its reply is true" {
  with_server(() => {
    set_up(["CATEGORY hits", "ADD hits a1 ABBA | Waterloo", "ADD hits b1 Blondie | Call Me"])
    set_up(["CATEGORY gold", "ADD gold a2 ABBA | SOS"])
    sign_on("wxyz", 10_000)
    reply = simulate(() => send("wxyz", "TAKE hits"))

    wait(1m)
    order = rotation("hits")
    expect send("again", "STATION wxyz 10000") == "OK"
    repeat = send("again", "TAKE gold 0")
    if order == "b1 a1" {
      expect reply is "CARD a1 ABBA | Waterloo" | "ERR unconfirmed" | "" and repeat == "TIMEOUT"
    } else {
      expect reply is "ERR unavailable" | "ERR unconfirmed" | ""
      expect order == "a1 b1" and repeat == "CARD a2 ABBA | SOS"
    }
  })
}

test "whatever fails, a card that's moved is in exactly one category" {
  with_server(() => {
    set_up(["CATEGORY hits", "CATEGORY gold", "ADD hits a1 ABBA | Waterloo"])
    reply = simulate(() => send("director", "MOVE a1 gold"))

    wait(1m)
    places = (rotation("hits"), rotation("gold"))
    expect places == ("", "a1") or (places == ("a1", "") and reply != "OK")
  })
}

test "whatever fails, a rest and a play that were confirmed keep the song from repeating" {
  with_server(() => {
    set_up(["CATEGORY hits", "ADD hits a1 ABBA | Waterloo", "CATEGORY gold"])
    set_up(["ADD gold a2 ABBA | Waterloo"])
    sign_on("wxyz", 0)
    replies = simulate(() => (send("wxyz", "TAKE hits"), send("wxyz", "REST gold 10000")))

    wait(1m)
    expect send("again", "STATION wxyz 0") == "OK"
    repeat = send("again", "TAKE gold 0")
    if replies == ("CARD a1 ABBA | Waterloo", "OK") { expect repeat == "TIMEOUT" }
    if replies.0 == "ERR unavailable" or replies.1 is "ERR unavailable" | "ERR no_station" {
      expect repeat == "CARD a2 ABBA | Waterloo"
    }
  })
}

test "whatever fails, an edit happens whole or not at all, and its reply is true" {
  with_server(() => {
    set_up(["CATEGORY hits", "ADD hits b1 Blondei | Cal Me", "ADD hits c1 Cher | Believe"])
    reply = simulate(() => send("director", "EDIT b1 Blondie | Call Me"))

    wait(1m)
    listing = send("auditor", "LIST hits")
    if listing == "OK 2\nb1 Blondie | Call Me\nc1 Cher | Believe" {
      expect reply is "OK" | "ERR unconfirmed" | ""
    } else {
      expect reply is "ERR unavailable" | "ERR unconfirmed" | ""
      expect listing == "OK 2\nb1 Blondei | Cal Me\nc1 Cher | Believe"
    }
  })
}

test "whatever fails during an edit, a card that was played doesn't repeat" {
  with_server(() => {
    set_up(["CATEGORY hits", "ADD hits b1 Blondei | Cal Me", "STATION wxyz 10000"])
    expect_takes("director", "hits", "b1")
    _ = simulate(() => send("director", "EDIT b1 Blondie | Call Me"))

    wait(1m)
    expect send("again", "STATION wxyz 10000") == "OK"
    expect_takes("again", "hits", "TIMEOUT")
  })
}
