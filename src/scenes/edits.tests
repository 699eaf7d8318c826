// EDIT, and the plays that follow a card through it.
import tasks
import server/scenarios
import ../main {
  after_each_kind_of_restart, expect_due, expect_takes, send, set_clock, set_up, sign_on,
  with_server, with_waterloo,
}

with scenarios

// ## The card

test "an edit needs no station, and corrects a card where it stands" {
  with_server(() => {
    set_up(["CATEGORY hits", "ADD hits a1 ABBA | Waterloo", "ADD hits b1 Blondei | Call Me"])
    set_up(["ADD hits c1 Cher | Believe", "EDIT b1 Blondie | Call Me"])
    expect send("director", "LIST hits")
      == "OK 3\na1 ABBA | Waterloo\nb1 Blondie | Call Me\nc1 Cher | Believe"
    sign_on("wxyz", 60)
    expect send("wxyz", "TAKE hits 0") == "CARD a1 ABBA | Waterloo"
    expect send("wxyz", "TAKE hits 0") == "CARD b1 Blondie | Call Me"
  })
}

test "an edit changes no other card, and may repeat what any card says" {
  with_server(() => {
    set_up(["CATEGORY hits", "ADD hits b1 Blondei | Call Me", "ADD hits b2 Blondei | Atomic"])
    set_up([
      "CATEGORY gold",
      "EDIT b1 Blondie | Call Me | Live",
      "EDIT b1 Blondie | Call Me | Live",
    ])
    expect send("director", "LIST hits") == "OK 2\nb1 Blondie | Call Me | Live\nb2 Blondei | Atomic"
    set_up(["EDIT b2 Blondie | Call Me | Live", "MOVE b2 gold"])
    expect send("director", "LIST gold") == "OK 1\nb2 Blondie | Call Me | Live"
  })
}

test "EDIT needs its arguments, and then a card" {
  with_server(() => {
    set_up(["CATEGORY hits", "ADD hits a1 ABBA | Waterloo"])
    malformed: List<Text> = [
      "EDIT",
      "EDIT a1",
      "EDIT a1 ABBA",
      "EDIT a1 ABBA |",
      "EDIT a1 | SOS",
      "EDIT none ABBA",
      "EDIT a1 ABBA | {"t".repeat(201)}",
    ]
    for request in malformed { expect send("director", request) == "ERR bad_arguments" }
    for request in ["EDIT none ABBA | SOS", "EDIT A1 ABBA | SOS"] {
      expect send("director", request) == "ERR no_such_card"
    }

    expect send("director", "LIST hits") == "OK 1\na1 ABBA | Waterloo"
    set_up(["REMOVE a1"])
    expect send("director", "EDIT a1 ABBA | SOS") == "ERR no_such_card"
  })
}

// ## Its plays

test "a card that was played holds back its corrected artist, and its old one" {
  with_server(() => {
    set_up(["CATEGORY hits", "ADD hits b1 Blondei | Call Me", "ADD hits b2 Blondei | Atomic"])
    set_up(["ADD hits b3 Blondie | Rapture"])
    for station in ["wxyz", "kabc"] { sign_on(station, 60) }
    set_clock(9, 0)
    expect_takes("wxyz", "hits", "b1")
    set_clock(9, 59)
    set_up(["EDIT b1 Blondie | Call Me"])
    expect_due("wxyz", "hits", "OK 3, b2 1 0, b3 1 0, b1 1 0")
    expect_due("kabc", "hits", "OK 3, b2 0 0, b3 0 0, b1 0 0")
    expect_takes("wxyz", "hits", "TIMEOUT")
    set_clock(10, 0)
    expect_takes("wxyz", "hits", "b2 b3 TIMEOUT")
  })
}

test "a song keeps resting on every station through edits, a kill and a shutdown" {
  with_server(() => {
    set_up(["CATEGORY hits", "ADD hits b1 Blondei | Cal Me"])
    for i, station in ["wxyz", "kabc"] {
      set_up(["STATION {station} 60", "REST hits 180"])
      set_clock(9, 10 * i)
      expect_takes("director", "hits", "b1")
    }

    set_up(["EDIT b1 Blondei | Call Me", "EDIT b1 Blondie | Call Me"])
    after_each_kind_of_restart(connection => {
      set_clock(10, 0)
      expect send(connection, "STATION wxyz 60") == "OK"
      expect_due(connection, "hits", "OK 1, b1 0 120")
      expect_takes(connection, "hits", "TIMEOUT")
      expect send(connection, "STATION kabc 60") == "OK"
      expect_due(connection, "hits", "OK 1, b1 10 130")
    })
  })
}

test "an edit never makes a play look older" {
  with_server(() => {
    set_up(["CATEGORY hits", "ADD hits b1 Blondei | Call Me", "ADD hits b2 Blondie | Call Me"])
    set_up(["STATION wxyz 60", "REST hits 180"])
    for i, id in ["b1", "b2"] {
      set_clock(9, 30 * i)
      expect_takes("director", "hits", id)
    }

    set_up(["EDIT b1 Blondie | Call Me"])
    expect_due("director", "hits", "OK 2, b1 60 180, b2 60 180")
  })
}

test "a song's play follows any of its cards that's edited, but not its artist's other cards" {
  with_server(() => {
    set_up(["CATEGORY hits", "ADD hits b1 Blondei | Call Me", "CATEGORY gold"])
    set_up(["ADD gold b2 Blondei | Call Me", "ADD gold b3 Blondei | Atomic"])
    set_up(["STATION wxyz 60", "REST gold 180"])
    expect_takes("director", "hits", "b1")
    set_up(["REMOVE b1", "EDIT b3 Blondie | Atomic"])
    expect_due("director", "gold", "OK 2, b2 60 180, b3 0 0")
    set_up(["EDIT b2 Blondie | Call Me"])
    expect_due("director", "gold", "OK 2, b2 60 180, b3 60 0")
  })
}

test "a play that a mistaken edit carried stays when the edit is undone" {
  with_waterloo(() => {
    set_up(["ADD hits q1 Queen | Flash", "STATION wxyz 60", "REST hits 180"])
    expect_takes("director", "hits", "a1")
    expect_due("director", "hits", "OK 2, q1 0 0, a1 60 180")
    set_up(["EDIT q1 ABBA | Waterloo", "EDIT q1 Queen | Flash"])
    expect_due("director", "hits", "OK 2, q1 60 180, a1 60 180")
  })
}

test "a card that's edited while a station takes it twice at once is given once, and whole" {
  with_server(() => {
    set_up(["CATEGORY hits", "ADD hits b1 Blondei | Cal Me"])
    for i in 0..2 { expect send("studio-{i}", "STATION wxyz 60") == "OK" }
    replies = simulate(only: [], () => tasks.map_index(3, i => {
      if i == 2 { return send("director", "EDIT b1 Blondie | Call Me") }
      send("studio-{i}", "TAKE hits 3", 5s)
    }))

    expect replies.sorted() == ["CARD b1 Blondei | Cal Me", "OK", "TIMEOUT"]
      or replies.sorted() == ["CARD b1 Blondie | Call Me", "OK", "TIMEOUT"]
  })
}
