// REST, and the waits that DUE shows.
import tasks
import server/scenarios { checkpoint, move_clock }
import ../main {
  expect_due, expect_takes, last_reply_at, send, set_clock, set_up, sign_on, with_server,
}

with scenarios

test "a song waits out its rest, which is its station's own, and DUE counts the minutes" {
  with_server(() => {
    set_up(["CATEGORY hits", "ADD hits a1 ABBA | Waterloo", "ADD hits a2 ABBA | SOS"])
    set_up(["ADD hits b1 Blondie | Call Me"])
    sign_on("wxyz", 60)
    expect send("wxyz", "REST hits 180") == "OK"
    set_clock(9, 0)
    expect_takes("wxyz", "hits", "a1 b1")
    expect_due("wxyz", "hits", "OK 3, a2 60 0, a1 60 180, b1 60 180")
    set_clock(10, 0)
    expect_takes("wxyz", "hits", "a2")
    set_clock(11, 59)
    noon = checkpoint().at + 60_000
    expect_due("wxyz", "hits", "OK 3, a1 0 1, b1 0 1, a2 0 61")
    expect_takes("wxyz", "hits", "TIMEOUT")
    expect send("wxyz", "TAKE hits", 5m) == "CARD a1 ABBA | Waterloo"
    expect noon <= last_reply_at() <= noon + 100

    sign_on("kabc", 0)
    expect_takes("kabc", "hits", "b1 a2 a1 b1")
    expect send("kabc", "REST hits 30") == "OK"
    expect_takes("kabc", "hits", "TIMEOUT")
    sign_on("kabc", 5)
    expect_due("kabc", "hits", "OK 3, a2 5 30, a1 5 30, b1 5 30")
    expect_due("wxyz", "hits", "OK 3, a2 60 60, a1 60 180, b1 0 0")
  })
}

test "a song is its artist and its title, and rests by the category that it's taken from" {
  with_server(() => {
    set_up(["CATEGORY hits", "ADD hits w1 ABBA | Waterloo", "CATEGORY gold"])
    set_up(["ADD gold w2 A.B.B.A. | WATERLOO!", "ADD gold w3 ABBA | Waterloo (Live)"])
    set_up(["ADD gold w4 Stonewall Jackson | Waterloo", "ADD gold w5 AB | BA Waterloo"])
    set_up(["STATION wxyz 0", "REST gold 1440"])
    expect_takes("director", "hits", "w1")
    set_up(["REMOVE w1"])
    expect_due("director", "gold", "OK 4, w2 0 1440, w3 0 0, w4 0 0, w5 0 0")
    expect_takes("director", "gold", "w3 w4 w5 TIMEOUT")
    set_up(["MOVE w2 hits"])
    expect_takes("director", "hits", "w2")
  })
}

test "a rest applies to earlier plays, and to a card that's removed and added under another name" {
  with_server(() => {
    set_up(["CATEGORY hits", "ADD hits a1 ABBA | Waterloo"])
    sign_on("wxyz", 0)
    set_clock(9, 0)
    expect_takes("wxyz", "hits", "a1")
    set_up(["REMOVE a1", "ADD hits a2 Abba | waterloo", "STATION wxyz 0", "REST hits 180"])
    set_clock(11, 59)
    expect_takes("wxyz", "hits", "TIMEOUT")
    set_clock(12, 0)
    expect_takes("wxyz", "hits", "a2 TIMEOUT")
  })
}

test "four stations that take in step each get all twelve songs" {
  with_server(() => {
    set_up(["CATEGORY hits"])
    for i in 1..=12 { set_up(["ADD hits c{i} Artist {i} | Song"]) }
    for i in 0..4 {
      sign_on("s{i}", 45)
      expect send("s{i}", "REST hits 180") == "OK"
    }

    for round, id in "c1 c5 c9 c2 c6 c10 c4 c8 c12 c3 c7 c11".words().list() {
      set_clock(9, 20 * round)
      expect_takes("s0", "hits", id)
      for i in 1..4 { expect send("s{i}", "TAKE hits 0").starts_with("CARD ") }
    }
  })
}

test "a station that takes from two categories at once gets a song only once" {
  with_server(() => {
    set_up(["CATEGORY c0", "ADD c0 a0 ABBA | SOS", "CATEGORY c1", "ADD c1 a1 ABBA | S.O.S."])
    set_up(["STATION wxyz 0", "REST c0 60", "REST c1 60"])
    for i in 0..2 { expect send("studio-{i}", "STATION wxyz 0") == "OK" }
    replies = simulate(only: [], () => tasks.map_index(2, i => send("studio-{i}", "TAKE c{i} 1")))
    expect replies == ["CARD a0 ABBA | SOS", "TIMEOUT"]
      or replies == ["TIMEOUT", "CARD a1 ABBA | S.O.S."]
  })
}

test "REST and DUE need their arguments, then a station, and then a category" {
  with_server(() => {
    set_up(["CATEGORY hits"])
    for request in ["REST hits 5", "REST none 5", "DUE none"] {
      expect send("wxyz", request) == "ERR no_station"
    }

    expect send("wxyz", "REST hits") == "ERR bad_arguments"
    sign_on("wxyz", 60)
    for request in ["REST hits -1", "REST hits 5 6", "DUE", "DUE hits 5"] {
      expect send("wxyz", request) == "ERR bad_arguments"
    }

    for request in ["REST none 5", "DUE none"] {
      expect send("wxyz", request) == "ERR no_such_category"
    }

    expect_due("wxyz", "hits", "OK 0")
  })
}

test "DUE is exact for the longest separation and rest, even if the clock is set back" {
  with_server(() => {
    longest = Int.max_value()
    set_up(["CATEGORY hits", "ADD hits a1 ABBA | Waterloo"])
    set_up(["STATION wxyz {longest}", "REST hits {longest}"])
    expect_takes("director", "hits", "a1")
    move_clock(-5m)
    expect_due("director", "hits", "OK 1, a1 9223372036854775812 9223372036854775812")
    set_up(["STATION wxyz 0", "REST hits 0"])
    expect_due("director", "hits", "OK 1, a1 5 5")
    expect_takes("director", "hits", "TIMEOUT")
  })
}
