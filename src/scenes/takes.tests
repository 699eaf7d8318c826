// Which card a take gives, and artist separation.
import tasks
import server/scenarios { move_clock, power_loss, start }
import ../main { block_wxyz, rotation, send, set_up, sign_on, with_server, with_waterloo }

with scenarios

test "a take gives the first card that can air, and sends it to the back" {
  with_server(() => {
    set_up(["CATEGORY hits", "ADD hits a1 ABBA | Waterloo", "ADD hits a2 Abba | SOS"])
    set_up(["ADD hits b1 Blondie | Call Me", "ADD hits c1 Cher | Believe"])
    sign_on("wxyz", 60)
    sign_on("kabc", 60)
    expect send("wxyz", "TAKE hits") == "CARD a1 ABBA | Waterloo"
    expect send("wxyz", "TAKE hits") == "CARD b1 Blondie | Call Me"
    expect rotation("hits") == "a2 c1 a1 b1"

    // Another station's plays don't count.
    expect send("kabc", "TAKE hits") == "CARD a2 Abba | SOS"
  })
}

test "a take needs a station and a category" {
  with_server(() => {
    set_up(["CATEGORY hits", "ADD hits a1 ABBA | Waterloo"])
    expect send("wxyz", "TAKE hits") == "ERR no_station"
    sign_on("wxyz", 60)
    expect send("wxyz", "TAKE jazz") == "ERR no_such_category"
  })
}

test "case matters in the name of a station or a category" {
  with_waterloo(() => {
    set_up(["STATION wxyz 60"])
    expect send("director", "TAKE hits 0") == "CARD a1 ABBA | Waterloo"
    expect send("director", "TAKE hits 0") == "TIMEOUT"

    set_up(["STATION WXYZ 60"])
    expect send("director", "TAKE Hits 0") == "ERR no_such_category"
    expect send("director", "TAKE hits 0") == "CARD a1 ABBA | Waterloo"
  })
}

test "separation holds across categories, connections and a power failure" {
  with_server(() => {
    set_up([
      "CATEGORY hits",
      "ADD hits a1 ABBA | Waterloo",
      "CATEGORY gold",
      "ADD gold a2 ABBA | SOS",
    ])
    sign_on("wxyz", 60)
    expect send("wxyz", "TAKE hits") == "CARD a1 ABBA | Waterloo"

    power_loss()
    start([])
    move_clock(59m)
    expect send("again", "STATION wxyz 60") == "OK"
    expect send("again", "TAKE gold 0") == "TIMEOUT"
    move_clock(1m)
    expect send("again", "TAKE gold") == "CARD a2 ABBA | SOS"
  })
}

test "a longer separation applies to earlier plays" {
  with_server(() => {
    set_up(["CATEGORY hits", "ADD hits a1 ABBA | Waterloo", "ADD hits b1 Blondie | Call Me"])
    sign_on("wxyz", 10)
    expect send("wxyz", "TAKE hits") == "CARD a1 ABBA | Waterloo"
    move_clock(48h)
    expect send("wxyz", "TAKE hits") == "CARD b1 Blondie | Call Me"
    sign_on("wxyz", 72 * 60)
    expect send("wxyz", "TAKE hits 0") == "TIMEOUT"
  })
}

test "removing a card and adding it again doesn't let its artist repeat" {
  with_server(() => {
    block_wxyz()
    set_up(["REMOVE a1"])
    expect send("director", "REMOVE a1") == "ERR no_such_card"
    expect rotation("hits") == ""

    set_up(["ADD hits a1 ABBA | Waterloo"])
    expect send("wxyz", "TAKE hits 0") == "TIMEOUT"
  })
}

test "a station that takes from two categories at once gets an artist only once" {
  with_server(() => {
    set_up(["CATEGORY c0", "ADD c0 a0 ABBA | SOS", "CATEGORY c1", "ADD c1 a1 ABBA | SOS"])
    for i in 0..2 { expect send("studio-{i}", "STATION wxyz 60") == "OK" }
    replies = simulate(only: [], () => tasks.map_index(2, i => send("studio-{i}", "TAKE c{i} 1")))
    expect replies == ["CARD a0 ABBA | SOS", "TIMEOUT"]
      or replies == ["TIMEOUT", "CARD a1 ABBA | SOS"]
  })
}
