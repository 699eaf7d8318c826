// The example in README.md. If this has to change, so does that page.
import server/scenarios { move_clock }
import ../main { expect_due, send, set_up, with_server }

with scenarios

test "README.md's example runs as shown, and its waits count down" {
  with_server(() => {
    set_up(["CATEGORY hits", "ADD hits a1 ABBA | Waterloo", "ADD hits a2 ABBA | SOS"])
    set_up(["ADD hits b1 Blondie | Call Me", "STATION wxyz 60"])
    expect send("director", "TAKE hits") == "CARD a1 ABBA | Waterloo"
    expect send("director", "TAKE hits") == "CARD b1 Blondie | Call Me"
    expect send("director", "TAKE hits 5", 6s) == "TIMEOUT"
    expect send("director", "LIST hits")
      == "OK 3\na2 ABBA | SOS\na1 ABBA | Waterloo\nb1 Blondie | Call Me"
    set_up(["REST hits 180"])
    expect_due("director", "hits", "OK 3, a2 60 0, a1 60 180, b1 60 180")

    move_clock(1m)
    expect_due("director", "hits", "OK 3, a2 59 0, a1 59 179, b1 59 179")
  })
}
