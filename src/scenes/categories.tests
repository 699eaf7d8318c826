// Adding, moving and listing cards.
import server/scenarios { power_loss, start }
import ../main { block_wxyz, receive, rotation, send, set_up, with_server, with_waterloo }

with scenarios

test "a category lists its cards in the order they were added, even after a power failure" {
  with_server(() => {
    set_up(["CATEGORY hits", "ADD hits a1 ABBA | Waterloo", "ADD hits b1 Björk | Army of Me"])
    power_loss()
    start([])
    expect send("reader", "CATEGORY hits") == "OK"
    expect send("reader", "LIST hits") == "OK 2\na1 ABBA | Waterloo\nb1 Björk | Army of Me"
  })
}

test "a card can't be added twice, or to a category that doesn't exist" {
  with_server(() => {
    set_up(["CATEGORY hits", "CATEGORY gold", "ADD hits a1 ABBA | Waterloo"])
    expect send("director", "ADD hits a1 ABBA | SOS") == "ERR card_exists"
    expect send("director", "ADD gold a1 ABBA | Waterloo") == "ERR card_exists"
    expect send("director", "ADD jazz a2 ABBA | SOS") == "ERR no_such_category"
    expect send("director", "LIST jazz") == "ERR no_such_category"
    expect rotation("hits") == "a1" and rotation("gold") == ""
  })
}

test "an artist or a title can't have a tab, or a mark that changes the direction of text" {
  with_waterloo(() => {
    for request in ["ADD hits b1", "EDIT a1"] {
      for song in ["Blondie | Call\u{202e} Me", "Blon\tdie | Call Me"] {
        expect send("director", "{request} {song}") == "ERR bad_arguments"
      }
    }

    expect send("director", "LIST hits") == "OK 1\na1 ABBA | Waterloo"
  })
}

test "where two refusals apply, MOVE names the card, and ADD the category" {
  with_waterloo(() => {
    expect send("director", "MOVE z9 jazz") == "ERR no_such_card"
    expect send("director", "ADD jazz a1 ABBA | SOS") == "ERR no_such_category"
  })
}

test "a card that's moved leaves its category, and can serve a station that's waiting" {
  with_server(() => {
    block_wxyz()
    set_up(["CATEGORY new", "ADD new b1 Blondie | Call Me"])
    expect send("director", "MOVE b1 jazz") == "ERR no_such_category"
    expect send("director", "MOVE z9 hits") == "ERR no_such_card"
    expect rotation("new") == "b1"

    expect send("wxyz", "TAKE hits") == ""
    set_up(["MOVE b1 hits"])
    expect receive("wxyz") == "CARD b1 Blondie | Call Me"
    expect rotation("new") == "" and rotation("hits") == "a1 b1"
  })
}
