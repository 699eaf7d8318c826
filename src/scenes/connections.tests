// What closes a connection.
import server/scenarios { close, wait, write_bytes }
import ../main { is_closed, rotation, send, set_up, with_server, with_waterloo }

with scenarios

test "a line that isn't a command closes the connection, and the lines after it aren't run" {
  with_server(() => {
    reply = write_bytes("stranger", "LIST\nHELLO\nCATEGORY hits\n", 2s)
    expect reply.bytes() == "ERR bad_arguments\nERR unknown_command\n" and reply.is_closed()
    expect send("rambler", "x".repeat(1_025)) == "ERR line_too_long"
    expect send("reader", "LIST hits") == "ERR no_such_category"
  })
}

test "a blank line isn't a command, and nor is one in lower case or with a tab after it" {
  with_waterloo(() => {
    for i, line in ["", "list hits", "LIST\thits"] {
      reply = write_bytes("stranger-{i}", "{line}\n", 2s)
      expect reply.bytes() == "ERR unknown_command\n" and reply.is_closed()
    }
  })
}

test "a line may have 1,024 bytes, with either line ending" {
  with_server(() => {
    for ending in ["", "\r"] {
      expect send("director", "CATEGORY hits".pad_end(1_024) + ending) == "OK"
    }
  })
}

test "a connection is closed after 24 hours of silence, and no sooner" {
  with_server(() => {
    set_up(["CATEGORY hits"])
    wait(24h - 2s)
    expect not is_closed("director")
    wait(1s)
    expect is_closed("director")
  })
}

test "a line has 30 seconds to arrive, and half of one is never run" {
  with_server(() => {
    set_up(["CATEGORY hits", "ADD hits a1 ABBA | Waterloo"])
    expect write_bytes("director", "CATEGORY", 29s).bytes() == ""
    set_up([" gold"])

    expect not write_bytes("director", "REMOVE a", 20s).is_closed()
    expect not write_bytes("director", "1", 9s).is_closed()
    wait(1s)
    expect is_closed("director")

    expect write_bytes("quitter", "REMOVE a1", 1s).bytes() == ""
    close("quitter")
    wait(1s)
    expect rotation("hits") == "a1"
  })
}
