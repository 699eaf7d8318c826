import server/scenarios { close, wait, write_bytes }
import ./lines { Lines, Turns }

// The real limit depends on the machine, so this sets a low one. No request here reaches the
// engine.
fn serve_two_clients() -> u8 {
  with Engine = state_machine.new(), Lines = Turns() {
    _ = listener.serve(
      "127.0.0.1",
      scenarios.port,
      listener.Options { ..options, max_connections: 2 },
      _ => {},
      connection => handle_connection(edit connection),
      send_goodbye,
    )
  }

  0
}

fn is_answered(connection: Str) -> Bool {
  write_bytes(connection, "TAKE hits\n", 2s).bytes() == "ERR no_station\n"
}

test "a client over the limit on connections is told so, and takes nobody's place" with scenarios {
  scenarios.run(serve_two_clients, () => {
    expect is_answered("first") and is_answered("second")
    wait(1h)
    reply = write_bytes("third", "TAKE hits\n", 10s)
    expect reply.bytes() == "ERR busy\n" and reply.is_closed()
    expect is_answered("first") and is_answered("second")

    close("first")
    wait(1s)
    expect is_answered("fourth")
  })
}
