import sim
import server/scenarios { wait, write_bytes }

fn new_session() -> tasks.UnitId { tasks.isolated(() => tasks.current_unit()) }

test "a turn that's ended twice doesn't end the next station's" with Lines = Turns() {
  first = new_session()
  second = new_session()
  third = new_session()

  first_turn = Lines.begin_turn("hits", first)
  expect first_turn is not none and Lines.begin_turn("hits", second) is none
  _ = take first_turn

  second_turn = Lines.begin_turn("hits", second)
  Lines.end_turn("hits", first)
  expect Lines.begin_turn("hits", third) is none and second_turn is not none
}

// A station sends how many seconds its session has to live. The session waits for the turn, keeps
// it, and then panics, which stands for any limit that ends a session in the middle of a wait.
fn serve_doomed_session(edit connection: listener.Connection) fails listener.EndReason {
  lifetime = Duration.from_seconds(connection.read_line(9).to_int() else panic("it isn't a number"))
  tasks.cancel_when(
    () => {
      _turn = wait_for_turn(edit connection, "hits", forever) else return
      connection.send("turn")
      connection.flush()
      _ = tasks.sleep(forever)
    },
    () => if tasks.sleep(lifetime) is :woke { panic("the session's time is up") },
  )
}

fn doomed_server() -> u8 {
  with Lines = Turns() {
    _ = listener.serve(
      "127.0.0.1",
      scenarios.port,
      listener.Options {},
      _ => {},
      connection => serve_doomed_session(edit connection),
      (_, _) => {},
    )
  }

  0
}

test "sessions that are killed hold nobody up, whether or not they have the turn" with scenarios {
  sim.allow_panics(2)
  scenarios.run(doomed_server, () => {
    expect write_bytes("holder", "10\n", 1s).bytes() == "turn"
    expect write_bytes("waiter", "3\n", 1s).bytes() == ""
    for station in ["next", "last"] { expect write_bytes(station, "60\n", 1s).bytes() == "" }

    wait(5s)
    expect write_bytes("next", "", 1s).bytes() == ""
    expect write_bytes("next", "", 2s).bytes() == "turn"
    expect write_bytes("last", "", 2s).bytes() == ""
  })
}
