// A station's wait for a card: first for its turn, and then for a card that it can air.
import tasks
import server/listener
import server/state_machine
import ./cards { Card, Name }
import ./lines { Turn }
import ./refusal { Refusal }
import ./state { Engine }
import ./station { minute_of }

// How often the station that has the turn tries again. That covers everything that can end its
// wait: a new minute, a new card, a shorter separation, a clock that was set, or a shutdown.
const retry_interval = 1s

const never_woken = tasks.Notify.new()

// Returns none, with nothing taken, if the time runs out or the server is stopping. The turn has
// ended when this returns, so a station that's slow to read its reply holds nobody up.
pub fn wait_for_card(
  edit connection: listener.Connection,
  station: Name,
  category: Name,
  timeout: Duration,
) -> Card? {
  connection.flush()  // The replies to earlier requests mustn't wait for this one.

  // Nothing may wait between here and the line, or a later station could get in first.
  arrival = Clock.monotonic()
  turn = try lines.wait_for_turn(edit connection, category, timeout)

  // A shutdown sends away the stations ahead of this one, so it mustn't be served then either.
  while not listener.is_draining() {
    if try_to_take(turn, station) is some(card) { return card }

    time_left = timeout - (Clock.monotonic() - arrival)
    if time_left <= 0s { return none }
    pause(edit connection, min(time_left, time_until_retry(Clock.now())))
  }

  none
}

fn try_to_take(turn: Turn, station: Name) -> Card? {
  now = minute_of(Clock.now())
  state_machine.execute(
    Engine,
    :take_card(station, turn.category, now),
  ) catch Refusal(:nothing_can_air) {
    none
  }
}

// Tries are on the clock's whole seconds, so that one comes just as each minute begins.
fn time_until_retry(now: Moment) -> Duration {
  now.round_down(retry_interval) + retry_interval - now
}

// Fails at once if the station disconnects, so that no card is taken for it.
fn pause(edit connection: listener.Connection, duration: Duration) {
  if connection.wait_for(never_woken, duration, () => false) is :peer_closed {
    fail listener.EndReason.closed
  }
}
