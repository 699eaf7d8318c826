// A station's wait for a card: first for its turn, and then for a card that it can air.
import tasks
import server/listener
import server/state_machine
import ./cards { Card, Name }
import ./lines { Lines, Turn }
import ./minute { minute_of }
import ./refusal { Refusal }
import ./state { Command, Engine, Query, QueryResult, State }

// How often the station that has the turn tries again. Nothing has to wake it, since a try
// notices any change, such as a new minute, a card that's added, moved or edited, a shorter
// separation or rest, a clock that was set, or a shutdown.
const retry_interval = 1s

const never_woken = tasks.Notify.new()

// Returns none, with nothing taken, if the time runs out or the server is stopping. The turn has
// ended when this returns, so a station that's slow to read its reply holds nobody up.
pub fn wait_for_card(
  edit connection: listener.Connection,
  station: Name,
  category: Name,
  timeout: Duration,
) -> Card? {
  // **Arrival order.** A station joins its line once, and only takes while it has the turn.
  claim before lines.wait_for_turn(_, asked, patience) {
    asked == category and patience == timeout and lines.wait_for_turn never called
  }

  claim before try_to_take(turn, name) {
    name == station
      and Lines.end_turn never called
      and any lines.wait_for_turn returned some(given) { given.category == turn.category }
  }

  // However the wait ends, the turn is given back.
  claim after lines.wait_for_turn returned some(_) { Lines.end_turn called }

  // It takes one card at most, and returns the one that it took.
  claim never uses state_machine.execute except [try_to_take]
  claim before try_to_take(_, _) { not try_to_take returned some(_) }
  claim if succeeds {
    if result is some(card) {
      last try_to_take returned some(card)
    } else {
      try_to_take never returned some(_)
    }
  }

  // A station is only sent away to try later if the engine has found its category.
  claim if succeeds and result is none {
    listener.is_draining returned true
      or try_to_take returned none
      or any state_machine.look_up<State, Command, Query, Card?, Refusal, QueryResult>(
        _, query,
      ) returned answer {
        query == :has_category(category) and answer == :has_category(true)
      }
  }

  // Nothing may wait between here and the line, or a later station could get in first.
  arrival = Clock.monotonic()
  turn = lines.wait_for_turn(edit connection, category, timeout) else {
    // Those ahead may have been in line for a category that doesn't exist.
    if not has_category(category) { fail Refusal.no_such_category }
    return none
  }

  // A shutdown sends away the stations ahead of this one, so it mustn't be served then either.
  while not listener.is_draining() {
    if try_to_take(turn, station) is some(card) { return card }

    time_left = timeout - (Clock.monotonic() - arrival)
    if time_left <= 0s { return none }
    pause(edit connection, min(time_left, time_until_retry(Clock.now())))
  }

  none
}

// This doesn't wait for the disk. See `state.keys`.
fn has_category(category: Name) -> Bool {
  answer = state_machine.look_up(Engine, :has_category(category))
  :has_category(exists) = answer else panic("a query gets its own kind of answer")
  exists
}

fn try_to_take(turn: Turn, station: Name) -> Card? {
  // It asks for this station's card from the turn's category, in the minute that the clock shows.
  claim before state_machine.execute<State, Command>(_, command) {
    command is :take_card(name, category, minute)
      and name == station
      and category == turn.category
      and last Clock.now returned moment
      and minute == minute_of(moment)
  }

  // It asks once, and never drops a card that the engine gave.
  claim state_machine.execute.calls.size <= 1
  claim if succeeds {
    last state_machine.execute<State, Command, Query, Card?> returned result
      or (result is none and state_machine.execute never returned _)
  }

  // A take that failed in another way may have been saved, so it mustn't be tried again.
  claim if succeeds {
    every execute failed failure { failure is Refusal(:nothing_can_air) }
  }

  now = minute_of(Clock.now())
  execute(:take_card(station, turn.category, now)) catch Refusal(:nothing_can_air) { none }
}

// A claim can't read a generic function's failure, so it reads this one's.
fn execute(command: Command) -> Card? {
  claim succeeds == (state_machine.execute returned _)

  state_machine.execute(Engine, command)
}

// Tries are on the clock's whole seconds, so that one comes just as each minute begins.
fn time_until_retry(now: Moment) -> Duration {
  // A new card is noticed within a second, and a station that's waiting never spins.
  claim 0s < result <= 1s

  retry_interval - (now - now.round_down(retry_interval))
}

// Fails at once if the station disconnects, so that no card is taken for it.
fn pause(edit connection: listener.Connection, duration: Duration) {
  if connection.wait_for(never_woken, duration, () => false) is :peer_closed {
    fail listener.EndReason.closed
  }
}
