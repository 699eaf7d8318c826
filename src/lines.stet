// The line of stations at each category. Stations differ in which cards they can air, so what they
// queue for is the category's turn. One station has it at a time, and keeps it until it has a card
// or gives up. Lines aren't saved, since a restart ends every connection.

// A panic in a method of `Turns` would end the whole server.
must only panic explicitly

import tasks
import server/listener
import server/waiters
import ./cards { Name }

pub shared port Lines = Turns { answer_waiter, begin_turn, end_turn }

pub type Turns {
  holders: Map<List<u8>, tasks.UnitId> = Map(),  // The session that has each category's turn.
  waiting: waiters.Waiters = waiters.Waiters.new(),
}
  // **One at a time.** A turn never passes to another station without ending first.
  claim every method {
    every category, holder in old @holders { (@holders.get(category) else holder) == holder }
  }

pub fn Turns.new() -> Turns { Turns {} }

// The right to take from a category. However its session ends, the next station then gets a turn.
pub unique type Turn { pub readonly category: Name, holder: tasks.UnitId }
  cleanup Lines.end_turn(category, holder)

// Joins the back of a category's line. Returns none if the time runs out or the server is stopping.
pub fn wait_for_turn(
  edit connection: listener.Connection,
  category: Name,
  timeout: Duration,
) -> Turn? {
  // It queues where `begin_turn` looks for stations that are ahead, and for the time that it's
  // given.
  claim before waiters.wait_in_queue(_, keys, patience) {
    keys.size == 1 and keys[0] == category.bytes and patience == timeout
  }

  claim before Lines.begin_turn(asked, _) { asked == category }
  claim if succeeds and result is some(turn) {
    any Lines.begin_turn returned some(given) { given.category == turn.category }
  }

  waiters.wait_in_queue(
    edit connection,
    [category],
    timeout,
    waiters.WaitOptions {},
    query => Lines.answer_waiter(query),
    _ => Lines.begin_turn(category, tasks.current_unit()),
  )
}

fn Turns.answer_waiter(edit self, query: waiters.Query) -> waiters.Reply {
  claim identical(@holders, old @holders)

  @waiting.answer(query, category => if @holders.has(category) { 0 } else { 1 })
}

fn Turns.begin_turn(edit self, category: Name, holder: tasks.UnitId) -> Turn? {
  // **Arrival order.** A station gets the turn exactly when nobody has it, and nobody is ahead.
  claim (result is not none)
    == (not (old @holders).has(category.bytes)
      and ((old @waiting).first(category) else holder) == holder)
  claim if result is some(turn) {
    turn.category == category and turn.holder == holder and @holders.get(category.bytes) == holder
  } else {
    identical(@holders, old @holders)
  }

  claim every other: List<u8> {
    other == category.bytes or @holders.get(other) == (old @holders).get(other)
  }

  claim identical(@waiting, old @waiting)

  if @holders.has(category.bytes) { return none }

  // The queue should only send its first station here, but it doesn't promise that in every race.
  if @waiting.first(category) is some(first) and first != holder { return none }

  @holders[category.bytes] = holder
  Turn { category, holder }
}

// A cleanup can run twice, and mustn't end the turn of the station that came next.
fn Turns.end_turn(edit self, category: Name, holder: tasks.UnitId) {
  claim if (old @holders).get(category.bytes) == holder {
    not @holders.has(category.bytes) and waiters.Waiters.wake called
  } else {
    identical(self, old self)
  }

  claim every other: List<u8> {
    other == category.bytes or @holders.get(other) == (old @holders).get(other)
  }

  if @holders.get(category.bytes) != holder { return }
  @holders.swap_remove(category.bytes)
  @waiting.wake(category, 1)
}
