// Handles one connection: it reads each line, carries it out, and sends the reply. A change is
// confirmed only once it's on disk.
import error
import net
import server/listener
import server/state_machine
import ./cards { Name, format_card }
import ./editing
import ./minute { minute_of }
import ./protocol { Request }
import ./refusal { Refusal }
import ./state { Command, Engine, ListingQuery, Query, State, View }
import ./taking

const max_line_size = 1_024

// The listener needs no reservation for this much.
const unreserved_memory = 64 << 10

pub const options: listener.Options = listener.Options {
  idle_timeout: 24h,  // A station stays connected between songs, and through a talk show.
  request_read_timeout: 30s,
  shutdown_timeout: 4s,
  files_per_connection: 0,
  memory_per_connection: 256 << 10,  // Mostly for the input that arrives while a station waits.
}

pub fn handle_connection(edit connection: listener.Connection) fails listener.EndReason {
  // Any request may wait, so none begins while the reply to an earlier one is held back.
  claim before respond(_, _, _) {
    after listener.Connection.send returned _ { listener.Connection.flush returned _ }
  }

  var station: Name? = none
  loop {
    connection.mark_idle()  // A shutdown doesn't wait for a connection that is between requests.
    line = connection.read_line(max_line_size)
    reply = respond(edit connection, edit station, protocol.parse(line)) catch e {
      match e {
        // The client may be speaking another protocol, so its later lines mustn't run as commands.
        Refusal(:unknown_command) => return connection.send("{Refusal.unknown_command.reply()}\n")
        Refusal(reason) => reason.reply()
        error.Error(failure) => {
          Log.line("a request failed: {failure}")

          // `unconfirmed` isn't a Refusal, since something may have changed.
          if failure.had_no_effect() { Refusal.unavailable.reply() } else { "ERR unconfirmed" }
        }
        listener.EndReason(reason) => fail reason
      }
    }

    connection.send("{reply}\n")
    connection.flush()
  }
}

// `station` is the one that this connection speaks for.
fn respond(edit connection: listener.Connection, edit station: Name?, request: Request) -> Text {
  // Only a `STATION` that's confirmed changes whom the connection speaks for.
  claim if succeeds and request is :station(name, _) {
    station == name
  } else {
    station == old station
  }

  // The engine is given what was asked for, and a take or a rest is for this connection's station.
  claim before state_machine.execute<State, Command>(_, command) {
    match request {
      :station(name, separation) => command == :set_station(name, separation)
      :take_card(_, _) => command is :take_card(name, _, _) and old station == name
      :rest(category, minutes) =>
        old station is some(name) and command == :set_rest(name, category, minutes)
      :edit_card(card) => command == :edit_card(card)
      :change(asked) => command == asked
      :list(_) | :due(_) => false
    }
  }

  claim before taking.wait_for_card(_, _, category, timeout) {
    request == :take_card(category, timeout)
  }

  // `DUE` is for this connection's station.
  claim before list(_, category, waits_on) {
    if waits_on is some(name) {
      request == :due(category) and old station == name
    } else {
      request == :list(category)
    }
  }

  // A change is confirmed only once the engine has saved it, and a card that's taken is reported.
  claim if request is :station(_, _) | :rest(_, _) | :edit_card(_) | :change(_) {
    succeeds == (state_machine.execute returned _) and (fails or result == "OK")
  }

  claim every taking.wait_for_card returned taken {
    if taken is some(card) {
      succeeds and result == "CARD {format_card(card)}"
    } else {
      (succeeds and result == "TIMEOUT") or fails Refusal(:unavailable)
    }
  }

  match request {
    :station(name, separation) => {
      _ = state_machine.execute(Engine, :set_station(name, separation))
      station = name
      "OK"
    }
    :take_card(category, timeout) => {
      name = station else fail Refusal.no_station
      card = taking.wait_for_card(edit connection, name, category, timeout) else {
        if listener.is_draining() { fail Refusal.unavailable }
        return "TIMEOUT"
      }

      "CARD {format_card(card)}"
    }
    :rest(category, minutes) => {
      name = station else fail Refusal.no_station
      _ = state_machine.execute(Engine, :set_rest(name, category, minutes))
      "OK"
    }
    :edit_card(card) => {
      editing.edit_if_room(card)
      "OK"
    }
    :change(command) => {
      _ = state_machine.execute(Engine, command)
      "OK"
    }
    :list(category) => list(edit connection, category, waits_on: none)
    :due(category) => {
      name = station else fail Refusal.no_station
      list(edit connection, category, waits_on: name)
    }
  }
}

// Lists a category's cards, or their waits on a station. It reserves memory by the size of the
// reply, so that it's only refused if that wouldn't fit.
fn list(edit connection: listener.Connection, category: Name, waits_on: Name?) -> Text {
  // Waits are asked for in the minute that the clock last showed.
  claim before state_machine.look_up<State, Command, Query>(_, query) {
    query is :listing(asked) and asked.category == category and match asked.view {
      :cards => waits_on is none
      :waits(name, minute) =>
        waits_on == name and last Clock.now returned moment and minute == minute_of(moment)
    }
  }

  var max_memory = unreserved_memory
  loop {
    // The clock is read for each try, since the wait for memory can run into another minute.
    view: View = if waits_on is some(name) { :waits(name, minute_of(Clock.now())) } else { :cards }
    answer = state_machine.look_up(Engine, :listing(ListingQuery { category, max_memory, view }))
    :listing(listing) = answer else panic("a query gets its own kind of answer")
    match listing {
      :lines(lines) => return format_listing(lines)
      :no_such_category => fail Refusal.no_such_category
      :no_station => fail Refusal.no_station
      :too_large(memory) => {
        // The margin is for cards that are added before the next try.
        max_memory = memory + memory / 8
        connection.reserve_memory(max_memory) catch :full { fail Refusal.unavailable }
      }
    }
  }
}

fn format_listing(lines: [Text]) -> Text {
  var reply = "OK {lines.size}"
  for line in lines { reply.add("\n{line}") }
  reply
}

// The listener calls this whenever a connection ends, unless handle_connection returned normally.
pub fn send_goodbye(socket: net.Conn, reason: listener.EndReason) {
  match reason {
    :full => _ = Net.write(socket, "ERR busy\n")
    :too_long => _ = Net.write(socket, "ERR line_too_long\n")
    :draining | :idle | :stopped(_) | :closed | :aborted => {}
  }
}
