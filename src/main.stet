// dispenser --listen HOST:PORT [--data DIR]
//
// Hands out song cards to radio stations. README.md has the protocol.
import cli
import net
import system
import tasks
import server/listener
import server/state_machine
import ./lines { Lines, Turns }
import ./state { Command, Engine, State }
import ./talk
import ./taking

// **Arrival order.** No request takes a card without waiting for a turn, or after that turn is
// over.
claim before state_machine.execute<State, Command>(_, command) inside talk.respond {
  if command is :take_card(_, _, _) {
    lines.wait_for_turn returned some(_) and Turns.end_turn never called
  }
}

// There's no other way to change the state, or to get a turn.
claim never uses state_machine.call_all except [state_machine.execute, state_machine.look_up]
claim never uses Lines.begin_turn except [lines.wait_for_turn]
claim never uses lines.wait_for_turn except [taking.wait_for_card]

data Options is cli.Cli {
  listen: net.Address,  // where stations connect
  data: cli.File?,      // the folder that holds the cards and the plays (data by default)
}

// Loads what's saved in the folder, and serves stations until SIGTERM.
pub fn serve(host: net.Host, port: net.Port, folder: Path) {
  state_machine.run(
    Engine,
    folder,
    State.new,
    state_machine.Config<Command> { may_grow: state.may_grow },
    execute: State.execute,
    look_up: State.look_up,
    serve: () => listen(host, port),
    precheck: State.precheck,
    keys: state.keys,
  )
}

fn listen(host: net.Host, port: net.Port) {
  has_listened = listener.serve(
    host,
    port,
    talk.options,
    number => Console.line("listening on port {number}"),
    connection => talk.handle_connection(edit connection),
    talk.send_goodbye,
  )
  if not has_listened { tasks.quit(1) }
}

fn main() {
  system.private_file_modes()  // so that this machine's other users can't read what it saves
  options = cli.read<Options>("dispenser")
  folder: Path = options.data?.path() else "data"
  with Engine = state_machine.new(), Lines = Turns() {
    serve(options.listen.host, options.listen.port, folder)
  }
}
