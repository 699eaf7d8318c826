// Scripted stations queue, time out and disconnect against the real server, while `always` checks
// that they're served in order and that no card is lost or doubled.
import fake_net
import sim
import system { FakeDisk, FakeEnv }
import tasks
import test_peers { Client, PeerEvent, Step, with_peers }
import server/fakes { FakeSignal }
import server/state_machine
import ./lines { Lines, Turns }
import ./main
import ./state { Engine }

const port = 8090
const first_arrival_ms = 1_000  // By then, the categories are filled and the stations signed on.
const arrival_gap_ms = 300
const run_time = 8m  // SIGTERM comes then. Seven visits can each wait for a new minute first.

const stock = """
  CATEGORY hits
  CATEGORY gold
  ADD hits a1 ABBA | Waterloo
  ADD hits b1 Blondie | Call Me
  ADD gold a2 ABBA | SOS

  """

type Category = hits | gold
type Caller = wxyz | kabc  // Each has a separation of one minute.
type Seconds = Int where 1 <= it <= 70
type Patience = endless | times_out(Seconds) | closes(Seconds) | resets(Seconds)

// One connection, which asks for one card. Visits arrive in the order in which they're listed.
data Visit { caller: Caller, category: Category, patience: Patience }
type Visits = List<Visit> where it.size <= 7

fn arrival_ms(index: Int) -> Int { first_arrival_ms + index * arrival_gap_ms }

fn script(index: Int, visit: Visit) -> Client {
  timeout = if visit.patience is :times_out(seconds) { " {seconds}" } else { "" }
  var steps: List<Step> = [
    Step { after_ms: 500, action: :dial(port) },
    test_peers.send(0, "STATION {visit.caller.name} 1\n"),
    test_peers.send(arrival_ms(index) - 500, "TAKE {visit.category.name}{timeout}\n"),
  ]
  match visit.patience {
    :closes(seconds) => steps.push(Step { after_ms: seconds * 1_000, action: :close })
    :resets(seconds) => steps.push(Step { after_ms: seconds * 1_000, action: :reset })
    :endless | :times_out(_) => {}
  }

  Client { name: "{index}", steps }
}

data Reply { at_ms: Int, line: Text }

// What has been seen so far: each visit's reply, and the ids of the cards in all categories.
shared port Seen = Record { note_reply, note_cards, reply_to, cards }
type Record { replies: Map<Int, Reply> = Map(), card_ids: List<Text>? = none }

fn Record.note_reply(edit self, index: Int, reply: Reply) { @replies[index] = reply }
fn Record.note_cards(edit self, ids: List<Text>) { @card_ids = ids }
fn Record.reply_to(self, index: Int) -> Reply? { @replies.get(index) }
fn Record.cards(self) -> List<Text>? { @card_ids }

fn hear(event: PeerEvent, edit received: List<u8>) -> List<Step> {
  while test_peers.read_line(edit received) is some(line) {
    if line == "OK" { continue }
    index = event.peer.to_int() else panic("the director was refused")
    expect Seen.reply_to(index) is none
    Seen.note_reply(index, Reply { at_ms: event.at_ms, line: line.utf8_lossy() })
  }

  []
}

// Only the engine can read the state, so this asks it for both categories after each command.
fn audit_cards() {
  _ = tasks.sleep(400ms)
  while not tasks.is_canceled() {
    state_machine.on_change().watch(changes => {
      if ids_in_all_categories() is some(ids) { Seen.note_cards(ids) }
      _ = changes.wait()
    })
  }
}

// Returns none if the run ended meanwhile.
fn ids_in_all_categories() -> List<Text>? {
  replies = state_machine.call_all(Engine, [:look_up("hits"), :look_up("gold")])
  if tasks.is_canceled() { return none }

  var ids = List<Text>()
  for reply in replies {
    :looked_up(some(rotation)) = reply else panic("a category couldn't be read")
    for card in rotation { ids.push(card.id) }
  }

  ids.sorted()
}

fn has_each_card_once() -> Bool { Seen.cards() is none or Seen.cards() == ["a1", "a2", "b1"] }

fn was_waiting_at(index: Int, visit: Visit, at_ms: Int) -> Bool {
  if Seen.reply_to(index) is some(reply) and reply.at_ms <= at_ms { return false }
  match visit.patience {
    :endless => true
    :times_out(seconds) | :closes(seconds) | :resets(seconds) =>
      at_ms < arrival_ms(index) + seconds * 1_000
  }
}

fn is_served_in_order(visits: [Visit]) -> Bool {
  for later, visit in visits {
    reply = Seen.reply_to(later) else continue
    if not reply.line.starts_with("CARD") { continue }
    for earlier, other in visits[..later] {
      if other.category == visit.category and was_waiting_at(earlier, other, reply.at_ms) {
        return false
      }
    }
  }

  true
}

// Returns each visit's reply, and the second of the run in which it came.
fn play(visits: [Visit]) -> List<Text> {
  var clients = List.filled_by(visits.size, index => script(index, visits[index]))
  clients.push(Client {
    name: "director",
    steps: [Step { after_ms: 100, action: :dial(port) }, test_peers.send(0, stock)],
  })

  // With no delays in transit, the times that the stations see are exactly the server's.
  sim.set_max_delay(0s)
  fake_net.Network.set_faults(fake_net.no_faults)
  outcome = always(
    () => has_each_card_once() and is_served_in_order(visits),
    () => {
      simulate(only: [], () => with_peers(run_time + 1m, [], clients, hear, () => {
        tasks.cancel_when(() => main.serve("127.0.0.1", port, "data"), audit_cards) catch e {
          panic("{e}")
        }
      }))
    },
  )
  expect outcome.unfinished_steps.is_empty() and Seen.cards() is not none

  List.filled_by(visits.size, index => {
    reply = Seen.reply_to(index) else return "nothing"
    "{reply.at_ms / 1_000}: {reply.line}"
  })
}

with fake_net,
  Fs, Disk, FileInfo, FileControl = FakeDisk.new(),
  Engine = state_machine.new(),
  Lines = Turns(),
  Env = FakeEnv {},
  Signal = FakeSignal { at_ms: run_time.ms() },
  Seen = Record {}

test "a line keeps its order as stations time out, disconnect and are served" {
  replies = play([
    Visit { caller: :wxyz, category: :gold, patience: :endless },
    Visit { caller: :wxyz, category: :gold, patience: :times_out(5) },
    Visit { caller: :kabc, category: :gold, patience: :resets(2) },
    Visit { caller: :wxyz, category: :gold, patience: :closes(9) },
    Visit { caller: :kabc, category: :gold, patience: :endless },
    Visit { caller: :wxyz, category: :gold, patience: :endless },
    Visit { caller: :wxyz, category: :hits, patience: :endless },
  ])
  expect replies == [
    "1: CARD a2 ABBA | SOS",
    "6: TIMEOUT",
    "nothing",
    "nothing",
    "10: CARD a2 ABBA | SOS",
    "60: CARD a2 ABBA | SOS",
    "2: CARD b1 Blondie | Call Me",
  ]
}

test "whatever stations do, each is served in order or refused on time" (visits: Visits) {
  set_time_limit(120s)
  _ = play(visits)

  var plays = Set<(Caller, Text, Int)>()
  for index, visit in visits {
    reply = Seen.reply_to(index) else {
      expect visit.patience is :closes(_) | :resets(_)
      continue
    }

    if reply.line == "TIMEOUT" {
      expect visit.patience is :times_out(seconds)
        and reply.at_ms == arrival_ms(index) + seconds * 1_000
    } else {
      ["CARD", _, artist, ..] =
        reply.line.words().list() else panic("got {reply.line} at {reply.at_ms}")
      expect plays.add((visit.caller, artist, reply.at_ms / 60_000))
    }
  }
}
