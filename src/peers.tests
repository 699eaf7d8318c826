// Scripted stations queue, time out and disconnect against the real server, while `always` checks
// that they're served in order and that no card is lost or doubled.
import fake_net
import sim
import system { FakeDisk, FakeEnv }
import tasks
import test_peers { Client, PeerEvent, Step, with_peers }
import server/fakes { FakeSignal }
import server/state_machine
import ./lines { Lines, Turns }
import ./main
import ./state { Engine, ListingQuery }

const port = 8090
const first_arrival_ms = 1_000  // By then, the categories are filled and the stations signed on.
const run_time = 8m  // SIGTERM comes then. Seven visits can each wait for a new minute first.

const stock = """
  CATEGORY hits
  CATEGORY gold
  ADD hits a1 ABBA | Waterloo
  ADD hits b1 Blondie | Call Me
  ADD gold a2 ABBA | SOS

  """

type Category = hits | gold
type Caller = wxyz | kabc  // Each has a separation of one minute.
type Seconds = Int where 1 <= it <= 70
type Exit = close | reset | half_close
type Patience = endless | never_waits | times_out(Seconds) | leaves(Exit, Seconds)

// With steps of a whole second, stations arrive and time out at the very moment when others do.
table Pace  | gap_ms: Int {
  staggered | 300
  in_step   | 1_000
}

// One connection, which asks for one card. Visits arrive in the order in which they're listed.
data Visit { caller: Caller, category: Category, patience: Patience }
type Visits = List<Visit> where it.size <= 7

fn Pace.arrival_ms(self, index: Int) -> Int { first_arrival_ms + index * @gap_ms }

// How long a visit waits at most. Each that leaves has a millisecond of its own, since one that
// left just as it was served would take a card that no test could see.
fn Visit.patience_ms(self, index: Int) -> Int {
  match @patience {
    :endless => run_time.ms()
    :never_waits => 0
    :times_out(seconds) => seconds * 1_000
    :leaves(_, seconds) => seconds * 1_000 + index + 1
  }
}

fn script(pace: Pace, index: Int, visit: Visit) -> Client {
  timeout = match visit.patience {
    :never_waits => " 0"
    :times_out(seconds) => " {seconds}"
    :endless | :leaves(_, _) => ""
  }

  var steps: List<Step> = [
    Step { after_ms: 500, action: :dial(port) },
    test_peers.send(0, "STATION {visit.caller.name} 1\n"),
    test_peers.send(pace.arrival_ms(index) - 500, "TAKE {visit.category.name}{timeout}\n"),
  ]
  if visit.patience is :leaves(exit, _) {
    action: test_peers.Action = match exit {
      :close => :close
      :reset => :reset
      :half_close => :shutdown
    }

    steps.push(Step { after_ms: visit.patience_ms(index), action })
  }

  Client { name: "{index}", steps }
}

data Reply { at_ms: Int, line: Text }

// What has been seen so far: each visit's reply, and the ids of the cards in all categories.
shared port Seen = Record { note_reply, note_cards, reply_to, cards }
type Record { replies: Map<Int, Reply> = Map(), card_ids: List<Text>? = none }

fn Record.note_reply(edit self, index: Int, reply: Reply) { @replies[index] = reply }
fn Record.note_cards(edit self, ids: List<Text>) { @card_ids = ids }
fn Record.reply_to(self, index: Int) -> Reply? { @replies.get(index) }
fn Record.cards(self) -> List<Text>? { @card_ids }

fn hear(event: PeerEvent, edit received: List<u8>) -> List<Step> {
  while test_peers.read_line(edit received) is some(line) {
    if line == "OK" { continue }
    index = event.peer.to_int() else panic("the director was refused")
    expect Seen.reply_to(index) is none
    Seen.note_reply(index, Reply { at_ms: event.at_ms, line: line.utf8_lossy() })
  }

  []
}

// Only the engine can read the state, so this asks it for both categories after each command.
fn audit_cards() {
  _ = tasks.sleep(400ms)
  while not tasks.is_canceled() {
    state_machine.on_change().watch(changes => {
      if ids_in_all_categories() is some(ids) { Seen.note_cards(ids) }
      _ = changes.wait()
    })
  }
}

// Returns none if the run ended meanwhile.
fn ids_in_all_categories() -> List<Text>? {
  replies = state_machine.call_all(Engine, [
    :look_up(:listing(ListingQuery { category: "hits", max_memory: 64 << 10 })),
    :look_up(:listing(ListingQuery { category: "gold", max_memory: 64 << 10 })),
  ])
  if tasks.is_canceled() { return none }

  var ids = List<Text>()
  for reply in replies {
    :looked_up(:listing(:lines(listed))) = reply else panic("a category couldn't be read")
    for line in listed { ids.push(line.cut(' ').0) }
  }

  ids.sorted()
}

fn has_each_card_once() -> Bool { Seen.cards() is none or Seen.cards() == ["a1", "a2", "b1"] }

// When a visit's wait ended, or will if it gets no reply.
fn end_ms(pace: Pace, index: Int, visit: Visit) -> Int {
  gives_up_at = pace.arrival_ms(index) + visit.patience_ms(index)
  min(Seen.reply_to(index)?.at_ms else gives_up_at, gives_up_at)
}

fn is_served_in_order(pace: Pace, visits: [Visit]) -> Bool {
  for later, visit in visits {
    reply = Seen.reply_to(later) else continue
    if not reply.line.starts_with("CARD") { continue }
    for earlier, other in visits[..later] {
      if other.category == visit.category and reply.at_ms < end_ms(pace, earlier, other) {
        return false
      }
    }
  }

  true
}

// Returns each visit's reply, and the second of the run in which it came.
fn play(pace: Pace, visits: [Visit]) -> List<Text> {
  var clients = List.filled_by(visits.size, index => script(pace, index, visits[index]))
  clients.push(Client {
    name: "director",
    steps: [Step { after_ms: 100, action: :dial(port) }, test_peers.send(0, stock)],
  })

  // With no delays in transit, the times that the stations see are exactly the server's.
  sim.set_max_delay(0s)
  fake_net.Network.set_faults(fake_net.no_faults)
  outcome = always(
    () => has_each_card_once() and is_served_in_order(pace, visits),
    () => {
      simulate(only: [], () => with_peers(run_time + 1m, [], clients, hear, () => {
        tasks.cancel_when(() => main.serve("127.0.0.1", port, "data"), audit_cards) catch e {
          panic("{e}")
        }
      }))
    },
  )
  expect outcome.unfinished_steps.is_empty() and Seen.cards() is not none

  List.filled_by(visits.size, index => {
    reply = Seen.reply_to(index) else return "nothing"
    "{reply.at_ms / 1_000}: {reply.line}"
  })
}

with fake_net,
  Fs, Disk, FileInfo, FileControl = FakeDisk.new(),
  Engine = state_machine.new(),
  Lines = Turns(),
  Env = FakeEnv {},
  Signal = FakeSignal { at_ms: run_time.ms() },
  Seen = Record {}

test "a line keeps its order as stations time out, disconnect and are served" {
  replies = play(:staggered, [
    Visit { caller: :wxyz, category: :gold, patience: :endless },
    Visit { caller: :wxyz, category: :gold, patience: :times_out(5) },
    Visit { caller: :kabc, category: :gold, patience: :leaves(:reset, 2) },
    Visit { caller: :wxyz, category: :gold, patience: :leaves(:close, 9) },
    Visit { caller: :kabc, category: :gold, patience: :endless },
    Visit { caller: :wxyz, category: :gold, patience: :endless },
    Visit { caller: :wxyz, category: :hits, patience: :endless },
  ])
  expect replies == [
    "1: CARD a2 ABBA | SOS",
    "6: TIMEOUT",
    "nothing",
    "nothing",
    "10: CARD a2 ABBA | SOS",
    "60: CARD a2 ABBA | SOS",
    "2: CARD b1 Blondie | Call Me",
  ]
}

data Play { caller: Caller, artist: Text, at_ms: Int }

fn minute_at(ms: Int) -> Int { ms / 60_000 }

fn has_card_that_can_air(visit: Visit, plays: [Play], at_ms: Int) -> Bool {
  artists = match visit.category {
    :hits => "ABBA Blondie"
    :gold => "ABBA"
  }

  artists.words().any(artist => not plays.any(play => {
    play.caller == visit.caller
      and play.artist == artist
      and play.at_ms <= at_ms
      and minute_at(play.at_ms) == minute_at(at_ms)
  }))
}

// Only the first moment at the front, and the start of each minute, can make a card ready to air.
fn expect_no_needless_wait(pace: Pace, visits: [Visit], plays: [Play]) {
  for index, visit in visits {
    var at_ms = pace.arrival_ms(index)
    for earlier, other in visits[..index] {
      if other.category == visit.category { at_ms = max(at_ms, end_ms(pace, earlier, other)) }
    }

    while at_ms < end_ms(pace, index, visit) {
      expect not has_card_that_can_air(visit, plays, at_ms)
      at_ms = (minute_at(at_ms) + 1) * 60_000
    }
  }
}

test "whatever stations do, each is served in order and promptly, or refused on time" (
  pace: Pace,
  visits: Visits,
) {
  set_time_limit(120s)
  _ = play(pace, visits)

  var plays = List<Play>()
  for index, visit in visits {
    reply = Seen.reply_to(index) else {
      expect visit.patience is :leaves(_, _)
      continue
    }

    gives_up_at = pace.arrival_ms(index) + visit.patience_ms(index)
    if reply.line == "TIMEOUT" {
      expect visit.patience is :never_waits | :times_out(_) and reply.at_ms == gives_up_at
    } else {
      ["CARD", _, artist, ..] =
        reply.line.words().list() else panic("got {reply.line} at {reply.at_ms}")
      expect reply.at_ms <= gives_up_at
      plays.push(Play { caller: visit.caller, artist, at_ms: reply.at_ms })
    }
  }

  expect Set.of(plays.map(play => (play.caller, play.artist, minute_at(play.at_ms)))).size
    == plays.size
  expect_no_needless_wait(pace, visits, plays)
}
