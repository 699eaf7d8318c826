// Compares the State with a plain model, which is written from the spec's words.
import sim

// With few of each, generated steps often meet.
type Place = hits | gold
type Caller = wxyz | kabc
type Artist = abba | cher | queen
type Song = sos | waterloo
type Id = s1 | s2 | s3 | s4 | s5
type Minutes = Int where 0 <= it <= 4

table Spelling  | text: Str  | artist: Artist {
  abba          | "ABBA"     | :abba
  abba_dotted   | "A.B.B.A." | :abba
  cher          | "Cher"     | :cher
  cher_accented | "Ｃhér!"   | :cher
  queen         | "Queen"    | :queen
}

table Title  | text: Str  | song: Song {
  sos        | "SOS"      | :sos
  sos_dotted | "S.O.S."   | :sos
  waterloo   | "Waterloo" | :waterloo
}

type Step =
  | separate(Caller, Minutes)
  | rest(Caller, Place, Minutes)
  | add(Place, Id, Spelling, Title)
  | correct(Id, Spelling, Title)
  | move(Id, Place)
  | remove(Id)
  | draw(Caller, Place)
  | pass(Minutes)
  | set_clock_back
  | restart

data Entry { id: Id, spelling: Spelling, title: Title, place: Place }
data Airing { caller: Caller, artist: Artist, song: Song?, minute: Int }  // An old one has no song.

// All the cards are in one list, and every play is kept.
type Model {
  entries: List<Entry> = [],
  plays: List<Airing> = [],
  separations: [Int; 2] = [2, 2],
  rests: [[Int; 2]; 2] = [[0, 0], [0, 0]],
}

fn Model.artist_clears(self, caller: Caller, entry: Entry, now: Int) -> Bool {
  @plays
    .filter(play => play.caller == caller and play.artist == entry.spelling.artist)
    .all(play => now - play.minute >= @separations[Int(caller)])
}

fn Model.song_clears(self, caller: Caller, entry: Entry, now: Int) -> Bool {
  @plays
    .filter(play => play.caller == caller and play.artist == entry.spelling.artist)
    .filter(play => play.song == entry.title.song)
    .all(play => now - play.minute >= @rests[Int(caller)][Int(entry.place)])
}

// Finds each wait by trying one minute after another.
fn Model.due_line(self, caller: Caller, entry: Entry, now: Int) -> Text {
  var artist_wait = 0, song_wait = 0
  while not @artist_clears(caller, entry, now + artist_wait) { artist_wait += 1 }
  while not @song_clears(caller, entry, now + song_wait) { song_wait += 1 }
  "{entry.id.name} {artist_wait} {song_wait}"
}

// Returns the id of the card that was drawn, "done" or "refused".
fn Model.step(edit self, step: Step, now: Int) -> Text {
  match step {
    :separate(caller, minutes) => @separations[Int(caller)] = minutes
    :rest(caller, place, minutes) => @rests[Int(caller)][Int(place)] = minutes
    :add(place, id, spelling, title) => {
      if @entries.any(entry => entry.id == id) { return "refused" }
      @entries.push(Entry { id, spelling, title, place })
    }
    :correct(id, spelling, title) => {
      edit entry = @entries.first_where(each => each.id == id) else return "refused"
      played = @plays.filter(play => play.artist == entry.spelling.artist)
      for play in played {
        if play.song is none {
          @plays.push_unique(Airing { ..play, artist: spelling.artist })
        }

        if play.song == entry.title.song {
          @plays.push_unique(Airing { ..play, artist: spelling.artist, song: title.song })
        }
      }

      entry = Entry { ..entry, spelling, title }
    }
    :move(id, place) => {
      at = @entries.find_where(entry => entry.id == id) else return "refused"
      entry = @entries.remove(at)
      @entries.push(Entry { ..entry, place })
    }
    :remove(id) => {
      at = @entries.find_where(entry => entry.id == id) else return "refused"
      @entries.remove(at)
    }
    :draw(caller, place) => {
      at = @entries.find_where(entry => {
        entry.place == place
          and @artist_clears(caller, entry, now)
          and @song_clears(caller, entry, now)
      }) else return "refused"

      entry = @entries.remove(at)
      @entries.push(entry)
      @plays.push(Airing {
        caller,
        artist: entry.spelling.artist,
        song: entry.title.song,
        minute: now,
      })

      return entry.id.name
    }
    :pass(_) | :set_clock_back | :restart => {}
  }

  "done"
}

fn name(text: Str) -> Name { Name.of(text) else panic("it isn't a name") }

fn card(id: Str, artist: Str, title: Str = "Title") -> Card { Card(name(id), artist, title) }

// Runs a command as the engine does, and returns what Model.step would.
fn State.run(edit self, command: Command) -> Text {
  @precheck(command) catch _ { return "refused" }
  answer = @execute(command) catch _ { return "refused" }
  answer?.id else "done"
}

fn State.step(edit self, step: Step, now: Minute) -> Text {
  match step {
    :separate(caller, minutes) => @run(:set_station(name(caller.name), minutes))
    :rest(caller, place, minutes) => @run(:set_rest(name(caller.name), name(place.name), minutes))
    :add(place, id, spelling, title) =>
      @run(:add_card(name(place.name), card(id.name, spelling.text, title.text)))
    :correct(id, spelling, title) => @run(:edit_card(card(id.name, spelling.text, title.text)))
    :move(id, place) => @run(:move_card(name(id.name), name(place.name)))
    :remove(id) => @run(:remove_card(name(id.name)))
    :draw(caller, place) => @run(:take_card(name(caller.name), name(place.name), now))
    :pass(_) | :set_clock_back | :restart => "done"
  }
}

fn through_snapshot(state: State) -> State {
  var restored = State()
  state.each_row(row => restored.restore(row))
  expect restored.catalog.rotations == state.catalog.rotations
  expect restored.catalog.homes == state.catalog.homes
  expect State { ..restored, catalog: state.catalog } == state
  restored
}

test "the state agrees with a plain list of cards and plays" (
  untitled: List<(Caller, Spelling, Minutes)>,
  steps: List<Step>,
) {
  var state = State(), model = Model {}, now = 0
  for place in Place.all { expect state.run(:add_category(name(place.name))) == "done" }
  for caller in Caller.all {
    expect state.run(:set_station(name(caller.name), 2)) == "done"
  }

  // A build from before rests saved these.
  for (caller, spelling, ago) in untitled {
    state.restore(:play(name(caller.name), key_of(spelling.text), -ago))
    model.plays.push(Airing { caller, artist: spelling.artist, song: none, minute: -ago })
  }

  stock: List<Step> = [
    :add(:hits, :s1, :abba, :sos),
    :add(:hits, :s2, :cher, :sos),
    :add(:gold, :s3, :abba_dotted, :sos_dotted),
    :add(:gold, :s4, :abba, :waterloo),
    :rest(:wxyz, :gold, 4),
  ]
  for step in stock + steps {
    if step is :pass(minutes) { now += minutes }
    if step is :set_clock_back { now -= 3 }
    if step is :restart { state = through_snapshot(state) }
    expect state.step(step, now) == model.step(step, now)

    // A play that has cleared shows in no reply, until a longer separation makes it count again.
    for caller in Caller.all {
      number = state.stations[name(caller.name)].number
      for artist in Artist.all {
        played = model.plays.filter(play => play.caller == caller and play.artist == artist)
        expect state.plays.find_artist_played_at(key_of(artist.name), number)
          == played.map(play => play.minute).max()
      }
    }

    for place in Place.all {
      query = ListingQuery { category: name(place.name), max_memory: 64 << 10 }
      :listing(:lines(lines)) = state.look_up(:listing(query)) else panic("it can't be listed")
      expect lines == model.entries
        .filter(entry => entry.place == place)
        .map(entry => "{entry.id.name} {entry.spelling.text} | {entry.title.text}")

      for caller in Caller.all {
        expected = model.entries
          .filter(entry => entry.place == place)
          .map(entry => model.due_line(caller, entry, now))
        due = ListingQuery { ..query, view: :waits(name(caller.name), now) }
        expect state.look_up(:listing(due)) == :listing(:lines(expected))
      }
    }
  }
}

test "there's room for exactly 1,000 stations and 1,000 categories" {
  var state = State()
  for i in 0..=1_000 {
    expected = if i < 1_000 { "done" } else { "refused" }
    expect state.run(:set_station(name("s{i}"), 60)) == expected
    expect state.run(:add_category(name("c{i}"))) == expected
  }

  expect state.run(:set_station("s0", 30)) == "done" and state.run(:add_category("c0")) == "done"
}

// The engine undoes a command that takes a large part of the memory limit at once, and then refuses
// takes until a restart.
fn State.run_in_little_memory(edit self, command: Command) {
  expect sim.bytes_allocated(() => _ = @execute(command)) <= 128 << 10
}

type StationCount = Int where 1 <= it <= 1_000
type LabelWidth = Int where 0 <= it <= 65

test "no take or edit needs much memory at once, however the plays are spread" (
  stations: StationCount,
  is_edited: Bool,
  width: LabelWidth,
) {
  set_time_limit(120s)
  var state = State()
  state.run_in_little_memory(:add_category("hits"))
  state.run_in_little_memory(:add_card("hits", card("c", "ABBA")))
  names = List.filled_by(stations, i => name("s{i}"))
  for station in names { expect state.run(:set_station(station, 0)) == "done" }

  // Each song is new, and U+FDFA has the longest key.
  for song in 0..2_100 / stations {
    label = "{song}" + "\u{fdfa}".repeat(if song < 4 { width } else { 0 })
    if is_edited {
      state.run_in_little_memory(:edit_card(card("c", label, label)))
    } else {
      state.run_in_little_memory(:remove_card("c"))
      state.run_in_little_memory(:add_card("hits", card("c", label, label)))
    }

    for station in names {
      state.run_in_little_memory(:take_card(station, "hits", song))
    }
  }
}

test may_grow {
  :remove_card("a1")                    => false
  :add_card("hits", card("a1", "ABBA")) => true
  :edit_card(card("a1", "ABBA"))        => true
  :add_category("hits")                 => true
  :move_card("a1", "hits")              => true
  :set_station("wxyz", 60)              => true
  :set_rest("wxyz", "hits", 180)        => true
  :take_card("wxyz", "hits", 0)         => true
}
