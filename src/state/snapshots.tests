import sim
import tasks
import ../cards { TitleKey }

// A card as a snapshot holds it, with whatever key that build gave it.
data SavedCard { id: Name, artist: Text, title: Text, artist_key: ArtistKey }

SavedCard is Bytes

fn saved_card(id: Name, artist: Str, key: Str) -> Card {
  saved = SavedCard { id, artist, title: "Title", artist_key: ArtistKey(key) }
  bytes.try_decode<Card>(bytes.encode(saved)) else panic("it isn't a card")
}

test "cards and plays that were saved under two keys for one artist are kept apart in time" {
  (first, second) = each((100, 70), (70, 100))
  var state = State()
  rows: List<SnapshotRow> = [
    :command(:add_category("hits")),
    :command(:add_card("hits", saved_card("a1", "AB\u{200b}BA", "ab\u{200b}ba"))),
    :command(:set_station("wxyz", 60)),
    :play("wxyz", ArtistKey("abba"), first),
    :play("wxyz", ArtistKey("ab\u{200b}ba"), second),
  ]
  for row in rows { state.restore(row) }

  expect state.run(:add_card("hits", card("a2", "ABBA"))) == "done"
  expect state.run(:take_card("wxyz", "hits", 159)) == "refused"
  expect state.run(:take_card("wxyz", "hits", 160)) == "a1"
  expect state.run(:take_card("wxyz", "hits", 160)) == "refused"
}

test "plays that were saved under two punctuations of one artist count from the latest" {
  var state = State()
  rows: List<SnapshotRow> = [
    :command(:add_category("hits")),
    :command(:add_card("hits", saved_card("j1", "Jay-Z", "jay-z"))),
    :command(:add_card("hits", saved_card("j2", "JAYZ", "jayz"))),
    :command(:set_station("wxyz", 60)),
    :play("wxyz", ArtistKey("jay-z"), 9 * 60),
    :play("wxyz", ArtistKey("jayz"), 9 * 60 + 30),
  ]
  for row in rows { state.restore(row) }

  expect state.run(:take_card("wxyz", "hits", 10 * 60 + 29)) == "refused"
  expect state.run(:take_card("wxyz", "hits", 10 * 60 + 30)) == "j1"
}

test "plays that were saved under two keys for one song count from the latest" {
  (first, second) = each((100, 70), (70, 100))
  var state = State()
  rows: List<SnapshotRow> = [
    :command(:add_category("hits")),
    :command(:add_card("hits", card("a1", "ABBA", "SOS"))),
    :command(:set_station("wxyz", 0)),
    :command(:set_rest("wxyz", "hits", 180)),
    :song_play("wxyz", SongKey { artist: ArtistKey("a.b.b.a."), title: TitleKey("sos") }, first),
    :song_play("wxyz", SongKey { artist: ArtistKey("abba"), title: TitleKey("s.o.s.") }, second),
  ]
  for row in rows { state.restore(row) }

  expect state.run(:take_card("wxyz", "hits", 279)) == "refused"
  expect state.run(:take_card("wxyz", "hits", 280)) == "a1"
}

test "a snapshot holds a key once, however many stations have played it" {
  var state = State()
  expect state.run(:add_category("hits")) == "done"
  expect state.run(:add_card("hits", card("a1", "ABBA"))) == "done"
  for i in 0..100 {
    expect state.run(:set_station(name("s{i}"), 60)) == "done"
    expect state.run(:take_card(name("s{i}"), "hits", i)) == "a1"
  }

  var rows_of_plays = 0
  through_snapshot(state).each_row(row => if row is not :command(_) { rows_of_plays += 1 })
  expect rows_of_plays == 1
}

fn can_be_loaded(row: SnapshotRow) -> Bool {
  tasks.isolated(() => {
    var state = State()
    state.restore(:command(:set_station("wxyz", 60)))
    state.restore(row)
    true
  }) catch _ {
    false
  }
}

test "a play is only loaded if its station has been" {
  sim.allow_panics(4)
  song = song_of("ABBA", "SOS")
  for number, station in ["wxyz", "kabc"] {
    plays: List<Play> = [
      Play { station: 0, minute: 100 },
      Play { station: u16(number), minute: 100 },
    ]
    rows: List<SnapshotRow> = [
      :plays_of_song(song, plays),
      :untitled_plays(song.artist, plays),
      :play(name(station), song.artist, 100),
      :song_play(name(station), song, 100),
    ]
    for row in rows { expect can_be_loaded(row) == (station == "wxyz") }
  }
}
