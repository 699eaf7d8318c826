type Artist = abba | blondie | cher
type Few = Int where 0 <= it < 5

fn Artist.key(self) -> ArtistKey { ArtistKey(@name) }

test "a table gives the latest of each station's plays" (steps: List<(Artist, Few, Minute?)>) {
  var table = PlayTable<ArtistKey>(), history = List<(Artist, Few, Minute)>()
  for (artist, station, played) in steps {
    if played is some(minute) {
      table.record(artist.key(), [Play { station: u16(station), minute }])
      history.push((artist, station, minute))
    } else {
      table.forget(artist.key(), u16(station))
      history.retain(play => play.0 != artist or play.1 != station)
    }
  }

  var listed = Map<ArtistKey, List<Play>>()
  table.each_key((key, plays) => expect listed.put(key, plays) is none)

  for artist in Artist.all {
    var expected = List<Play>()
    for number in 0..5 {
      station = u16(number)
      latest =
        history.filter(play => play.0 == artist and play.1 == number).map(play => play.2).max()
      expect table.find_played_at(artist.key(), station) == latest
      if latest is some(minute) { expected.push(Play { station, minute }) }
    }

    expect table.plays_of(artist.key()) == expected
    expect (listed.get(artist.key()) else []) == expected
  }
}

test "a table keeps every play as it grows and shrinks" {
  var table = PlayTable<ArtistKey>()
  keys = List.filled_by(3_000, i => ArtistKey("artist{i}"))
  for i, key in keys { table.record(key, [Play { station: 7, minute: i }]) }
  for i, key in keys { expect table.find_played_at(key, 7) == i }

  for key in keys[10..] { table.forget(key, 7) }
  for i, key in keys {
    expect table.find_played_at(key, 7) == if i < 10 { i } else { none }
  }
}

test growth_step {
  0     => 16
  255   => 16
  256   => 32
  511   => 32
  512   => 64
  8_192 => 1_024
}
