type Artist = abba | blondie | cher
type Few = Int where 0 <= it < 5

fn Artist.key(self) -> ArtistKey { ArtistKey(@name) }

test "a table gives the latest of each station's plays" (history: List<(Artist, Few, Minute)>) {
  var table = PlayTable<ArtistKey>()
  for (artist, station, minute) in history {
    table.record(artist.key(), [Play { station: u16(station), minute }])
  }

  var listed = Map<ArtistKey, List<Play>>()
  table.each_key((key, plays) => expect listed.put(key, plays) is none)

  for artist in Artist.all {
    var expected = List<Play>()
    for number in 0..5 {
      station = u16(number)
      latest =
        history.filter(play => play.0 == artist and play.1 == number).map(play => play.2).max()
      expect table.latest(artist.key(), station) == latest
      if latest is some(minute) { expected.push(Play { station, minute }) }
    }

    expect table.plays_of(artist.key()) == expected
    expect (listed.get(artist.key()) else []) == expected
  }
}
