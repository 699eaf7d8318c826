// What every station has played. No play is ever dropped, since a longer separation or rest could
// make an old one count again.
import ./cards { ArtistKey, SongKey }
import ./play_table { Play, PlayTable, later }
import ./station { Minute, StationNumber }

pub type Plays {
  pub readonly artists: PlayTable<ArtistKey> = PlayTable(),
  pub readonly songs: PlayTable<SongKey> = PlayTable(),
}
  // A play of a song is a play of its artist too, so a rest of 0 holds nothing back by itself.
  claim every song: SongKey, station: StationNumber {
    is_as_late(@artists.latest(song.artist, station), @songs.latest(song, station))
  }

pub spec fn is_as_late(play: Minute?, other: Minute?) -> Bool { later(play, other) == play }

pub fn Plays.new() -> Plays { Plays {} }

pub fn Plays.record_song(edit self, song: SongKey, plays: [Play]) {
  @artists.record(song.artist, plays)
  @songs.record(song, plays)
}

pub fn Plays.record_artist(edit self, artist: ArtistKey, plays: [Play]) {
  @artists.record(artist, plays)
}

// The latest play that may have been of this song.
spec fn latest_possible_play(plays: Plays, song: SongKey, station: StationNumber) -> Minute? {
  latest = plays.artists.latest(song.artist, station)
  if any other: SongKey {
    other.artist == song.artist and plays.songs.latest(other, station) == latest
  } {
    plays.songs.latest(song, station)
  } else {
    latest
  }
}

// What was played as `from` now counts for `to` and its artist too, and nothing else has changed.
pub spec fn has_carried(before: Plays, after: Plays, from: SongKey, to: SongKey) -> Bool {
  every station: StationNumber {
    after.songs.latest(to, station)
        == later(before.songs.latest(to, station), before.songs.latest(from, station))
      and after.artists.latest(to.artist, station) == later(
        before.artists.latest(to.artist, station),
        latest_possible_play(before, from, station),
      )
      and every song: SongKey {
        song == to or after.songs.latest(song, station) == before.songs.latest(song, station)
      }
      and every artist: ArtistKey {
        artist == to.artist
          or after.artists.latest(artist, station) == before.artists.latest(artist, station)
      }
  }
}

// Counts a song's plays under its corrected name too. They still count under the old one, since
// other cards may have the same mistake.
pub fn Plays.carry(edit self, from: SongKey, to: SongKey) {
  claim has_carried(old self, self, from, to)

  @record_artist(to.artist, @untitled_plays(from.artist))
  @record_song(to, @songs.plays_of(from))
}

// The artist's latest plays that no song accounts for. A build from before rests saved them, and
// they could have been of any of the artist's cards.
fn Plays.untitled_plays(self, artist: ArtistKey) -> List<Play> {
  @artists.plays_of(artist).filter(play => not @songs.any_key(song => {
    song.artist == artist and @songs.latest(song, play.station) == play.minute
  }))
}
