// What every station has played. No play is ever dropped, since a longer separation or rest could
// make an old one count again.
import ./cards { ArtistKey, SongKey }
import ./minute { Minute }
import ./play_table { Play, PlayTable, StationNumber, has_recorded, later }

pub type Plays {
  pub readonly songs: PlayTable<SongKey> = PlayTable(),
  // The latest play of any of each artist's songs.
  pub readonly titled: PlayTable<ArtistKey> = PlayTable(),
  // A build from before rests saved these, and they could have been of any of the artist's cards.
  pub readonly untitled: PlayTable<ArtistKey> = PlayTable(),
}
  // A play of a song is a play of its artist too, so a rest of 0 holds nothing back by itself.
  claim every song: SongKey, station: StationNumber {
    is_as_late(@titled.played_at(song.artist, station), @songs.played_at(song, station))
  }

pub spec fn is_as_late(play: Minute?, other: Minute?) -> Bool { later(play, other) == play }

pub fn Plays.new() -> Plays { Plays {} }

pub spec fn Plays.artist_played_at(self, artist: ArtistKey, station: StationNumber) -> Minute? {
  later(@titled.played_at(artist, station), @untitled.played_at(artist, station))
}

pub fn Plays.latest_of_artist(self, artist: ArtistKey, station: StationNumber) -> Minute? {
  claim result == @artist_played_at(artist, station)

  titled = @titled.latest(artist, station)
  untitled = @untitled.latest(artist, station) else return titled
  max(untitled, titled else untitled)
}

pub fn Plays.record_song(edit self, song: SongKey, plays: [Play]) {
  claim has_recorded(old @songs, @songs, song, plays)
  claim has_recorded(old @titled, @titled, song.artist, plays)
  claim identical(@untitled, old @untitled)

  @titled.record(song.artist, plays)
  @songs.record(song, plays)
}

pub fn Plays.record_untitled(edit self, artist: ArtistKey, plays: [Play]) {
  @untitled.record(artist, plays)
}

// Earlier builds saved an artist's latest play without saying whether it had a title. It's loaded
// as if it had none, until one of the artist's songs turns up with the same minute.
pub fn Plays.find_title(edit self, song: SongKey, play: Play) {
  @record_song(song, [play])
  if @untitled.latest(song.artist, play.station) == play.minute {
    @untitled.forget(song.artist, play.station)
  }
}

// What may have been played as `from` now counts for `to` too, and nothing else has changed.
pub spec fn has_carried(before: Plays, after: Plays, from: SongKey, to: SongKey) -> Bool {
  every station: StationNumber {
    played = before.songs.played_at(from, station)
    untitled = before.untitled.played_at(from.artist, station)
    after.songs.played_at(to, station) == later(before.songs.played_at(to, station), played)
      and after.titled.played_at(to.artist, station)
        == later(before.titled.played_at(to.artist, station), played)
      and after.untitled.played_at(to.artist, station)
        == later(before.untitled.played_at(to.artist, station), untitled)
      and every song: SongKey {
        song == to or after.songs.played_at(song, station) == before.songs.played_at(song, station)
      }
      and every artist: ArtistKey {
        artist == to.artist
          or (after.titled.played_at(artist, station) == before.titled.played_at(artist, station)
            and after.untitled.played_at(artist, station)
              == before.untitled.played_at(artist, station))
      }
  }
}

// Counts a song's plays under its corrected name too. They still count under the old one, since
// other cards may have the same mistake.
pub fn Plays.carry(edit self, from: SongKey, to: SongKey) {
  claim has_carried(old self, self, from, to)

  @record_song(to, @songs.plays_of(from))
  @record_untitled(to.artist, @untitled.plays_of(from.artist))
}
