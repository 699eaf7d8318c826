// What every station has played. Each artist's and each song's latest play is kept for good, since
// a longer separation or rest could make an old one count again. A play with no title is only ever
// replaced by the same play with its title, as an earlier build's data is loaded.
import ./cards { ArtistKey, SongKey }
import ./minute { Minute }
import ./play_table { Play, PlayTable, StationNumber, has_recorded, later }

pub type Plays {
  pub readonly by_song: PlayTable<SongKey> = PlayTable(),
  // The same plays again, with the latest of all of an artist's songs under that artist.
  pub readonly titled_by_artist: PlayTable<ArtistKey> = PlayTable(),
  // A build from before rests saved these, and they could have been of any of the artist's cards.
  pub readonly untitled_by_artist: PlayTable<ArtistKey> = PlayTable(),
}
  // A play of a song is a play of its artist too, so a rest of 0 holds nothing back by itself.
  claim every song: SongKey, station: StationNumber {
    is_as_late(@titled_by_artist.played_at(song.artist, station), @by_song.played_at(song, station))
  }

pub spec fn is_as_late(play: Minute?, other: Minute?) -> Bool { later(play, other) == play }

pub fn Plays.new() -> Plays { Plays {} }

// The artist's latest play, with a title or without. Claims use this, and code uses the next.
pub spec fn Plays.artist_played_at(self, artist: ArtistKey, station: StationNumber) -> Minute? {
  later(
    @titled_by_artist.played_at(artist, station),
    @untitled_by_artist.played_at(artist, station),
  )
}

pub fn Plays.find_artist_played_at(self, artist: ArtistKey, station: StationNumber) -> Minute? {
  claim result == @artist_played_at(artist, station)

  titled = @titled_by_artist.find_played_at(artist, station)
  untitled = @untitled_by_artist.find_played_at(artist, station) else return titled
  max(untitled, titled else untitled)
}

pub fn Plays.record_song(edit self, song: SongKey, plays: [Play]) {
  claim has_recorded(old @by_song, @by_song, song, plays)
  claim has_recorded(old @titled_by_artist, @titled_by_artist, song.artist, plays)
  claim identical(@untitled_by_artist, old @untitled_by_artist)

  @titled_by_artist.record(song.artist, plays)
  @by_song.record(song, plays)
}

pub fn Plays.record_untitled(edit self, artist: ArtistKey, plays: [Play]) {
  @untitled_by_artist.record(artist, plays)
}

// Records a song's play. If its artist has one with no title on that station in the same minute,
// they're taken to be one play, and only the one with the title is kept.
pub fn Plays.record_in_place_of_untitled(edit self, song: SongKey, play: Play) {
  @record_song(song, [play])
  if @untitled_by_artist.find_played_at(song.artist, play.station) == play.minute {
    @untitled_by_artist.forget(song.artist, play.station)
  }
}

// What may have been played as `from` now counts for `to` too, and nothing else has changed.
pub spec fn has_carried(before: Plays, after: Plays, from: SongKey, to: SongKey) -> Bool {
  every station: StationNumber {
    played = before.by_song.played_at(from, station)
    untitled = before.untitled_by_artist.played_at(from.artist, station)
    after.by_song.played_at(to, station) == later(before.by_song.played_at(to, station), played)
      and after.titled_by_artist.played_at(to.artist, station)
        == later(before.titled_by_artist.played_at(to.artist, station), played)
      and after.untitled_by_artist.played_at(to.artist, station)
        == later(before.untitled_by_artist.played_at(to.artist, station), untitled)
      and every song: SongKey {
        song == to
          or after.by_song.played_at(song, station) == before.by_song.played_at(song, station)
      }
      and every artist: ArtistKey {
        artist == to.artist
          or (after.titled_by_artist.played_at(artist, station)
              == before.titled_by_artist.played_at(artist, station)
            and after.untitled_by_artist.played_at(artist, station)
              == before.untitled_by_artist.played_at(artist, station))
      }
  }
}

// Counts a song's plays under its corrected name too. They still count under the old one, since
// other cards may have the same mistake.
pub fn Plays.carry(edit self, from: SongKey, to: SongKey) {
  claim has_carried(old self, self, from, to)

  @record_song(to, @by_song.plays_of(from))
  @record_untitled(to.artist, @untitled_by_artist.plays_of(from.artist))
}
