// One station's artist separation and rests, and the plays that they're measured from.
import ./cards { ArtistKey, Name, SongKey }

// Whole minutes since the start of 1970, in UTC. The range covers every Moment.
pub type Minute = Int where -(1 << 40) <= it <= 1 << 40

// Stations are numbered from 0, in the order they were first named.
pub type StationNumber = u16

// A number of minutes.
pub type Separation = Int where 0 <= it
pub type Rest = Int where 0 <= it

// The minutes until an artist or a song clears. If the clock was set back, an Int may not hold
// them.
pub type Wait = i128

pub fn minute_of(moment: Moment) -> Minute {
  claim result * 60_000_000 <= moment.micros() < (result + 1) * 60_000_000

  moment.micros().floor_div(60_000_000)
}

pub type Station {
  pub readonly separation: Separation,
  pub readonly rests: Map<Name, Rest> = Map(),  // By category.
  // No play is ever dropped, since a longer separation or rest could make an old one count again.
  pub readonly last_plays: Map<ArtistKey, Minute> = Map(),
  pub readonly song_plays: Map<SongKey, Minute> = Map(),
}
  // A play of a song is a play of its artist too, so a rest of 0 holds nothing back by itself.
  claim every song, minute in @song_plays {
    @last_plays.get(song.artist) is some(latest) and latest >= minute
  }

pub fn Station.new(separation: Separation) -> Station { Station { separation } }

pub fn Station.set_separation(edit self, separation: Separation) { @separation = separation }

pub fn Station.set_rest(edit self, category: Name, rest: Rest) { @rests[category] = rest }

pub fn Station.rest_for(self, category: Name) -> Rest { @rests.get(category) else 0 }

// `rest` is that of the category being taken from.
pub fn Station.can_air(self, song: SongKey, rest: Rest, now: Minute) -> Bool {
  @artist_wait(song.artist, now) == 0 and @song_wait(song, rest, now) == 0
}

pub fn Station.artist_wait(self, artist: ArtistKey, now: Minute) -> Wait {
  time_left(@last_plays.get(artist), @separation, now)
}

pub fn Station.song_wait(self, song: SongKey, rest: Rest, now: Minute) -> Wait {
  time_left(@song_plays.get(song), rest, now)
}

fn time_left(last_play: Minute?, gap: Int, now: Minute) -> Wait {
  minute = last_play else return 0
  if now - minute >= gap { 0 } else { i128(gap) - (now - minute) }
}

spec fn later(a: Minute?, b: Minute?) -> Minute? {
  if a is some(x) and b is some(y) { max(x, y) } else { a else b }
}

// The latest play that may have been of this song.
spec fn latest_possible_play(station: Station, song: SongKey) -> Minute? {
  latest = station.last_plays.get(song.artist)
  if any other, minute in station.song_plays { other.artist == song.artist and latest == minute } {
    station.song_plays.get(song)
  } else {
    latest
  }
}

// What was played as `from` now counts for `to` and its artist too, and nothing else has changed.
pub spec fn has_carried_play(before: Station, after: Station, from: SongKey, to: SongKey) -> Bool {
  after.separation == before.separation
    and identical(after.rests, before.rests)
    and after.song_plays.get(to) == later(before.song_plays.get(to), before.song_plays.get(from))
    and after.last_plays.get(to.artist)
      == later(before.last_plays.get(to.artist), latest_possible_play(before, from))
    and every song: SongKey {
      song == to or after.song_plays.get(song) == before.song_plays.get(song)
    }
    and every artist: ArtistKey {
      artist == to.artist or after.last_plays.get(artist) == before.last_plays.get(artist)
    }
}

// Counts a song's play under its corrected name too. It still counts under the old one, since other
// cards may have the same mistake.
pub fn Station.carry_play(edit self, from: SongKey, to: SongKey) {
  claim has_carried_play(old self, self, from, to)

  if @song_plays.get(from) is some(minute) { @record_play(to, minute) }
  if @untitled_play(from.artist) is some(minute) { @record_artist_play(to.artist, minute) }
}

// The artist's latest play, if no song accounts for it. A build from before rests saved it, and it
// could have been of any of the artist's cards.
fn Station.untitled_play(self, artist: ArtistKey) -> Minute? {
  latest = try @last_plays.get(artist)
  has_title = @song_plays.any((song, minute) => minute == latest and song.artist == artist)
  if has_title { none } else { latest }
}

// An edit or a snapshot can bring two plays under one key, so these keep the later.
pub fn Station.record_play(edit self, song: SongKey, minute: Minute) {
  @record_artist_play(song.artist, minute)
  @song_plays[song] = max(minute, @song_plays.get(song) else minute)
}

pub fn Station.record_artist_play(edit self, artist: ArtistKey, minute: Minute) {
  @last_plays[artist] = max(minute, @last_plays.get(artist) else minute)
}
