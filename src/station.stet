// One station's artist separation and rests, and what they hold back.
import ./cards { ArtistKey, Name, SongKey }
import ./minute { Minute }
import ./play_table { StationNumber }
import ./plays { Plays }

// A number of minutes.
pub type Separation = Int where 0 <= it
pub type Rest = Int where 0 <= it

// The minutes until an artist or a song clears. If the clock was set back, an Int may not hold
// them.
pub type Wait = i128

pub type Station {
  pub readonly number: StationNumber,  // Its plays are kept under this.
  pub readonly separation: Separation,
  pub readonly rests: Map<Name, Rest> = Map(),  // By category.
}

pub fn Station.new(number: StationNumber, separation: Separation) -> Station {
  Station { number, separation }
}

pub fn Station.set_separation(edit self, separation: Separation) { @separation = separation }

pub fn Station.set_rest(edit self, category: Name, rest: Rest) { @rests[category] = rest }

pub fn Station.rest_for(self, category: Name) -> Rest { @rests.get(category) else 0 }

// `rest` is that of the category being taken from.
pub fn Station.can_air(self, plays: Plays, song: SongKey, rest: Rest, now: Minute) -> Bool {
  @artist_wait(plays, song.artist, now) == 0 and @song_wait(plays, song, rest, now) == 0
}

pub fn Station.artist_wait(self, plays: Plays, artist: ArtistKey, now: Minute) -> Wait {
  time_left(plays.find_artist_played_at(artist, @number), @separation, now)
}

pub fn Station.song_wait(self, plays: Plays, song: SongKey, rest: Rest, now: Minute) -> Wait {
  time_left(plays.by_song.find_played_at(song, @number), rest, now)
}

fn time_left(last_play: Minute?, gap: Int, now: Minute) -> Wait {
  minute = last_play else return 0
  if now - minute >= gap { 0 } else { i128(gap) - (now - minute) }
}
