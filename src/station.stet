// One station's artist separation, and the plays that it's measured from.
import ./cards { ArtistKey }

// Whole minutes since the start of 1970, in UTC. The range covers every Moment.
pub type Minute = Int where -(1 << 40) <= it <= 1 << 40

// A number of minutes.
pub type Separation = Int where 0 <= it

pub fn minute_of(moment: Moment) -> Minute {
  claim result * 60_000_000 <= moment.micros() < (result + 1) * 60_000_000

  moment.micros().floor_div(60_000_000)
}

pub type Station {
  pub readonly separation: Separation,
  // No artist is ever dropped, since a longer separation could make an old play count again.
  pub readonly last_plays: Map<ArtistKey, Minute> = Map(),
}

pub fn Station.new(separation: Separation) -> Station { Station { separation } }

pub fn Station.set_separation(edit self, separation: Separation) { @separation = separation }

pub fn Station.can_air(self, artist: ArtistKey, now: Minute) -> Bool {
  last_play = @last_plays.get(artist) else return true
  now - last_play >= @separation
}

// A snapshot can have plays under two keys that are now one, so this keeps the later.
pub fn Station.record_play(edit self, artist: ArtistKey, minute: Minute) {
  @last_plays[artist] = max(minute, @last_plays.get(artist) else minute)
}
