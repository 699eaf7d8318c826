// Saves the state as rows, and loads the rows that this build or an earlier one saved.
part of state

// A snapshot is the commands that would set the state up again, and then the plays. Stations are
// saved in the order of their numbers, so they get the same ones back.
pub type SnapshotRow =
  | command(Command)
  | plays_of_song(song: SongKey, plays: List<Play>)
  | untitled_plays(artist: ArtistKey, plays: List<Play>)
  // Only earlier builds wrote these two. See the end of this file.
  | play(station: Name, artist: ArtistKey, minute: Minute)
  | song_play(station: Name, song: SongKey, minute: Minute)

pub SnapshotRow is Bytes { is_saved = true }

pub State is state_machine.InRows {
  Row = SnapshotRow

  fn each_row(self, save: fn(take SnapshotRow)) {
    for category, rotation in @catalog.rotations {
      save(:command(:add_category(category)))
      for card in rotation { save(:command(:add_card(category, card))) }
    }

    for name, station in @stations {
      save(:command(:set_station(name, station.separation)))
      for category, rest in station.rests { save(:command(:set_rest(name, category, rest))) }
    }

    @plays.untitled_by_artist.each_key((artist, plays) => save(:untitled_plays(artist, plays)))
    @plays.by_song.each_key((song, plays) => save(:plays_of_song(song, plays)))
  }

  // The keys are made again, since the build that saved them may have told more spellings apart.
  fn restore(edit self, row: SnapshotRow) {
    // **New builds.** A saved play counts under this build's key, and a saved card gets its keys.
    claim if row is :untitled_plays(artist, plays) {
      every play in plays {
        is_as_late(
          @plays.untitled_by_artist.played_at(key_of(Text(artist)), play.station),
          play.minute,
        )
      }
    }

    claim if row is :plays_of_song(song, plays) {
      key = song_of(Text(song.artist), Text(song.title))
      every play in plays {
        is_as_late(@plays.by_song.played_at(key, play.station), play.minute)
      }
    }

    claim if row is :command(:set_rest(name, category, rest)) {
      rest_in(@stations[name], category) == rest
    }

    claim if row is :command(:add_card(category, saved)) {
      @catalog.rotations[category].last() is some(card)
        and card.id == saved.id
        and card.artist == saved.artist
        and card.title == saved.title
        and card.song == song_of(saved.artist, saved.title)
    }

    // The same goes for the rows that only earlier builds wrote.
    claim if row is :play(name, artist, minute) {
      is_as_late(
        @plays.untitled_by_artist.played_at(key_of(Text(artist)), @stations[name].number),
        minute,
      )
    }

    claim if row is :song_play(name, song, minute) {
      key = song_of(Text(song.artist), Text(song.title))
      is_as_late(@plays.by_song.played_at(key, @stations[name].number), minute)
    }

    match row {
      :command(saved) => @restore_command(saved)
      :untitled_plays(artist, plays) => {
        @check_stations(plays)
        @plays.record_untitled(remake_artist_key(artist), plays)
      }
      :plays_of_song(song, plays) => {
        @check_stations(plays)
        @plays.record_song(remake_song_key(song), plays)
      }
      :play(name, artist, minute) => @restore_old_artist_play(name, artist, minute)
      :song_play(name, song, minute) => @restore_old_song_play(name, song, minute)
    }
  }
}

fn State.restore_command(edit self, saved: Command) {
  command: Command = if saved is :add_card(category, card) {
    :add_card(category, Card(card.id, card.artist, card.title))
  } else {
    saved
  }

  _ = @execute(command) catch _ { panic("a snapshot's commands succeed") }
}

fn remake_artist_key(saved: ArtistKey) -> ArtistKey { key_of(Text(saved)) }

fn remake_song_key(saved: SongKey) -> SongKey { song_of(Text(saved.artist), Text(saved.title)) }

fn State.check_stations(self, plays: [Play]) {
  claim every play in plays { play.station < @stations.size }

  for play in plays { _ = @loaded_station(play.station) }
}

// Returns the number if a station has it. Otherwise the server mustn't start, since the play would
// be lost, or would count for the next new station.
fn State.loaded_station(self, number: StationNumber?) -> StationNumber {
  claim number == result and result < @stations.size

  if number is some(known) and known < @stations.size { return known }
  panic("a station's row comes before its plays")
}

// ## Rows that only earlier builds wrote
// They saved each station's plays after it, by its name. First came the latest play of each artist,
// which doesn't say whether it had a title. Builds with rests then saved that of each song.

// The play is taken to have no title, unless one of the artist's songs turns up with its minute.
fn State.restore_old_artist_play(edit self, name: Name, artist: ArtistKey, minute: Minute) {
  station = @loaded_station(@stations.get(name)?.number)
  @plays.record_untitled(remake_artist_key(artist), [Play { station, minute }])
}

fn State.restore_old_song_play(edit self, name: Name, song: SongKey, minute: Minute) {
  station = @loaded_station(@stations.get(name)?.number)
  @plays.record_in_place_of_untitled(remake_song_key(song), Play { station, minute })
}
