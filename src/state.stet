// All that's saved, and the commands that change it. A restart runs the logged commands again, so
// nothing here may use a port, and a take carries its own time.
part state/no_repeats, state/queries, state/snapshots

import bytes { Bytes }
import server/state_machine
import ./cards { ArtistKey, Card, Name, SongKey, format_card, key_of, song_of }
import ./catalog { Catalog }
import ./minute { Minute }
import ./play_table { Play, StationNumber }
import ./plays { Plays, has_carried, is_as_late }
import ./refusal { Refusal }
import ./station { Rest, Separation, Station, Wait }

const max_stations = 1_000

pub type State {
  pub readonly catalog: Catalog = Catalog.new(),
  pub readonly stations: Map<Name, Station> = Map(),
  pub readonly plays: Plays = Plays(),
}
  // Each station has a number of its own for good, and a new one's has no plays.
  claim every name, station in @stations {
    station.number < @stations.size
      and every other, each in @stations { other == name or each.number != station.number }
  }
  claim every method {
    every name, before in old @stations { @stations.get(name)?.number == before.number }
  }
  claim every artist: ArtistKey, number: StationNumber {
    number < @stations.size or @plays.artist_played_at(artist, number) is none
  }
  // **Memory.** Nothing makes a station forget a play, or makes a play look older.
  claim every method {
    every artist: ArtistKey, number: StationNumber {
      is_as_late(
        @plays.artist_played_at(artist, number),
        (old @plays).artist_played_at(artist, number),
      )
    }
  }
  claim every method {
    every song: SongKey, number: StationNumber {
      is_as_late(
        @plays.by_song.played_at(song, number),
        (old @plays).by_song.played_at(song, number),
      )
    }
  }
  // A play with no title stays one, so that later edits carry it too. Only an earlier build's
  // snapshot can show that it had a title after all.
  claim every method except [restore, restore_old_song_play] {
    every artist: ArtistKey, number: StationNumber {
      is_as_late(
        @plays.untitled_by_artist.played_at(artist, number),
        (old @plays).untitled_by_artist.played_at(artist, number),
      )
    }
  }

pub type Command =
  | set_station(name: Name, separation: Separation)
  | take_card(station: Name, category: Name, now: Minute)
  | add_category(Name)
  | add_card(category: Name, card: Card)
  | move_card(id: Name, category: Name)
  | remove_card(id: Name)
  | set_rest(station: Name, category: Name, rest: Rest)
  | edit_card(card: Card)

pub Command is Bytes { is_saved = true }

// A take answers with its card, and any other command with none.
pub shared port Engine = state_machine.Machine<State, Command, Query, Card?, Refusal, QueryResult>

// The spec's rules, which are kept apart from `Station.can_air` so that each checks the other.
spec fn played_too_recently(plays: Plays, station: Station, card: Card, now: Int) -> Bool {
  plays.artist_played_at(card.song.artist, station.number) is some(minute)
    and now - minute < station.separation
}

spec fn rest_in(station: Station, category: Name) -> Int { station.rests.get(category) else 0 }

spec fn is_resting(plays: Plays, station: Station, category: Name, card: Card, now: Int) -> Bool {
  plays.by_song.played_at(card.song, station.number) is some(minute)
    and now - minute < rest_in(station, category)
}

spec fn may_air(plays: Plays, station: Station, category: Name, card: Card, now: Int) -> Bool {
  not played_too_recently(plays, station, card, now)
    and not is_resting(plays, station, category, card, now)
}

spec fn has_card_for(state: State, name: Name, category: Name, now: Int) -> Bool {
  state.stations.get(name) is some(station)
    and state.catalog.rotations.get(category) is some(rotation)
    and rotation.any(card => may_air(state.plays, station, category, card, now))
}

spec fn sets_station(command: Command, name: Name) -> Bool {
  match command {
    :set_station(named, _) | :set_rest(named, _, _) => named == name
    :take_card(_, _, _) => false
    :add_category(_) | :add_card(_, _) | :move_card(_, _) | :remove_card(_) | :edit_card(_) => false
  }
}

spec fn has_room(catalog: Catalog, category: Name) -> Bool {
  catalog.rotations.get(category) is some(rotation) and rotation.size < 10_000
}

spec fn differ_only_in(before: Catalog, after: Catalog, category: Name) -> Bool {
  every other: Name {
    other == category or after.rotations.get(other) == before.rotations.get(other)
  }
}

pub fn State.new() -> State { State {} }

// The engine rolls nothing back, so each command makes all its checks before its first edit.
pub fn State.execute(edit self, command: Command) -> Card? fails Refusal {
  claim if fails { identical(self, old self) }
  claim never panics

  // **Conservation.** A card leaves the server only when it's removed by name.
  claim every id, _ in old @catalog.homes { @catalog.homes.has(id) or command == :remove_card(id) }

  // A take succeeds exactly when some card can air, and no other command gives a card.
  claim if command is :take_card(name, category, now) {
    succeeds == has_card_for(old self, name, category, now)
  }

  claim if succeeds { (result is not none) == (command is :take_card(_, _, _)) }

  // **Separation.** The card can air, and its artist's play is the only one that's recorded.
  claim if succeeds and command is :take_card(name, _, now) and result is some(card) {
    station = (old @stations)[name]
    not played_too_recently(old @plays, station, card, now)
      and identical(@plays.untitled_by_artist, old @plays.untitled_by_artist)
      and @plays.artist_played_at(card.song.artist, station.number) == now
      and every artist: ArtistKey, number: StationNumber {
        (artist == card.song.artist and number == station.number)
          or @plays.artist_played_at(artist, number)
            == (old @plays).artist_played_at(artist, number)
      }
  }

  // **Rest.** Its song has rested, and that song's play is the only one that's recorded.
  claim if succeeds and command is :take_card(name, category, now) and result is some(card) {
    station = (old @stations)[name]
    not is_resting(old @plays, station, category, card, now)
      and @plays.by_song.played_at(card.song, station.number) == now
      and every song: SongKey, number: StationNumber {
        (song == card.song and number == station.number)
          or @plays.by_song.played_at(song, number) == (old @plays).by_song.played_at(song, number)
      }
  }

  // A station with no rest in the category gets the first card whose artist is clear.
  claim if command is :take_card(name, category, now)
      and (old @stations).get(name) is some(station)
      and (old @catalog.rotations).get(category) is some(rotation)
      and rest_in(station, category) == 0 {
    if rotation.find_where(card => not played_too_recently(old @plays, station, card, now))
        is some(position) {
      succeeds and result == rotation[position]
    } else {
      fails
    }
  }

  // **Rotation.** It was the first such card, and it's now last. No other card has moved.
  claim if succeeds and command is :take_card(name, category, now) and result is some(card) {
    before = (old @catalog.rotations)[category]
    before.find_where(each => may_air(old @plays, (old @stations)[name], category, each, now))
        is some(position)
      and card == before[position]
      and @catalog.rotations[category] == before.without(position) + [card]
      and differ_only_in(old @catalog, @catalog, category)
  }

  // **Stations.** One gets the separation that it asks for, and keeps its rests. Only a new one can
  // be refused.
  claim if command is :set_station(name, _) {
    succeeds == ((old @stations).has(name) or old @stations.size < 1_000)
  }

  claim if succeeds and command is :set_station(name, separation) {
    after = @stations[name]
    after.separation == separation
      and identical(@catalog, old @catalog)
      and if (old @stations).get(name) is some(before) {
        identical(after.rests, before.rests)
      } else {
        after.rests.is_empty()
          and every artist: ArtistKey { @plays.artist_played_at(artist, after.number) is none }
      }
  }

  // A station gets the rest that it asks for in any category that exists, and nothing else changes.
  claim if command is :set_rest(name, category, _) {
    succeeds == ((old @stations).has(name) and (old @catalog.rotations).has(category))
  }

  claim if succeeds and command is :set_rest(name, category, rest) {
    before = (old @stations)[name]
    after = @stations[name]
    rest_in(after, category) == rest
      and after.separation == before.separation
      and identical(@catalog, old @catalog)
      and every other: Name {
        other == category or rest_in(after, other) == rest_in(before, other)
      }
  }

  // A command leaves alone every station that it doesn't set, and only two commands change plays.
  claim every name: Name {
    sets_station(command, name) or identical(@stations.get(name), (old @stations).get(name))
  }

  claim command is :take_card(_, _, _) | :edit_card(_) or identical(@plays, old @plays)

  // **Categories and cards.** A change to them is refused only for a name that's unknown or in use,
  // or at a limit. The limits are README.md's, and not the code's constants.
  claim match command {
    :add_category(category) =>
      succeeds == ((old @catalog.rotations).has(category) or old @catalog.rotations.size < 1_000)
    :add_card(category, card) => succeeds
      == (not (old @catalog.homes).has(card.id)
        and old @catalog.homes.size < 100_000
        and has_room(old @catalog, category))
    :move_card(id, category) => succeeds
      == ((old @catalog.homes).get(id) is some(home)
        and (home == category or has_room(old @catalog, category)))
    :remove_card(id) => succeeds == (old @catalog.homes).has(id)
    :edit_card(card) => succeeds == (old @catalog.homes).has(card.id)
    :set_station(_, _) | :take_card(_, _, _) | :set_rest(_, _, _) => true
  }

  // A new category is empty, and one that exists keeps its cards.
  claim if succeeds and command is :add_category(category) {
    @catalog.rotations.get(category) == ((old @catalog.rotations).get(category) else [])
      and differ_only_in(old @catalog, @catalog, category)
  }

  // A new card goes behind the others.
  claim if succeeds and command is :add_card(category, card) {
    @catalog.rotations[category] == (old @catalog.rotations)[category] + [card]
      and differ_only_in(old @catalog, @catalog, category)
  }

  // A moved card goes to the back, with its artist and title. All the others keep their order.
  claim if succeeds and command is :move_card(id, category) {
    home = (old @catalog.homes)[id]
    before = (old @catalog.rotations)[home]
    before.find_where(card => card.id == id) is some(position)
      and if home == category {
        @catalog.rotations[home] == before.without(position) + [before[position]]
      } else {
        @catalog.rotations[home] == before.without(position)
          and @catalog.rotations[category]
            == (old @catalog.rotations)[category] + [before[position]]
      }
      and every other: Name {
        other == home
          or other == category
          or @catalog.rotations.get(other) == (old @catalog.rotations).get(other)
      }
  }

  // A removed card is gone, and all the others keep their order.
  claim if succeeds and command is :remove_card(id) {
    home = (old @catalog.homes)[id]
    before = (old @catalog.rotations)[home]
    before.find_where(card => card.id == id) is some(position)
      and @catalog.rotations[home] == before.without(position)
      and differ_only_in(old @catalog, @catalog, home)
  }

  // An edited card keeps its place, and no other card changes. Its plays follow it on each station.
  claim if succeeds and command is :edit_card(card) {
    home = (old @catalog.homes)[card.id]
    before = (old @catalog.rotations)[home]
    after = @catalog.rotations[home]
    before.find_where(each => each.id == card.id) is some(position)
      and after.size == before.size
      and every i, each in after {
        each == if i == position { card } else { before[i] }
      }
      and differ_only_in(old @catalog, @catalog, home)
      and identical(@catalog.homes, old @catalog.homes)
      and has_carried(old @plays, @plays, before[position].song, card.song)
  }

  match command {
    :set_station(name, separation) => @set_station(name, separation)
    :take_card(station, category, now) => return @take_card(station, category, now)
    :add_category(category) => @catalog.add_category(category)
    :add_card(category, card) => @catalog.add_card(category, card)
    :move_card(id, category) => @catalog.move_card(id, category)
    :remove_card(id) => _ = @catalog.remove_card(id)
    :set_rest(station, category, rest) => @set_rest(station, category, rest)
    :edit_card(card) => @edit_card(card)
  }

  none
}

// When memory is short, cards can still be removed.
pub fn may_grow(command: Command) -> Bool { command is not :remove_card(_) }

// Refuses a take that would find nothing, so that a waiting station's tries aren't logged.
pub fn State.precheck(self, command: Command) fails Refusal {
  claim fails
    == (command is :take_card(name, category, now) and not has_card_for(self, name, category, now))

  if command is :take_card(station, category, now) { _ = @next_position(station, category, now) }
}

fn State.set_station(edit self, name: Name, separation: Separation) {
  if edit @stations.get(name) is some(station) { return station.set_separation(separation) }
  if @stations.size >= max_stations { fail Refusal.full }
  @stations[name] = Station(u16(@stations.size), separation)
}

fn State.set_rest(edit self, name: Name, category: Name, rest: Rest) {
  edit station = @stations.get(name) else fail Refusal.no_station
  if not @catalog.rotations.has(category) { fail Refusal.no_such_category }
  station.set_rest(category, rest)
}

// Returns the position of the first card in the category that can air on the station.
fn State.next_position(self, name: Name, category: Name, now: Minute) -> Size {
  // With no rest, only the artist counts. It's said here to keep the proof of `execute` short.
  claim if succeeds and rest_in(@stations[name], category) == 0 {
    @catalog.rotations[category].find_where(
      card => not played_too_recently(@plays, @stations[name], card, now)
    ) == result
  }

  station = @stations.get(name) else fail Refusal.no_station
  rotation = @catalog.rotations.get(category) else fail Refusal.no_such_category
  rest = station.rest_for(category)
  rotation.find_where(card => station.can_air(@plays, card.song, rest, now))
    else fail Refusal.nothing_can_air
}

fn State.take_card(edit self, name: Name, category: Name, now: Minute) -> Card {
  position = @next_position(name, category, now)
  card = @catalog.send_to_back(category, position)
  station = @stations.get(name) else panic("a position was found for this station")
  @plays.record_song(card.song, [Play { station: station.number, minute: now }])
  card
}

// The card is still the same recording, so its plays have to follow it, or it could repeat at once.
fn State.edit_card(edit self, card: Card) {
  before = @catalog.replace_card(card)
  @plays.carry(before.song, card.song)
}
