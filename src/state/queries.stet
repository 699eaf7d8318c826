// What can be asked of the state without changing it.
part of state

// Each query is answered with the case of the same name.
pub type Query = has_category(Name) | listing(ListingQuery)
pub type QueryResult = has_category(Bool) | listing(Listing)

pub fn State.look_up(self, query: Query) -> QueryResult {
  claim never panics
  claim if query is :has_category(category) {
    result == :has_category(@catalog.rotations.has(category))
  }

  // So the claims on `list` hold of what the engine answers.
  claim if query is :listing(asked) { result == :listing(@list(asked)) }

  match query {
    :has_category(category) => :has_category(@catalog.rotations.has(category))
    :listing(asked) => :listing(@list(asked))
  }
}

// ## Which queries wait for the disk
// The engine holds a query back until all earlier commands are saved, so that it shows nothing that
// a power failure could undo. But if `read_by` gives the query a key, it only waits for commands to
// which `changed_by` gives the same key.
//
// A station whose time has run out asks `has_category`, and a slow disk mustn't make its TIMEOUT
// late. So that query gets a key which no command gets, and waits for none of them. No category is
// ever removed, so at worst the station gets TIMEOUT for one that a failure then undoes.
pub const keys = state_machine.Keys<Query, Card?> { changed_by: no_keys, read_by: key_read_by }

fn no_keys(_answer: Card?) -> List<Text> { [] }

fn key_read_by(query: Query) -> Text? {
  match query {
    :has_category(_) => "never changed"
    :listing(_) => none  // With no key, it waits for every earlier command.
  }
}

// ## Listings

// Asks for a line for each of a category's cards, if sending them takes no more memory than the
// caller has. The cards aren't copied, since a key can be ten times as long as its artist.
pub data ListingQuery { category: Name, max_memory: Int, view: View = :cards }
pub type View = cards | waits(station: Name, now: Minute)
pub type Listing = lines(List<Text>) | too_large(memory: Int) | no_such_category | no_station

fn State.list(self, query: ListingQuery) -> Listing {
  claim never panics
  claim (result is :no_such_category) == not @catalog.rotations.has(query.category)

  // **Due.** There's a line for each card, in order, with that card's waits.
  claim if query.view is :waits(name, now)
      and @stations.get(name) is some(station)
      and @catalog.rotations.get(query.category) is some(rotation)
      and 400 * rotation.size <= query.max_memory {
    result is :lines(lines) and lines.size == rotation.size and every i, card in rotation {
      lines[i] == format_waits(card, waits_of(@plays, station, query.category, card, now))
    }
  }

  rotation = @catalog.rotations.get(query.category) else return :no_such_category
  memory = memory_to_list(rotation, query.view)
  if memory > query.max_memory { return :too_large(memory) }
  match query.view {
    :cards => :lines(rotation.map(card => format_card(card)))
    :waits(name, now) => {
      station = @stations.get(name) else return :no_station
      :lines(
        rotation.map(
          card => format_waits(card, waits_of(@plays, station, query.category, card, now))
        )
      )
    }
  }
}

// Enough for the lines, for their copies on the way to the client, and for the lists that hold
// them.
fn memory_to_list(rotation: [Card], view: View) -> Int {
  claim if view is :waits(_, _) { result <= 400 * rotation.size }

  text_size = match view {
    :cards => rotation.sum(card => card.id.size + card.artist.size + card.title.size + 5)
    :waits(_, _) => rotation.sum(card => card.id.size + 41)  // A wait has up to 19 digits.
  }

  3 * text_size + 80 * rotation.size
}

// The minutes from now until a gap after a play is over.
spec fn minutes_left(last_play: Minute?, gap: Int, now: Int) -> Int {
  if last_play is some(minute) { max(minute + gap - now, 0) } else { 0 }
}

data Waits { artist: Wait, song: Wait }

fn waits_of(plays: Plays, station: Station, category: Name, card: Card, now: Minute) -> Waits {
  claim result.artist == minutes_left(
    plays.artist_played_at(card.song.artist, station.number),
    station.separation,
    now,
  )
  claim result.song == minutes_left(
    plays.by_song.played_at(card.song, station.number),
    rest_in(station, category),
    now,
  )

  // Both are 0 for exactly the cards that a take may give.
  claim (result.artist == 0 and result.song == 0) == may_air(plays, station, category, card, now)

  Waits {
    artist: station.artist_wait(plays, card.song.artist, now),
    song: station.song_wait(plays, card.song, station.rest_for(category), now),
  }
}

fn format_waits(card: Card, waits: Waits) -> Text { "{card.id} {waits.artist} {waits.song}" }
