// Proofs that nothing repeats early across several commands. A claim can't make a call that edits,
// so each function runs the commands itself, and claims that it returns true. Nothing calls them.
part of state

// **No repeats.** Whatever command comes between two of a station's takes, it gets the same artist
// only if its separation has passed.
pub fn is_never_repeated_early(
  take state: State,
  name: Name,
  categories: (Name, Name),
  minutes: (Minute, Minute),
  between: Command,
) -> Bool {
  claim result

  first = state.execute(:take_card(name, categories.0, minutes.0)) catch _ { return true }
  _ = state.execute(between) catch _ { none }
  second = state.execute(:take_card(name, categories.1, minutes.1)) catch _ { return true }
  first is some(a)
    and second is some(b)
    and (a.song.artist != b.song.artist or minutes.1 - minutes.0 >= state.stations[name].separation)
}

// Nor does it get the same song, on any card, until the second category's rest has passed.
pub fn is_song_never_repeated_early(
  take state: State,
  name: Name,
  categories: (Name, Name),
  minutes: (Minute, Minute),
  between: Command,
) -> Bool {
  claim result

  first = state.execute(:take_card(name, categories.0, minutes.0)) catch _ { return true }
  _ = state.execute(between) catch _ { none }
  second = state.execute(:take_card(name, categories.1, minutes.1)) catch _ { return true }
  rest = state.stations[name].rests.get(categories.1) else 0
  first is some(a) and second is some(b) and (a.song != b.song or minutes.1 - minutes.0 >= rest)
}

// However a card that it took is then labelled, neither that card nor its new artist or song comes
// early.
pub fn is_never_repeated_after_edit(
  take state: State,
  name: Name,
  categories: (Name, Name),
  minutes: (Minute, Minute),
  edited: Card,
) -> Bool {
  claim result

  first = state.execute(:take_card(name, categories.0, minutes.0)) catch _ { return true }
  if first?.id != edited.id { return true }
  _ = state.execute(:edit_card(edited)) catch _ { return false }
  second = state.execute(:take_card(name, categories.1, minutes.1)) catch _ { return true }
  station = state.stations[name]
  gap = minutes.1 - minutes.0
  second is some(card)
    and (card.id != edited.id or card.song == edited.song)
    and (card.song.artist != edited.song.artist or gap >= station.separation)
    and (card.song != edited.song or gap >= (station.rests.get(categories.1) else 0))
}

// A play that was saved with no title may have been of any of its artist's cards. So whatever comes
// before one of them is edited, its new artist doesn't come early.
pub fn is_never_repeated_after_upgrade(
  take state: State,
  name: Name,
  category: Name,
  minutes: (Minute, Minute),
  artist: ArtistKey,
  between: Command,
  edited: Card,
) -> Bool {
  claim result

  state.restore(:play(name, artist, minutes.0))
  _ = state.execute(between) catch _ { none }
  home = state.catalog.homes.get(edited.id) else return true
  before = state.catalog.rotations[home].first_where(card => card.id == edited.id) else return false
  if before.song.artist != key_of(Text(artist)) { return true }
  _ = state.execute(:edit_card(edited)) catch _ { return false }
  taken = state.execute(:take_card(name, category, minutes.1)) catch _ { return true }
  gap = minutes.1 - minutes.0
  taken is some(card)
    and (card.song.artist != edited.song.artist or gap >= state.stations[name].separation)
}
