// The categories, and the cards in each. Other modules can't write these fields.
import ./cards { Card, Name }
import ./refusal { Refusal }

// Loading a snapshot checks these too, so don't lower them once there's data.
const max_categories = 1_000
const max_cards = 100_000
const max_cards_in_category = 10_000

pub type Catalog {
  // Each category's cards, with the next one to be offered first.
  pub readonly rotations: Map<Name, List<Card>> = Map(),
  // The category of each card, by the card's id.
  pub readonly homes: Map<Name, Name> = Map(),
  // The most cards that `homes` has held since it last gave back its spare room.
  most_homes: Size = 0,
}
  // **One category.** A card is listed only by its own category, and only once.
  claim every category, rotation in @rotations {
    rotation.all_distinct(card => card.id)
      and every card in rotation { @homes.get(card.id) == category }
  }
  // No card is missing from its category.
  claim every id, category in @homes {
    @rotations.get(category) is some(rotation) and rotation.any(card => card.id == id)
  }
  claim @homes.size <= max_cards
  claim every _, rotation in @rotations { rotation.size <= max_cards_in_category }

pub fn Catalog.new() -> Catalog { Catalog {} }

// Does nothing if the category exists.
pub fn Catalog.add_category(edit self, category: Name) {
  claim identical(@homes, old @homes)
  claim if fails { identical(self, old self) }

  if @rotations.has(category) { return }
  if @rotations.size >= max_categories { fail Refusal.full }
  @rotations[category] = []
}

// Puts a new card at the back of a category.
pub fn Catalog.add_card(edit self, category: Name, card: Card) {
  claim if succeeds { @homes.get(card.id) == category }
  claim every other: Name {
    other == card.id or @homes.get(other) == (old @homes).get(other)
  }

  claim if fails { identical(self, old self) }

  edit rotation = @rotations.get(category) else fail Refusal.no_such_category
  if @homes.has(card.id) { fail Refusal.card_exists }
  if @homes.size >= max_cards or rotation.size >= max_cards_in_category { fail Refusal.full }
  rotation.push(card)
  @homes[card.id] = category
  @most_homes = max(@most_homes, @homes.size)
}

// Takes a card out of its category and puts it at the back of one, which may be the same.
pub fn Catalog.move_card(edit self, id: Name, category: Name) {
  claim if succeeds { @homes.get(id) == category }
  claim every other: Name { other == id or @homes.get(other) == (old @homes).get(other) }
  claim if fails { identical(self, old self) }
  claim never panics

  home = @homes.get(id) else fail Refusal.no_such_card
  size = @rotations.get(category)?.size else fail Refusal.no_such_category
  if home != category and size >= max_cards_in_category { fail Refusal.full }

  card = @remove_card(id)
  @add_card(category, card) catch _ { panic("the category has room for the card") }
}

pub fn Catalog.remove_card(edit self, id: Name) -> Card {
  claim if succeeds { result.id == id and not @homes.has(id) }
  claim every other: Name { other == id or @homes.get(other) == (old @homes).get(other) }
  claim if fails { identical(self, old self) }
  claim never panics

  home = @homes.swap_remove(id) else fail Refusal.no_such_card
  edit rotation = @rotations.get(home) else panic("a card's category exists")
  position = rotation.find_where(card => card.id == id) else panic("a card is in its category")
  card = rotation.remove(position)

  // A List or a Map keeps its room as it empties. Removing from a list takes as long as shrinking
  // it, but `homes` mustn't shrink and grow again for each card that's moved.
  if rotation.is_empty() or rotation.size.is_power_of_two() { rotation.shrink_to_fit() }
  if @homes.size <= @most_homes / 4 {
    @homes.shrink_to_fit()
    @most_homes = @homes.size
  }

  card
}

// Puts a card in the place of the one that has its id, and returns that one.
pub fn Catalog.replace_card(edit self, card: Card) -> Card {
  claim identical(@homes, old @homes)
  claim if fails { identical(self, old self) }
  claim never panics

  home = @homes.get(card.id) else fail Refusal.no_such_card
  edit rotation = @rotations.get(home) else panic("a card's category exists")
  position = rotation.find_where(each => each.id == card.id) else panic("a card is in its category")
  replace(edit rotation[position], card)
}

// Moves the card at a position to the back of its category, and returns it.
pub fn Catalog.send_to_back(edit self, category: Name, position: Size) -> Card {
  require @rotations.get(category) is some(cards) and position < cards.size
  claim (old @rotations).get(category) is some(before)
    and identical(result, before[position])
    and @rotations.get(category) is some(after)
    and identical(after, before.without(position) + [result])
  claim every other: Name {
    other == category or identical(@rotations.get(other), (old @rotations).get(other))
  }

  claim identical(@homes, old @homes)

  edit rotation = @rotations.get(category) else panic("the category exists")
  card = rotation.remove(position)
  rotation.push(card)
  card
}
