fn added_card(line: Str) -> Text {
  :change(:add_card(_, card)) = parse(line) else panic("it isn't an ADD")
  cards.format_card(card)
}

test added_card {
  "ADD hits a1 ABBA | Waterloo"                    => "a1 ABBA | Waterloo"
  "  ADD  hits  a1  Earth, Wind & Fire|September " => "a1 Earth, Wind & Fire | September"
  "ADD hits a1 Sigur Rós | Either | Or"            => "a1 Sigur Rós | Either | Or"
}

test parse {
  "STATION wxyz 60" => :station("wxyz", 60)
  "TAKE hits"       => :take_card("hits", forever)
  "TAKE hits 0"     => :take_card("hits", 0s)
  "TAKE hits 90"    => :take_card("hits", 90s)
  "REST hits 180"   => :rest("hits", 180)
  "CATEGORY Hits"   => :change(:add_category("Hits"))
  "MOVE a1 gold"    => :change(:move_card("a1", "gold"))
  "REMOVE a-1_b.2"  => :change(:remove_card("a-1_b.2"))
  "LIST hits"       => :list("hits")
  "DUE hits"        => :due("hits")
}

test "names and numbers are read exactly as they were sent" (a: Name, b: Name, count: Separation) {
  expect parse("STATION {a} {count}") == :station(a, count)
  expect parse("TAKE {a} {count}") == :take_card(a, Duration.from_seconds(count))
  expect parse("REST {a} {count}") == :rest(a, count)
  expect parse("CATEGORY {a}") == :change(:add_category(a))
  expect parse("ADD {a} {b} ABBA | SOS") == :change(:add_card(a, Card(b, "ABBA", "SOS")))
  expect parse("EDIT {a} ABBA | SOS") == :edit_card(Card(a, "ABBA", "SOS"))
  expect parse("MOVE {a} {b}") == :change(:move_card(a, b))
  expect parse("REMOVE {a}") == :change(:remove_card(a))
  expect parse("LIST {a}") == :list(a)
  expect parse("DUE {a}") == :due(a)
}

test "malformed arguments are refused" {
  line = each(
    "STATION wxyz",
    "STATION wxyz -1",
    "STATION wxyz 60 minutes",
    "STATION wxyz 9223372036854775808",
    "TAKE",
    "TAKE hits soon",
    "TAKE hits -1",
    "REST hits",
    "REST hits -1",
    "REST hits 5 6",
    "REST hits 9223372036854775808",
    "CATEGORY",
    "CATEGORY current hits",
    "LIST a/b",
    "DUE",
    "DUE hits 5",
    "MOVE a1",
    "REMOVE a1 a2",
    "ADD hits a1 ABBA Waterloo",
    "ADD hits a1 | Waterloo",
    "ADD hits a1 \u{a0} | Waterloo",
    "ADD hits a1 ABBA |",
    "ADD hits a1 ABBA | Water\rloo",
  )
  expect parse(line) fails :bad_arguments
}

test "a name has up to 64 bytes, and a label up to 200, in UTF-8" {
  expect parse("ADD hits {"n".repeat(64)} {"a".repeat(200)} | {"t".repeat(200)}") succeeds
  expect parse("ADD hits {"n".repeat(65)} a | t") fails :bad_arguments
  expect parse("ADD hits n {"a".repeat(201)} | t") fails :bad_arguments
  expect parse(concat(["ADD hits b1 Bj", [0xf6], "rk | Hunter"])) fails :bad_arguments
}

test "a line that isn't UTF-8 has bad arguments only if it begins with a command" {
  expect parse(concat(["LIST hits", [0xf6]])) fails :bad_arguments
  expect parse(concat(["HELLO hits", [0xf6]])) fails :unknown_command
  expect parse(concat(["LIST", [0xf6], " hits"])) fails :unknown_command
}

fn parsed_card(line: [u8]) -> Card? {
  request = parse(line) catch :bad_arguments { return none }
  match request {
    :change(:add_card(_, card)) | :edit_card(card) => card
    else => panic("it has no card")
  }
}

fn is_read_as_in_add(card: [u8]) -> Bool {
  parsed_card(concat(["EDIT ", card])) == parsed_card(concat(["ADD hits ", card]))
}

test "EDIT reads any card as ADD does" (id: Name, artist: Text, title: Text) {
  expect is_read_as_in_add("{id} {artist} | {title}")
}

test "EDIT has ADD's limits" {
  (id, artist, title) =
    ("n".repeat(each(64, 65)), "a".repeat(each(200, 201)), "t".repeat(each(200, 201)))
  expect is_read_as_in_add("{id} {artist} | {title}")
  expect is_read_as_in_add(concat(["b1 Bj", [0xf6], "rk | Hunter"]))
}

test "any line is parsed or refused" (verb_number: u8, arguments: List<u8>) {
  verbs = [
    "STATION wxyz", "TAKE hits", "CATEGORY", "ADD hits", "MOVE a1", "REMOVE", "LIST", "REST hits",
    "DUE", "EDIT a1",
  ]
  _ = parse(concat([verbs[verb_number % verbs.size], " ", arguments])) catch reason {
    expect reason == :bad_arguments
    return
  }
}
