// Reads requests. README.md lists the commands.
import unicode
import ./cards { Card, Label, Name }
import ./refusal { Refusal }
import ./state { Command }
import ./station { Rest, Separation }

// A change that's simply passed on to the engine. The other commands involve the connection's
// station, or have to check for memory first, so each has a case of its own in Request.
type PlainChange = Command
  where it is :add_category(_) | :add_card(_, _) | :move_card(_, _) | :remove_card(_)

pub type Request =
  | station(name: Name, separation: Separation)
  | take_card(category: Name, timeout: Duration)
  | rest(category: Name, minutes: Rest)
  | edit_card(Card)
  | change(PlainChange)
  | list(category: Name)
  | due(category: Name)

pub fn parse(line: [u8]) -> Request {
  (verb, arguments) = first_word(line.utf8_lossy())
  request = parse_request(verb, arguments)

  // This comes last, so that a line that isn't a command is told so, whatever its bytes are.
  if line.utf8() is none { fail Refusal.bad_arguments }
  request
}

fn parse_request(verb: Str, arguments: Str) -> Request {
  match verb {
    "STATION" => {
      (name, separation) = first_word(arguments)
      :station(parse_name(name), parse_count(separation))
    }
    "TAKE" => {
      (category, seconds) = first_word(arguments)
      timeout = if seconds.is_empty() {
        forever
      } else {
        Duration.from_seconds(parse_count(seconds))
      }

      :take_card(parse_name(category), timeout)
    }
    "REST" => {
      (category, minutes) = first_word(arguments)
      :rest(parse_name(category), parse_count(minutes))
    }
    "CATEGORY" => :change(:add_category(parse_name(arguments)))
    "ADD" => {
      (category, card) = first_word(arguments)
      :change(:add_card(parse_name(category), parse_card(card)))
    }
    "EDIT" => :edit_card(parse_card(arguments))
    "MOVE" => {
      (id, category) = first_word(arguments)
      :change(:move_card(parse_name(id), parse_name(category)))
    }
    "REMOVE" => :change(:remove_card(parse_name(arguments)))
    "LIST" => :list(parse_name(arguments))
    "DUE" => :due(parse_name(arguments))
    else => fail Refusal.unknown_command
  }
}

// The first `|` ends the artist, so only a title can have one.
fn parse_card(text: Str) -> Card {
  (id, song) = first_word(text)
  (artist, title) = song.cut('|')
  Card(parse_name(id), parse_label(artist), parse_label(title else fail Refusal.bad_arguments))
}

// Returns the first word and what follows it, with no spaces around either.
fn first_word(text: Str) -> (Str, Str) {
  (word, remainder) = text.trim().cut(' ')
  (word, (remainder else "").trim())
}

fn parse_count(text: Str) -> Int { text.parse_digits(10) else fail Refusal.bad_arguments }

fn parse_name(text: Str) -> Name { Name.of(text) else fail Refusal.bad_arguments }

fn parse_label(text: Str) -> Label { Label.of(unicode.trim(text)) else fail Refusal.bad_arguments }
