// All that's saved, and the commands that change it. A restart runs the logged commands again, so
// nothing here may use a port.
import bytes { Bytes }
import server/state_machine
import ./cards { Card, Name }
import ./catalog { Catalog }
import ./refusal { Refusal }

pub type State { pub readonly catalog: Catalog = Catalog.new() }

pub type Command = add_category(Name) | add_card(category: Name, card: Card)
pub type Answer = done

pub State is Bytes
pub Command is Bytes

// The only query names a category, and returns its cards if it exists.
pub shared port Engine = state_machine.Machine<State, Command, Name, Answer, Refusal, List<Card>?>

pub fn State.new() -> State { State {} }

// The engine rolls nothing back, so each command makes all its checks before its first edit.
pub fn State.execute(edit self, command: Command) -> Answer fails Refusal {
  match command {
    :add_category(category) => @catalog.add_category(category)
    :add_card(category, card) => @catalog.add_card(category, card)
  }

  :done
}

pub fn State.rotation(self, category: Name) -> List<Card>? { @catalog.rotations.get(category) }
