// An edit adds plays, which no request frees. So edits are refused a little before the engine would
// refuse every change, and takes go on.
import runtime
import server/config
import server/slots
import server/state_machine
import ./cards { Card }
import ./refusal { Refusal }
import ./state { Engine }

// The longest keys, and their plays on every station.
const memory_per_edit = 64 << 10

// The engine holds about this much for a moment while it writes a snapshot.
const snapshot_memory = 1_536 << 10

pub fn edit_if_room(card: Card) {
  // The edits that are under way fit in one margin, and a shard of plays that grows in another.
  margin = (runtime.read(:memory_limit) else 0) / 64
  slots.run_when_free_by_size("edits", memory_per_edit, margin, forever, () => {
    if not config.has_memory_for_growth(2 * margin + snapshot_memory) { fail Refusal.unavailable }
    _ = state_machine.execute(Engine, :edit_card(card))
  }) else fail Refusal.unavailable
}
