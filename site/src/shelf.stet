// Our valleys. Each is saved under a key of its own, which holds its code, and the key's value is
// its rank on the shelf. In one slot, two tabs that kept a valley at once could lose one of them.
import storage
import ./rules/design { Design }
import ./rules/link

pub const capacity = 12
const prefix = "kept/"

data Entry { rank: u32, design: Design }

var entries = saved_entries()
live other_tabs = storage.watch(prefix, on.outside_change: read_again())

pub live designs = @entries.map(it => it.design)
pub live is_full = @designs.size >= capacity

fn key_of(made: Design) -> Text { "{prefix}{link.code_of(made)}" }

fn entry_under(key: Str) -> Entry? {
  design = try link.design_in(try key.strip_prefix(prefix))
  Entry { rank: try u32.of(try Storage.get(:local, key)?.to_int()), design }
}

fn saved_entries() -> List<Entry> {
  Storage.keys(:local).filter_map(it => entry_under(it)).sorted_by(it => it.rank)
}

fn read_again() { @entries = saved_entries() }

pub fn has_room_for(made: Design) -> Bool { not @is_full or @designs.has(made) }

// Puts a valley last. Returns false if it's there already, or there's no room, or it wasn't saved.
pub fn add(made: Design) -> Bool {
  read_again()
  if @designs.has(made) or not has_room_for(made) { return false }
  is_saved = Storage.set(:local, key_of(made), "{Int(@entries.last()?.rank else 0) + 1}")
  read_again()
  is_saved
}

pub fn remove(made: Design) {
  _ = Storage.set(:local, key_of(made), none)
  read_again()
}

pub fn after(made: Design) -> Design? { @designs.get((try @designs.find(made)) + 1) }
