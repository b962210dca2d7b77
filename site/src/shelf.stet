// Our valleys. Each is saved under a key of its own, which holds its code, and the key's value is
// its rank on the shelf. In one slot, two tabs that kept a valley at once could lose one of them.
import storage
import ./rules/design { Design }
import ./rules/kept { Entry, Id }

pub const capacity = 12
const prefix = "kept/"

var entries = saved_entries()
live other_tabs = storage.watch(prefix, on.outside_change: read_again())

pub live ids = @entries.map(it => it.id)
pub live is_full = @ids.size >= capacity

fn key_of(id: Id) -> Text { "{prefix}{id.code()}" }

fn number_under(key: Str) -> u32? { u32.of(try Storage.get(:local, key)?.to_int()) }

fn entry_under(key: Str) -> Entry? {
  id = try kept.id_in(try key.strip_prefix(prefix))
  Entry { id, rank: try number_under(key), design: id.first }
}

fn saved_entries() -> List<Entry> {
  Storage.keys(:local).filter_map(it => entry_under(it)).sorted_by(it => it.rank)
}

fn read_again() { @entries = saved_entries() }

pub fn design_of(id: Id) -> Design { id.first }

pub fn has_room_for(made: Design) -> Bool { not @is_full or @entries.any(it => it.design == made) }

pub fn id_for(made: Design) -> Id {
  read_again()
  kept.id_for(made, @entries, 0)
}

// Puts a valley last. Returns false if it's there already, or there's no room, or it wasn't saved.
pub fn add(id: Id) -> Bool {
  read_again()
  if @ids.has(id) or @is_full { return false }
  is_saved = Storage.set(:local, key_of(id), "{Int(@entries.last()?.rank else 0) + 1}")
  read_again()
  is_saved
}

pub fn remove(id: Id) {
  _ = Storage.set(:local, key_of(id), none)
  read_again()
}

pub fn after(id: Id) -> Id? { @ids.get((try @ids.find(id)) + 1) }
