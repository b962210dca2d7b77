// Our valleys. Each is saved under a key of its own, which holds its code, and the key's value is
// its rank on the shelf. In one slot, two tabs that kept a valley at once could lose one of them.
// A new name has a second key, so that renaming is one write, which touches nothing else.
import storage
import ./rules/design { Design, Name }
import ./rules/kept { Entry, Id }

pub const capacity = 12
const prefix = "kept/"
const name_prefix = "name/"

// Another tab may still be playing a removed valley, or asking about it, so its id isn't used
// again.
const lowest_serial_key = "lowest-serial"

// This tab's copy of the shelf. A tab that was frozen may have missed a change, so it's refreshed
// before a valley is added, renamed or removed.
var entries = saved_entries()

// This remembers the valleys that other tabs have removed, too.
var latest_designs = Map.of(@entries, it => (it.id, it.design))

// Nothing reads these. A watch only runs while a live value holds it, and they're how this tab
// hears that another has kept, removed or renamed a valley.
live valley_watch = storage.watch(prefix, on.outside_change: refresh())
live name_watch = storage.watch(name_prefix, on.outside_change: refresh())

pub live ids = @entries.map(it => it.id)
pub live is_full = @ids.size >= capacity

fn key_of(id: Id) -> Text { "{prefix}{id.code()}" }
fn name_key_of(id: Id) -> Text { "{name_prefix}{id.code()}" }

fn number_under(key: Str) -> u32? { u32.of(try Storage.get(:local, key)?.to_int()) }

fn entry_under(key: Str) -> Entry? {
  id = try kept.id_in(try key.strip_prefix(prefix))
  name = Name.of(Storage.get(:local, name_key_of(id)) else "") else id.first.name
  Entry { id, rank: try number_under(key), design: Design { ..id.first, name } }
}

fn saved_entries() -> List<Entry> {
  Storage.keys(:local).filter_map(it => entry_under(it)).sorted_by(it => it.rank)
}

fn refresh() {
  @entries = saved_entries()
  for entry in @entries { @latest_designs[entry.id] = entry.design }
}

fn lowest_serial() -> Int { Int(number_under(lowest_serial_key) else 0) }

pub fn design_of(id: Id) -> Design { @latest_designs.get(id) else id.first }

pub fn has_room_for(made: Design) -> Bool { not @is_full or @entries.any(it => it.design == made) }

pub fn holds(id: Id, name: Name) -> Bool {
  @entries.any(it => it.id == id and it.design.name == name)
}

pub fn refresh_and_check(id: Id, name: Name) -> Bool {
  refresh()
  holds(id, name)
}

pub type Shelving = added(Id) | already_there(Id) | no_room | not_saved

// Puts a valley last, unless one with that name and puzzle is there.
pub fn add(made: Design) -> Shelving {
  refresh()
  id = kept.id_for(made, @entries, lowest_serial())
  if @ids.has(id) { return :already_there(id) }
  if @is_full { return :no_room }

  // A name is left behind if one tab saves it just as another removes its valley.
  _ = Storage.set(:local, name_key_of(id), none)
  _ = Storage.set(:local, key_of(id), "{Int(@entries.last()?.rank else 0) + 1}")
  refresh()
  if @ids.has(id) { :added(id) } else { :not_saved }
}

// Returns false if it has gone from the shelf, or the name wasn't saved.
pub fn rename(id: Id, name: Name) -> Bool {
  claim before Storage.set(_, key, text) { key == name_key_of(id) and text == name }

  // It can't harm the shelf's order, a route, a carrot or the draft.
  claim before Storage.set(_, key, _) {
    not key.starts_with("kept/") and key != "routes" and key != "progress" and key != "draft"
  }

  refresh()
  if not @ids.has(id) { return false }
  is_saved = name == design_of(id).name or Storage.set(:local, name_key_of(id), name)
  refresh()
  is_saved
}

pub fn remove(id: Id) {
  _ = Storage.set(:local, key_of(id), none)
  _ = Storage.set(:local, name_key_of(id), none)
  _ = Storage.set(:local, lowest_serial_key, "{max(lowest_serial(), id.serial + 1)}")
  _ = @latest_designs.swap_remove(id)
  refresh()
}

pub fn after(id: Id) -> Id? { @ids.get((try @ids.find(id)) + 1) }
