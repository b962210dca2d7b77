// Telling kept valleys apart. A name can't do that, since it can change, even to match another's.
import ./design { Design }
import ./link

// A valley is known for life by the design that it was first kept as. The serial tells it from any
// other that began the same way, and has been renamed or removed since.
pub data Id { first: Design, serial: Int }

// A valley as it stands on the shelf today.
pub data Entry { id: Id, rank: u32, design: Design }

// What a valley, its route and its carrots are saved under. With a serial of 0 it's the code in its
// link, which is what they were saved under before there was renaming.
pub fn Id.code(self) -> Text {
  claim if @serial == 0 { result == link.code_of(@first) }

  if @serial == 0 { link.code_of(@first) } else { "{link.code_of(@first)}~{@serial}" }
}

pub fn id_in(code: Str) -> Id? {
  claim if result is some(id) { id.code() == code }

  (first, serial) = code.cut('~')
  id = Id { first: try link.design_in(first), serial: try (serial else "0").to_int() }
  if id.code() == code { id } else { none }
}

// So two valleys are never saved under the same code.
pub proof fn a_code_holds_its_id(id: Id) {
  claim id_in(id.code()) == id

  link.a_code_holds_its_design(id.first)
  prove not link.code_of(id.first).has('~')
  prove id.code().cut('~').0 == link.code_of(id.first)
}

// The valley that Keep it or a link opens. That's the first with this name and puzzle, or else a
// new one.
pub fn id_for(made: Design, shelf: [Entry], lowest_serial: Int) -> Id {
  claim if shelf.any(it => it.design == made) {
    any entry in shelf { entry.id == result and entry.design == made }
  } else {
    result.first == made and result.serial >= lowest_serial
  }

  // Nobody is handed a valley, with its route and carrots, that has another name or puzzle.
  claim if shelf.any(it => it.id == result) {
    any entry in shelf { entry.id == result and entry.design == made }
  }

  if shelf.first_where(it => it.design == made) is some(entry) { return entry.id }

  var serial = lowest_serial
  for at, entry in shelf {
    invariant every seen in shelf[..at] { seen.id.first != made or seen.id.serial < serial }

    if entry.id.first == made { serial = max(serial, entry.id.serial + 1) }
  }

  Id { first: made, serial }
}
