import random
import ./design { Name }
import ./samples { dry_feet, random_puzzle, sent_code }

fn entry(serial: Int, name: Name) -> Entry {
  Entry { id: Id { first: dry_feet(), serial }, rank: 1, design: Design { ..dry_feet(), name } }
}

test "an id reads back from its code" (seed: Int, typed: Text, serial: Int) {
  var dice = random.new(seed)
  first = Design.named(typed, random_puzzle(edit dice)) else return
  id = Id { first, serial: each(0, serial) }
  expect id_in(id.code()) == id
}

test "codes that have been saved still hold their ids, and no other spelling does" {
  expect id_in(sent_code) == Id { first: dry_feet(), serial: 0 }
  expect id_in("{sent_code}~12") == Id { first: dry_feet(), serial: 12 }
  expect id_in(sent_code + each("~", "~0", "~01", "~x", "~1~1")) is none
}

test "a design opens the first valley that has its name now, and never one that used to" {
  shelf = [entry(2, "Splash"), entry(0, "Splash")]
  expect id_for(shelf[0].design, shelf, 0) == shelf[0].id
  expect id_for(dry_feet(), shelf, 0) == Id { first: dry_feet(), serial: 3 }
  expect id_for(dry_feet(), shelf, 7) == Id { first: dry_feet(), serial: 7 }
  expect id_for(dry_feet(), [], 0) == Id { first: dry_feet(), serial: 0 }
}
