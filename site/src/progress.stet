// The carrots that have been won, which are kept in this browser.
import json { Json }
import storage
import ./rules/level { Carrot }
import ./rules/levels

// A valley is known by its index in `levels.all`.
data Prize { valley: Int, carrot: Carrot }
data Progress { prizes: List<Prize> = [] }
Progress is Json

live saved = storage.slot("progress", Progress {})

pub fn has_won(valley: Int, carrot: Carrot) -> Bool {
  @saved.value.prizes.has(Prize { valley, carrot })
}

pub fn award(valley: Int, carrots: [Carrot]) {
  for carrot in carrots {
    prize = Prize { valley, carrot }
    @saved.change(it => if not it.prizes.has(prize) { it.prizes.push(prize) })
  }
}

pub fn first_unfinished() -> Int {
  for valley in 0..levels.all.size {
    if not has_won(valley, :delivered) { return valley }
  }

  0
}
