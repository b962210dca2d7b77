// The carrots that have been won and the routes that have been traced, which are kept in this
// browser. A valley is known by its index in `levels.all`. The surprise valley comes after those,
// and also has the `seed` that it was dealt from. A valley of your own is known by its `code`.
import json { Json }
import storage
import ./rules/level { Carrot }
import ./rules/levels

// This stands for the index of a valley that has a code.
pub const unnumbered = -1

pub data Prize { valley: Int, carrot: Carrot, seed: Int? = none, code: Text? = none }
data Progress { prizes: List<Prize> = [] }
Progress is Json

pub data Sketch { valley: Int, stops: List<Int>, seed: Int? = none, code: Text? = none }
data Sketchbook { sketches: List<Sketch> = [] }
Sketchbook is Json

// Every tap saves a route, so routes have their own slot, where they can't race with a carrot.
live saved = storage.slot("progress", Progress {})
live sketchbook = storage.slot("routes", Sketchbook {})

pub fn has_won(prize: Prize) -> Bool { @saved.value.prizes.has(prize) }

pub fn award(prize: Prize) {
  @saved.change(it => if not it.prizes.has(prize) { it.prizes.push(prize) })
}

pub fn first_unfinished() -> Int {
  for valley in 0..levels.all.size {
    if not has_won(Prize { valley, carrot: :delivered }) { return valley }
  }

  0
}

pub fn sketch_in(valley: Int, code: Text? = none) -> Sketch {
  @sketchbook.value.sketches.first_where(it => it.valley == valley and it.code == code)
    else Sketch { valley, stops: [], code }
}

pub fn keep(sketch: Sketch) {
  @sketchbook.change(book => {
    book.sketches.retain(it => it.valley != sketch.valley or it.code != sketch.code)
    book.sketches.push(sketch)
  })
}

pub fn forget(code: Str) {
  @saved.change(it => it.prizes.retain(prize => prize.code != code))
  @sketchbook.change(it => it.sketches.retain(sketch => sketch.code != code))
}
