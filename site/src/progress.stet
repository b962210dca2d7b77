// The carrots that have been won and the routes that have been traced, as this browser saves them.
// Callers treat every valley alike, and only this file holds back an unsaved one's play.
import json { Json }
import storage
import ./rules/attempt { Attempt }
import ./rules/choice { Choice, surprise_valley }
import ./rules/level { Carrot }
import ./rules/levels

// The `seed` is the one that a surprise valley was dealt from, since each shuffle is a new puzzle.
data Prize { valley: Int, carrot: Carrot, seed: Int? = none, code: Text? = none }
data Progress { prizes: List<Prize> = [] }
Progress is Json

data Sketch { valley: Int, stops: List<Int>, seed: Int? = none, code: Text? = none }
data Sketchbook { sketches: List<Sketch> = [] }
Sketchbook is Json

// Every tap saves a route, so routes have their own slot, where they can't race with a carrot.
live saved = storage.slot("progress", Progress {})
live sketchbook = storage.slot("routes", Sketchbook {})

// Only the open valley can be unsaved, so these need no label.
var unsaved_carrots = Set<Carrot>()

// How a Prize or a Sketch says which valley it's for.
data Label { valley: Int, code: Text? }

// The saved form needs a number for every valley, so one that goes by its code gets -1.
fn label_of(valley: Choice) -> Label? {
  match valley {
    :numbered(number) => Label { valley: number, code: none }
    :own(id) => Label { valley: -1, code: id.code() }
    :unsaved(_) => none
  }
}

fn Label.prize(self, seed: Int?, carrot: Carrot) -> Prize {
  Prize { valley: @valley, code: @code, seed, carrot }
}

fn Prize.label(self) -> Label { Label { valley: @valley, code: @code } }

fn Sketch.label(self) -> Label { Label { valley: @valley, code: @code } }

pub fn has_won(valley: Choice, seed: Int?, carrot: Carrot) -> Bool {
  label = label_of(valley) else return @unsaved_carrots.has(carrot)
  @saved.value.prizes.has(label.prize(seed, carrot))
}

pub fn award(valley: Choice, seed: Int?, carrot: Carrot) {
  if label_of(valley)?.prize(seed, carrot) is some(prize) {
    @saved.change(it => if not it.prizes.has(prize) { it.prizes.push(prize) })
  } else {
    @unsaved_carrots.add(carrot)
  }
}

pub fn first_unfinished() -> Choice {
  for number in 0..levels.all.size {
    if not has_won(:numbered(number), none, :delivered) { return :numbered(number) }
  }

  :numbered(0)
}

fn sketch_in(valley: Choice) -> Sketch? {
  label = try label_of(valley)
  @sketchbook.value.sketches.first_where(it => it.label() == label)
}

pub fn saved_stops(valley: Choice) -> List<Int> { sketch_in(valley)?.stops else [] }

pub fn surprise_seed() -> Int? { sketch_in(surprise_valley)?.seed }

pub fn save_route(valley: Choice, traced: Attempt) {
  label = label_of(valley) else return
  stops = traced.line.roads.map(it => it.to)
  sketch = Sketch { valley: label.valley, code: label.code, seed: traced.stage.seed, stops }
  @sketchbook.change(book => {
    book.sketches.retain(it => it.label() != label)
    book.sketches.push(sketch)
  })
}

pub fn forget(valley: Choice) {
  if label_of(valley) is some(label) {
    @saved.change(it => it.prizes.retain(prize => prize.label() != label))
    @sketchbook.change(it => it.sketches.retain(sketch => sketch.label() != label))
  } else {
    @unsaved_carrots.clear()
  }
}
