// Each valley's slate, and its carrots. A valley keeps its own route and erasure, so that a look at
// another one loses nothing.
import ./progress
import ./rules/attempt { Attempt }
import ./rules/choice { Choice, surprise_valley }
import ./rules/kept { Id }
import ./rules/level { Carrot, Level }
import ./rules/levels
import ./rules/slate { Slate }

// The valleys that aren't in the story join these when they're first opened.
var slates = Map.of(
  List.filled_by(levels.all.size, i => Int(i)),
  i => (Choice.numbered(i), as_saved(:numbered(i), levels.all[i])),
)

fn as_saved(valley: Choice, take stage: Level) -> Slate {
  Slate(Attempt.through(stage, progress.saved_stops(valley)))
}

pub fn has(valley: Choice) -> Bool { @slates.has(valley) }

pub fn traced_in(valley: Choice) -> Attempt { @slates[valley].traced }

pub fn can_undo(valley: Choice) -> Bool { @slates[valley].can_undo() }

pub fn begin(valley: Choice, take stage: Level) { @slates[valley] = as_saved(valley, stage) }

// The route is saved unless the change fails.
pub fn change<E>(valley: Choice, make_change: fn(edit Slate) fails E) fails E {
  make_change(edit @slates[valley])
  save(valley)
}

pub fn save(valley: Choice) { progress.save_route(valley, @slates[valley].traced) }

pub fn duplicate(from: Choice, to: Choice) { @slates[to] = @slates[from] }

// Whichever tab removed these valleys has dealt with what was saved for them.
pub fn drop_removed(shelved: [Id]) {
  @slates.retain((valley, _) => if valley is :own(id) { shelved.has(id) } else { true })
}

// Its route and carrots go for good.
pub fn forget(valley: Choice) {
  _ = @slates.swap_remove(valley)
  progress.forget(valley)
}

// The picker shows the surprise valley's carrots before it has been opened, too.
fn seed_of(valley: Choice) -> Int? {
  if valley != surprise_valley { return none }
  opened = @slates.get(valley) else return progress.surprise_seed()
  opened.traced.stage.seed
}

pub fn has_won(valley: Choice, carrot: Carrot) -> Bool {
  progress.has_won(valley, seed_of(valley), carrot)
}

pub fn award(valley: Choice, carrots: [Carrot]) {
  for carrot in carrots { progress.award(valley, seed_of(valley), carrot) }
}
