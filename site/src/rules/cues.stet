// What there is to hear during a walk.
import ./playback { Position, Scene }
import ./preview { Preview }

pub type Cue = hoof | splash | loading | sale | bray

const paces_per_hoofbeat = 170

pub fn is_wading(plan: Preview, position: Position) -> Bool {
  plan.legs[position.leg].road.terrain is :ford(_)
    and (position.pace - playback.halfway).abs() < 160
}

// The sound that he makes in getting from one frame's scene to the next's.
pub fn between(plan: Preview, before: Scene, after: Scene) -> Cue? {
  if after.pose == :sitting { return :bray }
  if after.now.sold != before.now.sold { return :sale }
  if after.now.loaded != before.now.loaded { return :loading }
  if after.position.pace / paces_per_hoofbeat == before.position.pace / paces_per_hoofbeat {
    return none
  }

  if is_wading(plan, after.position) { :splash } else { :hoof }
}
