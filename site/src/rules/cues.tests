import ./samples { route_through, small_valley }

fn heard(limit: u8) -> List<Cue> {
  land = small_valley(limit: limit)
  plan = Preview(land, route_through(land, [1, 2, 3]))
  var sounds = List<Cue>()
  for paces in 0..3000 by 10 {
    before = playback.scene_after(plan, paces)
    if before.pose != :walking { break }
    sounds.push(between(plan, before, playback.scene_after(plan, paces + 10)) else continue)
  }

  sounds.filter(it => it != :hoof)
}

test "each event of a walk is heard once" {
  expect heard(7) == [:loading, :splash, :loading, :sale]
  expect heard(6) == [:loading, :splash, :loading, :bray]
}
