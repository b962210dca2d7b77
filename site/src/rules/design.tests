import ./samples { made_from }

fn name_of(typed: Str) -> Text? { Design.named(typed, made_from(1, []))?.name }

test "a name has 1 to 30 characters, however many bytes they take" {
  character = each("x", "ë", "e\u{308}", "🐴", "🇬🇷")
  count = each(0, 1, 30, 31)
  expect (name_of(character.repeat(count)) is not none) == (1 <= count <= 30)
}

test "the spaces round a name are dropped" {
  expect name_of(" Dry feet ") == "Dry feet"
  expect name_of(" \u{a0} ") is none
}

test "only a design that can be done has a level" {
  stage = Design { name: "Dry feet", puzzle: made_from(1, [:terrain(3, :hill(8))]) }.level()
  expect stage is some(Level { title: "Dry feet", fewest_roads: 3, least_dissolved: 0, .. })
  expect Design { name: "Empty", puzzle: made_from(1, [:site(4, :temple)]) }.level() is none
}
