const mixed = Pack { salt: 5, dry: 1, damp: 2, soaked: 3 }

test "a sponge weighs 1 when it's dry, 2 when it's damp and 3 when it's soaked" {
  expect mixed.weight() == 19
  expect mixed.water() == 8
}

test "a ford lightens salt and weighs down sponges, as in the fable" {
  expect Pack { salt: 8 }.after_ford(3).weight() == 5
  expect Pack { dry: 3 }.after_ford(3).weight() == 9
}

test "a ford can't dissolve more salt than he has" {
  expect Pack { salt: 1 }.after_ford(3) == Pack {}
}

test "it takes two sunny stretches to dry a soaked sponge" {
  expect mixed.after_sun() == Pack { salt: 5, dry: 3, damp: 3 }
  expect mixed.after_sun().after_sun() == Pack { salt: 5, dry: 6 }
}

test "the wettest sponges are sold first" {
  expect mixed.minus(Goods { salt: 2, sponges: 4 }) == Pack { salt: 3, dry: 1, damp: 1 }
}
