import random

test "no two people share a name" (seed: u64) {
  cast = draw(random.new(seed))
  names = Role.all.map(role => copy cast.person(role).name) + [cast.husband]
  expect Set.of(names).size == names.size
}

test "nobody has a keener nose than his wife" (seed: u64) {
  cast = draw(random.new(seed))
  expect Role.all.all(role => role == :wife or cast.person(role).nose > cast.wife.nose)
}

test "each seed brings different people" {
  var casts = Set<List<Text>>()
  for seed in 0..200 {
    cast = draw(random.new(seed))
    casts.add(Role.all.map(role => copy cast.person(role).name))
  }

  expect casts.size == 200
}
