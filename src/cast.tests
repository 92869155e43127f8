import random

test "no two people share a name" (seed: u64) {
  cast = draw(random.new(seed))
  names = Role.all.map(role => copy cast.person(role).name) + [cast.husband]
  expect Set.of(names).size == names.size
}

test "nobody has a keener nose than his wife" (seed: u64) {
  cast = draw(random.new(seed))
  expect Role.all.all(role => role == :wife or cast.person(role).nose > cast.wife.nose)
}

test "each seed brings different people" {
  var casts = Set<List<Text>>()
  for seed in 0..200 {
    cast = draw(random.new(seed))
    casts.add(Role.all.map(role => copy cast.person(role).name))
  }

  expect casts.size == 200
}

// The claims about noses call `person` just as the code does, so they'd miss a slip in it.
test "each role is played by its own person, with a nose to suit" (seed: u64) {
  cast = draw(random.new(seed))
  players = [
    (Role.doorman, cast.doorman),
    (Role.receptionist, cast.receptionist),
    (Role.porter, cast.porter),
    (Role.pianist, cast.pianist),
    (Role.cook, cast.cook),
    (Role.engineer, cast.engineer),
    (Role.maid, cast.maid),
    (Role.child, cast.child),
    (Role.passenger, cast.passenger),
    (Role.neighbor, cast.neighbor),
    (Role.manager, cast.manager),
    (Role.wife, cast.wife),
  ]

  expect players.size == Role.all.size
  for (role, person) in players {
    expect cast.person(role) == person
    expect role.nose <= person.nose <= 5 * role.nose
  }
}

test "the staff are the seven who work under the manager" {
  expect Role.all.filter(role => role.is_staff)
    == [:doorman, :receptionist, :porter, :pianist, :cook, :engineer, :maid]
}
