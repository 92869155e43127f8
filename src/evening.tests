// These use small plots of their own.
import random
import ./cast
import ./route
import ./trouble { Effect }

fn simple(place: Place, helper: Role, effect: Effect = :nothing, next: Trouble? = none) -> Trouble {
  Trouble {
    place,
    setup: "",
    mercies: [Mercy { helper, caption: "", deed: "", effect, leads_to: next }],
  }
}

fn evening_with(
  seed: Int,
  scenes: [(Scene, Trouble)],
  objections: [(Role, Trouble)] = [],
  ripeness: Ripeness = 8000,
) -> Evening {
  var rng = random.new(seed)
  plot = Plot { scenes: Map.of_pairs(scenes), objections: Map.of_pairs(objections) }
  run(
    Setup { cast: cast.draw(rng), route: route.plan(edit rng), plot, ripeness, own_pieces: 14 },
    rng,
  )
}

fn helpers(evening: Evening) -> List<Role> {
  evening.diary.entries.filter(entry => entry.what is :helped(_)).map(entry => entry.who)
}

test "a fruit with no smell stirs nobody, and still arrives" (seed: Int) {
  evening = evening_with(
    seed,
    [(:desk, simple(:lobby, :receptionist))],
    [(:manager, simple(:office, :cook))],
    ripeness: 0,
  )

  expect evening.diary.entries.is_empty()
  expect evening.unanswered.size == 1
  expect evening.minutes.last()?.fruit == :her_room
}

test "a helper whom the smell hasn't reached is whispered to, and then has to walk" (seed: Int) {
  evening = evening_with(seed, [(:porch, simple(:porch, :maid))])
  [told, deed] = evening.diary.entries.filter(entry => entry.who == :maid) else panic("two entries")
  expect told.what is :was_told(_, _) and told.place == :third_floor
  expect deed.what is :helped(_) and deed.place == :porch
  expect deed.minute == told.minute + 5
  expect evening.minutes[deed.minute].fruit == :porch
}

test "nobody whispers to a guest" (seed: Int) {
  evening = evening_with(seed, [(:porch, simple(:porch, :passenger))])
  expect helpers(evening).is_empty()
}

test "one kindness makes the next necessary three times in four" {
  var chains = 0
  for seed in 0..400 {
    desk = simple(:lobby, :receptionist, next: simple(:kitchen, :cook))
    entries = evening_with(seed, [(:desk, desk)]).diary.entries
    for entry in entries {
      if entry.who == :cook and entry.what is :helped(kindness) {
        cause = entries[kindness.cause else panic("it has a cause")]
        expect cause.who == :receptionist and cause.what is :helped(_)
        expect cause.minute < entry.minute
        chains += 1
      }
    }
  }

  expect 275 <= chains <= 325
}

test "a helper who is wanted twice at once does one thing at a time" (seed: Int) {
  errand = simple(:boiler_room, :porter)
  evening = evening_with(seed, [], [(:doorman, errand), (:receptionist, errand), (:child, errand)])
  times = evening.diary.entries.filter(entry => entry.what is :helped(_)).map(entry => entry.minute)
  expect times.size == 3 and Set.of(times).size == 3
}

test "someone who is tied up helps only once they've been freed" (seed: Int) {
  hooked = Trouble { ..simple(:porch, :maid), ties_up: :porter }
  evening = evening_with(seed, [(:desk, simple(:lobby, :porter))], [(:doorman, hooked)])
  expect helpers(evening) == [:maid, :porter]
}

test "someone who is tied up doesn't take the message for a scene, which is seen to first" (
  seed: Int,
) {
  hooked = Trouble { ..simple(:porch, :passenger), ties_up: :doorman }
  evening = evening_with(seed, [(:desk, simple(:lobby, :engineer))], [(:doorman, hooked)])
  told = evening.diary.entries.first_where(entry => entry.who == :engineer) else panic("no entry")
  expect told.what is :was_told(:receptionist, _)
}

test "a mercy can change where the smell goes" (seed: Int) {
  smell_upstairs = [
    Effect.shuts(:lobby_duct),
    :opens(hotel.draught(:lobby, :street, 50)),
    :nothing,
  ].map(effect => {
    evening = evening_with(seed, [(:porch, simple(:porch, :doorman, effect))])
    evening.minutes[8].air.at(:guest_room)
  })

  expect 0 == smell_upstairs[0] < smell_upstairs[1] < smell_upstairs[2]
}
