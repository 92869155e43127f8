// These run whole evenings on the real plot.
import random
import ./air { Air }
import ./cast { Role }
import ./evening { Setup }
import ./hotel { Draught, Place }
import ./mercies { every_mercy }
import ./page
import ./reading { simulated }
import ./route
import ./seeds { Seed }

test "nobody reacts before the smell or a whisper has actually reached them" (seed: Seed) {
  (setup, night) = simulated(seed)
  var reached = Set<Role>()
  for entry in night.diary.entries {
    match entry.what {
      :smelled => {
        // Only those who know ever leave their posts.
        expect entry.place == entry.who.post
        expect night.minutes[entry.minute].air.at(entry.place) >= setup.cast.person(entry.who).nose
        reached.add(entry.who)
      }
      :was_told(by, _) => {
        expect reached.has(by) and not reached.has(entry.who)
        reached.add(entry.who)
      }
      :objected | :helped(_) => expect reached.has(entry.who)
    }
  }
}

test "all the smell in the hotel came from the fruit" (seed: Seed) {
  (setup, night) = simulated(seed)
  for minute in 0..night.minutes.size - 1 {
    air = night.minutes[minute].air
    expect Place.all.sum(place => air.at(place)) == 2 * minute * setup.ripeness
  }
}

test "the air can be worked out again from where the fruit was, and what was done" (seed: Seed) {
  (setup, night) = simulated(seed)
  var air = Air.new(), draughts = hotel.usual_draughts()
  for minute in 1..night.minutes.size - 1 {
    snapshot = night.minutes[minute]
    for _ in 0..2 {
      air.release(snapshot.fruit, setup.ripeness)
      air.breathe(draughts)
    }

    expect Place.all.all(place => snapshot.air.at(place) == air.at(place))
    for entry in night.diary.entries.filter(entry => entry.minute == minute) {
      :helped(kindness) = entry.what else continue
      if kindness.mercy.effect is :opens(draught) { draughts.push(draught) }
      if kindness.mercy.effect is :shuts(duct) { draughts.retain(draught => draught.from != duct) }
    }

    if snapshot.fruit == :elevator and night.minutes[minute + 1].fruit != :elevator {
      draughts.append(hotel.doorway(:elevator, setup.route.elevator_stop, 20))
    }
  }
}

fn is_duct(place: Place) -> Bool { place.name.ends_with("_duct") }

// The elevator's doorway isn't among these. It's in the test above.
fn could_be_built(draught: Draught) -> Bool {
  Draught { from, to, .. } = draught
  if from == :street { return false }
  if to == :street { return from.floor == 0 or from == :fourth_duct }
  if from == :stairs { return to.name.ends_with("_floor") }
  if to == :stairs { return from.name.ends_with("_floor") }
  if is_duct(from) and is_duct(to) { return to.floor == from.floor + 1 }
  from.floor == to.floor or Set.of([from, to]) == Set.of([Place.kitchen, :boiler_room])
}

test "no draught skips a floor except by the stairs, whatever a mercy opens" {
  expect hotel.usual_draughts().all(draught => could_be_built(draught))
  for mercy in every_mercy(evening.draw_setup(0).plot) {
    if mercy.effect is :opens(draught) { expect could_be_built(draught) }

    // The saucers take it that any damper is the one over the lobby.
    if mercy.effect is :shuts(duct) { expect duct == :lobby_duct }
  }
}

test "with no smell, the whole plot comes to nothing" (seed: Seed) {
  setup = Setup { ..evening.draw_setup(seed), ripeness: 0 }
  expect evening.run(setup, seeds.stream(seed, :evening)).diary.entries.is_empty()
}

test "every trouble is answered, and a scene's in front of him" (seed: Seed) {
  (_, night) = simulated(seed)
  expect night.unanswered.is_empty()
  for entry in night.diary.entries {
    if entry.what is :helped(kindness) and kindness.cause is none {
      expect entry.place == night.minutes[entry.minute].fruit
      expect kindness.mercy.account is not none
    }
  }
}

test "she smells it four floors away" (seed: Seed) {
  (_, night) = simulated(seed)
  [entry] = night.diary.entries.filter(entry => entry.who == :wife) else panic("she only smells it")
  fruit = night.minutes[entry.minute].fruit
  expect entry.what is :smelled and fruit is :porch | :lobby | :lounge
  expect entry.place.floor - fruit.floor == 4
}

test "she smells it before he reaches the elevator, with her dullest nose and the least ripe fruit" {
  var setup = Setup { ..evening.draw_setup(0), ripeness: 6000 }
  setup.cast.wife.nose = 5

  // He spends at least this long on the porch, at the desk and waiting.
  downstairs =
    route.Scene.porch.minutes + route.Scene.desk.minutes + route.Scene.elevator_doors.minutes

  // The routes differ in how long he lingers outside, and the doorman may let the smell out.
  for seed in 0..100 {
    var rng = random.new(seed)
    setup.route = route.plan(edit rng)
    entries = evening.run(setup, rng).diary.entries
    expect entries.any(entry => entry.who == :wife and entry.minute <= downstairs)
  }
}

test "every mercy happens on some evening" {
  var missing = List.filled_by(every_mercy(evening.draw_setup(0).plot).size, index => index)
  for seed in 0..400 {
    (setup, night) = simulated(Seed(seed))
    mercies = every_mercy(setup.plot)
    for entry in night.diary.entries {
      if entry.what is :helped(kindness) {
        missing.retain(index => mercies[index].deed != kindness.mercy.deed)
      }
    }
  }

  expect missing == []
}

test "each deed names the person who does it" (seed: Seed) {
  setup = evening.draw_setup(seed)
  for mercy in every_mercy(setup.plot) {
    expect mercy.deed.replace("\n", " ").contains(setup.cast.person(mercy.helper).name)
  }
}

test "each mercy has a caption of its own, of up to five words" {
  captions = every_mercy(evening.draw_setup(0).plot).map(mercy => copy mercy.caption)
  expect captions.filter(caption => not (1 <= caption.words().count() <= 5)) == []
  expect Set.of(captions).size == captions.size
  expect captions.has("the stapler")
}

const gendered_words = "he him his himself she her herself boy girl lady fellow chap sir madam"

// Each of these has been read, and is about someone other than the helper.
const about_others: List<Text> = ["He looked very surprised, poor man"]

test "no account or note takes a helper's sex for granted, if either can play the part" {
  setups = List.filled_by(20, seed => evening.draw_setup(Seed(seed)))
  for mercy in every_mercy(setups[0].plot) {
    if Set.of(setups.map(setup => copy setup.cast.person(mercy.helper).he)).size == 1 { continue }
    var lines = page.flowed("{mercy.account else ""} {mercy.clue?.note else ""}")
    for phrase in about_others { lines = lines.replace(phrase, "") }
    words = lines.lower_ascii().words().map(word => "{word.trim_chars(ascii_set(".,;!?"))}")
    expect words.filter(word => word.ends_with("man") or gendered_words.words().has(word)) == []
  }
}

test "a guess's words agree with its source" {
  for mercy in every_mercy(evening.draw_setup(0).plot) {
    clue = mercy.clue else continue
    guess = page.flowed(clue.guess)
    expect (clue.source == :the_duct) == (guess.contains("duct") or guess.contains("smell"))
    senses = ["had heard", "had watched", "come up the", "come up through"]
    if senses.any(words => guess.contains(words)) { expect clue.source is :the_duct | :her_room }
  }
}

// Any other mercy may be done after he has arrived, when he has no account to give of it.
test "a guess from his account rests on a scene's own mercy, of which he gives one" {
  plot = evening.draw_setup(0).plot
  in_scenes = plot.scenes.values().flat_map(trouble => copy trouble.mercies)
  next =
    in_scenes.filter_map(mercy => copy mercy.leads_to).flat_map(trouble => copy trouble.mercies)
  expect in_scenes.all(mercy => mercy.account is not none)
  for mercy in every_mercy(plot) {
    if mercy.clue?.source == :his_account { expect in_scenes.any(own => own.deed == mercy.deed) }
    if mercy.clue?.source == :account_of_cause { expect next.any(own => own.deed == mercy.deed) }
  }
}

test "every scene brings a trouble" {
  expect Set.of(evening.draw_setup(0).plot.scenes.keys()) == Set.of(route.Scene.all)
}

test "whoever relents at her door has objected, and been put off, first" (seed: Seed) {
  (_, night) = simulated(seed)
  entries = night.diary.entries
  for at, entry in entries {
    if entry.who is not :manager | :neighbor or entry.what is not :helped(_) { continue }
    objection = entries.find_where(other => other.who == entry.who and other.what is :objected)
    expect objection is not none
    expect entries[..at].any(
      other => other.what is :helped(kindness) and kindness.cause == objection
    )
  }
}

test "whoever is tied up whispers only to the one who comes to free them" (seed: Seed) {
  (_, night) = simulated(seed)
  entries = night.diary.entries
  for freed_at, rescue in entries {
    :helped(kindness) = rescue.what else continue
    cause = kindness.cause else continue
    :helped(earlier) = entries[cause].what else continue
    stuck = earlier.mercy.leads_to?.ties_up else continue
    for entry in entries[cause..freed_at] {
      if entry.what is :was_told(by, _) and by == stuck { expect entry.who == rescue.who }
    }
  }
}

test "each seed brings different mercies, and one nearly always makes another necessary" {
  var evenings = Set<List<Int>>(), with_chain = 0
  for seed in 0..100 {
    (setup, night) = simulated(Seed(seed))
    mercies = every_mercy(setup.plot)
    entries = night.diary.entries
    var done = List<Int>(), has_chain = false
    for entry in entries {
      :helped(kindness) = entry.what else continue
      done.push(
        mercies.find_where(mercy => mercy.deed == kindness.mercy.deed) else panic("it's there")
      )
      if kindness.cause is some(cause) and entries[cause].what is :helped(_) { has_chain = true }
    }

    evenings.add(done.sorted())
    if has_chain { with_chain += 1 }
  }

  expect evenings.size == 100
  expect with_chain >= 95
}
