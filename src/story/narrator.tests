// These compare the finished page with the diary.
import /src/mercies { every_mercy }
import /src/reading { clock_of, paragraphs, told }
import /src/seeds { Seed }

fn times_in(passage: Str) -> List<Text> {
  passage.words()
    .filter(word => word.size >= 4 and word[0].is_digit() and word[1] == ':')
    .map(word => "{word.first_bytes(4)}")
}

// The sentences that say how someone found out, and the paragraph that they're in.
data Introduction { passage: Text, paragraph: Text }

// Someone is introduced by name and title. A saucer's paragraph has those too, and is left out.
fn introductions(seed: Seed, people: Cast, role: Role) -> List<Introduction> {
  person = people.person(role)
  var found = List<Introduction>()
  for paragraph in paragraphs(seed) {
    if paragraph.starts_with("* For ") { continue }
    guarded = paragraph.replace("Mr. ", "Mr.~").replace("Mrs. ", "Mrs.~").replace(".\" ", ". ")
    sentences = guarded.split_text(". ").map(sentence => sentence.replace("~", " "))
    for index, sentence in sentences {
      if not sentence.contains("{person.name}, {person.title}") { continue }
      size = if sentence.starts_with("It was a whisper") { 2 } else { 1 }
      found.push(Introduction { passage: sentences[index..index + size].join(". "), paragraph })
    }
  }

  found
}

fn takes_part(night: Evening, role: Role) -> Bool {
  night.diary.entries.any(entry => match entry.what {
    :smelled => false
    :was_told(by, _) => by == role or entry.who == role
    :objected | :helped(_) => entry.who == role
  })
}

test "everyone who takes part is introduced once, and nobody else is" (seed: Seed) {
  (_, setup, night) = told(seed)
  for role in Role.all {
    expect introductions(seed, setup.cast, role).size == if takes_part(night, role) { 1 } else { 0 }
  }
}

test "whoever smelled it is said to have, at the time that they did" (seed: Seed) {
  (story, setup, night) = told(seed)
  for entry in night.diary.entries {
    if entry.what is not :smelled or not takes_part(night, entry.who) { continue }
    Introduction { passage, paragraph } = introductions(seed, setup.cast, entry.who)[0]
    time = clock_of(story).time(entry.minute)
    expect passage.contains(" smell ") or passage.contains(" breathed in ")
    expect not passage.contains("whisper")
    if times_in(passage).is_empty() {
      // It's told as it happens, with the fruit in front of them.
      expect paragraph.starts_with("{time}. ") and night.minutes[entry.minute].fruit == entry.place
    } else {
      expect times_in(passage) == [time]
    }
  }
}

// Returns how many whispers there were.
fn check_whispers(seed: Seed) -> Int {
  (story, setup, night) = told(seed)
  var count = 0
  for entry in night.diary.entries {
    :was_told(by, from) = entry.what else continue
    passage = introductions(seed, setup.cast, entry.who)[0].passage
    time = clock_of(story).time(entry.minute)
    expect passage.contains("whisper") and times_in(passage) == [time]
    expect passage.replace(",", "").contains("{time} {setup.cast.person(by).name} ")
    expect passage.contains("passed close by") == (from == entry.place)
    expect passage.contains("telephone") == (from.floor != entry.place.floor)

    // The reader has already been told how the teller came to know.
    tellers_passage = introductions(seed, setup.cast, by)[0].passage
    expect story.cut_text(tellers_passage).1 is some(rest) and rest.contains(passage)
    count += 1
  }

  count
}

test "a whisper is printed with its time, its teller and how far it had to go" (seed: Seed) {
  _ = check_whispers(seed)
}

test "the first thirty evenings have whispers to check" {
  var count = 0
  for seed in 0..30 { count += check_whispers(Seed(seed)) }
  expect count >= 10
}

test "each kindness is printed under the time when it was done" (seed: Seed) {
  (story, _, night) = told(seed)
  for entry in night.diary.entries {
    :helped(kindness) = entry.what else continue
    timed = paragraphs(seed).filter(paragraph => paragraph.contains(page.flowed(kindness.setup)))
    expect timed.size == 1 and timed[0].starts_with("{clock_of(story).time(entry.minute)}. ")
  }
}

test "she has known since the minute that she smelled it, and he's put where he was" (seed: Seed) {
  (story, _, night) = told(seed)
  [smelled] = night.diary.entries.filter(entry => entry.who == :wife) else panic("one entry")
  place = night.minutes[smelled.minute].fruit.title
  expect story.contains(
    "had known since {clock_of(story).time(smelled.minute)}, when he was in {place},"
  )
}

fn check_who_said_nothing(seed: Seed) {
  (story, setup, night) = told(seed)
  names = (story.cut_text("The smell had also reached").1 else "").cut_text("who said nothing").0
  for role in Role.all {
    has_smelled = night.diary.entries.any(entry => entry.who == role and entry.what is :smelled)
    expect names.replace(",", "").contains(" {setup.cast.person(role).name} ")
      == (role != :wife and has_smelled and not takes_part(night, role))
  }
}

test "those who said nothing are just those who smelled it and took no part" (seed: Seed) {
  check_who_said_nothing(seed)
}

test "Beatriz, who said nothing, isn't taken for little Bea, who helped" {
  check_who_said_nothing(5838383068910934968)
}

test "each half is printed under its giver's saucer, and no other saucer is shared" (seed: Seed) {
  (_, setup, night) = told(seed)
  entries = night.diary.entries
  sharing = saucers.share(setup.own_pieces, entries, chapters.arrival(night))
  thanked = sharing.saucers.map(saucer => saucer.helper)
  halves = saucers.pass_on(entries, thanked)
  printed = paragraphs(seed).filter(paragraph => paragraph.starts_with("* For "))
  expect printed.size == thanked.size
  for index, giver in thanked {
    expect printed[index].starts_with("* For {setup.cast.person(giver).name}, ")
    others = Role.all.filter(role => {
      role != giver and printed[index].contains(" {setup.cast.person(role).name} ")
    })

    expect others == halves.filter(half => half.from == giver).map(half => half.to)
  }
}

test "an engineer who has only had a whisper doesn't find the smell dreadful" {
  story = told(64).0
  expect story.contains("It was a whisper that reached Signe, the engineer.")
  expect not story.contains("Signe had never smelled anything so dreadful")
}

test "a maid who has caught the smell may find it dreadful" {
  story = told(44380).0
  expect story.contains("Celeste, the maid, had caught the smell")
  expect story.contains("She had never smelled anything so dreadful")
}

test "a cook whom the smell hasn't reached doesn't make the soup by nose" {
  (story, setup, night) = told(17768)
  [whisper, soup] =
    night.diary.entries.filter(entry => entry.who == :cook) else panic("two entries")
  expect whisper.what is :was_told(_, _)
  expect night.minutes[..soup.minute + 1].all(then => then.air.at(:kitchen) < setup.cast.cook.nose)
  expect story.contains("Stilton") and not story.contains("breathing in")
}

const nose_stems = "smel sniff whiff breath inhal nose nostril stink stank stench reek odor scent"

// Each of these has been read, and is true of someone who hasn't smelled the fruit.
const needs_no_whiff: List<Text> = [
  "had smelled nothing",
  "You can't smell anything",
  "Whatever you smell in the next half hour",
  "a guard had sniffed it",
  "a bag that smelled of home",
  "his samples smell of flour",
  "hardly breathing",
  "came out of the office, hesitated between two smells",
]

fn words_of_smelling(passage: Str) -> List<Text> {
  var rest = page.flowed(passage)
  for phrase in needs_no_whiff { rest = rest.replace(phrase, "") }
  rest.lower_ascii()
    .words()
    .filter(word => nose_stems.words().any(stem => word.trim_chars("\"").starts_with(stem)))
    .map(word => "{word}")
}

test "nobody who finds out by a whisper is introduced as if they had smelled it" (seed: Seed) {
  (_, setup, night) = told(seed)
  for entry in night.diary.entries.filter(entry => entry.what is :was_told(_, _)) {
    Introduction { passage, paragraph } = introductions(seed, setup.cast, entry.who)[0]
    memory = paragraph.cut_text(passage).1 else panic("the passage is in its paragraph")
    expect words_of_smelling(memory) == []
  }
}

test "the doorman and the receptionist always find out by nose" (seed: Seed) {
  for entry in told(seed).2.diary.entries {
    if entry.who is :doorman | :receptionist { expect entry.what is not :was_told(_, _) }
  }
}

test "no deed needs a nose, if its doer may have had only a whisper" {
  for mercy in every_mercy(evening.draw_setup(0).plot) {
    if mercy.helper.is_staff and mercy.helper is not :doorman | :receptionist {
      expect words_of_smelling(mercy.deed) == []
    }
  }
}

test "the doorman doesn't look in at the kitchen or the lounge while he's hooked to the wall" {
  (seed, role) = each((142, Role.cook), (184, Role.cook), (1756, Role.pianist))
  (story, setup, _) = told(Seed(seed))
  (before, some(_)) = story.cut_text("his braid was caught") else panic("he gets hooked")
  expect before.contains("{setup.cast.person(role).name}, the {role.name}")
  expect not before.contains("{setup.cast.doorman.name} put a head around the door")
}

test "a half that's brought to someone isn't then found in the corridor" {
  story = told(22).0
  expect story.contains("took half to Esi the cook")
  expect not story.contains("Esi came upon it in the corridor")
}
