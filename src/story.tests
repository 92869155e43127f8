import codec
import sha256
import ./air { Air }
import ./cast { Role }
import ./evening { Evening, Setup }
import ./hotel { Place }
import ./mercies { every_mercy }
import ./reading { his_paragraphs, position, story_of, told }
import ./saucers { Pieces, TooFewPieces }
import ./seeds { Seed }

test "every kindness is told once, in order, after how its doer found out" (seed: Seed) {
  (story, setup, night) = told(seed)
  var previous = 0
  for entry in night.diary.entries {
    :helped(kindness) = entry.what else continue
    person = setup.cast.person(entry.who)
    at = position(story, kindness.mercy.deed)
    expect story.count(page.flowed(kindness.mercy.deed)) == 1
    expect previous < at
    expect position(story, "{person.name}, {person.title}") < at
    previous = at
  }
}

test "the same seed writes the same story" (seed: Seed) { expect story_of(seed) == story_of(seed) }

// If you reword the story on purpose, read seed 7 again, and then change the hash.
test "seed 7's story is kept word for word" {
  expect codec.hex(sha256.sha256(story_of(7)))
    == "67d25584d031be1ede7ea5132826f3527492b96327bc75d3f7be8f308d9bbd99"
}

test "the story is plain text that fits a page" (seed: Seed) {
  story = story_of(seed)
  expect story.is_ascii() and story.ends_with("\n")
  expect story.lines().all(line => line.size <= 72 and not line.ends_with(" "))
}

test "his account alternates with what happened" (seed: Seed) {
  labels = story_of(seed).lines().filter(line => line.starts_with("  ~ "))
  expect labels.size >= 10 and labels.size % 2 == 0
  for index, label in labels {
    expect label == if index % 2 == 0 { "  ~ As he tells it ~" } else { "  ~ What happened ~" }
  }
}

test "he gives his version of a kindness just before the truth of it" (seed: Seed) {
  (story, _, night) = told(seed)
  for entry in chapters.entries_between(night, 0, chapters.arrival(night)) {
    if entry.what is :helped(kindness) and kindness.mercy.account is some(account) {
      between = story[position(story, account)..position(story, kindness.mercy.deed)]
      expect between.count("~ What happened ~") == 1 and between.count("~ As he tells it ~") == 0
    }
  }
}

test "the receptionist grew up near an orchard, and that's told before she helps" (seed: Seed) {
  (story, _, night) = told(seed)
  for entry in night.diary.entries {
    if entry.who == :receptionist and entry.what is :helped(kindness) {
      expect story[..position(story, kindness.mercy.deed)].count("an orchard") == 1
    }
  }
}

fn is_damper_closed(night: Evening, minute: Int) -> Bool {
  night.diary.entries.any(entry => {
    entry.minute <= minute
      and entry.what is :helped(kindness)
      and kindness.mercy.deed.contains("damper")
  })
}

test "each note that she writes is for something that the story has told" (seed: Seed) {
  (story, setup, night) = told(seed)
  var thanked = Set<Role>(), guessable = Set<Role>()
  for entry in night.diary.entries {
    :helped(kindness) = entry.what else continue
    clue = kindness.mercy.clue else continue
    if clue.source == :the_duct and is_damper_closed(night, entry.minute + 1) { continue }
    guessable.add(entry.who)
    if story.find_bytes("\"{clue.note}\"") is some(at) {
      expect position(story, kindness.mercy.deed) < at
      expect story[..at].cut_last('*').1 is some(saucer)
        and saucer.starts_with(" For {setup.cast.person(entry.who).name}, ")

      expect not thanked.has(entry.who)
      thanked.add(entry.who)
    }
  }

  expect thanked == guessable and story.count("* For ") == thanked.size
  expect setup.own_pieces - thanked.size >= 2
  expect story.contains("That left {page.spelled(setup.own_pieces - thanked.size)} pieces")
}

test "enough pieces change only two words and the last line" (seed: Seed, pieces: Pieces) {
  (usual, setup, _) = told(seed)
  given = usual.count("* For ")
  if pieces - given < 2 {
    expect story_of(seed, pieces) fails TooFewPieces { .. }
    return
  }

  story = story_of(seed, pieces)
  ending = if pieces == setup.own_pieces { ".)" } else { ", {pieces} pieces.)" }
  expect story.lines().all(line => line.size <= 72)
  expect story.cut_text("THE SAUCERS").0 == story_of(seed).cut_text("THE SAUCERS").0
  expect story.words().list().join(" ")
    == usual
      .replace(counted("there were", setup.own_pieces), counted("there were", pieces))
      .replace(counted("That left", setup.own_pieces - given), counted("That left", pieces - given))
      .replace("seed {seed}.)", "seed {seed}{ending}")
}

fn counted(lead: Str, pieces: Int) -> Text { "{lead} {page.spelled(pieces)} pieces" }

test "a guess from his account is printed only if the account is" (seed: Seed) {
  (story, _, night) = told(seed)
  his_words = his_paragraphs(seed).join(" ")
  for entry in night.diary.entries {
    :helped(kindness) = entry.what else continue
    clue = kindness.mercy.clue else continue
    if not story.contains(page.flowed(clue.guess)) { continue }
    basis = match clue.source {
      :his_account => entry
      :account_of_cause => night.diary.entries[kindness.cause else panic("it has a cause")]
      :the_duct | :her_room => continue
    }

    expect basis.what is :helped(seen)
      and seen.mercy.account is some(account)
      and his_words.contains(page.flowed(account))
  }
}

test "she doesn't smell onions that were burned after the damper was closed" {
  (story, setup, _) = told(each(44380, 58350, 158803))
  expect story.cut_text("closed the damper").1 is some(rest) and rest.contains("a pan of onions")
  expect not story.contains("smelled onions")
  expect not story.contains("* For {setup.cast.cook.name}, ")
}

test "he doesn't smell the onions from the elevator or upstairs, as they're put on" {
  story = told(each(3, 12, 106, 120)).0
  expect story.contains("a pan of onions")
  expect not story.contains("the kitchen was burning something")
}

fn drifts_in_a_minute(from: Place, to: Place) -> Bool {
  var air = Air.new()
  air.release(from, 1_000_000)
  for _ in 0..2 { air.breathe(hotel.usual_draughts()) }
  air.at(to) > 0
}

test "he gives each account that he has, but of a smell only if it could reach him" (seed: Seed) {
  (_, setup, night) = told(seed)
  his_words = his_paragraphs(seed).join(" ")
  mercies = every_mercy(setup.plot)
  for entry in chapters.entries_between(night, 0, chapters.arrival(night)) {
    :helped(kindness) = entry.what else continue
    plotted =
      mercies.first_where(mercy => mercy.deed == kindness.mercy.deed) else panic("it's there")
    account = page.flowed(plotted.account else continue)
    is_smell =
      [" air.", " air ", "smel", "smok", "burn", "fume"].any(word => account.contains(word))
    expect his_words.contains(account)
      == (not is_smell or drifts_in_a_minute(entry.place, night.minutes[entry.minute].fruit))
  }
}

test "she has known since he was four floors below, which isn't told till he's home" (seed: Seed) {
  (story, setup, _) = told(seed)
  expect position(story, "ROOM {setup.cast.room}")
    < position(story, "{setup.cast.wife.name} had known")
  expect story.contains(", four floors below")
}
