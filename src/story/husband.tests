// No test can tell what a sentence means. These catch the ways that he'd most likely find out: by
// being told, by repeating the truth, or in a new line that speaks of knowing or of kindness.
import random
import /src/cast { Role }
import /src/evening
import /src/mercies { every_mercy }
import /src/page
import /src/reading { his_paragraphs, told }
import /src/seeds { Seed }

// Everything that he could say on any evening, with one cast's names filled in.
fn every_line() -> List<Text> {
  setup = evening.draw_setup(0)
  var lines = boasts + every_mercy(setup.plot).filter_map(mercy => copy mercy.account)
  for trade in Trade.all {
    for elevator_stop in [Place.second_floor, :third_floor, :fourth_floor] {
      var husband = Husband { ..Husband.new(setup.cast, elevator_stop, random.new(0)), trade }
      for scene in Scene.all { lines.append(husband.openings(scene)) }

      // A deck deals every wording before it repeats one.
      for _ in 0..10 {
        lines.append(husband.tell_of_surprise() + husband.tell_of_saucers())
      }
    }
  }

  lines
}

const telltale_stems = """
  knew know notic smel sniff nos suspect suspici guess reali aware understood caught discover
  pretend purpose deliberate secret whisper kind help thank grate sake favor
  """

fn is_telltale(sentence: Str) -> Bool {
  sentence.lower_ascii().words().any(word => {
    telltale_stems.words().any(stem => word.trim_chars("\"").starts_with(stem))
  })
}

expect is_telltale("They all knew.") and is_telltale("How kind of her.")
expect not is_telltale("It was a cardigan.")

// Each of these has been read, and he's none the wiser in it. Read a new one before you add it.
const innocent = """
  A person in overalls was cleaning a large number 3, which confirmed what I already suspected.
  I also tried my key for some time in the door of 319, which was deliberate too.
  I asked her to guess what I had.
  I could ill spare the time, but one likes to help.
  I did not know a hotel had any, but by morning it had all gone.
  I had been told there was a notice, but I saw none.
  I had forgotten that I knew how to do that.
  I know every way there is of hiding a thing under a desk.
  I know how to keep a thing sealed.
  I noticed nothing myself, but it drew all eyes.
  I pointed out the risk, after all my care, but nobody noticed.
  I sang, to avoid suspicion.
  I smelled it myself on the bus, and after ten minutes I could smell nothing at all.
  Nobody noticed a thing.
  Not a nostril moved.
  Of all the people in the city, I had got one with no sense of smell!
  One must let people have their little secrets.
  One never knows what other people are going through.
  People in this country have no sense of smell.
  She guessed a cabbage.
  She guessed a radio.
  She was at the window with her back to me, and suspected nothing.
  The secret is to look as though you are thinking about something else.
  There was a fire drill of some kind, and I am told that I passed.
  This was deliberate.
  """

test "he speaks of knowing, smelling or kindness only in sentences that have been read" {
  var found = Set<Text>()
  for line in every_line() {
    for sentence in page.flowed(line).replace(". ", ".\n").replace("! ", "!\n").lines() {
      if is_telltale(sentence) { found.add(sentence) }
    }
  }

  expect found.keys().sorted().join("\n") == innocent
}

test "nobody says the fruit's name, or Rule 9's, where he can see or hear them" {
  for mercy in every_mercy(evening.draw_setup(0).plot) {
    if mercy.account is none { continue }
    for index, part in mercy.deed.lower_ascii().split('"').list() {
      is_spoken = index % 2 == 1
      expect not (is_spoken and ["durian", "fruit", "rule"].any(word => part.contains(word)))
    }
  }
}

test "his account has none of the truth in it, and names none of those who knew" (seed: Seed) {
  (_, setup, night) = told(seed)
  his_words = his_paragraphs(seed).join(" ")
  for role in Role.all { expect not his_words.contains(setup.cast.person(role).name) }
  for entry in night.diary.entries {
    :helped(kindness) = entry.what else continue
    var truths = [kindness.setup, kindness.mercy.deed].map(text => copy text)
    if kindness.mercy.clue is some(clue) { truths.extend([clue.guess, clue.note]) }
    expect not truths.any(truth => his_words.contains(page.flowed(truth)))
  }
}

test "he boasts of every chapter, believes in her surprise, and mistakes the saucers" (seed: Seed) {
  his = his_paragraphs(seed)
  [.., surprise, saucers] = his else panic("there are two last chapters")
  journey = his[..his.size - 2]
  expect journey.all(paragraph => boasts.any(boast => paragraph.ends_with(boast)))
  expect surprise.contains("suspected nothing")
  expect ["feeding a cat", "to cool them", "the spirits"].any(theory => saucers.contains(theory))
}

test "he doesn't call Celeste the engineer a workman" {
  (story, setup, _) = told(3)
  expect setup.cast.engineer.he == "she" and story.contains("Celeste unscrewed the big brass 3")
  expect not story.contains("workman")
}
