import codec
import sha256
import ./air { Air }
import ./cast { Role }
import ./evening { Evening, Setup }
import ./hotel { Place }
import ./mercies { every_mercy }
import ./reading { clock_of, his_paragraphs, paragraphs, position, told }
import ./saucers { TooFewPieces }

test "every kindness is told once, in order, after how its doer found out" (seed: Seed) {
  (story, setup, night) = told(seed)
  var previous = 0
  for entry in night.diary.entries {
    :helped(kindness) = entry.what else continue
    person = setup.cast.person(entry.who)
    at = position(story, kindness.mercy.deed)
    expect story.count(page.flowed(kindness.mercy.deed)) == 1
    expect previous < at
    expect position(story, "{person.name}, {person.title}") < at
    previous = at
  }
}

test "the same seed writes the same story" (seed: Seed) { expect write(seed) == write(seed) }

test "it's plain text that fits a page" (seed: Seed) {
  story = write(seed)
  expect story.is_ascii() and story.ends_with("\n")
  expect story.lines().all(line => line.size <= 72 and not line.ends_with(" "))
}

test "his account alternates with what happened" (seed: Seed) {
  labels = write(seed).lines().filter(line => line.starts_with("  ~ "))
  expect labels.size >= 10 and labels.size % 2 == 0
  for index, label in labels {
    expect label == if index % 2 == 0 { "  ~ As he tells it ~" } else { "  ~ What happened ~" }
  }
}

test "he gives his version of a kindness just before the truth of it" (seed: Seed) {
  (story, _, night) = told(seed)
  for entry in chapters.entries_between(night, 0, chapters.arrival(night)) {
    if entry.what is :helped(kindness) and kindness.mercy.account is some(account) {
      between = story[position(story, account)..position(story, kindness.mercy.deed)]
      expect between.count("~ What happened ~") == 1 and between.count("~ As he tells it ~") == 0
    }
  }
}

test "the receptionist grew up near an orchard, and that's told before she helps" (seed: Seed) {
  (story, _, night) = told(seed)
  for entry in night.diary.entries {
    if entry.who == :receptionist and entry.what is :helped(kindness) {
      expect story[..position(story, kindness.mercy.deed)].count("an orchard") == 1
    }
  }
}

fn is_damper_closed(night: Evening, minute: Int) -> Bool {
  night.diary.entries.any(entry => {
    entry.minute <= minute
      and entry.what is :helped(kindness)
      and kindness.mercy.deed.contains("damper")
  })
}

test "each note that she writes is for something that the story has told" (seed: Seed) {
  (story, setup, night) = told(seed)
  var thanked = Set<Role>(), guessable = Set<Role>()
  for entry in night.diary.entries {
    :helped(kindness) = entry.what else continue
    clue = kindness.mercy.clue else continue
    if clue.source == :the_duct and is_damper_closed(night, entry.minute + 1) { continue }
    guessable.add(entry.who)
    if story.find_bytes("\"{clue.note}\"") is some(at) {
      expect position(story, kindness.mercy.deed) < at
      expect story[..at].cut_last('*').1 is some(saucer)
        and saucer.starts_with(" For {setup.cast.person(entry.who).name}, ")

      expect not thanked.has(entry.who)
      thanked.add(entry.who)
    }
  }

  expect thanked == guessable and story.count("* For ") == thanked.size
  expect setup.pieces - thanked.size >= 2
  expect story.contains("That left {page.spelled(setup.pieces - thanked.size)} pieces")
}

test "enough pieces change only two words and the last line" (seed: Seed, pieces: Pieces) {
  (usual, setup, _) = told(seed)
  given = usual.count("* For ")
  if pieces - given < 2 {
    expect write(seed, pieces) fails TooFewPieces { .. }
    return
  }

  story = write(seed, pieces)
  ending = if pieces == setup.pieces { ".)" } else { ", {pieces} pieces.)" }
  expect story.lines().all(line => line.size <= 72)
  expect story.cut_text("THE SAUCERS").0 == write(seed).cut_text("THE SAUCERS").0
  expect story.words().list().join(" ")
    == usual
      .replace(counted("there were", setup.pieces), counted("there were", pieces))
      .replace(counted("That left", setup.pieces - given), counted("That left", pieces - given))
      .replace("seed {seed}.)", "seed {seed}{ending}")
}

fn counted(lead: Str, pieces: Int) -> Text { "{lead} {page.spelled(pieces)} pieces" }

test "a guess from his account is printed only if the account is" (seed: Seed) {
  (story, _, night) = told(seed)
  his_words = his_paragraphs(seed).join(" ")
  for entry in night.diary.entries {
    :helped(kindness) = entry.what else continue
    clue = kindness.mercy.clue else continue
    if not story.contains(page.flowed(clue.guess)) { continue }
    basis = match clue.source {
      :his_account => entry
      :account_of_cause => night.diary.entries[kindness.cause else panic("it has a cause")]
      :the_duct | :her_room => continue
    }

    expect basis.what is :helped(seen)
      and seen.mercy.account is some(account)
      and his_words.contains(page.flowed(account))
  }
}

test "she doesn't smell onions that were burned after the damper was closed" {
  (story, setup, _) = told(each(44380, 58350, 158803))
  expect story.cut_text("closed the damper").1 is some(rest) and rest.contains("a pan of onions")
  expect not story.contains("smelled onions")
  expect not story.contains("* For {setup.cast.cook.name}, ")
}

test "he doesn't smell the onions from the elevator or upstairs, as they're put on" {
  story = told(each(3, 12, 106, 120)).0
  expect story.contains("a pan of onions")
  expect not story.contains("the kitchen was burning something")
}

fn drifts_in_a_minute(from: Place, to: Place) -> Bool {
  var air = Air.new()
  air.release(from, 1_000_000)
  for _ in 0..2 { air.breathe(hotel.usual_draughts()) }
  air.at(to) > 0
}

test "he gives each account that he has, but of a smell only if it could reach him" (seed: Seed) {
  (_, setup, night) = told(seed)
  his_words = his_paragraphs(seed).join(" ")
  mercies = every_mercy(setup.plot)
  for entry in chapters.entries_between(night, 0, chapters.arrival(night)) {
    :helped(kindness) = entry.what else continue
    plotted =
      mercies.first_where(mercy => mercy.deed == kindness.mercy.deed) else panic("it's there")
    account = page.flowed(plotted.account else continue)
    is_smell =
      [" air.", " air ", "smel", "smok", "burn", "fume"].any(word => account.contains(word))
    expect his_words.contains(account)
      == (not is_smell or drifts_in_a_minute(entry.place, night.minutes[entry.minute].fruit))
  }
}

test "she has known since he was four floors below, which isn't told till he's home" (seed: Seed) {
  (story, setup, _) = told(seed)
  expect position(story, "ROOM {setup.cast.room}")
    < position(story, "{setup.cast.wife.name} had known")
  expect story.contains(", four floors below")
}

// The report that's made at this time, if there is one.
fn report_by(seed: Seed, time: Str) -> Text? {
  copy paragraphs(seed).first_where(paragraph => paragraph.starts_with("By {time} the smell "))
}

fn expect_only_duct_is_the_fourth(seed: Seed, time: Str) {
  naming = paragraphs(seed).filter(paragraph => paragraph.contains("-floor duct"))
  expect naming.size == 1
  expect naming[0].starts_with("By {time} the smell ")
  expect naming[0].ends_with(" had climbed as far as the fourth-floor duct.")
}

test "the smell doesn't go back down to the third floor" {
  expect_only_duct_is_the_fourth(46, "7:23")
  expect report_by(46, "7:30") == "By 7:30 the smell had been shown into the stairwell."
}

test "the smell doesn't reach the fourth floor twice, and a report with no other news goes" {
  expect_only_duct_is_the_fourth(9, "6:44")
  expect report_by(9, "6:54") is none
}

test "the smell isn't put at the third floor when she has smelled it on the fourth" {
  expect_only_duct_is_the_fourth(23, "8:23")
  expect report_by(23, "8:34")
    == "By 8:34 the smell had let itself into the boiler room and the stairwell."
}

test "a chapter that ends in the very minute when she smells it reports her floor" {
  expect told(1).0.contains("had known since 6:42, when he was in the porch")
  expect_only_duct_is_the_fourth(1, "6:42")
  expect report_by(1, "6:46")
    == "By 6:46 the smell had put its feet up in the lounge and the office."
}

// The story's reports, each with the heading that comes next.
fn reports(seed: Seed) -> List<(Text, Text)> {
  printed = paragraphs(seed)
  var found = List<(Text, Text)>()
  for index, paragraph in printed {
    if paragraph.starts_with("By ") { found.push((paragraph, printed[index + 1])) }
  }

  found
}

test "a room that smells only in mid-chapter is reported at the end of that chapter" {
  (seed, time, next) = each((95, "8:49", "6. THE CORRIDOR"), (107, "6:40", "5. THE STAIRS"))
  naming = reports(Seed(seed)).filter(((report, _)) => report.contains("boiler room"))
  expect naming.size == 1
  (report, heading) = naming[0]
  expect report.starts_with("By {time} the smell had ") and heading.starts_with(next)
  expect report.ends_with(" the boiler room.") and report.count(" the ") == 2
  expect not report.contains(" and ") and not report.contains(",")
}

test "seed 95's reports before the boiler room's are kept word for word" {
  expect reports(95).first_items(4).map(((report, _)) => copy report) == [
    "By 8:26 the smell had checked into the lobby.",
    page.flowed("""
      By 8:30 the smell had let itself into the lounge and the office, and had climbed as far as the
      fourth-floor duct.
      """),
    page.flowed("""
      By 8:33 the smell had been shown into the kitchen, a second-floor bedroom and three floors of
      corridor.
      """),
    "By 8:42 the smell had taken possession of the stairwell and the fourth-floor corridor.",
  ]
}

// If you reword the story on purpose, read seed 7 again, and then change the hash.
test "a story whose one duct comes at the right time is kept word for word" {
  expect_only_duct_is_the_fourth(7, "8:17")
  expect codec.hex(sha256.sha256(write(7)))
    == "67d25584d031be1ede7ea5132826f3527492b96327bc75d3f7be8f308d9bbd99"
}

// The floors that a paragraph says the smell has climbed to.
fn floors_climbed(paragraph: Str) -> List<Int> {
  places = Place.all.filter(place => paragraph.contains("climbed as far as {place.title}"))
  expect places.size == paragraph.count("climbed as far as")
  places.map(place => place.floor)
}

test "the reported climb never goes down or repeats itself" (seed: Seed) {
  floors = paragraphs(seed).flat_map(paragraph => floors_climbed(paragraph))
  expect not floors.is_empty()
  expect floors.is_sorted() and Set.of(floors).size == floors.size
}

// Each floor that the story says the smell has climbed to, after the minute that it says so of.
fn climbs(seed: Seed) -> List<(Int, Int)> {
  story = paragraphs(seed)
  clock = clock_of(story.join(" "))
  story.flat_map(paragraph => {
    floors_climbed(paragraph).map(floor => (clock.minute(paragraph[3..7]), floor))
  })
}

test "the smell is never said to be lower than someone who has smelled it" (seed: Seed) {
  (_, _, night) = told(seed)
  for (minute, floor) in climbs(seed) {
    for entry in night.diary.entries {
      if entry.what is :smelled and entry.minute <= minute { expect entry.place.floor <= floor }
    }
  }
}

test "the climb ends on her floor, in the first chapter by whose end she knows" (seed: Seed) {
  (_, setup, night) = told(seed)
  [smelled] = night.diary.entries.filter(entry => entry.who == :wife) else panic("one entry")
  ends = chapters.cut(setup.route, night).map(chapter => chapter.until - 1)
  end = ends.first_where(minute => minute >= smelled.minute) else panic("she knows before he's in")
  expect climbs(seed).last() == (end, 4)
}

// Reports leave out the outdoors, the elevator and her room, and have other rules for the ducts.
fn is_reported_room(place: Place) -> Bool {
  place is not :street | :porch | :elevator | :her_room and not place.name.ends_with("_duct")
}

fn check_reported_rooms(seed: Seed) {
  (story, setup, night) = told(seed)
  printed = reports(seed).map(((report, _)) => copy report)
  var unreported = Place.all.filter(place => is_reported_room(place))
  for chapter in chapters.cut(setup.route, night) {
    minutes = night.minutes[chapter.from..chapter.until]
    due = unreported.filter(place => minutes.any(minute => minute.air.at(place) >= 1000))
    unreported.retain(place => not due.has(place))

    time = clock_of(story).time(chapter.until - 1)
    report = copy printed.first_where(report => report.starts_with("By {time} ")) else ""
    corridors = due.count(place => place.name.ends_with("_floor"))
    expect report.contains(" floors of corridor") == (corridors > 1)
    if corridors > 1 {
      expect report.contains(" {page.spelled(corridors)} floors of corridor")
    }

    expect Place.all.filter(place => is_reported_room(place) and report.contains(place.title))
      == due.filter(place => corridors == 1 or not place.name.ends_with("_floor"))
  }
}

test "each room is reported once, in the first chapter in which it could be noticed" (seed: Seed) {
  check_reported_rooms(seed)
}

test "and so is one that has faded by the chapter's end" { check_reported_rooms(each(95, 107)) }
