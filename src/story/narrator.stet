// The voice that tells what really happened.
part ending

import /src/cast { Cast, Role }
import /src/diary { Entry }
import /src/evening { Evening }
import /src/hotel { Place }
import /src/occasion { Occasion }
import /src/page { Page }
import /src/saucers { Half, Pieces, Saucer, Sharing }
import /src/watch { Watch }
import ./chapters
import ./deck { Deck }
import ./memories { Memory }
import ./spread { Climb }

pub type Narrator {
  cast: read Cast,
  night: read Evening,
  watch: Watch,
  deck: Deck,
  climb: Climb,
  introduced: Set<Role> = Set(),
  remembered: Map<Role, Memory> = Map(),
}

pub fn Narrator.new(occasion: Occasion) -> Narrator {
  Narrator {
    cast: occasion.setup.cast,
    night: occasion.night,
    watch: occasion.watch,
    deck: Deck.new(occasion.narrator_rng),
    climb: Climb.new(),
  }
}

pub fn Narrator.clock(self, minute: Int) -> Text { @watch.time(minute) }

pub fn Narrator.prologue(edit self, edit sheet: Page) {
  wife = @cast.wife.name
  reason = @deck.deal("reason", [
    "waiting for a specialist to make up his mind about her hip",
    "waiting for a grandchild who was in no hurry to be born",
    "while their son, who had sent for them, was kept late at the office",
    "waiting for a consulate to find a stamp",
  ])

  symptom = @deck.deal("symptom", [
    "had begun sending her trays back with the lids still on",
    "had turned her chair to face what she believed was the southeast",
    "had taken to reading the weather report for home aloud, twice",
    "had stopped complaining about the rice, which frightened him",
  ])

  sheet.paragraph([
    """
      {@cast.husband} and {wife}, of {@cast.home}, had been {@deck.deal("weeks", weeks)} weeks at
      the Hotel Perpetua, in a northern city, in winter, {reason}. She {symptom}. The whole hotel
      knew that the lady in {@cast.room} was homesick, so nobody would need to ask whom a thing was
      for.
      """,
  ])

  sheet.paragraph([
    """
      Rule 9 of the Perpetua forbids durians, on pain of a fine and the street. At {@clock(0)} one
      evening {@cast.husband} got off the bus from the market in his shirtsleeves, in the sleet,
      carrying his cardigan in both arms.
      """,
  ])
}

const weeks: List<Text> = ["five", "six", "seven", "nine"]

// Tells every kindness that was done in these minutes, in order.
pub fn Narrator.tell(edit self, edit sheet: Page, from: Int, until: Int) {
  for entry in chapters.entries_between(@night, from, until) {
    :helped(kindness) = entry.what else continue
    var lead: List<Text> = ["{@clock(entry.minute)}."]

    // If it began with an objection, the objector has to be met first.
    if kindness.cause is some(index) {
      lead.push(@introduce(@night.diary.entries[index].who, entry.minute))
    }

    lead.push(kindness.setup)
    introduction = @introduce(entry.who, entry.minute)
    memory = @remember(entry.who, by_name: introduction.is_empty() or @was_told(entry.who))
    if memory.is_empty() {
      sheet.paragraph(lead + [kindness.mercy.deed])
    } else {
      sheet.paragraph(lead + [introduction, memory])
      sheet.paragraph([kindness.mercy.deed])
    }
  }
}

// Says where the smell got to in these minutes.
pub fn Narrator.report_spread(edit self, edit sheet: Page, from: Int, until: Int) {
  news = spread.report(edit @deck, edit @climb, @night, @watch, from, until) else return
  sheet.paragraph([news])
}

// Says who someone is and how they found out, unless that has been said already.
fn Narrator.introduce(edit self, role: Role, now: Int) -> Text {
  if @introduced.has(role) { return "" }
  @introduced.add(role)
  found_out = copy @night.diary.entries.first_where(entry => entry.informs(role))
    else panic("nobody reacts before finding out")

  match found_out.what {
    :was_told(by, from) => "{@introduce(by, now)} {@whisper(found_out, by, from)}"
    else => @whiff(found_out, now)
  }
}

fn Narrator.was_told(self, role: Role) -> Bool {
  @night.diary.entries.any(entry => entry.who == role and entry.what is :was_told(_, _))
}

// Gives someone a memory, unless they have one.
fn Narrator.remember(edit self, role: Role, by_name: Bool) -> Text {
  if @remembered.has(role) { return "" }
  memory = memories.recall(edit @deck, role, @cast.person(role), by_name, @was_told(role))
  @remembered[role] = memory
  memory.past
}

fn Narrator.whiff(edit self, entry: Entry, now: Int) -> Text {
  person = @cast.person(entry.who)
  who = "{person.name}, {person.title},"
  time = @clock(entry.minute)
  way = way_into(entry.place)
  if entry.minute == now and entry.place == @night.minutes[now].fruit {
    return @deck.deal("fresh whiff", [
      "The smell reached {who} like a hand laid on the face.",
      "{who} breathed in once, and knew everything.",
      "{who} got the smell all at once, with no warning.",
    ])
  }

  @deck.deal("whiff", [
    "The smell had reached {who} at {time}, {way}.",
    "{who} had known since {time}, when the smell came {way}.",
    "At {time} the smell had come {way} and found {person.name}, {person.title}.",
    "{who} had caught the smell at {time}, as it came {way}.",
  ])
}

table way_into(place: Place) -> Str {
  :porch       => "up the front steps"
  :lobby       => "across the lobby"
  :lounge      => "over the lounge carpet"
  :office      => "under the office door"
  :kitchen     => "through the serving hatch"
  :boiler_room => "down the cellar steps"
  :elevator    => "into the elevator"
  :guest_room  => "out of the grille over the bed"
  else         => "along the corridor"
}

fn Narrator.whisper(edit self, entry: Entry, by: Role, from: Place) -> Text {
  person = @cast.person(entry.who)
  teller = @cast.person(by).name
  time = @clock(entry.minute)

  // The teller may not have seen him, so these say only what a nose could work out.
  words = @deck.deal("words", [
    "Durian. It'll be the old gentleman. We don't know.",
    "It's for the lady in {@cast.room}. You can't smell anything.",
    "There is no durian in this hotel, and it needs your help.",
    "Somebody is bringing {@cast.room} a durian. Not a word.",
    "Whatever you smell in the next half hour, you don't.",
  ])

  means = if from == entry.place {
    "passed close by"
  } else if from.floor == entry.place.floor {
    "put a head around the door"
  } else {
    "got {person.him} on the house telephone"
  }

  @deck.deal("whisper", [
    """
      {person.name}, {person.title}, had smelled nothing when, at {time}, {teller} {means} and
      whispered, "{words}"
      """,
    """
      It was a whisper that reached {person.name}, {person.title}. At {time} {teller} {means} and
      said, very low, "{words}"
      """,
  ])
}
