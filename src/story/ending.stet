// What really happened in her room, and after.
part of narrator

pub fn Narrator.tell_of_surprise(edit self, edit sheet: Page) {
  wife = @cast.wife.name
  arrival = chapters.arrival(@night)
  smelled = copy @night.diary.entries.first_where(entry => entry.informs(:wife))
    else panic("the ducts lead to her room, and she has the best nose in the hotel")

  fruit = @night.minutes[smelled.minute].fruit
  verdict = @deck.deal("verdict", [
    "By the next breath she knew which side of the hill it had grown on.",
    """
      It was one thread in the warm air from the grille, and she stood on the bed to be nearer to
      it.
      """,
    "She knew that it was a day past its best, and that he had paid too much.",
  ])

  preparation = @deck.deal("preparation", [
    "had cried, washed her face, spread a newspaper, thought again, and put the newspaper away",
    "had put on her good earrings, and tried three kinds of astonishment in the wardrobe mirror",
    "had gone to the door four times to help him, and four times made herself sit down",
  ])

  sheet.paragraph([
    """
      {wife} had known since {@clock(smelled.minute)}, when he was in {fruit.title},
      {page.spelled(smelled.place.floor - fruit.floor)} floors below. {verdict} In the
      {page.spelled(arrival - smelled.minute)} minutes since, she {preparation}.
      """,
  ])

  performance = @deck.deal("performance", [
    "She put both hands to her mouth. \"But how?\" she said. \"In this hotel? And nobody knew?\"",
    "She gave a small scream, and thought it a little too much, but he seemed to want another.",
    """
      She had meant to say, "What can it be?" But she saw his bare arms, and the rest was not
      acting.
      """,
  ])

  sheet.paragraph(["{@clock(arrival)}. She let him get to the last button.", performance])
  if chapters.entries_between(@night, arrival, @night.minutes.size)
      .any(entry => entry.what is :helped(_)) {
    sheet.paragraph(["Outside their door, it was not quite over."])
    @tell(edit sheet, arrival, @night.minutes.size)
  }
}

pub fn Narrator.tell_of_saucers(
  edit self,
  edit sheet: Page,
  pieces: Pieces,
  sharing: Sharing,
  halves: [Half],
) {
  sheet.paragraph([
    """
      They opened it with a shoehorn, and there were {page.spelled(pieces)} pieces. She listened to
      his account with great attention, and set it beside what she had noticed herself. Then she
      collected every saucer on the fourth floor, and tucked a note under each.
      """,
  ])

  for saucer in sharing.saucers {
    outcome = match halves.first_where(half => half.from == saucer.helper) {
      some(half) => @sharing_of(half)
      none => @echo(saucer.helper)
    }

    sheet.paragraph(@saucer_passages(saucer) + [outcome])
  }

  @tell_of_the_rest(edit sheet, sharing.thanked() + halves.map(half => half.to))

  closing = @deck.deal("closing", [
    """
      They ate on the floor with the window open and the sleet coming in, and she said that it was
      almost too warm. She wore the cardigan. It has never been washed.
      """,
    """
      He said that he wasn't hungry, so that she would have more, and she believed him, and left
      half of each piece where he could finish it to save waste.
      """,
    """
      She ate the first with her eyes shut, and for as long as it lasted the traffic outside was
      rain on a tin roof in {@cast.home}. "And nobody noticed?" she said. "Nobody," he said. "Tell
      it again," she said.
      """,
    """
      They ate them slowly, side by side on the edge of the bath. In the morning she asked for
      breakfast, and sent the tray back empty, and the whole kitchen came to look at it.
      """,
  ])

  sheet.paragraph([
    "That left {page.spelled(sharing.kept)} pieces, which was plenty for two.",
    closing,
  ])
}

fn Narrator.saucer_passages(self, saucer: Saucer) -> List<Text> {
  :helped(kindness) =
    @night.diary.entries[saucer.entry].what else panic("a saucer is for a kindness")
  clue = kindness.mercy.clue else panic("a saucer is for what she could guess")
  person = @cast.person(saucer.helper)
  ["* For {person.name}, {person.title}.", clue.guess, "She wrote, \"{clue.note}\""]
}

fn Narrator.sharing_of(edit self, half: Half) -> Text {
  giver = @cast.person(half.from)
  receiver = @names([half.to])
  time = @clock(@night.diary.entries[half.entry].minute)
  gesture = @deck.deal("half", [
    "{giver.name} cut it in two and took half to {receiver}, for services at {time}.",
    "{giver.name} knew of a debt that she didn't, and half of it went to {receiver}.",
    "{giver.name} ate half, and left the rest where {receiver} would find it.",
    "{giver.name} went looking for {receiver}, who had cleared up afterward, with two forks.",
  ])

  "{gesture} {@echo(half.to)}"
}

fn Narrator.echo(self, role: Role) -> Text {
  memory = @remembered.get(role) else panic("every kindness has been told, each with a memory")
  "{@cast.person(role).name} {memory.echo}."
}

// Those who got nothing: the helpers she couldn't guess, and those who only kept quiet.
fn Narrator.tell_of_the_rest(self, edit sheet: Page, thanked: [Role]) {
  unguessed = Role.all.filter(role => @remembered.has(role) and not thanked.has(role))
  silent = Role.all.filter(role => {
    role != :wife and @night.diary.knows(role) and not @introduced.has(role)
  })

  var passages = List<Text>()
  if not unguessed.is_empty() {
    passages.push("She never guessed about {@names(unguessed)}, and was never told.")
  }

  if not silent.is_empty() {
    passages.push(
      "The smell had also reached {@names(silent)}, who said nothing, and that was a help too."
    )
  }

  if not passages.is_empty() { sheet.paragraph(passages) }
}

// As in "Anton the cook and little Pia".
fn Narrator.names(self, roles: [Role]) -> Text {
  page.listed(roles.map(role => {
    person = @cast.person(role)
    if role.is_staff {
      "{person.name} {person.title}"
    } else if role == :child {
      "little {person.name}"
    } else {
      person.name
    }
  }))
}
