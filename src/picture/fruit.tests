// These compare the finished picture with the printed story's last chapter.
import /src/looking { hovers, number, placed, texts, things, words }
import /src/page
import /src/picture
import /src/reading { paragraphs, told }
import /src/seeds { Seed }

// The hover texts that the story's notes call for.
fn portions_in_story(seed: Seed) -> List<Text> {
  (_, setup, night) = told(seed)
  drawn = hovers(seed)
  var expected = List<Text>()
  for paragraph in paragraphs(seed) {
    rest = paragraph.strip_prefix("* For ") else continue
    name = rest.cut(',').0
    [caption] = night.diary.entries.filter_map(entry => {
      :helped(kindness) = entry.what else return none
      note = (try kindness.mercy.clue).note
      if paragraph.contains("\"{note}\"") { copy kindness.mercy.caption } else { none }
    }) else panic("the note is for one kindness")

    [deed] = drawn.filter(
      hover => hover.contains(" {name} helps") and hover.ends_with(": {caption}")
    ) else panic("that kindness is drawn")

    expected.push("Saucer for {name}, for {deed.first_bytes(4)}")

    // After the note, another person is named only if they get half.
    outcome = paragraph.cut_text("She wrote, \"").1?.cut('"').1 else panic("there's a note")
    for role in Role.all {
      other = setup.cast.person(role).name
      if other != name and outcome.contains(" {other} ") {
        expected.push("Half for {other}, from {name}")
      }
    }
  }

  expected
}

fn is_portion(hover: Str) -> Bool {
  hover.starts_with("Saucer for ") or hover.starts_with("Half for ")
}

test "the saucers and halves are the story's, once each" (seed: Seed) {
  expect hovers(seed).filter(hover => is_portion(hover)).sorted()
    == portions_in_story(seed).sorted()
}

test "each is on its receiver's line, and says what it's for or who gave it" (seed: Seed) {
  names = texts(picture.draw(seed)).filter(text => number(text, "x") < 100)
  for thing in things(seed).filter(thing => is_portion(thing.hover)) {
    (subject, some(detail)) = thing.hover.cut_text(", ") else panic("it has two parts")
    (kind, some(name)) = subject.cut_text(" for ") else panic("it's for someone")
    [at] = placed(thing.markup, kind.lower_ascii()) else panic("it has one figure")
    expect names.any(text => words(text) == name and (number(text, "y") - at.y).abs() < 9)
    expect texts(thing.markup).map(text => words(text)).join(" ").contains(detail)
  }
}

test "the plate has as many pieces as the story says were left" (seed: Seed) {
  [plate] =
    things(seed).filter(thing => thing.hover.ends_with(" pieces kept")) else panic("one plate")
  count = placed(plate.markup, "piece").size
  expect plate.hover == "{count} pieces kept"
  expect told(seed).0.contains("That left {page.spelled(count)} pieces")
}

test "the ticket's evenings have these saucers, halves and pieces" {
  (seed, saucer_count, half_count, kept) = each((8, 6, 3, 8), (55, 7, 0, 10), (1, 6, 1, 8))
  found = hovers(Seed(seed))
  expect found.count(hover => hover.starts_with("Saucer for ")) == saucer_count
  expect found.count(hover => hover.starts_with("Half for ")) == half_count
  expect found.has("{kept} pieces kept")
}

test "the ticket's saucers and halves have these hover texts" {
  expect hovers(8).has("Saucer for Lucia, for 6:52")
    and hovers(8).has("Half for Effie, from Wendell")
  expect hovers(1).has("Saucer for Lucia, for 7:07")
}
