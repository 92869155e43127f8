// These compare the finished picture with the printed story's last chapter.
import /src/evening
import /src/looking { hovers, number, picture_of, placed, texts, things, words }
import /src/page
import /src/reading { paragraphs, told }
import /src/saucers { Pieces, TooFewPieces }
import /src/seeds { Seed }

// The hover texts that the story's notes call for.
fn portions_in_story(seed: Seed) -> List<Text> {
  (_, setup, night) = told(seed)
  drawn = hovers(seed)
  var expected = List<Text>()
  for paragraph in paragraphs(seed) {
    rest = paragraph.strip_prefix("* For ") else continue
    name = rest.cut(',').0
    [caption] = night.diary.entries.filter_map(entry => {
      :helped(kindness) = entry.what else return none
      note = (try kindness.mercy.clue).note
      if paragraph.contains("\"{note}\"") { copy kindness.mercy.caption } else { none }
    }) else panic("the note is for one kindness")

    [deed] = drawn.filter(
      hover => hover.contains(" {name} helps") and hover.ends_with(": {caption}")
    ) else panic("that kindness is drawn")

    expected.push("Saucer for {name}, for {deed.first_bytes(4)}")

    // After the note, another person is named only if they get half.
    outcome = paragraph.cut_text("She wrote, \"").1?.cut('"').1 else panic("there's a note")
    for role in Role.all {
      other = setup.cast.person(role).name
      if other != name and outcome.contains(" {other} ") {
        expected.push("Half for {other}, from {name}")
      }
    }
  }

  expected
}

fn is_portion(hover: Str) -> Bool {
  hover.starts_with("Saucer for ") or hover.starts_with("Half for ")
}

test "the saucers and halves are the story's, once each" (seed: Seed) {
  expect hovers(seed).filter(hover => is_portion(hover)).sorted()
    == portions_in_story(seed).sorted()
}

test "each saucer or half is on its receiver's line, and says what it's for or who gave it" (
  seed: Seed,
) {
  names = texts(picture_of(seed)).filter(text => number(text, "x") < 100)
  for thing in things(seed).filter(thing => is_portion(thing.hover)) {
    (subject, some(detail)) = thing.hover.cut_text(", ") else panic("it has two parts")
    (kind, some(name)) = subject.cut_text(" for ") else panic("it's for someone")
    [at] = placed(thing.markup, kind.lower_ascii()) else panic("it has one figure")
    expect names.any(text => words(text) == name and (number(text, "y") - at.y).abs() < 9)
    expect texts(thing.markup).map(text => words(text)).join(" ").contains(detail)
  }
}

test "the plate has as many pieces as the story says were left" (seed: Seed) {
  [plate] =
    things(seed).filter(thing => thing.hover.ends_with(" pieces kept")) else panic("one plate")
  count = placed(plate.markup, "piece").size
  expect plate.hover == "{count} pieces kept"
  expect told(seed).0.contains("That left {page.spelled(count)} pieces")
}

// The markup of the couple's plate, and of everything else.
fn plate_and_rest(svg: Str) -> (Text, Text) {
  title_end = svg.find_bytes(" pieces kept</title>") else panic("there's a plate")
  start = svg[..title_end].find_last('<') else panic("a title has a start")
  (plate, some(after)) = svg[start..].cut_text("</g>\n") else panic("the plate has an end")
  (plate, "{svg[..start]}{after}")
}

test "the number of pieces changes only the heading and the plate" (seed: Seed, pieces: Pieces) {
  kept = pieces - hovers(seed).count(hover => hover.starts_with("Saucer for "))
  if kept < 2 {
    expect picture_of(seed, pieces) fails TooFewPieces { .. }
    return
  }

  (plate, rest) = plate_and_rest(picture_of(seed, pieces))
  ending = if pieces == told(seed).1.own_pieces { "" } else { ", {pieces} pieces" }
  expect rest == plate_and_rest(picture_of(seed)).1.replace("seed {seed}<", "seed {seed}{ending}<")
  expect plate.starts_with("<title>{kept} pieces kept<") and placed(plate, "piece").size == kept
  expect texts(plate).map(text => words(text)) == ["{kept} pieces kept for the two of them"]
}

test "seeds 8, 55 and 1 have their known numbers of saucers, halves and kept pieces" {
  (seed, saucer_count, half_count, kept) = each((8, 6, 3, 8), (55, 7, 0, 10), (1, 6, 1, 8))
  found = hovers(Seed(seed))
  expect found.count(hover => hover.starts_with("Saucer for ")) == saucer_count
  expect found.count(hover => hover.starts_with("Half for ")) == half_count
  expect found.has("{kept} pieces kept")
}

test "a saucer's hover text gives its kindness's time, and a half's gives its giver" {
  expect hovers(8).has("Saucer for Lucia, for 6:52")
    and hovers(8).has("Half for Effie, from Wendell")
  expect hovers(1).has("Saucer for Lucia, for 7:07")
}

// A piece's outline as figures.html has it, and the points that steer its four curves.
const piece_path = "M-2-17c10-1 13 9 11 19s-6 16-11 15-5-8-5-15-4-18 5-19z"
const piece_xs = [-2, 8, 11, 9, 7, 3, -2, -7, -7, -7, -7, -11, -2]
const piece_ys = [-17, -18, -8, 2, 12, 18, 17, 16, 9, 2, -5, -16, -17]

fn along_curve(points: [Int], t: F64) -> F64 {
  [a, b, c, d, ..] = points else panic("a curve has four points")
  u = 1.0 - t
  F64(a) * u * u * u + 3.0 * t * u * (F64(b) * u + F64(c) * t) + F64(d) * t * t * t
}

// Points less than a pixel apart around each piece, on a plate that's drawn around (0, 0).
fn outlines(plate: Str) -> List<List<(F64, F64)>> {
  plate.split_text("rotate(").list()[1..].map(turned => {
    degrees = turned.cut_text(" 0 0)").0.to_float() else panic("it's turned about the middle")
    (sin, cos) = (degrees.to_radians().sin(), degrees.to_radians().cos())
    [at] = placed(turned, "piece") else panic("each piece is turned by itself")
    List.filled_by(4 * 40, step => {
      (first, t) = (step / 40 * 3, F64(step % 40) / 40.0)
      x = F64(at.x) + along_curve(piece_xs[first..], t)
      y = F64(at.y) + along_curve(piece_ys[first..], t)
      (x * cos - y * sin, x * sin + y * cos)
    })
  })
}

fn is_within(distance: F64, a: (F64, F64), b: (F64, F64)) -> Bool {
  (across, down) = (a.0 - b.0, a.1 - b.1)
  across * across + down * down < distance * distance
}

test "however many pieces lie on the plate, they're inside its rim and don't touch" {
  (rim, stroke) = (92.0, 1.2)
  expect ink.figures.xml().contains(piece_path)
  expect ink.figures.xml().contains("<circle r=\"{rim}\" stroke-width=\"{stroke}\"")

  kept = each(2..=24)
  people = evening.draw_setup(0).cast
  watch = Watch { start: 0 }
  portions = Portions { entries: [], people, watch, saucers: [], halves: [], kept }
  plate = portions.plate(Point { x: 0, y: 0 }).xml()
  pieces = outlines(plate)
  expect pieces.size == kept and placed(plate, "plate") == [Point { x: 0, y: 0 }]
  for index, piece in pieces {
    expect piece.all(point => is_within(rim - stroke, point, (0.0, 0.0)))
    for other in pieces[..index] {
      expect not piece.any(a => other.any(b => is_within(stroke, a, b)))
    }
  }
}
