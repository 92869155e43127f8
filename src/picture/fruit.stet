// Where the pieces went: the saucers and halves at the ends of the lines, and the couple's plate.
import markup
import /src/cast { Cast, Role }
import /src/diary { Entry }
import /src/occasion { Occasion }
import /src/saucers { Half, Saucer }
import /src/watch { Watch }
import ./ink { Figure, Point, Style }

pub type Portions {
  entries: [Entry],
  people: read Cast,
  watch: Watch,
  saucers: [Saucer],
  halves: [Half],
  kept: Int,
}

pub fn Portions.new(occasion: Occasion) -> Portions {
  Portions {
    entries: occasion.night.diary.entries,
    people: occasion.setup.cast,
    watch: occasion.watch,
    saucers: occasion.sharing.saucers,
    halves: occasion.halves,
    kept: occasion.sharing.kept,
  }
}

// The saucer or the half that this person got, if they got either.
pub fn Portions.given_to(self, who: Role, at: Point) -> Html? {
  name = @people.person(who).name
  if @saucers.first_where(saucer => saucer.helper == who) is some(saucer) {
    entry = @entries[saucer.entry]
    :helped(kindness) = entry.what else panic("a saucer is for a kindness")
    reason = "for {@watch.time(entry.minute)}"
    return ink.described(
      "Saucer for {name}, {reason}",
      portion(:saucer, at, reason, kindness.mercy.caption),
    )
  }

  half = try @halves.first_where(half => half.to == who)
  giver = @people.person(half.from).name
  ink.described("Half for {name}, from {giver}", portion(:half, at, "half, from", giver))
}

fn portion(figure: Figure, at: Point, above: Str, below: Str) -> List<Html> {
  [
    ink.figure(figure, at),
    ink.text(at.x + 30, at.y - 3, above, Style { size: 16, anchor: :start }),
    ink.text(at.x + 30, at.y + 15, below, Style { size: 14, anchor: :start, slant: :italic }),
  ]
}

// The pieces lie in a ring, and any that it has no room for lie in a smaller one.
pub fn Portions.plate(self, center: Point) -> Html {
  inner = if @kept <= 8 { 0 } else { @kept / 3 }
  words = "{@kept} pieces kept"
  var shapes: List<Html> = [ink.figure(:plate, center)]
  shapes.append(ring(center, if inner == 0 { 50 } else { 68 }, @kept - inner))
  shapes.append(ring(center, 29, inner))
  shapes.push(ink.text(center.x, center.y + 140, "{words} for the two of them", Style {
    size: 17,
    slant: :italic,
  }))

  ink.described(words, shapes)
}

fn ring(center: Point, radius: Int, count: Int) -> List<Html> {
  piece = ink.figure(:piece, Point { x: center.x, y: center.y - radius })
  List.filled_by(count, index => ink.turned(piece, 360 * index / count, center))
}
