// Who found out, and what they did about it, as a chart against the clock.
import markup
import /src/cast { Cast, Role }
import /src/diary { Diary, Entry, Kindness }
import /src/occasion { Occasion }
import /src/story/chapters
import /src/watch { Watch }
import ./captions { Caption, Spot }
import ./curve { Curve }
import ./fruit { Portions }
import ./ink { Point, Rect, Section, Style }

// The clock runs between these. The names are to its left, and the saucers to its right.
const left = 326
const right = 1304

spec fn actor(entry: Entry) -> Role {
  if entry.what is :was_told(by, _) { by } else { entry.who }
}

spec fn has_begun(starts: [Entry], who: Role, minute: Int) -> Bool {
  any start in starts { start.who == who and start.minute <= minute }
}

// The entries that start a line, from the top of the chart down.
fn line_starts(diary: Diary, people: Cast) -> List<Entry> {
  // Each finding-out starts one line, and nothing else does.
  claim is_permutation(
    result,
    diary.entries.filter(entry => entry.what is :smelled | :was_told(_, _)),
  )

  // The earliest comes first, and ties go by name.
  claim every i in 1..result.size {
    (above, below) = (result[i - 1], result[i])
    above.minute < below.minute
      or (above.minute == below.minute
        and people.person(above.who).name <= people.person(below.who).name)
  }

  // Whoever helps, objects or whispers has a line, which has started by then.
  claim every entry in diary.entries { has_begun(result, actor(entry), entry.minute) }

  starts = diary.entries.filter(entry => entry.informs(entry.who))
  spec entries = diary.entries
  prove every i, entry in entries {
    every earlier in entries[..i + 1] { earlier.minute <= entry.minute }
  }

  prove every entry in entries { has_begun(starts, actor(entry), entry.minute) }
  starts.sorted_by(entry => (entry.minute, people.person(entry.who).name[..]))
}

// One person's band of the chart. Their line runs along the middle.
data Row { start: Entry, top: Int, bottom: Int, spots: List<Spot> = [] }

fn Row.y(self) -> Int { (@top + @bottom) / 2 }

type Chart { entries: [Entry], people: read Cast, watch: Watch, last_minute: Int, rows: List<Row> }

fn Chart.x(self, minute: Int) -> Int { left + minute * (right - left) / @last_minute }

fn Chart.row(self, who: Role) -> read Row {
  @rows.first_where(row => row.start.who == who) else panic("nobody reacts before finding out")
}

fn Chart.point(self, who: Role, minute: Int) -> Point { Point { x: @x(minute), y: @row(who).y() } }

fn Chart.name(self, who: Role) -> Str { @people.person(who).name }

pub fn draw(top: Int, occasion: Occasion, portions: Portions) -> Section {
  Occasion { setup, night, watch, .. } = occasion
  head = ink.subheading(
    top,
    "The Chain",
    "Who knew, which kindness made which necessary, and who was thanked",
  )
  entries = night.diary.entries
  arrival = chapters.arrival(night)
  var rows = List<Row>(), y = head.bottom + 34
  for start in line_starts(night.diary, setup.cast) {
    rows.push(Row { start, top: y, bottom: y + 2 * (captions.clearance + captions.tier_height) })
    y = rows[rows.size - 1].bottom
  }

  last_minute = max(arrival, entries.last()?.minute else 0)
  var chart = Chart { entries, people: setup.cast, watch, last_minute, rows }
  while chart.place_captions() is some(crowded) { chart.add_tier(crowded) }

  bottom = chart.rows.last()?.bottom else y
  drawing = Html.join([
    head.drawing,
    Html.join(chart.rows.map(row => chart.band(row))),
    chart.clock(head.bottom + 30, bottom + 4, arrival),
    Html.join(chart.rows.map(row => chart.finding_out(row.start))),
    chart.kindnesses(),
    Html.join(chart.rows.filter_map(row => portions.given_to(row.start.who, Point {
      x: right + 44,
      y: row.y(),
    }))),
  ])

  Section { drawing, bottom: bottom + 56 }
}

// A kindness with the entry that it's in.
data Deed { who: Role, minute: Int, kindness: Kindness }

fn Chart.deeds_of(self, who: Role) -> List<Deed> {
  @entries.filter_map(entry => {
    :helped(kindness) = entry.what else return none
    if entry.who == who { Deed { who, minute: entry.minute, kindness } } else { none }
  })
}

fn Chart.caption(self, deed: Deed) -> Text {
  "{@watch.time(deed.minute)} {deed.kindness.mercy.caption}"
}

fn Chart.arrow_to(self, deed: Deed) -> Curve? {
  cause = @entries[try deed.kindness.cause]
  (from, to) = (@point(cause.who, cause.minute), @point(deed.who, deed.minute))
  curve.arrow(from, to, @marks_besides(from, to))
}

fn Chart.whisper(self, by: Role, entry: Entry) -> Curve {
  (from, to) = (@point(by, entry.minute), @point(entry.who, entry.minute))
  curve.whisper(from, to, @marks_besides(from, to))
}

fn Chart.marks_besides(self, from: Point, to: Point) -> List<Point> {
  @entries.map(entry => @point(entry.who, entry.minute)).filter(mark => mark != from and mark != to)
}

// Gives every row its spots, or returns the position of one that's too crowded.
fn Chart.place_captions(edit self) -> Int? {
  var curves = List<Curve>()
  for row in @rows {
    if row.start.what is :was_told(by, _) { curves.push(@whisper(by, row.start)) }
    curves.append(@deeds_of(row.start.who).filter_map(deed => @arrow_to(deed)))
  }

  for index in 0..@rows.size {
    row = @rows[index]
    wanted = @deeds_of(row.start.who).map(deed => {
      Caption {
        mark: @point(deed.who, deed.minute),
        width: ink.widest(@caption(deed), captions.font_size),
      }
    })

    room = Rect { left, top: row.top, right: right + 14, bottom: row.bottom }
    spots = captions.place(wanted, room, curves) else return index
    @rows[index].spots = spots
  }

  none
}

fn Chart.add_tier(edit self, crowded: Int) {
  for index, edit row in @rows {
    if index > crowded { row.top += 2 * captions.tier_height }
    if index >= crowded { row.bottom += 2 * captions.tier_height }
  }
}

fn Chart.band(self, row: Row) -> Html {
  person = @people.person(row.start.who)
  box = Rect {
    left: ink.margin,
    top: row.top + 2,
    right: ink.page_width - ink.margin,
    bottom: row.bottom - 2,
  }

  Html.join([
    ink.rect(box, ink.tint, "none"),
    ink.text(box.left + 12, row.y() - 2, person.name, Style { size: 19, anchor: :start }),
    ink.text(box.left + 12, row.y() + 17, person.title, Style {
      size: 14,
      anchor: :start,
      slant: :italic,
    }),
    ink.line("M{@x(row.start.minute)} {row.y()}H{right}", :knowing),
  ])
}

// The times above and below the rows, with a tick for each minute and a rule for his arrival.
fn Chart.clock(self, top: Int, bottom: Int, arrival: Int) -> Html {
  // An hour or so is labeled every five minutes, and a longer evening less often.
  step = 5 * @last_minute.ceil_div(80)
  var parts = List<Html>(), ticks = "M{left} {top}H{right}M{left} {bottom}H{right}"
  for minute in 0..=@last_minute {
    x = @x(minute)
    ticks += "M{x} {top}v-4M{x} {bottom}v4"
    if (@watch.start + minute) % step != 0 { continue }
    parts.push(ink.line("M{x} {top - 8}V{bottom + 8}", :grid))
    for y in [top - 13, bottom + 23] {
      parts.push(ink.text(x, y, @watch.time(minute), Style { size: 15 }))
    }
  }

  x = @x(arrival)
  parts.extend([
    ink.path(ticks, "none"),
    ink.line("M{x} {top}V{bottom + 6}M{x} {bottom + 27}v6", :arrival),
    ink.text(x, bottom + 47, "He arrives at {@watch.time(arrival)}", Style {
      size: 15,
      slant: :italic,
    }),
  ])

  Html.join(parts)
}

fn Chart.finding_out(self, entry: Entry) -> Html {
  at = @point(entry.who, entry.minute)
  subject = "{@watch.time(entry.minute)} {@name(entry.who)}"
  if entry.what is :was_told(by, _) {
    whisper = @whisper(by, entry)
    return ink.described("{subject} is told by {@name(by)}", [
      ink.line(whisper.steps(), :whisper),
      ink.figure(:teller, whisper.from),
      ink.figure(:whisper, at),
    ])
  }

  objects = @entries.any(other => other.who == entry.who and other.what is :objected)
  ink.described("{subject} smells it", [ink.figure(if objects { :objection } else { :whiff }, at)])
}

fn Chart.kindnesses(self) -> Html {
  var marks = List<Html>(), lettering = List<Html>()
  for row in @rows {
    for index, deed in @deeds_of(row.start.who) {
      spot = row.spots[index]
      style = Style { size: captions.font_size, anchor: spot.anchor, slant: :italic }
      marks.push(@kindness(deed, spot))
      lettering.push(ink.text(spot.x(), spot.box.bottom - 5, @caption(deed), style))
    }
  }

  Html.join(marks + [ink.overprint(lettering)])
}

fn Chart.kindness(self, deed: Deed, spot: Spot) -> Html {
  mark = @point(deed.who, deed.minute)
  edge = if spot.box.top < mark.y { spot.box.bottom - 1 } else { spot.box.top + 2 }
  var shapes: List<Html> = [
    ink.hover_area(spot.box),
    ink.path("M{mark.x} {mark.y}L{spot.x()} {edge}", "none"),
    ink.figure(:heart, mark),
  ]

  if @arrow_to(deed) is some(arrow) { shapes.push(ink.arrow(arrow.steps())) }
  ink.described(@hover(deed), shapes)
}

fn Chart.hover(self, deed: Deed) -> Text {
  reason = if deed.kindness.cause is some(index) {
    cause = @entries[index]
    ", because of {@name(cause.who)} at {@watch.time(cause.minute)}"
  } else {
    ""
  }

  "{@watch.time(deed.minute)} {@name(deed.who)} helps{reason}: {deed.kindness.mercy.caption}"
}
