// Who found out, and what they did about it, as a chart against the clock.
import markup
import /src/cast { Cast, Role }
import /src/diary { Diary, Entry }
import /src/evening { Evening, Setup }
import /src/story/chapters
import /src/watch { Watch }
import ./curve { Curve }
import ./ink { Point, Rect, Section, Style }

// The clock runs between these. The names are to its left.
const left = 326
const right = 1330
const row_height = 66

// The entries that start a line, from the top of the chart down.
fn line_starts(diary: Diary, people: Cast) -> List<Entry> {
  starts = diary.entries.filter(entry => entry.informs(entry.who))
  starts.sorted_by(entry => (entry.minute, people.person(entry.who).name[..]))
}

// One person's band of the chart. Their line runs along the middle.
data Row { start: Entry, top: Int, bottom: Int }

fn Row.y(self) -> Int { (@top + @bottom) / 2 }

type Chart { entries: [Entry], people: read Cast, watch: Watch, last_minute: Int, rows: List<Row> }

fn Chart.x(self, minute: Int) -> Int { left + minute * (right - left) / @last_minute }

fn Chart.row(self, who: Role) -> read Row {
  @rows.first_where(row => row.start.who == who) else panic("nobody reacts before finding out")
}

fn Chart.point(self, who: Role, minute: Int) -> Point { Point { x: @x(minute), y: @row(who).y() } }

fn Chart.name(self, who: Role) -> Str { @people.person(who).name }

pub fn draw(top: Int, setup: Setup, night: Evening, watch: Watch) -> Section {
  head = ink.subheading(top, "The Chain", "Who knew, and which kindness made which necessary")
  entries = night.diary.entries
  arrival = chapters.arrival(night)
  var rows = List<Row>(), bottom = head.bottom + 34
  for start in line_starts(night.diary, setup.cast) {
    rows.push(Row { start, top: bottom, bottom: bottom + row_height })
    bottom += row_height
  }

  last_minute = max(arrival, entries.last()?.minute else 0)
  chart = Chart { entries, people: setup.cast, watch, last_minute, rows }
  drawing = Html.join([
    head.drawing,
    Html.join(chart.rows.map(row => chart.band(row))),
    chart.clock(head.bottom + 34, bottom, arrival),
    Html.join(chart.rows.map(row => chart.finding_out(row.start))),
  ])

  Section { drawing, bottom: bottom + 50 }
}

fn Chart.band(self, row: Row) -> Html {
  person = @people.person(row.start.who)
  box = Rect {
    left: ink.margin,
    top: row.top + 2,
    right: ink.page_width - ink.margin,
    bottom: row.bottom - 2,
  }

  Html.join([
    ink.rect(box, ink.tint, "none"),
    ink.text(box.left + 12, row.y() - 2, person.name, Style { size: 19, anchor: :start }),
    ink.text(box.left + 12, row.y() + 17, person.title, Style {
      size: 14,
      anchor: :start,
      slant: :italic,
    }),
    ink.line("M{@x(row.start.minute)} {row.y()}H{right}", :knowing),
  ])
}

// The times above and below the rows, with a tick for each minute and a rule for his arrival.
fn Chart.clock(self, top: Int, bottom: Int, arrival: Int) -> Html {
  // An hour or so is labeled every five minutes, and a longer evening less often.
  step = 5 * @last_minute.ceil_div(80)
  var parts = List<Html>(), ticks = "M{left} {top}H{right}M{left} {bottom}H{right}"
  for minute in 0..=@last_minute {
    x = @x(minute)
    ticks += "M{x} {top}v-4M{x} {bottom}v4"
    if (@watch.start + minute) % step != 0 { continue }
    parts.push(ink.line("M{x} {top - 8}V{bottom + 8}", :grid))
    for y in [top - 13, bottom + 23] {
      parts.push(ink.text(x, y, @watch.time(minute), Style { size: 15 }))
    }
  }

  x = @x(arrival)
  parts.extend([
    ink.path(ticks, "none"),
    ink.line("M{x} {top}V{bottom + 6}M{x} {bottom + 27}v6", :arrival),
    ink.text(x, bottom + 47, "He arrives at {@watch.time(arrival)}", Style {
      size: 15,
      slant: :italic,
    }),
  ])

  Html.join(parts)
}

// It bows back a little, to keep off the clock's rules and any marks in the same minute.
fn Chart.whisper(self, by: Role, entry: Entry) -> Curve {
  (from, to) = (@point(by, entry.minute), @point(entry.who, entry.minute))
  Curve {
    from,
    bend: Point { x: from.x - 24 - (to.y - from.y).abs() / 16, y: (from.y + to.y) / 2 },
    to,
  }
}

fn Chart.finding_out(self, entry: Entry) -> Html {
  at = @point(entry.who, entry.minute)
  subject = "{@watch.time(entry.minute)} {@name(entry.who)}"
  if entry.what is :was_told(by, _) {
    whisper = @whisper(by, entry)
    return ink.described("{subject} is told by {@name(by)}", [
      ink.line(whisper.steps(), :whisper),
      ink.figure(:teller, whisper.from),
      ink.figure(:whisper, at),
    ])
  }

  objects = @entries.any(other => other.who == entry.who and other.what is :objected)
  ink.described("{subject} smells it", [ink.figure(if objects { :objection } else { :whiff }, at)])
}
