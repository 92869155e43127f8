// Draws an evening as a plate to go with the story.
import markup
import ./cast { Cast }
import ./occasion { Occasion }
import ./picture/chain
import ./picture/cutaways
import ./picture/fruit { Portions }
import ./picture/ink { Point, Rect, Section, Style }
import ./picture/key
import ./story

// Returns an SVG file.
pub fn draw(occasion: Occasion) -> Text uses nothing {
  portions = Portions.new(occasion)
  head = heading(occasion.setup.cast, story.source(occasion))
  hotel = cutaways.draw(head.bottom, occasion)
  chart = chain.draw(hotel.bottom, occasion, portions)
  foot = footer(chart.bottom, portions)
  drawing = Html.join([head, hotel, chart, foot].map(section => copy section.drawing))
  framed(drawing, foot.bottom + ink.margin).xml()
}

fn heading(people: Cast, source: Str) -> Section {
  couple = "{people.husband} and {people.wife.name}, of {people.home}"
  drawing = Html.join([
    ink.figure(:durian, Point { x: ink.middle - 570, y: 140 }),
    ink.figure(:durian, Point { x: ink.middle + 570, y: 140 }),
    ink.text(ink.middle, 132, story.main_title, Style { size: 64, color: ink.red }),
    ink.text(ink.middle, 180, couple, Style { size: 28, slant: :italic }),
    ink.text(ink.middle, 212, source, Style { size: 17 }),
  ])

  Section { drawing, bottom: 220 }
}

fn footer(top: Int, portions: Portions) -> Section {
  bottom = top + 276
  drawing = Html.join([
    key.draw(Rect { left: ink.margin, top: top + 20, right: 1170, bottom }),
    portions.plate(Point { x: 1362, y: top + 134 }),
  ])

  Section { drawing, bottom }
}

// On paper the picture takes the size of the sheet, and its viewBox keeps it in proportion.
const fit_to_sheet: Html = `<style>@media print { :root { width: 100vw; height: 100vh } }</style>`

fn framed(drawing: Html, height: Int) -> Html {
  width = ink.page_width
  """
    <svg xmlns="http://www.w3.org/2000/svg" width="{width}" height="{height}" viewBox="0 0 {width} {height}" font-family="Georgia, 'Times New Roman', serif">
    <title>{story.main_title}</title>
    {fit_to_sheet}
    <defs>
    {ink.figures}</defs>
    <rect width="{width}" height="{height}" fill="{ink.paper}"/>
    <rect x="26" y="26" width="{width - 52}" height="{height - 52}" fill="none" stroke="{ink.black}" stroke-width="3"/>
    <rect x="35" y="35" width="{width - 70}" height="{height - 70}" fill="none" stroke="{ink.gold}" stroke-width="1.5"/>
    {drawing}
    </svg>

    """
}
