// Simulates an evening, and writes it up.
import ./evening
import ./page { Page }
import ./route { Scene }
import ./seeds { Seed }
import ./story/chapters
import ./story/husband { Husband }
import ./story/narrator { Narrator }

const his_version = "As he tells it"
const the_truth = "What happened"

table title(scene: Scene) -> Str {
  :porch          => "The Front Door"
  :desk           => "The Desk"
  :armchair       => "The Lounge"
  :elevator_doors => "Waiting"
  :elevator       => "Going Up"
  :wrong_floor    => "The Third Floor"
  :stairs         => "The Stairs"
  :last_door      => "The Corridor"
}

pub fn write(seed: Seed) -> Text uses nothing {
  setup = evening.draw_setup(seed)
  night = evening.run(setup, seeds.stream(seed, :evening))
  var teller = Narrator.new(setup.cast, night, seeds.stream(seed, :narrator))
  var old_man = Husband.new(setup.cast, setup.route.elevator_stop, seeds.stream(seed, :husband))
  var sheet = Page.new()
  sheet.heading("Nobody Noticed the Durian", "=")
  teller.prologue(edit sheet)

  for index, chapter in chapters.cut(setup.route, night) {
    sheet.heading("{index + 1}. {title(chapter.scene)}", "-")
    sheet.label(his_version)
    entries = chapters.entries_between(night, chapter.from, chapter.until)
    sheet.paragraph(old_man.tell(chapter.scene, entries))
    sheet.label(the_truth)
    teller.tell(edit sheet, chapter.from, chapter.until)
    teller.report_spread(edit sheet, chapter.from, chapter.until)
  }

  teller.tell(edit sheet, chapters.arrival(night), night.minutes.size)
  sheet.paragraph(["(From the night book of the Hotel Perpetua, seed {seed}.)"])
  sheet.text
}
