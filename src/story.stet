// Writes an evening up.
import ./cast { Cast }
import ./occasion { Occasion }
import ./page { Page }
import ./route { Scene }
import ./seeds
import ./story/chapters
import ./story/husband { Husband }
import ./story/narrator { Narrator }

pub const main_title = "Nobody Noticed the Durian"

pub table title(scene: Scene) -> Str {
  :porch          => "The Front Door"
  :desk           => "The Desk"
  :armchair       => "The Lounge"
  :elevator_doors => "Waiting"
  :elevator       => "Going Up"
  :wrong_floor    => "The Third Floor"
  :stairs         => "The Stairs"
  :last_door      => "The Corridor"
}

pub fn room_title(people: Cast) -> Text { "Room {people.room}" }

// It gives all that's needed to tell the evening again.
pub fn source(occasion: Occasion) -> Text {
  book = "From the night book of the Hotel Perpetua, seed {occasion.seed}"
  if occasion.pieces == occasion.setup.own_pieces { return book }
  "{book}, {occasion.pieces} pieces"
}

// He always gets the first word. What's written next is the truth.
fn open_chapter(edit sheet: Page, number: Int, name: Str, account: [Text]) {
  sheet.heading("{number}. {name}", "-")
  sheet.label("As he tells it")
  sheet.paragraph(account)
  sheet.label("What happened")
}

pub fn write(occasion: Occasion) -> Text uses nothing {
  Occasion { seed, setup, night, .. } = occasion
  var teller = Narrator.new(occasion)
  var old_man = Husband.new(setup.cast, setup.route.elevator_stop, seeds.stream(seed, :husband))
  var sheet = Page.new()
  sheet.heading(main_title, "=")
  teller.prologue(edit sheet)

  journey = chapters.cut(setup.route, night)
  for index, chapter in journey {
    accounts = chapters.accounts_between(night, chapter.from, chapter.until)
    open_chapter(edit sheet, index + 1, title(chapter.scene), old_man.tell(chapter.scene, accounts))
    teller.tell(edit sheet, chapter.from, chapter.until)
    teller.report_spread(edit sheet, chapter.from, chapter.until)
  }

  open_chapter(edit sheet, journey.size + 1, room_title(setup.cast), old_man.tell_of_surprise())
  teller.tell_of_surprise(edit sheet)
  open_chapter(edit sheet, journey.size + 2, "The Saucers", old_man.tell_of_saucers())
  teller.tell_of_saucers(edit sheet, occasion.pieces, occasion.sharing, occasion.halves)

  sheet.paragraph(["({source(occasion)}.)"])
  sheet.text
}
