// A helper's introduction parts their first deed from its trouble. These read each such deed as a
// listener gets it, with nothing before it.
import /src/cast { Cast, Role }
import /src/evening
import /src/mercies { every_mercy }
import /src/page
import /src/reading { paragraphs, told }
import /src/seeds { Seed }
import /src/trouble { Mercy, Plot }

// The doorman and the receptionist are met in their own scenes, and the porter before the stairs.
fn is_never_first(plot: Plot, mercy: Mercy) -> Bool {
  is_in_scene = plot.scenes.any((_, scene) => scene.mercies.any(own => own.deed == mercy.deed))
  (mercy.helper is :doorman | :receptionist and not is_in_scene)
    or mercy.caption == "the piano stool"
}

test "a deed that's never its helper's first comes straight after its trouble" (seed: Seed) {
  (story, setup, night) = told(seed)
  for entry in night.diary.entries {
    if entry.what is :helped(kindness) and is_never_first(setup.plot, kindness.mercy) {
      expect story.contains(page.flowed("{kindness.setup} {kindness.mercy.deed}"))
    }
  }
}

// Each of these has been read. They say what a deed's first "it" or "them" stands for, by its
// caption. A dash is for one that stands for nothing, as in "for as long as it took".
const meanings = """
  hiding the notice: it plate
  the screwdriver: it plate
  both doors: them leaves
  the ginger wine: it -
  the little one: it -
  the cot: it cot
  the stapler: it stapler
  the thumbnail: it object, them staples
  the lilies: it vase, them lilies
  the coloring book: it picture
  the confession: it smell
  the tea towel: it something
  the trifle: it luggage
  the hedgehog: it sleeve
  Happy Birthday: it birthday
  the pancakes: them pancakes
  the other elevator: it elevator
  the crank: it -
  the sing-along: them PARTY
  the luggage cart: it cart
  the buttons: it buttons
  the red rope: it rope
  the cheese: it -
  the empty dish: it shelf
  the hatbox: it hatbox, them people
  the certificate: it certificate
  the inspection: it elevator
  the laundry hoist: it hoist, them couple
  the waltz: it wedding
  the trolley: it -
  the brass 3: it 3
  sitting on nothing: it nocturne
  the towels: it bale
  the lemons: it hotel, them towels
  the stair light: it -
  holding the cardigan: it cardigan
  the stiff lock: it -
  the shoelace: it shoelace
  the drains: it -, them drains
  the secret soup: it soup
  the real soup: it soup
  the long way round: it -
  the chewing gum: it letter
  the onions: it pan
  Mr. Biscuit: it cat
  the tango: it tango
  """

// The words that could say who or what is meant by this pronoun, in this deed.
fn antecedents(pronoun: Str, mercy: Mercy, people: Cast) -> Text {
  names = Role.all
    .filter(role => people.person(role).him == pronoun)
    .map(role => { copy people.person(role).name })

  if pronoun == "him" { return "{names.join(" ")} man gentleman salesman" }
  if pronoun == "her" { return "{names.join(" ")} nurse soprano" }
  line = meanings.lines().first_where(line => line.starts_with("{mercy.caption}:")) else return ""
  (line.cut_text(" {pronoun} ").1 else "").cut(',').0.replace("PARTY", people.party)
}

// In lower case and without punctuation, and with "it's" as two words.
fn bare_words(prose: Str) -> List<Text> {
  prose.lower_ascii().replace("'", " ").words().map(word => "{word.trim_chars(ascii_set(".,?\""))}")
}

const pronouns = ["it its", "them they their", "him he his", "her she"]

// The pronouns that this deed uses before it has said who or what they are.
fn loose_pronouns(mercy: Mercy, people: Cast) -> List<Text> {
  words = bare_words(mercy.deed)
  pronouns.filter_map(forms => {
    at = try words.find_where(word => forms.words().has(word))
    nouns = bare_words(antecedents(forms.cut(' ').0, mercy, people))
    if nouns.any(noun => noun == "-" or words[..at].has(noun)) { return none }
    "{mercy.caption}: {words[at]}"
  })
}

test "a deed that can follow an introduction names a thing before its pronoun" (seed: Seed) {
  setup = evening.draw_setup(seed)
  parted = every_mercy(setup.plot).filter(mercy => not is_never_first(setup.plot, mercy))
  expect parted.flat_map(mercy => loose_pronouns(mercy, setup.cast)) == []
}

test "after an introduction, a deed names the cat, the letter, the doorman or the towels" {
  (seed, opening) = each(
    (8, "Effie had seen the cat. It was orange"),
    (0, "Goran fished the letter out of the mailbox"),
    (29, "Imelda cut Nikos loose with her nail scissors"),
    (9, "Dagny boiled the towels in the stockpots"),
  )

  expect paragraphs(Seed(seed)).any(paragraph => paragraph.starts_with(opening))
}
