// Who is in the hotel tonight.
import random { Rng }
import ./hotel { Place }

// Staff pass whispers along. Nobody lets a guest or the manager in on it: they have only their
// noses. `nose` is the fewest whiffs that the keenest person in that role would notice.
pub table Role | post: Place  | is_staff: Bool | nose: Int {
  doorman      | :porch       | true           | 100
  receptionist | :lobby       | true           | 100
  porter       | :lobby       | true           | 1500
  pianist      | :lounge      | true           | 2500
  cook         | :kitchen     | true           | 500
  engineer     | :boiler_room | true           | 300
  maid         | :third_floor | true           | 800
  child        | :lounge      | false          | 300
  passenger    | :elevator    | false          | 500
  neighbor     | :guest_room  | false          | 1500
  manager      | :office      | false          | 1500
  wife         | :her_room    | false          | 1
}

pub type Nose = Int where it >= 1

// The pronouns are named for a man's, so that a line of the story can be read as it's written.
pub data Person { name: Text, title: Text, he: Text, him: Text, his: Text, nose: Nose }

pub data Cast {
  doorman: Person,
  receptionist: Person,
  porter: Person,
  pianist: Person,
  cook: Person,
  engineer: Person,
  maid: Person,
  child: Person,
  passenger: Person,
  neighbor: Person,
  manager: Person,
  wife: Person,
  husband: Text,
  home: Text,
  party: Text,  // A crowd of guests who want the elevator when he does.
  room: Int,
}

pub fn Cast.person(self, role: Role) -> read Person {
  match role {
    :doorman => @doorman
    :receptionist => @receptionist
    :porter => @porter
    :pianist => @pianist
    :cook => @cook
    :engineer => @engineer
    :maid => @maid
    :child => @child
    :passenger => @passenger
    :neighbor => @neighbor
    :manager => @manager
    :wife => @wife
  }
}

table Couple | husband: Str  | wife: Str      | home: Str {
  lim        | "Mr. Lim"     | "Mrs. Lim"     | "Balik Pulau"
  rahman     | "Mr. Rahman"  | "Mrs. Aminah"  | "Raub"
  somchai    | "Mr. Somchai" | "Mrs. Malee"   | "Chanthaburi"
  abad       | "Mr. Abad"    | "Mrs. Abad"    | "Davao"
  siregar    | "Mr. Siregar" | "Mrs. Siregar" | "Sidikalang"
  tran       | "Mr. Tam"     | "Mrs. Lien"    | "Ben Tre"
  pillai     | "Mr. Pillai"  | "Mrs. Pillai"  | "Segamat"
  sok        | "Mr. Sok"     | "Mrs. Bopha"   | "Kampot"
}

const men = """
  Anton Bashir Casimir Desmond Emeka Fergus Goran Hamid Ignacio Jonas Kwame Laszlo Matteo Nikos
  Osman Pavel Rafael Sandor Tomas Wendell Yusuf
  """

const women = """
  Agnes Beatriz Celeste Dagny Esi Farida Greta Halina Imelda Josefa Katya Lucia Marguerite Nadia
  Odile Pilar Rosalind Signe Thandi Vera Zofia
  """

// The receptionist always comes from durian country.
const orchard_women = "Noor Mei Dara Ratna Luz Anjali Suda Linh Wati Kanya"
const girls = "Pia Tilly Mina Dot Effie Lulu Bea Nell"

const surnames = """
  Ashby Brandt Crewe Dufresne Eklund Fairweather Grimaldi Haldane Ibbotson Kessler Lindqvist
  Mortlake Novak Okonedo Pruitt Quill Rasmussen Strand Thorne Voss
  """

const passengers: List<Text> = [
  "a retired judge",
  "an auditor",
  "a professor of Latin",
  "an airline pilot",
  "a wine merchant",
  "a heart surgeon",
  "a ferry captain",
]

const neighbors: List<Text> = [
  "a traveler in bathroom tiles",
  "a theater critic",
  "an inspector of schools",
  "a writer of letters to newspapers",
  "a judge of dog shows",
  "an insurance assessor",
]

const parties: List<Text> = [
  "dentists", "bell ringers", "bridesmaids", "actuaries", "beekeepers", "Rotarians", "baritones",
]

pub fn pick<T: Copy>(edit rng: Rng, choices: [T]) -> T {
  rng.choice(choices) else panic("there's always something to choose from")
}

type Gender = man | woman

// Draws people, and gives no name twice.
type Casting { rng: Rng, taken: Set<Text> = Set() }

fn Casting.unused_name(edit self, names: Str) -> Text {
  var free = List<Text>()
  for name in names.words() {
    if not @taken.has(name) { free.push(name) }
  }

  name = pick(edit @rng, free)
  @taken.add(name)
  name
}

fn Casting.gender(edit self) -> Gender { pick(edit @rng, Gender.all) }

fn Casting.person(edit self, role: Role, gender: Gender, name: Str, title: Str) -> Person {
  nose = role.nose * @rng.between(1, 5)
  match gender {
    :man => Person { name, title, he: "he", him: "him", his: "his", nose }
    :woman => Person { name, title, he: "she", him: "her", his: "her", nose }
  }
}

fn Casting.by_first_name(edit self, role: Role, gender: Gender) -> Person {
  name = @unused_name(if gender == :man { men } else { women })
  @person(role, gender, name, "the {role.name}")
}

fn Casting.by_surname(edit self, role: Role, titles: [Text]) -> Person {
  gender = @gender()
  surname = @unused_name(surnames)
  title = pick(edit @rng, titles)
  @person(role, gender, if gender == :man { "Mr. {surname}" } else { "Mrs. {surname}" }, title)
}

pub fn draw(take rng: Rng) -> Cast {
  var casting = Casting { rng }
  couple = pick(edit casting.rng, Couple.all)
  receptionist = casting.unused_name(orchard_women)
  child = casting.unused_name(girls)
  Cast {
    doorman: casting.by_first_name(:doorman, :man),
    receptionist: casting.person(:receptionist, :woman, receptionist, "the receptionist"),
    porter: casting.by_first_name(:porter, :man),
    pianist: casting.by_first_name(:pianist, casting.gender()),
    cook: casting.by_first_name(:cook, casting.gender()),
    engineer: casting.by_first_name(:engineer, casting.gender()),
    maid: casting.by_first_name(:maid, :woman),
    child: casting.person(:child, :woman, child, "a guest aged six"),
    passenger: casting.by_surname(:passenger, passengers),
    neighbor: casting.by_surname(:neighbor, neighbors),
    manager: casting.by_surname(:manager, ["the manager"]),
    wife: casting.person(:wife, :woman, couple.wife, "his wife"),
    husband: couple.husband,
    home: couple.home,
    party: pick(edit casting.rng, parties),
    room: 400 + casting.rng.between(2, 19),
  }
}
