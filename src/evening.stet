// The simulation. Each minute the air moves, noses notice, and whoever knows does what they can.
import random { Rng }
import ./air { Air }
import ./cast { Cast, Role }
import ./diary { Diary, Entry, Kindness, came_before, was_reached }
import ./hotel { Draught, Place, is_one_step }
import ./plot
import ./route { Route, Scene }
import ./saucers { Pieces }
import ./seeds { Seed }
import ./trouble { Mercy, Plot, Trouble }

const breaths_per_minute = 2
const ripest = 12_000
const chance_of_consequence = 0.75

// He dawdles this long for help that's on its way. Then he goes on, so that he always arrives.
const longest_dawdle = 15

// How long the hotel is watched after he has arrived, if it hasn't settled down before.
const longest_aftermath = 120

// For the proofs, in minutes. The longest route, with every dawdle, is within the first.
const latest_arrival = 180
const longest_evening = latest_arrival + longest_aftermath

// The whiffs that the fruit gives off in a breath.
pub type Ripeness = Int where 0 <= it <= ripest

// `own_pieces` is how many pieces the fruit has if nobody asks for another number.
pub data Setup { cast: Cast, route: Route, plot: Plot, ripeness: Ripeness, own_pieces: Pieces }

// How things stood at the end of a minute. There's no scene before he sets out or once he's home.
pub data Snapshot { fruit: Place, scene: Scene?, air: Air }

pub data Evening {
  diary: Diary,
  minutes: List<Snapshot>,  // An entry's minute is an index of this.
  unanswered: List<Trouble>,
}

// A trouble that nobody has answered yet.
type Matter { trouble: Trouble, cause: Size?, noticed_at: Int, errand: Errand? = none }

// A mercy that has fallen to someone, who may not have been told yet.
type Errand { mercy: Mercy, minutes_walked: Int = 0 }

spec fn is_carried_in(minutes: [Snapshot]) -> Bool {
  minutes.size > 0
    and minutes[0].fruit == :street
    and every i in 1..minutes.size { is_one_step(minutes[i - 1].fruit, minutes[i].fruit) }
}

spec fn is_all_from_the_fruit(ripeness: Int, minutes: [Snapshot]) -> Bool {
  every minute, snapshot in minutes {
    snapshot.air.total() == minute * breaths_per_minute * ripeness
  }
}

// Whether there's enough of the smell at this person's post for their own nose.
spec fn can_smell(people: Cast, role: Role, air: Air) -> Bool {
  opaque
  air.at(role.post) >= people.person(role).nose
}

// Whoever is said to have smelled it could have, in that very minute.
spec fn smelled_truly(people: Cast, entries: [Entry], minutes: [Snapshot]) -> Bool {
  every entry in entries {
    if entry.what is :smelled {
      0 <= entry.minute < minutes.size and can_smell(people, entry.who, minutes[entry.minute].air)
    }
  }
}

spec fn knew_by(entries: [Entry], role: Role, minute: Int) -> Bool {
  any entry in entries {
    entry.who == role and entry.what is :smelled | :was_told(_, _) and entry.minute <= minute
  }
}

// Nobody stands in a smell that's strong enough for their nose, and goes on not knowing.
spec fn nobody_missed_it(people: Cast, entries: [Entry], minutes: [Snapshot]) -> Bool {
  every minute, snapshot in minutes {
    every role: Role {
      if can_smell(people, role, snapshot.air) { knew_by(entries, role, minute) }
    }
  }
}

spec fn can_be_told(entries: [Entry], role: Role) -> Bool {
  role.is_staff and any other: Role { other.is_staff and was_reached(entries, entries.size, other) }
}

// Its cause is in the diary, and whoever it has fallen to either knows or can be told.
spec fn is_in_hand(entries: [Entry], matter: Matter) -> Bool {
  (matter.cause is none or matter.cause is some(cause) and cause < entries.size)
    and if matter.errand is some(errand) {
      was_reached(entries, entries.size, errand.mercy.helper)
        or can_be_told(entries, errand.mercy.helper)
    }
}

// It's noticed after whatever caused it, and falls to nobody until then.
spec fn is_in_turn(diary: Diary, matter: Matter) -> Bool {
  (if matter.cause is some(cause) { came_before(diary.entries, cause, matter.noticed_at) })
    and if matter.errand is not none { matter.noticed_at <= diary.minute }
}

type Simulation {
  setup: read Setup,
  rng: Rng,
  draughts: List<Draught>,
  air: Air,
  diary: Diary,
  minutes: List<Snapshot>,
  matters: List<Matter> = [],
  unanswered: List<Trouble> = [],
}
  claim @minutes.size == @diary.minute + 1 and @minutes[@diary.minute].air == @air
  claim every matter in @matters { is_in_hand(@diary.entries, matter) }
  claim every matter in @matters { is_in_turn(@diary, matter) }
  claim is_carried_in(@minutes)
  claim is_all_from_the_fruit(@setup.ripeness, @minutes)
  claim smelled_truly(@setup.cast, @diary.entries, @minutes)
  claim nobody_missed_it(@setup.cast, @diary.entries, @minutes)

pub fn draw_setup(seed: Seed) -> Setup {
  // Left to himself he buys a big one, with a piece for everyone in the cast and two over.
  claim result.own_pieces >= 14

  people = cast.draw(seeds.stream(seed, :cast))

  // The route, the ripeness and the pieces are drawn from one stream, so each draw moves those
  // after it. Keep their order and put any new one last, or the seeds will tell other stories.
  var rng = seeds.stream(seed, :route)
  Setup {
    cast: people,
    route: route.plan(edit rng),
    plot: plot.for_cast(people),
    ripeness: rng.between(6000, ripest),
    own_pieces: rng.between(14, 19),
  }
}

pub fn run(setup: Setup, take rng: Rng) -> Evening {
  claim terminates
  claim never panics

  // Whatever the plot, the fruit is carried from the street to her room, a step at a time.
  claim is_carried_in(result.minutes)
  claim result.minutes.last() is some(last) and last.fruit == :her_room

  // He's there within three hours, however long he has to wait for help.
  claim every minute in latest_arrival..result.minutes.size {
    result.minutes[minute].fruit == :her_room
  }

  // All the smell came from the fruit. None is given off in the last minute, which is theirs.
  claim is_all_from_the_fruit(setup.ripeness, result.minutes[..result.minutes.size - 1])

  // The diary agrees with the air.
  claim smelled_truly(setup.cast, result.diary.entries, result.minutes)
  claim nobody_missed_it(setup.cast, result.diary.entries, result.minutes)

  var simulation = Simulation {
    setup,
    rng,
    draughts: hotel.usual_draughts(),
    air: Air.new(),
    diary: Diary.new(),
    minutes: [Snapshot { fruit: :street, scene: none, air: Air.new() }],
  }

  legs = setup.route.legs
  for done, leg in legs {
    invariant simulation.fruit() == if done == 0 { :street } else { legs[done - 1].scene.place }
    invariant simulation.diary.minute <= done * (route.longest_leg + longest_dawdle)

    simulation.play_scene(leg.scene, leg.minutes)
  }

  spec arrival = simulation.minutes.size
  for done in 0..longest_aftermath {
    invariant simulation.fruit() is :fourth_floor | :her_room
    invariant simulation.minutes.size == arrival + done
    invariant every i in arrival..simulation.minutes.size {
      simulation.minutes[i].fruit == :her_room
    }

    if simulation.matters.is_empty() { break }
    simulation.pass_minute(:her_room, none)
  }

  // The last minute is theirs.
  simulation.diary.advance()
  simulation.minutes.push(Snapshot { fruit: :her_room, scene: none, air: simulation.air })
  Evening {
    diary: simulation.diary,
    minutes: simulation.minutes,
    unanswered: simulation.unanswered + simulation.matters.map(matter => copy matter.trouble),
  }
}

spec fn Simulation.fruit(self) -> Place { @minutes[@minutes.size - 1].fruit }

fn Simulation.play_scene(edit self, scene: Scene, minutes: Int) {
  proved require is_one_step(@fruit(), scene.place) and 1 <= minutes <= route.longest_leg
  proved require @diary.minute < latest_arrival
  claim never panics
  claim @fruit() == scene.place
  claim @diary.minute <= old @diary.minute + minutes + longest_dawdle

  // What's under his nose comes before anything else.
  if @setup.plot.scenes.get(scene) is some(trouble) {
    @matters.insert(0, Matter { trouble, cause: none, noticed_at: @diary.minute })
  }

  for elapsed in 0..minutes + longest_dawdle {
    invariant @fruit() == if elapsed == 0 { (old self).fruit() } else { scene.place }
    invariant @diary.minute == old @diary.minute + elapsed

    if elapsed >= minutes and @scene_matter() is none { break }
    @pass_minute(scene.place, scene)
  }

  if @scene_matter() is some(index) { @unanswered.push(@matters.remove(index).trouble) }
  if scene == :elevator {
    @draughts.append(hotel.doorway(:elevator, @setup.route.elevator_stop, 20))
  }
}

fn Simulation.scene_matter(self) -> Int? { @matters.find_where(matter => matter.cause is none) }

fn Simulation.pass_minute(edit self, fruit: Place, scene: Scene?) {
  proved require is_one_step(@fruit(), fruit) and @diary.minute < longest_evening
  claim never panics
  claim @minutes == old @minutes + [Snapshot { fruit, scene, air: @air }]

  @spread_smell(fruit, scene)
  for index in 0..@matters.size { @find_helper(index) }

  // The others stay on the list while one is attended to, since they say who is tied up.
  count = @matters.size
  for done in 0..count {
    invariant @matters.size >= count - done

    @attend_to(@matters.remove(0))
  }
}

// Begins a minute. The air moves, and noses notice.
fn Simulation.spread_smell(edit self, fruit: Place, scene: Scene?) {
  proved require is_one_step(@fruit(), fruit) and @diary.minute < longest_evening
  claim never panics
  claim @minutes == old @minutes + [Snapshot { fruit, scene, air: @air }]

  @diary.advance()
  for breaths in 0..breaths_per_minute {
    invariant @air.total() == (old @air).total() + breaths * @setup.ripeness

    @air.release(fruit, @setup.ripeness)
    @air.breathe(@draughts)
  }

  @minutes.push(Snapshot { fruit, scene, air: @air })
  for done, role in Role.all {
    invariant every other: Role {
      if Int(other) < done and can_smell(@setup.cast, other, @air) {
        was_reached(@diary.entries, @diary.entries.size, other)
      }
    }

    if sniff(edit @diary, @setup, role, @air) is some((trouble, cause)) {
      // It takes a while to work up to a complaint.
      @matters.push(Matter { trouble, cause, noticed_at: @diary.minute + @rng.between(2, 9) })
    }
  }
}

// If this is how they find out, and they object, returns the trouble and the entry that causes it.
fn sniff(edit diary: Diary, setup: Setup, role: Role, air: Air) -> (Trouble, Size)? {
  claim diary.minute == old diary.minute and (old diary).entries.is_prefix_of(diary.entries)
  claim if can_smell(setup.cast, role, air) { was_reached(diary.entries, diary.entries.size, role) }
  claim every i in (old diary).entries.size..diary.entries.size {
    diary.entries[i].minute == diary.minute and can_smell(setup.cast, diary.entries[i].who, air)
  }

  claim if result is some((_, cause)) { came_before(diary.entries, cause, diary.minute + 1) }

  if not diary.sniff(role, setup.cast, air) { return none }
  trouble = try setup.plot.objections.get(role)
  (trouble, diary.object(role))
}

fn Simulation.is_free(self, role: Role) -> Bool {
  not @is_tied_up(role) and @matters.all(matter => matter.errand?.mercy.helper != role)
}

fn Simulation.is_tied_up(self, role: Role) -> Bool {
  claim result == @is_stuck(role)

  @matters.any(matter => matter.trouble.ties_up == role)
}

fn floors_between(a: Place, b: Place) -> Int { (a.floor - b.floor).abs() }

spec fn Simulation.is_stuck(self, role: Role) -> Bool {
  any matter in @matters { matter.trouble.ties_up == role }
}

// Who would whisper to `role`: whoever caused the trouble, or else the nearest of the staff who
// knows and isn't tied up.
fn Simulation.messenger(self, role: Role, cause: Size?) -> Role? {
  proved require if cause is some(index) { index < @diary.entries.size }
  claim never panics
  claim (result is not none) == can_be_told(@diary.entries, role)

  // Someone who is tied up carries no message but their own, if anyone else could take it.
  claim if result is some(by) and @is_stuck(by) {
    (cause is some(index) and @diary.entries[index].who == by) or every other: Role {
      if other.is_staff and @diary.knows(other) { @is_stuck(other) }
    }
  }

  if not role.is_staff { return none }
  culprit = cause.map(index => @diary.entries[index].who)
  place = @diary.place_of(role)
  knowing = Role.all.filter(other => other.is_staff and @diary.knows(other))

  able = knowing.filter(other => culprit == other or not @is_tied_up(other))
  prove if able.is_empty() {
    every other in knowing { @is_stuck(other) }
  }

  candidates = if able.is_empty() { knowing } else { able }
  candidates.min_by(other => (culprit != other, floors_between(@diary.place_of(other), place)))
}

fn Simulation.find_helper(edit self, index: Int) {
  proved require 0 <= index < @matters.size
  claim never panics
  claim @matters.size == (old @matters).size

  matter = @matters[index]
  if matter.errand is not none or matter.noticed_at > @diary.minute { return }

  possible = matter.trouble.mercies.filter(mercy => {
    helper = mercy.helper
    @is_free(helper) and (@diary.knows(helper) or @messenger(helper, matter.cause) is not none)
  })

  chosen = @rng.weighted(possible.map(mercy => mercy.weight)) else return
  @matters[index].errand = Errand { mercy: possible[chosen] }
}

// Spends a minute on a matter, and puts it back if that doesn't settle it.
fn Simulation.attend_to(edit self, take matter: Matter) {
  proved require is_in_hand(@diary.entries, matter) and is_in_turn(@diary, matter)
  claim never panics
  claim (old @diary).entries.is_prefix_of(@diary.entries)
  claim @matters.size >= (old @matters).size

  edit errand = matter.errand else {
    @matters.push(matter)
    return
  }

  helper = errand.mercy.helper
  from = @diary.place_of(helper)
  to = errand.mercy.place else matter.trouble.place
  if not @diary.knows(helper) {
    by = @messenger(helper, matter.cause) else panic("nobody forgets, so there's still a messenger")
    @diary.whisper(by, helper)
  } else if from != to and errand.minutes_walked <= floors_between(from, to) {
    errand.minutes_walked += 1
  } else {
    mercy = errand.mercy.witnessed_from(@minutes[@diary.minute].fruit)
    kindness = Kindness { setup: matter.trouble.setup, mercy, cause: matter.cause }
    @finish(kindness, to)
    return
  }

  @matters.push(matter)
}

fn Simulation.finish(edit self, kindness: Kindness, place: Place) {
  proved require @diary.knows(kindness.mercy.helper)
  proved require if kindness.cause is some(cause) {
    came_before(@diary.entries, cause, @diary.minute)
  }

  entry = @diary.help(place, kindness)
  mercy = kindness.mercy
  match mercy.effect {
    :nothing => {}
    :opens(draught) => @draughts.push(draught)
    :shuts(duct) => @draughts.retain(draught => draught.from != duct)
  }

  if mercy.leads_to is some(trouble) and @rng.chance(chance_of_consequence) {
    @matters.push(Matter { trouble, cause: entry, noticed_at: @diary.minute + @rng.between(2, 7) })
  }
}
