// His way from the street to her door.
import random { Rng }
import ./hotel { Place, is_one_step }

// He spends at least `minutes` on each scene. He is old, and it weighs four kilos.
pub table Scene  | place: Place  | minutes: Int {
  porch          | :porch        | 2
  desk           | :lobby        | 4
  armchair       | :lounge       | 4
  elevator_doors | :lobby        | 3
  elevator       | :elevator     | 3
  wrong_floor    | :third_floor  | 3
  stairs         | :stairs       | 5
  last_door      | :fourth_floor | 4
}

pub const longest_leg = 7

pub data Leg { scene: Scene, minutes: Int }

pub type Route { pub readonly legs: List<Leg>, pub readonly elevator_stop: Place }
  // It runs from the porch to her door, and makes no jump on the way.
  claim 1 <= @legs.size <= Scene.all.size
  claim @legs[0].scene == :porch and @legs[@legs.size - 1].scene == :last_door
  claim every i in 1..@legs.size { is_one_step(@legs[i - 1].scene.place, @legs[i].scene.place) }
  claim every leg in @legs { 1 <= leg.minutes <= longest_leg }

pub fn plan(edit rng: Rng) -> Route {
  elevator_stop: Place = match rng.below(3) {
    0 => :second_floor  // On purpose, to throw off pursuit.
    1 => :third_floor   // By mistake.
    else => :fourth_floor
  }

  var scenes: List<Scene> = [:porch, :desk]
  if rng.chance(0.65) { scenes.push(:armchair) }
  scenes.extend([:elevator_doors, :elevator])
  if elevator_stop == :third_floor { scenes.push(:wrong_floor) }
  if elevator_stop != :fourth_floor { scenes.push(:stairs) }
  scenes.push(:last_door)

  legs = scenes.map(scene => Leg { scene, minutes: scene.minutes + rng.below(3) })
  Route { legs, elevator_stop }
}

test "he goes from the porch to her door, and takes the stairs if he gets out early" (seed: u64) {
  var rng = random.new(seed)
  route = plan(edit rng)
  scenes = route.legs.map(leg => leg.scene)
  expect scenes.first() == :porch and scenes.last() == :last_door
  expect scenes.has(:stairs) == (route.elevator_stop != :fourth_floor)
}

test "there are six routes" {
  var rng = random.new(0), routes = Set<List<Scene>>()
  for _ in 0..200 { routes.add(plan(edit rng).legs.map(leg => leg.scene)) }
  expect routes.size == 6
}
