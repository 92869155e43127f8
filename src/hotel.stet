// The Hotel Perpetua: its places, and the draughts that join them.

// The lobby is floor 0. The elevator and the stairs are given the floor where he meets them.
pub table Place | floor: Int | title: Str {
  street        | 0          | "the street"
  porch         | 0          | "the porch"
  lobby         | 0          | "the lobby"
  lounge        | 0          | "the lounge"
  office        | 0          | "the office"
  kitchen       | 0          | "the kitchen"
  boiler_room   | -1         | "the boiler room"
  elevator      | 0          | "the elevator"
  stairs        | 3          | "the stairwell"
  first_floor   | 1          | "the first-floor corridor"
  second_floor  | 2          | "the second-floor corridor"
  third_floor   | 3          | "the third-floor corridor"
  fourth_floor  | 4          | "the fourth-floor corridor"
  guest_room    | 2          | "a second-floor bedroom"
  her_room      | 4          | "her room"
  lobby_duct    | 0          | "the duct over the lobby"
  first_duct    | 1          | "the first-floor duct"
  second_duct   | 2          | "the second-floor duct"
  third_duct    | 3          | "the third-floor duct"
  fourth_duct   | 4          | "the fourth-floor duct"
}

// Whether he can get from one place to the other without passing through a third. If he leaves the
// elevator at the second floor, the stairs are right beside it.
pub spec fn is_one_step(from: Place, to: Place) -> Bool {
  from == to or match from {
    :street => to is :porch
    :porch => to is :lobby
    :lobby => to is :lounge | :elevator
    :lounge => to is :lobby
    :elevator => to is :stairs | :third_floor | :fourth_floor
    :third_floor => to is :stairs
    :stairs => to is :fourth_floor
    :fourth_floor => to is :her_room
    else => false
  }
}

pub type Percent = Int where 0 <= it <= 100

// In each breath of the building, this share of the air in `from` moves to `to`.
pub data Draught { from: Place, to: Place, share: Percent }

pub fn draught(from: Place, to: Place, share: Percent) -> Draught { Draught { from, to, share } }

pub fn doorway(a: Place, b: Place, share: Percent) -> List<Draught> {
  [draught(a, b, share), draught(b, a, share)]
}

// The draughts of an ordinary evening. The elevator has none until its doors open somewhere.
pub fn usual_draughts() -> List<Draught> {
  doors = [
    doorway(:porch, :lobby, 8),
    doorway(:lobby, :lounge, 8),
    doorway(:lobby, :office, 3),
    doorway(:lounge, :kitchen, 2),
    doorway(:kitchen, :boiler_room, 2),
    doorway(:stairs, :first_floor, 3),
    doorway(:stairs, :second_floor, 3),
    doorway(:stairs, :third_floor, 3),
    doorway(:stairs, :fourth_floor, 3),
    doorway(:second_floor, :guest_room, 3),
    doorway(:fourth_floor, :her_room, 3),
  ]

  // One fan draws from the lobby and blows upward, past a grille on every floor.
  ducts: List<Draught> = [
    draught(:lobby, :lobby_duct, 12),
    draught(:lobby_duct, :first_duct, 60),
    draught(:first_duct, :second_duct, 60),
    draught(:second_duct, :third_duct, 60),
    draught(:third_duct, :fourth_duct, 60),
    draught(:first_duct, :first_floor, 8),
    draught(:second_duct, :second_floor, 8),
    draught(:second_duct, :guest_room, 12),
    draught(:third_duct, :third_floor, 8),
    draught(:fourth_duct, :fourth_floor, 8),
    draught(:fourth_duct, :her_room, 20),
    draught(:fourth_duct, :street, 40),
  ]

  doors.join([]) + ducts + [draught(:porch, :street, 40)]
}
