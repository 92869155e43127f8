import ./hotel

fn after_breaths(source: Place, count: Int) -> Air {
  var air = Air.new()
  for _ in 0..count {
    air.release(source, 10_000)
    air.breathe(hotel.usual_draughts())
  }

  air
}

test "a draught moves its share, and one step at a time" {
  var air = Air.new()
  air.release(:porch, 1000)
  air.breathe([hotel.draught(:porch, :lobby, 25), hotel.draught(:lobby, :lounge, 50)])
  expect (air.at(:porch), air.at(:lobby), air.at(:lounge)) == (750, 250, 0)
}

test "the ducts take six breaths to carry it from the lobby to her room" {
  expect after_breaths(:lobby, 5).at(:her_room) == 0
  expect after_breaths(:lobby, 6).at(:her_room) > 0
}

test "a closed elevator lets nothing in or out" {
  expect after_breaths(:lobby, 50).at(:elevator) == 0
  expect after_breaths(:elevator, 50).at(:elevator) == 500_000
}

test "in time it gets from the lobby to everywhere else" {
  air = after_breaths(:lobby, 50)
  expect Place.all.all(place => place == :elevator or air.at(place) > 0)
}
