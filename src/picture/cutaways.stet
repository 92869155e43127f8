// The hotel with its front wall taken off, once for each chapter.
import markup
import /src/evening { Snapshot }
import /src/hotel { Place }
import /src/occasion { Occasion }
import /src/story
import /src/story/chapters
import ./ink { Figure, Point, Rect, Section, Style }
import ./shades { Shade, shade_of }

// The plan below is this wide. It's stretched when there are fewer cutaways to a row.
const plan_width = 280
const eaves = 66
const ground = 366
const row_height = 452

// `fixture` stands at the right of the room.
data Room { box: Rect, label: Text = "", fixture: Figure? = none }

fn at(x: (Int, Int), y: (Int, Int), label: Str = "", fixture: Figure? = none) -> Room {
  Room { box: Rect { left: x.0, right: x.1, top: y.0, bottom: y.1 }, label, fixture }
}

// Where each place is in a cutaway. A duct runs along a ceiling, from a pipe that rises beside the
// elevator.
table room(place: Place) -> Room? {
  :street       => none
  :porch        => at((0, 41), (316, ground), "porch")
  :lobby        => at((41, 102), (316, ground), "lobby", :desk)
  :lounge       => at((132, 186), (316, ground), "lounge", :piano)
  :office       => at((186, 228), (316, ground), "office", :desk)
  :kitchen      => at((228, 280), (316, ground), "kitchen", :stove)
  :boiler_room  => at((166, 280), (ground, 400), "boiler room", :boiler)
  :elevator     => at((102, 132), (eaves, ground))
  :stairs       => at((41, 102), (eaves, 306), "stairs")
  :first_floor  => at((142, 280), (256, 306), "1st floor", :door)
  :second_floor => at((142, 212), (196, 246), "2nd floor", :door)
  :third_floor  => at((142, 280), (136, 186), "3rd floor", :door)
  :fourth_floor => at((142, 212), (76, 126), "4th floor", :door)
  :guest_room   => at((212, 280), (196, 246), "bedroom", :bed)
  :her_room     => at((212, 280), (76, 126), "her room")
  :lobby_duct   => at((41, 142), (306, 316))
  :first_duct   => at((132, 280), (246, 306))
  :second_duct  => at((132, 280), (186, 246))
  :third_duct   => at((132, 280), (126, 186))
  :fourth_duct  => at((132, 280), (eaves, 126))
}

// Where one cutaway is on the page.
data Frame { left: Int, top: Int, width: Int }

fn Frame.point(self, x: Int, y: Int) -> Point {
  Point { x: @left + x * @width / plan_width, y: @top + y }
}

fn Frame.rect(self, box: Rect) -> Rect {
  (a, b) = (@point(box.left, box.top), @point(box.right, box.bottom))
  Rect { left: a.x, top: a.y, right: b.x, bottom: b.y }
}

fn Frame.polyline(self, corners: [(Int, Int)]) -> Text {
  points = corners.map(((x, y)) => @point(x, y))
  "M" + points.map(point => "{point.x} {point.y}").join("L")
}

// They go in two rows, in the order of the story.
pub fn draw(top: Int, occasion: Occasion) -> Section {
  Occasion { setup, night, watch, .. } = occasion
  var moments = chapters.cut(setup.route, night).map(chapter => {
    ("{story.title(chapter.scene)}", chapters.first_time(night, chapter))
  })

  moments.push((story.room_title(setup.cast), chapters.arrival(night)))

  head = ink.subheading(top, "The Hotel", "Where he had got to, and where the smell had")
  columns = moments.size.ceil_div(2)
  pitch = (ink.page_width - 2 * ink.margin) / columns
  width = min(pitch - 12, plan_width + (pitch - plan_width) / 2)
  var parts = [head.drawing].list()
  for index, (title, minute) in moments {
    row = index / columns
    in_row = min(columns, moments.size - row * columns)
    left = ink.middle + (2 * (index % columns) - in_row) * pitch / 2 + (pitch - width) / 2
    frame = Frame { left, top: head.bottom + row * row_height + 34, width }
    parts.push(cutaway(frame, "{index + 1}. {title}", watch.time(minute), night.minutes[minute]))
  }

  Section { drawing: Html.join(parts), bottom: head.bottom + 2 * row_height - 12 }
}

fn cutaway(frame: Frame, title: Str, time: Str, now: Snapshot) -> Html {
  above = frame.point(160, 0)
  var parts: List<Html> = [
    ink.text(above.x, above.y - 8, title, Style { size: 21 }),
    ink.text(above.x, above.y + 17, time, Style { size: 19, color: ink.red }),
    shell(frame),
  ]

  for place in Place.all {
    plan = room(place) else continue
    shade = shade_of(now.air.at(place))
    parts.push(
      ink.described("{time} {place.title}: {shade.word()}", interior(frame, place, plan, shade))
    )
  }

  parts.push(ink.figure(:her, frame.point(264, 126)))
  parts.push(ink.described("{time} he is in {now.fruit.title}", old_man(frame, now.fruit)))
  Html.join(parts)
}

// The roof, the awning and the foundations, which are never shaded.
fn shell(frame: Frame) -> Html {
  sign = frame.point(160, eaves - 10)
  shaft = frame.point(117, ground + 22)
  Html.join([
    ink.rect(
      frame.rect(Rect { left: 0, top: ground, right: 284, bottom: 405 }),
      "url(#earth)",
      "none",
    ),
    ink.rect(
      frame.rect(Rect { left: 88, top: ground + 9, right: 146, bottom: 394 }),
      ink.paper,
      "none",
    ),
    ink.text(shaft.x, shaft.y, "elevator", Style { size: 12 }),
    ink.path(frame.polyline([(112, ground + 9), (117, ground + 1), (122, ground + 9)]), ink.black),
    ink.rect(frame.rect(Rect { left: 38, top: eaves, right: 283, bottom: ground }), ink.black),
    ink.rect(frame.rect(Rect { left: 236, top: 24, right: 248, bottom: 40 }), ink.red),
    ink.path(frame.polyline([(34, eaves), (58, 36), (263, 36), (287, eaves)]) + "z", "#465063"),
    ink.text(sign.x, sign.y, "HOTEL PERPETUA", Style { size: 14, color: ink.paper }),
    ink.path(frame.polyline([(-3, 316), (38, 298), (38, 316)]) + "z", ink.red),
  ])
}

fn interior(frame: Frame, place: Place, plan: Room, shade: Shade) -> List<Html> {
  if place is :lobby_duct | :first_duct | :second_duct | :third_duct | :fourth_duct {
    return duct(frame, plan.box, shade)
  }

  box = frame.rect(plan.box)
  var shapes: List<Html> = [ink.rect(box, shade.fill)]
  if place == :stairs {
    shapes.push(ink.path(flights(frame), "none", shade.lettering))
  }

  if plan.fixture is some(fixture) {
    inset = if fixture is :bed | :stove { 26 } else { 14 }
    shapes.push(ink.figure(fixture, Point { x: box.right - inset, y: box.bottom }, shade.lettering))
  }

  if not plan.label.is_empty() {
    style = Style { size: 12, anchor: :start, color: shade.lettering }
    shapes.push(ink.text(box.left + 3, box.top + 12, plan.label, style))
  }

  shapes
}

// A jointed pipe, up the left side of `box` and along its top.
fn duct(frame: Frame, box: Rect, shade: Shade) -> List<Html> {
  Rect { left, top, right, bottom } = box
  (inner, under) = (left + 10, top + 10)
  elbow = [
    (left, bottom),
    (left, top),
    (right, top),
    (right, under),
    (inner, under),
    (inner, bottom),
  ]
  var joints = ""
  for x in inner + 9..right by 17 { joints += frame.polyline([(x, top), (x, under)]) }
  for y in under + 8..bottom by 17 { joints += frame.polyline([(left, y), (inner, y)]) }
  [ink.path(frame.polyline(elbow) + "z", shade.fill), ink.path(joints, "none")]
}

pub fn sample_duct(center: Point) -> List<Html> {
  frame = Frame { left: center.x - 24, top: center.y - 13, width: plan_width }
  duct(frame, Rect { left: 0, top: 0, right: 48, bottom: 26 }, :none_at_all)
}

// From each floor a flight goes up to a landing on the left, and another comes back.
fn flights(frame: Frame) -> Text {
  var corners: List<(Int, Int)> = [(102, 306)], y = 306
  for flight in 0..6 {
    (first, run, wall) = if flight % 2 == 0 { (92, -6, 41) } else { (62, 6, 102) }
    for step in 0..5 {
      corners.extend([(first + step * run, y), (first + step * run, y - 6)])
      y -= 6
    }

    corners.push((wall, y))
  }

  frame.polyline(corners)
}

fn old_man(frame: Frame, place: Place) -> List<Html> {
  box = room(place)?.box else panic("every chapter is set in the hotel")
  match place {
    :elevator => [ink.figure(:car, frame.point(117, 280)), ink.figure(:him, frame.point(114, 279))]
    :stairs => [ink.figure(:him, frame.point(51, 156))]
    else => [ink.figure(:him, frame.point(box.left + 17, box.bottom))]
  }
}
