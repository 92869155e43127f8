// Cuts the evening into chapters, one for each scene.
import /src/diary { Entry }
import /src/evening { Evening }
import /src/route { Route, Scene }

// It covers the minutes from `from` up to, but not including, `until`.
pub data Chapter { scene: Scene, from: Int, until: Int }

// A chapter opens on the kindness that he saw, so that the truth of it comes straight after his
// version. What came earlier in the scene goes at the end of the chapter before.
fn opening_minute(night: Evening, scene: Scene) -> Int {
  seen = night.diary.entries.first_where(entry => {
    night.minutes[entry.minute].scene == scene
      and entry.what is :helped(kindness)
      and kindness.cause is none
  })

  if seen is some(entry) { return entry.minute }
  night.minutes.find_where(minute => minute.scene == scene) else panic("he plays every scene")
}

pub fn arrival(night: Evening) -> Int {
  night.minutes.find_where(minute => minute.fruit == :her_room)
    else panic("the fruit always arrives")
}

pub fn cut(route: Route, night: Evening) -> List<Chapter> {
  var chapters = List<Chapter>()
  for index, leg in route.legs {
    from = if chapters.last() is some(previous) { previous.until } else { 1 }
    until = match route.legs.get(index + 1) {
      some(next) => opening_minute(night, next.scene)
      none => arrival(night)
    }

    chapters.push(Chapter { scene: leg.scene, from, until })
  }

  chapters
}

pub fn entries_between(night: Evening, from: Int, until: Int) -> List<Entry> {
  night.diary.entries.filter(entry => from <= entry.minute < until)
}
