// Cuts the evening into chapters, one for each scene.
import /src/diary { Entry }
import /src/evening { Evening }
import /src/route { Route, Scene }

// It covers the minutes from `from` up to, but not including, `until`.
pub data Chapter { scene: Scene, from: Int, until: Int }

// A chapter opens on the kindness that he saw, so that the truth of it comes straight after his
// version. What came earlier in the scene goes at the end of the chapter before.
fn opening_minute(night: Evening, scene: Scene) -> Int {
  seen = night.diary.entries.first_where(entry => {
    night.minutes[entry.minute].scene == scene
      and entry.what is :helped(kindness)
      and kindness.cause is none
  })

  if seen is some(entry) { return entry.minute }
  night.minutes.find_where(minute => minute.scene == scene) else panic("he plays every scene")
}

pub fn arrival(night: Evening) -> Int {
  claim 0 <= result < night.minutes.size and night.minutes[result].fruit == :her_room
  claim every minute in night.minutes[..result] { minute.fruit != :her_room }

  night.minutes.find_where(minute => minute.fruit == :her_room)
    else panic("the fruit always arrives")
}

pub fn cut(route: Route, night: Evening) -> List<Chapter> {
  // They run from his first minute to his arrival, and leave no gap for a deed to fall into.
  claim result.size == route.legs.size
  claim result[0].from == 1 and result[result.size - 1].until == arrival(night)
  claim every i in 1..result.size { result[i].from == result[i - 1].until }

  var chapters = List<Chapter>()
  for index, leg in route.legs {
    from = if chapters.last() is some(previous) { previous.until } else { 1 }
    until = match route.legs.get(index + 1) {
      some(next) => opening_minute(night, next.scene)
      none => arrival(night)
    }

    chapters.push(Chapter { scene: leg.scene, from, until })
  }

  chapters
}

// The first time that begins a paragraph of this chapter, which is that of its first kindness.
pub fn first_time(night: Evening, chapter: Chapter) -> Int {
  entries = entries_between(night, chapter.from, chapter.until)
  entries.first_where(entry => entry.what is :helped(_))?.minute else chapter.from
}

pub fn entries_between(night: Evening, from: Int, until: Int) -> List<Entry> {
  night.diary.entries.filter(entry => from <= entry.minute < until)
}

// What he made of the kindnesses in these minutes. It's all that he learns of the diary.
pub fn accounts_between(night: Evening, from: Int, until: Int) -> List<Text> {
  claim every entry in night.diary.entries {
    if from <= entry.minute < until and account_of(entry) is some(account) { result.has(account) }
  }

  claim every account in result {
    any entry in night.diary.entries {
      from <= entry.minute < until and account_of(entry) == account
    }
  }

  entries_between(night, from, until).filter_map(entry => {
    :helped(kindness) = entry.what else return none
    copy kindness.mercy.account
  })
}

spec fn account_of(entry: Entry) -> Text? {
  if entry.what is :helped(kindness) { kindness.mercy.account } else { none }
}
