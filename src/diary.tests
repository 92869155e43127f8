import random
import ./cast

fn people() -> Cast { cast.draw(random.new(0)) }

fn air_with(place: Place, whiffs: Size) -> Air {
  var air = Air.new()
  air.release(place, whiffs)
  air
}

fn porter_knows() -> Diary {
  var diary = Diary.new()
  expect diary.sniff(:porter, people(), air_with(:lobby, people().porter.nose))
  diary
}

test "a faint smell or one in another room tells nobody, and nobody finds out twice" {
  var diary = Diary.new()
  nose = people().porter.nose
  expect not diary.sniff(:porter, people(), air_with(:lobby, nose - 1))
  expect not diary.sniff(:cook, people(), air_with(:lobby, 1_000_000))
  expect diary.sniff(:porter, people(), air_with(:lobby, nose))
  expect not diary.sniff(:porter, people(), air_with(:lobby, nose))
  expect Role.all.filter(role => diary.knows(role)) == [:porter]
}

test "a whisper tells one person" {
  var diary = porter_knows()
  diary.advance()
  diary.whisper(:porter, :cook)
  expect Role.all.filter(role => diary.knows(role)) == [:porter, :cook]
  expect diary.entries.map(entry => entry.minute) == [0, 1]
}

test "a helper stays where the kindness was done, and whispers from there" {
  var diary = porter_knows()
  mercy = Mercy { helper: :porter, caption: "", deed: "" }
  _ = diary.help(:stairs, Kindness { setup: "", mercy, cause: none })
  diary.whisper(:porter, :cook)
  expect diary.place_of(:porter) == :stairs and diary.place_of(:cook) == :kitchen
  expect diary.entries.last()
    == Entry { minute: 0, who: :cook, place: :kitchen, what: :was_told(:porter, :stairs) }
}
