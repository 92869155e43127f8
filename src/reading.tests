// Helpers for the tests that read the finished page.
import ./evening { Evening, Setup }
import ./page
import ./seeds { Seed }
import ./story

// The story on one line, with the evening that it's about.
pub fn told(seed: Seed) -> (Text, Setup, Evening) {
  setup = evening.draw_setup(seed)
  night = evening.run(setup, seeds.stream(seed, :evening))
  (story.write(seed).words().list().join(" "), setup, night)
}

pub fn position(text: Str, passage: Str) -> Int {
  text.find_bytes(page.flowed(passage)) else panic("the story leaves out: {passage}")
}

// Each paragraph of the story, on one line.
pub fn paragraphs(seed: Seed) -> List<Text> {
  story.write(seed).split_text("\n\n").map(paragraph => paragraph.words().list().join(" "))
}

// All that's printed under "As he tells it", a paragraph for each chapter.
pub fn his_paragraphs(seed: Seed) -> List<Text> {
  printed = paragraphs(seed)
  var his = List<Text>()
  for index, paragraph in printed {
    if paragraph != "~ As he tells it ~" { continue }
    expect printed[index + 2] == "~ What happened ~"
    his.push(printed[index + 1])
  }

  his
}

// The first time of day that follows `word`, in minutes after noon.
pub fn time_after(text: Str, word: Str) -> Int {
  for part in text.split_text("{word} ") {
    (hours, some(rest)) = part.cut(':') else continue
    hour = hours.to_int() else continue
    return hour * 60 + (rest.first_bytes(2).to_int() else panic("a time has minutes"))
  }

  panic("there's no time after: {word}")
}
