// Helpers for the tests that read the finished page.
import ./evening { Evening, Setup }
import ./occasion { Occasion }
import ./page
import ./saucers { Pieces }
import ./seeds { Seed }
import ./story

pub fn story_of(seed: Seed, pieces: Pieces? = none) -> Text {
  story.write(Occasion.new(seed, pieces))
}

// The tests run the simulation for themselves, to see that the program tells of the right evening.
pub fn simulated(seed: Seed) -> (Setup, Evening) {
  setup = evening.draw_setup(seed)
  night = evening.run(setup, seeds.stream(seed, :evening))
  (setup, night)
}

// The story on one line, with the evening that it's about.
pub fn told(seed: Seed) -> (Text, Setup, Evening) {
  (setup, night) = simulated(seed)
  (story_of(seed).words().list().join(" "), setup, night)
}

pub fn position(text: Str, passage: Str) -> Int {
  text.find_bytes(page.flowed(passage)) else panic("the story leaves out: {passage}")
}

// Each paragraph of the story, on one line.
pub fn paragraphs(seed: Seed) -> List<Text> {
  story_of(seed).split_text("\n\n").map(paragraph => paragraph.words().list().join(" "))
}

// All that's printed under "As he tells it", a paragraph for each chapter.
pub fn his_paragraphs(seed: Seed) -> List<Text> {
  printed = paragraphs(seed)
  var his = List<Text>()
  for index, paragraph in printed {
    if paragraph != "~ As he tells it ~" { continue }
    expect printed[index + 2] == "~ What happened ~"
    his.push(printed[index + 1])
  }

  his
}

// The evening's clock as a reader has it, going by the time in the prologue. `start` is in minutes
// after noon. It's kept apart from Watch, which it checks.
pub type PrintedClock { start: Int }

pub fn clock_of(text: Str) -> PrintedClock {
  opening = text.cut_text(" one evening ").0.words().last() else panic("there's a prologue")
  PrintedClock { start: minutes_after_noon(opening) }
}

// The time of day that should be printed for a minute of the evening.
pub fn PrintedClock.time(self, minute: Int) -> Text {
  "{(@start + minute) / 60}:{((@start + minute) % 60).zero_pad(2)}"
}

// The minute of the evening that a time such as "6:21" stands for.
pub fn PrintedClock.minute(self, time: Str) -> Int { minutes_after_noon(time) - @start }

fn minutes_after_noon(time: Str) -> Int {
  [hours, minutes] =
    time.split(':').filter_map(part => part.to_int()) else panic("{time} isn't a time")

  hours * 60 + minutes
}
