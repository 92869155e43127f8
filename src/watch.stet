// Turns a minute of the evening into a time of day.
import random { Rng }

// `start` is when he gets off the bus, in minutes after noon.
pub data Watch { start: Int }

pub fn draw(edit rng: Rng) -> Watch { Watch { start: 6 * 60 + rng.below(150) } }

pub fn Watch.time(self, minute: Int) -> Text {
  time = @start + minute
  "{time / 60}:{(time % 60).zero_pad(2)}"
}

expect [0, 7, 65].map(minute => Watch { start: 415 }.time(minute)) == ["6:55", "7:02", "8:00"]
