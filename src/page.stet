// Lays prose out as a plain text file.
import unicode/wrapping

pub const width = 72

pub type Page { pub readonly text: Text = "" }

pub fn Page.new() -> Page { Page {} }

pub fn Page.heading(edit self, title: Str, underline: Str) {
  if not @text.is_empty() { @text.add("\n\n") }
  @text.add("{title.upper_ascii()}\n{underline.repeat(title.size)}\n")
}

pub fn Page.label(edit self, title: Str) { @text.add("\n  ~ {title} ~\n") }

// Joins the passages into one paragraph, whatever line breaks they were written with.
pub fn Page.paragraph(edit self, passages: [Text]) {
  @text.add("\n")
  for row in wrapping.at_spaces(flowed(passages.join(" ")), F64(width), word => F64(word.size)) {
    @text.add("{row}\n")
  }
}

// Puts prose on one line. A sentence may begin with a pronoun that was filled in, so each is
// given its capital here.
pub fn flowed(prose: Str) -> Text {
  var words = List<Text>(), starts_sentence = true
  for word in prose.words() {
    head = word.first_bytes(1)
    words.push(if starts_sentence { head.upper_ascii() + word.trim_prefix(head) } else { word })
    starts_sentence = word.ends_with(".") or word.ends_with(".\"")
  }

  words.join(" ")
}

// As in "the lobby, the lounge and the office".
pub fn listed(items: [Text]) -> Text {
  last = items.last() else return ""
  if items.size == 1 { last } else { "{items[..items.size - 1].join(", ")} and {last}" }
}

const number_words = """
  no one two three four five six seven eight nine ten eleven twelve thirteen fourteen fifteen
  sixteen seventeen eighteen nineteen
  """

const tens_words = "twenty thirty forty fifty sixty seventy eighty ninety"

// In words up to ninety-nine, and then in digits.
pub fn spelled(number: Int) -> Text {
  if number_words.words().get(number) is some(word) { return word }
  tens = tens_words.words().get(number / 10 - 2) else return "{number}"
  if number % 10 == 0 { tens } else { "{tens}-{spelled(number % 10)}" }
}

expect flowed("he ran.\n  she said, \"No.\" they sat. \"Why?\" she asked.")
  == "He ran. She said, \"No.\" They sat. \"Why?\" she asked."

expect [listed([]), listed(["a"]), listed(["a", "b", "c"])] == ["", "a", "a, b and c"]

expect [2, 19, 20, 47, 100].map(n => spelled(n))
  == ["two", "nineteen", "twenty", "forty-seven", "100"]

test "a paragraph is wrapped, and loses no word" {
  var page = Page.new()
  page.paragraph(["Durian ".repeat(30), "at last"])
  expect page.text.lines().all(line => line.size <= 72)
  expect page.text.words().count() == 32
}
