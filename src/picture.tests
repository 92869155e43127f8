test "it's headed with the title, the couple and the seed" (seed: Seed) {
  people = evening.draw_setup(seed).cast
  svg = draw(seed)
  expect svg.contains(">Nobody Noticed the Durian</text>")
  expect svg.contains(">{people.husband} and {people.wife.name}, of {people.home}</text>")
  expect svg.contains(", seed {seed}</text>")
}

test "the same seed draws the same picture" (seed: Seed) { expect draw(seed) == draw(seed) }

test "it needs no script and no other file" (seed: Seed) {
  svg = draw(seed)
  expect ["<script", "<image", "<style"].all(tag => not svg.contains(tag))
  expect svg.count("href=") == svg.count("href=\"#") and svg.count("url(") == svg.count("url(#")
  for use in svg.split_text("href=\"#").list()[1..] {
    expect svg.count(" id=\"{use.cut('"').0}\"") == 1
  }
}
