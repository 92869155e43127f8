# Nobody Noticed the Durian

An old man carries a forbidden durian up to his homesick wife, wrapped in his best cardigan. This
command simulates the Hotel Perpetua minute by minute: his route, the smell in the rooms and ducts, who
notices, who whispers to whom, and each kindness and the trouble that it makes for someone else. Then it
writes the evening as a story of some 2,500 words, in which his account alternates with the truth.

> The girl was having trouble with her stapler and never once looked up. I could have had a goat with me.

## Running it

    stet build                            # writes tmp/main
    tmp/main                              # prints a new evening, with its seed on the last line
    tmp/main --seed 7                     # the same seed always writes the same story
    tmp/main --seed 30 --out evening.txt  # saves it

A seed is a whole number from 0 to 2^64 - 1. The exit code is 1 if the file can't be saved, and 2 for a
wrong option.

## What's proved
These are about the simulation's record, and what's picked from it. Putting that into words is only tested.
- Nobody objects or helps before the smell or a whisper has reached them, and nobody whispers before
  they know. Whoever doesn't know yet smells it exactly when the air is strong enough for their nose.
  That it's their own nose, in the place where they stand, is only tested.
- Moving air neither makes nor loses any smell, and a place only gains some by a draught from one that
  already had it.
- Each saucer answers a kindness that its receiver did, and that left her a clue. Everyone who left a
  clue gets exactly one. A half that's passed on goes to someone who cleared up after the giver.
- No piece is lost, and at least two are kept back.
- The duct that's picked for a chapter's report is higher than the last one picked, and is never below
  anyone who has smelled it by that minute. The fourth-floor duct is picked for the first report that's
  made once she has smelled it, and for no other. That each chapter asks about its own last minute, and
  prints the duct that was picked, is only tested.
- The simulation ends, and unless it panics, it ends with the fruit in her room.

## What's only tested
- No evening panics, every trouble is answered, and she smells it while he's four floors below.
- With a fruit that has no smell, nobody does anything.
- The story tells every kindness once, in order, after introducing its doer. Her notes are for deeds
  that it has told. The two voices alternate.
- On the page, the smell's climb only rises, is never put below someone who has smelled it, and reaches
  the fourth floor in the first chapter by whose end she knows.
- A seed repeats its story, seeds differ, and every mercy turns up on some evening.
- Whatever fails while saving, the file holds the old story or all of the new one.

That the lines make sense together, and that he never catches on, was checked by reading.

## Where things are
- src/hotel.stet and src/air.stet are the building and the smell.
- src/evening.stet is the simulation, which writes in src/diary.stet. src/saucers.stet shares the fruit.
- src/plot/ has the troubles and mercies. To add one, read the top of src/plot.stet.
- src/story.stet and src/story/ turn the diary into prose.
