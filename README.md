# Nobody Noticed the Durian

An old man carries a forbidden durian up to his homesick wife, wrapped in his best cardigan. This
command simulates the Hotel Perpetua minute by minute: his route, the smell in the rooms and ducts, who
notices, who whispers to whom, and each kindness and the trouble that it makes for someone else. Then it
writes the evening as a story of some 2,500 words, in which his account alternates with the truth. It
can also draw the evening, as a plate to print and hand over with the story.

> The girl was having trouble with her stapler and never once looked up. I could have had a goat with me.

## Running it

    stet build                            # writes tmp/main
    tmp/main                              # prints a new evening, with its seed on the last line
    tmp/main --seed 7                     # the same seed always writes the same story
    tmp/main --seed 30 --out evening.txt  # saves it
    tmp/main --pieces 12                  # his durian has as many pieces as yours

A seed is a whole number from 0 to 2^64 - 1. The exit code is 1 if a file can't be saved, and 2 for a
wrong option, or if `--picture` and `--out` name the same file.

## As many pieces as your own durian
`--pieces N` says how many pieces they find, from 8 to 24. Without it, the seed picks 14 to 19. It changes
the last chapter's two numbers and the couple's plate in the picture, and nothing else.

Every helper she can guess still gets a saucer, and the couple still keep two pieces. So a number that's too
few for your seed is a wrong option:

    $ tmp/main --seed 55 --pieces 8
    durian: --pieces must be at least 9 for this seed, to fill the saucers and keep two (see --help)
    $ tmp/main --seed 55 --pieces 9 | grep -o -e 'there were .* pieces' -e 'That left .* pieces'
    there were nine pieces
    That left two pieces

Eight pieces are enough for about one seed in nine, and twelve for all of the first 300,000. Leave out
`--seed`, and you get a new evening that your number is enough for. To tell it again, give the seed on its
last line and the same `--pieces`.

## The picture
`--picture FILE` also saves the evening as an SVG picture, which a browser can show or print. It has:
- a cutaway of the hotel for each chapter but the last, with him, her, and every place shaded by the smell
- a chart against the clock, with a line for each person who found out, a heart for each kindness, and an
  arrow from whatever made it necessary
- the saucers and halves at the ends of those lines, the couple's pieces on a plate, and a key

Each thing in it has hover text. Here is all that it says of the maid on one evening:

    $ tmp/main --seed 8 --picture evening.svg --out story.txt
    $ grep -o '<title>[^<]*Lucia[^<]*' evening.svg | cut -c8-
    6:23 Lucia is told by Wendell
    6:24 Lucia helps, because of Wendell at 6:21: the cot
    6:42 Lucia helps, because of Mrs. Rasmussen at 6:33: the drains
    6:52 Lucia helps: the passkey
    Saucer for Lucia, for 6:52

The picture is saved first. If that fails there's no story, and if the story can't be saved the picture stays.

## What's proved
These are about the simulation's record, and what's picked from it. Putting that into words, or
drawing it, is only tested.
- Nobody objects or helps before the smell or a whisper has reached them. Each person finds out at most
  once, at their post. Only staff who know whisper, and only to staff who don't.
- A kindness is put down to the person who did it. Whoever is picked to whisper isn't stuck somewhere, unless
  it's about their own trouble or nobody else knows. Keeping track of who is stuck is only tested.
- Whoever smells it had enough there for their own nose in that minute, and nobody who had enough goes on
  not knowing. That each role's nose is looked up from the right person is only tested.
- The hotel and the street hold just as much smell as the fruit has given off. When the air moves, a place
  only gains some by a draught from one that already had it. That the fruit gives it off where it is, that
  the air moves at all, and that the draughts are ones a building could have, are only tested.
- Whatever the plot, the simulation ends without a panic. The fruit goes from the street to her room by
  neighboring places, and is there within three hours. That he plays every scene of his route is only tested.
- Each saucer is for the last kindness of its receiver's that she could guess, and everyone she could
  guess gets exactly one. She can guess a kindness if it has a clue, and the clue's source got to her:
  his account of a deed before he arrived, or a duct that was still open. Anything else that she's said to
  hear, see or feel in her room is taken on trust. That a guess's words fit its source is only tested.
- A half goes from someone with a saucer to someone without, who cleared up after them, and nobody gives or
  gets two. Such a helper goes without only if the other has shared with someone else.
- No piece is lost, and at least two are kept back. The sharing refuses a fruit just when it hasn't a piece
  for each helper she can guess and two over, and gives that number. It never refuses fourteen or more.
- The fruit has as many pieces as were asked for, or else at least fourteen. Passing `--pieces` on to the
  story and the picture is only tested.
- With no seed, a fruit is never refused as too small. That the search for an evening ends is only tested.
- The chapters leave no gap between his first minute and his arrival. The accounts that are picked for
  some minutes are just those of the deeds done in them. His paragraph has all that it's given, and ends
  with a boast. That each chapter passes him its own accounts is only tested.
- The duct that's picked for a chapter's report is higher than the last one picked, and is never below
  anyone who has smelled it by that minute. The fourth-floor duct is picked for the first report that's
  made once she has smelled it, and for no other. That each chapter asks about its own last minute, and
  prints the duct that was picked, is only tested.
- What made a kindness necessary is a kindness or an objection from an earlier minute.
- The lines that are picked for the chart are one for each finding-out, the earliest first and then by name.
  Whoever helps, objects or whispers has one that has begun by then.
- The boxes that are picked for a line's captions stay in that line's band, and don't overlap. That room is
  always found, and that the words fit their boxes, are only tested.

The compiler also checks that writing a story or drawing it uses no clock, file or chance other than its seed.

## What's only tested
- Drawing an evening and writing it up don't panic. Every trouble is answered, and she smells it while
  he's four floors below.
- With a fruit that has no smell, nobody does anything.
- The story tells every kindness once, in order, at its time, after introducing its doer. The two voices
  alternate.
- The page agrees with the diary on how each person found out: by nose or by whisper, when, and from whom.
- Nobody who had only a whisper is given a memory or a deed that needs a nose, and he reports a smell from
  elsewhere only if the air could bring it to him. Both tests go by a list of words.
- Her notes are for deeds that the story has told, and a guess from his account is printed only if the
  account is. The halves on the page are those that were picked.
- He never finds out, as far as a test can tell. No deed that he notices names the fruit aloud, though a
  whisper in the same room may. His paragraphs hold none of the truth, and each sentence of his with a word
  of knowing, smelling or kindness is on a list in src/story/husband.tests. A line that gave it away in
  other words would pass.
- On the page, the smell's climb only rises, is never put below someone who has smelled it, and reaches
  the fourth floor in the first chapter by whose end she knows.
- A seed repeats its story, seeds differ, and every mercy turns up on some evening.
- `--pieces` changes only two words of the story, and the plate. The saucers and the plate add up to it, and
  up to 24 pieces lie inside the rim without touching. A number that's refused prints no story and saves no file.
- Whatever fails while saving, the file holds the old story or all of the new one, and the same goes
  for the picture. Two names for one file are refused, links included.
- Read back from the SVG, each finding-out, kindness and arrow is there once, on the right line and at the
  right time by the printed clock. No heart comes before its line starts, and every arrow runs to the right.
- The cutaways have the story's titles and times, and the air's shades. The saucers, halves and kept pieces
  are the story's. A seed repeats its picture, and each mercy has a caption of its own.
- No text is under 12 pixels, overlaps other text or leaves the page, in a font no wider than DejaVu Serif.
  The tests estimate its size, and slow/measure_text.sh has Chromium measure it. The shades differ in gray.

That the lines make sense together, and that the sentences on that list are innocent, was checked by reading.
NOTES.md names some small things in which they don't agree. How the picture looks was checked by eye. On a
busy chart an arrow may pass behind a caption, and on about one evening in 300, across another mark.

## Where things are
- src/hotel.stet and src/air.stet are the building and the smell.
- src/evening.stet is the simulation, which writes in src/diary.stet. src/saucers.stet shares the fruit.
- src/plot/ has the troubles and mercies. To add one, read the top of src/plot.stet.
- src/story.stet and src/story/ turn the diary into prose.
- src/picture.stet and src/picture/ draw it. The little figures are in src/picture/figures.html.
