# Nobody Noticed the Durian

An old man carries a forbidden durian up to his homesick wife, wrapped in his best cardigan. This
command simulates the Hotel Perpetua minute by minute: his route, the smell in the rooms and ducts, who
notices, who whispers to whom, and each kindness and the trouble that it makes for someone else. Then it
writes the evening as a story of some 2,500 words, in which his account alternates with the truth. It
can also draw the evening, as a plate to print and hand over with the story.

> The girl was having trouble with her stapler and never once looked up. I could have had a goat with me.

## Running it

    stet build                            # writes tmp/main
    tmp/main                              # prints a new evening, with its seed on the last line
    tmp/main --seed 7                     # the same seed always writes the same story
    tmp/main --seed 30 --out evening.txt  # saves it
    tmp/main --pieces 12                  # his durian has as many pieces as yours

A seed is a whole number from 0 to 2^64 - 1. The exit code is 1 if a file can't be saved, and 2 for a
wrong option, or if `--picture` names the file that the story goes to, whether by `--out` or by `>`. With 2,
no story or picture is printed or saved, though the shell's `>` will already have emptied its file.

## As many pieces as your own durian
`--pieces N` says how many pieces they find, from 8 to 24. Without it, the seed picks 14 to 19. It changes
the last chapter's two numbers and the couple's plate in the picture. If it isn't the seed's own number, the
last line and the picture's heading give it too. Nothing else changes.

    $ tmp/main --seed 8 --pieces 10 | tail -n 1
    (From the night book of the Hotel Perpetua, seed 8, 10 pieces.)

Every helper she can guess still gets a saucer, and the couple still keep two pieces. So a number that's too
few for your seed is a wrong option:

    $ tmp/main --seed 55 --pieces 8
    durian: --pieces must be at least 9 for this seed, to fill the saucers and keep two (see --help)
    $ tmp/main --seed 55 --pieces 9 | grep -o -e 'there were .* pieces' -e 'That left .* pieces'
    there were nine pieces
    That left two pieces

Eight pieces are enough for about one seed in nine, and twelve for all of the first 300,000. Leave out
`--seed`, and you get a new evening that your number is enough for. To tell it again, give what's on its
last line.

## The picture
`--picture FILE` also saves the evening as an SVG picture, which a browser can show or print. It has:
- a cutaway of the hotel for each chapter but the last, with him, her, and every place shaded by the smell
- a chart against the clock, with a line for each person who found out, a heart for each kindness, and an
  arrow from whatever made it necessary
- the saucers and halves at the ends of those lines, the couple's pieces on a plate, and a key

Each thing in it has hover text. Here is all that it says of the maid on one evening:

    $ tmp/main --seed 8 --picture evening.svg --out story.txt
    $ grep -o '<title>[^<]*Lucia[^<]*' evening.svg | cut -c8-
    6:23 Lucia is told by Wendell
    6:24 Lucia helps, because of Wendell at 6:21: the cot
    6:42 Lucia helps, because of Mrs. Rasmussen at 6:33: the drains
    6:52 Lucia helps: the passkey
    Saucer for Lucia, for 6:52

The picture is saved first. If that fails there's no story, and if the story can't be saved the picture stays.

### Printing it
Open it in a browser and print. It comes out whole on one sheet, as large as fits inside the margins, with no
scale to set. It's a tall plate with small lettering, so A3 upright is much the easiest to read. These are the
sizes in points of the smallest lettering (the rooms' names) and of the kindnesses' captions:

| Paper  | Upright     | Sideways    |
|--------|-------------|-------------|
| Letter | 3.5 and 4.6 | 2.6 and 3.5 |
| A4     | 3.7 and 4.9 | 2.5 and 3.4 |
| A3     | 5.3 and 7.1 | 3.7 and 4.9 |

That's for the usual picture, 2,556 pixels tall, at Chromium's default margins. About one in seven is taller,
and the tallest of the first 20,000 has lettering 5% smaller.

## What's proved
The proofs are about the simulation's record of the evening, and about each step that picks something from
it. Three jobs are only tested, for all the rules below: handing each step the right things (such as
`--pieces`, the minute of his arrival, or who got a saucer), putting its answer into words, and drawing it.

Who knows:
- Nobody objects or helps before the smell or a whisper has reached them. Each person finds out at most
  once, where they began the evening.
- Whoever smells it had enough there for their own nose in that minute, and nobody who had enough goes on
  not knowing. That each person is given the right nose is only tested.
- Only staff who know whisper, and only to staff who don't. Someone who is stuck, like the doorman caught on
  his screw, is picked to whisper only about a trouble that they caused, or if all the staff who know are
  stuck. Keeping track of who is stuck is only tested.
- A kindness is put down to the person who did it. If it's given a cause, that's a kindness or an objection
  from an earlier minute. That it's the right cause is only tested.

The fruit and its smell:
- The simulation always ends, and never crashes. The fruit goes from the street to her room without skipping
  a place, and is there within three hours. That he plays every scene of his route is only tested.
- The hotel and the street hold just as much smell as the fruit has given off. Moving air brings smell to a
  place only by a draught from one that already had some. That the smell starts where the fruit is, that the
  air moves at all, and that the draughts are ones a building could have, are only tested.

The saucers:
- Everyone she can guess gets exactly one saucer, for the last of their kindnesses that she can guess, and
  nobody else gets one.
- She can guess a kindness only by a clue. A clue from his account needs a deed that he noticed before he
  arrived, and one from the duct needs the duct to be still open. Anything else that she's said to hear, see
  or feel in her room is taken on trust.
- Someone with a saucer gives half to a helper who cleared up after them and has none. Nobody gives or gets
  two halves, so such a helper goes without only if that half went to someone else.
- The fruit has as many pieces as were asked for, or else at least fourteen. The saucers and the kept pieces
  add up to that number, and at least two are kept.
- A fruit is too small only if it can't fill the saucers and leave two. It's then refused, with the number that
  would do. Fourteen pieces are always enough.
- With no seed, a fruit is never refused, because the program tries another evening. That it finds one in the
  end is only tested.

The story:
- Every minute from his first to his arrival is in a chapter. That none is in two is only tested.
- In each chapter of his way up, he tells of just the deeds that he noticed in its minutes, and ends with a boast.
- Each duct that a report names is higher than the last, and is never below anyone who has smelled it by then.
  The fourth-floor duct is named in the first report once she has smelled it, and in no other.
- A room is picked for a chapter's report just when an ordinary nose would notice the smell there in some minute
  of that chapter, and in no earlier minute. Which places count as rooms is only tested.

The picture:
- The chart has one line for each person who found out, the earliest first and then by name. Whoever helps,
  objects or whispers has a line that has begun by then.
- The spaces for a line's captions stay in that line's strip of the chart, and don't overlap. That space is
  always found, and that the words fit in it, are only tested.

The compiler also checks that writing a story or drawing it uses no clock, file or chance other than its seed.

## What's only tested
- Drawing an evening and writing it up don't panic. Every trouble is answered, and she smells it while
  he's four floors below.
- With a fruit that has no smell, nobody does anything.
- The story tells every kindness once, in order, at its time, after introducing its doer. The two voices
  alternate.
- The page agrees with the diary on how each person found out: by nose or by whisper, when, and from whom.
- Nobody who had only a whisper is given a memory or a deed that needs a nose, and he reports a smell from
  elsewhere only if the air could bring it to him. Both tests go by a list of words.
- A deed that can follow its doer's introduction names a person or a thing before it uses a pronoun for them.
  The test goes by each deed's first "him", "her", "it" and "them". The rest was checked by reading.
- Her notes are for deeds that the story has told, and a guess from his account is printed only if the
  account is. A guess's words fit its clue. The halves on the page are those that were picked.
- He never finds out, as far as a test can tell. No deed that he notices names the fruit aloud, though a
  whisper in the same room may. His paragraphs hold none of the truth, and each sentence of his with a word
  of knowing, smelling or kindness is on a list in src/story/husband.tests. A line that gave it away in
  other words would pass.
- On the page, the smell's climb only rises, is never put below someone who has smelled it, and reaches
  the fourth floor in the first chapter by whose end she knows.
- On the page, each room is reported once, in the first chapter of his way up in which it could be noticed.
- A seed repeats its story, seeds differ, and every mercy turns up on some evening.
- The last line is enough to tell the story again, with or without `--seed` and `--pieces`.
- `--pieces` changes only two words of the story and its last line, and the picture's heading and plate. The
  saucers and the plate add up to it, and up to 24 pieces lie inside the rim without touching. A number that's
  refused prints no story and saves no file.
- Whatever fails while saving, the file holds the old story or all of the new one, and the same goes
  for the picture. Sending both to one file is refused, by any name or link, whether the story is saved or
  printed. Sent to two files, each arrives whole.
- Read back from the SVG, each finding-out, kindness and arrow is there once, on the right line and at the
  right time by the printed clock. No heart comes before its line starts, and every arrow runs to the right.
- The cutaways have the story's titles and times, and the air's shades. The saucers, halves and kept pieces
  are the story's. A seed repeats its picture, and each mercy has a caption of its own.
- No text is under 12 pixels, overlaps other text or leaves the page, in a font no wider than DejaVu Serif.
  The tests estimate its size, and slow/measure_text.sh has Chromium measure it. The shades differ in gray.
- Chromium prints the picture whole on one sheet of Letter, A4 or A3, either way up, in proportion and as large
  as fits. test/printing.py tries a short, a usual and a tall one. No other browser has been tried.

That the lines make sense together, and that the sentences on that list are innocent, was checked by reading.
NOTES.md names some small things in which they don't agree. How the picture looks was checked by eye. On a
busy chart an arrow may pass behind a caption, and on about one evening in 300, across another mark.

## Where things are
- src/hotel.stet and src/air.stet are the building and the smell.
- src/evening.stet is the simulation, which writes in src/diary.stet. src/saucers.stet shares the fruit.
- src/plot/ has the troubles and mercies. To add one, read the top of src/plot.stet.
- src/story.stet and src/story/ turn the diary into prose.
- src/picture.stet and src/picture/ draw it. The little figures are in src/picture/figures.html.
