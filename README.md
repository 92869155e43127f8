# Nobody Noticed the Durian

This command writes a short story to read aloud or give away, and can draw a picture to go with it. In the
story, an old man carries a forbidden durian up to his homesick wife, wrapped in his best cardigan. Everyone
in the hotel smells it, and kindly says nothing.

> The girl was having trouble with her stapler and never once looked up. I could have had a goat with me.

Each story comes from a simulation of one evening at the Hotel Perpetua. It follows his route minute by minute,
along with the smell in the rooms and ducts, who notices, who whispers to whom, and the trouble that each
kindness makes for someone else. The story has some 2,500 words, and his account alternates with the truth.

## Getting a story and its picture
Build the command with `stet build`, which writes tmp/main. This then saves one evening's story and picture:

    $ tmp/main --seed 8 --out story.txt --picture evening.svg
    $ tail -n 1 story.txt
    (From the night book of the Hotel Perpetua, seed 8.)

Read story.txt in any editor, and open evening.svg in a browser. You can leave out any of the options.

| Option | What it does |
|-|-|
| `-s N`, `--seed N` | It picks the evening, by a whole number from 0 to 2^64 - 1. Without it, you get a new one. |
| `--pieces N` | It gives the fruit from 8 to 24 pieces. Without it, the seed picks from 14 to 19. |
| `-o FILE`, `--out FILE` | It saves the story. Without it, the story is printed. |
| `--picture FILE` | It also saves the evening as an SVG picture. |

The same seed always tells the same story. To tell one again, give the numbers that are on its last line.

### As many pieces as your own durian
`--pieces` changes the last chapter's two numbers and the couple's plate in the picture. If it isn't the seed's
own number, the last line and the picture's heading give it too. Nothing else changes.

    $ tmp/main --seed 8 --pieces 10 | tail -n 1
    (From the night book of the Hotel Perpetua, seed 8, 10 pieces.)

The wife leaves a piece on a saucer for each helper she can guess, and some of them pass half on. The couple
keep at least two pieces. So a number that's too few for your seed is a wrong option:

    $ tmp/main --seed 55 --pieces 8
    durian: --pieces must be at least 9 for this seed, to fill the saucers and keep two (see --help)
    $ tmp/main --seed 55 --pieces 9 | grep -o -e 'there were .* pieces' -e 'That left .* pieces'
    there were nine pieces
    That left two pieces

Eight pieces are enough for about one seed in nine, and twelve are enough for all of the first 300,000. If you
leave out `--seed`, you get a new evening that your number is enough for.

### What the picture shows
At the top is a cutaway of the hotel for each chapter but the last, with him, her, and every place shaded by the
smell. Below that is a chart against the clock. It has a line for each person who found out, a heart for each
kindness, and an arrow from whatever made that necessary. The saucers and halves are at the ends of the lines.
At the foot are a key, and the couple's pieces on a plate.

The places, the old man, the chart's marks, the saucers, the halves and the plate have hover text. Her figure
and the key have none. Here is all that it says of the maid, in the picture that was saved above:

    $ grep -o '<title>[^<]*Lucia[^<]*' evening.svg | cut -c8-
    6:23 Lucia is told by Wendell
    6:24 Lucia helps, because of Wendell at 6:21: the cot
    6:42 Lucia helps, because of Mrs. Rasmussen at 6:33: the drains
    6:52 Lucia helps: the passkey
    Saucer for Lucia, for 6:52

### Printing the picture
Open it in a browser and print. It comes out whole on one sheet, as large as fits inside the browser's margins,
with no scale to set. It's a tall picture with small lettering, so A3 upright is much the easiest to read. These
are the sizes in points of the smallest lettering (the rooms' names) and of the kindnesses' captions:

| Paper  | Upright     | Sideways    |
|--------|-------------|-------------|
| Letter | 3.5 and 4.6 | 2.6 and 3.5 |
| A4     | 3.7 and 4.9 | 2.5 and 3.4 |
| A3     | 5.3 and 7.1 | 3.7 and 4.9 |

That's for the usual picture, 2,556 pixels tall, at Chromium's default margins. About one in seven is taller,
and the tallest of the first 20,000 has lettering 5% smaller.

### When something goes wrong
The exit code is 1 if a file can't be saved. The picture is saved first, so if that fails there's no story, and
if the story can't be saved the picture stays.

The exit code is 2 for a wrong option, or if `--picture` names the file that the story goes to, whether by
`--out` or by `>`. No story or picture is then printed or saved, though the shell's `>` will already have
emptied its file.

There's one known limit. With `--picture link_to_x --out y >> x`, where link_to_x is a symbolic link to x, the
picture is added after what x held, and doesn't replace it.

## What's proved
`stet prove` shows that these rules hold on every evening. They're about the simulation's record of the evening,
and about each step that picks something from it. The words and the drawing are in the next section.

### Who knows
- Nobody objects or helps before the smell or a whisper has reached them. Each person finds out at most
  once, where they began the evening.
- Whoever smells it had enough there for their own nose in that minute, and nobody who had enough goes on
  not knowing.
- Only staff who know whisper, and only to staff who don't. Guests and the manager have only their noses.
- Someone who is marked as stuck, like the doorman caught on his screw, is picked to whisper only about a trouble
  that they caused, or if all the staff who know are stuck.
- A kindness is put down to the person who did it. If it's given a cause, that's a kindness or an objection
  from an earlier minute.

### The fruit and its smell
- The simulation always ends, and never crashes. The fruit goes from the street to her room without skipping
  a place, and is there within three hours.
- The hotel and the street hold just as much smell as the fruit has given off. Moving air brings smell to a
  place only by a draught from one that already had some.

### The saucers
- Everyone she can guess gets exactly one saucer, for the last of their kindnesses that she can guess, and
  nobody else gets one.
- She can guess a kindness only by a clue, which comes from his account or from what she heard, saw or smelled
  in her room. A clue from his account needs a deed that he noticed before he arrived, and one from the duct
  needs the duct to be still open.
- Someone with a saucer gives half to a helper who cleared up after them and has none. Nobody gives or gets
  two halves, so such a helper goes without only if that half went to someone else.
- The fruit has as many pieces as were asked for, or else at least fourteen. The saucers and the kept pieces
  add up to that number, and at least two are kept.
- A fruit is too small only if it can't fill the saucers and leave two. It's then refused, with the number that
  would do, before anything is saved or any story is printed. Fourteen pieces are always enough.
- With no seed, a fruit is never refused, because the program tries another evening.

### The story
- Every minute from his first to his arrival is in a chapter.
- In each chapter of his way up, he tells of just the deeds that he noticed in its minutes, and ends with a boast.
- Each duct that's picked for a report of the smell is higher than the last, and is never below anyone who has
  smelled it by then. The fourth-floor duct is picked in the first chapter by whose end she has smelled it, and
  in no other.
- A room is picked for a chapter's report just when an ordinary nose would notice the smell there in some minute
  of that chapter, and in no earlier minute.

### The picture
- The chart has one line for each person who found out, the earliest first and then by name. Whoever helps,
  objects or whispers has a line that has begun by then.
- The spaces that are found for a line's captions stay in that line's strip of the chart, and don't overlap.

The compiler also checks that simulating, writing and drawing an evening use no clock, no file, and no chance
other than its seed.

## What's only tested
`stet test --thorough --scripts` tries these on chosen evenings and on random ones.

### What the proofs leave out
For every proved rule, three jobs are only tested. They are handing each step the right things (such as
`--pieces`, the minute of his arrival, or who got a saucer), putting its answer into words, and drawing it.
So are these:
- Each person is given the right nose, the right people are marked as stuck, and a kindness's cause is the
  right one.
- He plays every scene of his route, and no minute is in two chapters.
- The smell starts where the fruit is, the air does move, and the draughts are ones a building could have.
- With no seed, an evening that the fruit is enough for is found in the end.
- The right places count as rooms in a report.
- A space is always found for each caption, and its words fit in it.

### The evening
- Writing an evening up and drawing it don't crash. Every trouble is answered, and she smells it while
  he's four floors below.
- With a fruit that has no smell, nobody does anything.
- A seed repeats its story and its picture, seeds differ, and every mercy turns up on some evening.

### The story's words
- The story tells every kindness once, in order, at its time, after introducing its doer. The two voices
  alternate.
- The page agrees with the record on how each person found out: by nose or by whisper, when, and from whom.
- Nobody who had only a whisper is given a memory or a deed that needs a nose, and he reports a smell from
  elsewhere only if the air could bring it to him. Both tests go by a list of words.
- A deed that can follow its doer's introduction names a person or a thing before it uses a pronoun for them.
  The test goes by each deed's first "him", "her", "it" and "them".
- Her notes are for deeds that the story has told, and a guess from his account is printed only if the
  account is. A guess's words fit its clue. The halves on the page are those that were picked.
- He never finds out, as far as a test can tell. No deed that he notices names the fruit aloud, though a
  whisper in the same room may. His paragraphs hold none of the truth, and each sentence of his with a word
  of knowing, smelling or kindness is on a list in src/story/husband.tests. A line that gave it away in
  other words would pass.
- On the page, the smell's climb only rises, is never put below someone who has smelled it, and reaches
  the fourth floor in the first chapter by whose end she knows.
- On the page, each room is reported once, in the first chapter of his way up in which it could be noticed,
  even if the smell has faded by that chapter's end.

### The drawing
- Read back from the SVG, each finding-out, kindness and arrow is there once, on the right line and at the
  right time by the printed clock. No heart comes before its line starts, and every arrow runs to the right.
- The cutaways have the story's titles and times, and the air's shades. The saucers, halves and kept pieces
  are the story's, and each mercy has a caption of its own.
- Up to 24 pieces lie inside the plate's rim without touching.
- No text is under 12 pixels, overlaps other text or leaves the page, in a font no wider than DejaVu Serif.
  The tests estimate its size, and slow/measure_text.sh has Chromium measure it. The shades are clear in gray.
- Chromium prints the picture whole on one sheet of Letter, A4 or A3, either way up, in proportion and as large
  as fits. test/printing.py tries a short, a usual and a tall one. No other browser has been tried.

### The command
- The last line is enough to tell the story again, with or without `--seed` and `--pieces`.
- `--pieces` changes only two words of the story and its last line, and the picture's heading and plate. The
  saucers and the plate add up to it. A number that's refused prints no story and saves no file.
- Whatever fails while saving, the file holds the old story or all of the new one, and the same goes
  for the picture.
- Sending both to one file is refused, by any name or link, whether the story is saved or printed. If they're
  sent to two files, each arrives whole.

## What's neither proved nor tested
Some things were only checked by reading. They are that the lines make sense together, that a deed's later
pronouns are clear, and that the sentences on his list are innocent. NOTES.md names some small things in which
the lines don't agree. What she's said to hear, see or feel in her room, other than by the duct, is taken on trust.

How the picture looks was checked by eye. On a busy chart an arrow may pass behind a caption, and on about one
evening in 300 it crosses another mark.

## Where things are
- src/main.stet is the command, and src/destinations.stet keeps the story and the picture out of one file.
- src/occasion.stet puts a seed's evening together, once, for both the story and the picture.
- src/hotel.stet and src/air.stet are the building and the smell.
- src/evening.stet is the simulation, which writes in src/diary.stet. src/saucers.stet shares the fruit.
- src/plot/ has the troubles and mercies. To add one, read the top of src/plot.stet.
- src/story.stet and src/story/ turn the evening into prose.
- src/picture.stet and src/picture/ draw it. The little figures are in src/picture/figures.html.
- Each .tests file is beside what it tests. src/reading.tests, src/looking.tests and src/mercies.tests hold
  their shared helpers, and the scripts in test/ run the built command.
- NOTES.md has the rules that must always hold, and the smaller ones that aren't given here.
