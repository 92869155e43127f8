# Reviews

## 2027-01-07, at 17c3fc0: no bug found

What I tried:
- `--pieces` 8 to 24 on 550 seeds. Only the two numbers and the plate change, they add up, and each refusal
  gives the right number. Without it, 5,500 seeds are byte for byte as before the option, the largest
  included. 850 new evenings were each told again from their last line.
- Ten million evenings, simulated but not written up. None panics or leaves a trouble unanswered, she always
  smells it from four floors away, and there are always 4 to 10 saucers, so twelve pieces were enough for all.
- 30,000 stories against their pictures: names, times, order, saucers, pieces, width and capitals. I read
  all the lines of the plots, and looked at three pictures in Chromium, one with twenty pieces on the plate.
- Odd numbers and paths, a repeated option, one file under two names, a link to itself, a named pipe, a full
  or closed output, and forty runs saving to the same files at once.

For the owner to decide:
1. **Your own durian may be refused.** `--seed 55 --pieces 8` and `--seed 32 --pieces 11` exit 2, though the
   ticket allows 8 to 24. With eight pieces that's about eight seeds in nine. The message says how many would
   do. This is the open question in NOTES.md.
2. **The last line isn't enough to tell a story again.** With `--pieces`, it and the picture's heading give only
   the seed. The number has to be read from the last chapter.
3. **A room that smells only in mid-chapter is never reported.** With `--seed 95`, the picture shades the boiler
   room "plain" at 8:43, in The Stairs, but that chapter has no report and no other names the room. NOTES.md says
   that rooms are reported when an ordinary nose would notice the smell there, which holds only for a chapter's
   last minute. About one evening in 1,700 misses a room. I didn't count it as a bug, since the story says
   nothing false, and you've asked for the reports' rooms to stay as they are.
4. **`--seed 8 --picture x > x` exits 0 and leaves no story,** since the picture replaces the file that the
   story is printed to. `--picture x --out /dev/stdout > x` is refused. The seed in the picture gets it back.

I also tried the gaps that README.md and NOTES.md name: a sound that carries four floors (seed 55), a guest
who goes home by tram (seed 0), and an arrow that grazes another mark (seed 12). None would hurt a reader.

## 2027-01-07, at b855852: one bug, in printing the picture

I looked where the review above didn't:
- Printing the picture from Chromium, on four sizes of page and at four scales.
- Seeds 0 to 999,999, which are all that the program picks for itself, each written up and drawn. None fails.
  In each, the story's kindnesses have the picture's times, no report names a room twice, the fourth-floor duct
  is named once, and nobody who "said nothing" whispered, objected or helped.
- Chromium's pointer on 200 pictures. Every hover text can be reached. 1,000 pictures of 64-bit seeds parse as XML.
- 600 runs sent a signal at a random moment, and a save cut short by a limit on file size. Each file was whole, old
  or new. Also `-`, 255-byte and non-UTF-8 names, `..` after a link, file modes, and appending to /dev/stdout.
- The places where separately drawn lines meet, in 3,000 stories.

### Bug: a browser prints the picture on two sheets, with its right third missing
Input (seeds 4, 55 and 4242 do the same):

    tmp/main --seed 8 --picture evening.svg --out story.txt
    chromium --headless --no-sandbox --print-to-pdf=evening.pdf evening.svg

The right answer is the whole picture on one sheet. README.md calls it "a plate to print and hand over with the
story", "which a browser can show or print", and its ticket (d85dc18) asks for "one handsome plate to print".

What Chromium 156 prints, at its default settings, is two Letter pages with only the left 1,112 of the picture's
1,600 pixels. The rest is on neither page:
- The title reads "Nobody Noticed the Duria".
- Cutaways 4 (Waiting) and 8 (their room) are gone, and 3 and 7 are cut through.
- The chart stops at about 6:46, so his arrival and the hearts at 6:51 and 6:52 are gone. The page break also
  runs through its arrows.
- Every saucer and half is gone, and so is the couple's plate.

A4 keeps 1,080 pixels, Letter in landscape 1,472 (on three pages), and A3 1,572 (on two). Setting the scale to 35%
by hand gave one whole page, and 40% didn't. I had no other browser to try.

### For the owner to decide
1. **An introduction can part a deed from what it refers to.** In seed 8 the manager asks "whether anyone else had
   seen this cat". Effie's introduction and memory come next, and only then, in a new paragraph, "Effie had. It
   was orange". That's about one story in 27, and it's hard to follow aloud. "Goran fished it out" (seed 0) and
   "Imelda cut him loose" (seed 29) are milder. I didn't count it as a bug, since nothing false is said.
2. **More lines that disagree in small things,** which NOTES.md allows. The elevator will be inspected once he has
   "quite finished with it", when he's already in their room (seed 93). The cook has the smell described after
   smelling it (seed 19). Someone who got only a half "washed the saucer" (seed 20).
3. **Her figure in the cutaways has no hover text,** though README.md says that each thing has. The ticket gave
   no words for her, and her room has its own.
