# Reviews

## 2027-01-07, at 17c3fc0: no bug found

What I tried:
- `--pieces` 8 to 24 on 550 seeds. Only the two numbers and the plate change, they add up, and each refusal
  gives the right number. Without it, 5,500 seeds are byte for byte as before the option, the largest
  included. 850 new evenings were each told again from their last line.
- Ten million evenings, simulated but not written up. None panics or leaves a trouble unanswered, she always
  smells it from four floors away, and there are always 4 to 10 saucers, so twelve pieces were enough for all.
- 30,000 stories against their pictures: names, times, order, saucers, pieces, width and capitals. I read
  all the lines of the plots, and looked at three pictures in Chromium, one with twenty pieces on the plate.
- Odd numbers and paths, a repeated option, one file under two names, a link to itself, a named pipe, a full
  or closed output, and forty runs saving to the same files at once.

For the owner to decide:
1. **Your own durian may be refused.** `--seed 55 --pieces 8` and `--seed 32 --pieces 11` exit 2, though the
   ticket allows 8 to 24. With eight pieces that's about eight seeds in nine. The message says how many would
   do. This is the open question in NOTES.md.
2. **The last line isn't enough to tell a story again.** With `--pieces`, it and the picture's heading give only
   the seed. The number has to be read from the last chapter.
3. **A room that smells only in mid-chapter is never reported.** With `--seed 95`, the picture shades the boiler
   room "plain" at 8:43, in The Stairs, but that chapter has no report and no other names the room. NOTES.md says
   that rooms are reported when an ordinary nose would notice the smell there, which holds only for a chapter's
   last minute. About one evening in 1,700 misses a room. I didn't count it as a bug, since the story says
   nothing false, and you've asked for the reports' rooms to stay as they are.
4. **`--seed 8 --picture x > x` exits 0 and leaves no story,** since the picture replaces the file that the
   story is printed to. `--picture x --out /dev/stdout > x` is refused. The seed in the picture gets it back.

I also tried the gaps that README.md and NOTES.md name: a sound that carries four floors (seed 55), a guest
who goes home by tram (seed 0), and an arrow that grazes another mark (seed 12). None would hurt a reader.
