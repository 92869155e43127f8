# Notes

## Open questions about the spec
None.

## Rules that must always hold
1. Nobody reacts before the smell or a whisper has reached them, and nobody whispers what they don't know.
2. The smell comes only from the fruit, and travels only by doors, stairs, the elevator and the ducts.
3. Every thank-you answers something that its receiver really did, and each helper she can guess gets one saucer.
4. The fruit always arrives, and at least two pieces are kept back for the couple.
5. She smells it while he's still four floors below.
6. His account alternates with what really happened, and he never finds out.
7. The same seed always writes the same story and draws the same picture, in one version of the program.
   A fix may change them.
8. The reported climb never goes down or repeats itself.
9. The story never says that the smell has climbed only so far when someone higher up has already smelled it.
10. The picture and the story tell the same evening. Every finding-out, kindness, cause, saucer and half is
    drawn once, with the right person and time, and nothing else is.
11. Nobody is drawn helping before the smell or a whisper has reached them, and every arrow runs forward in time.
12. The saucers and the pieces on the plate add up to the number that the story gives.
13. With `--pieces`, only the last chapter's two numbers, the last line, and the picture's heading and plate differ
    from the seed's own.
14. Exit 0 means that the whole story, and any picture asked for, are where they were sent.
15. The story's last line is enough to tell it again, word for word. With a long seed it may wrap onto two.

## Other rules
- "Enough kept back for two" is at least one whole piece each. Without `--pieces`, his fruit has 14 to 19:
  a piece for everyone in the cast, and at least two over, so it's enough for any evening.
- With `--seed`, a `--pieces` that's less than the evening's saucers and two more is a wrong option, and the
  message says how many it needs. Without `--seed`, the new evening is one that the number is enough for.
- The stapler, the other elevator and the drains aren't in every story. Each is the likeliest answer to its
  trouble.
- A sound carries any distance, and she may give a saucer for it.
- He never overhears a whisper, even in the place where he stands.
- Lines that are drawn apart needn't agree in small things. She lets him "get to the last button" of a
  cardigan that he laid in her lap (seed 1), a hotel guest goes home by tram (seed 0), and the pianist does
  another kindness between losing the stool and sitting down (seed 1010).
- A kindness that can be its helper's first names whom or what it means, on every evening, since their
  introduction may come just before it. "It's the drains" is a set phrase, and stays. The doorman's and the
  receptionist's later kindnesses always come straight after their troubles, and may point back to them.
- Only staff whisper, and only to staff. Guests and the manager find out by their own noses.
- Someone who found out by a whisper is never said to smell the fruit as they help.
- Someone who is stuck, like the doorman on his screw, whispers only for help of their own, unless nobody
  else knows.
- The manager and the complaining guest object when they smell it. Once they've been put off, and nothing
  is keeping them busy, either may be the one who helps him at her door.
- A kindness that can cause trouble does so three times in four, and that may go on after he has arrived.
- She can guess a helper from his account, or from what she heard, saw or smelled in her room. If she can
  guess several of one person's kindnesses, her note is about the last.
- His account stops when he arrives, so she can't guess a later deed from it, except by way of its cause.
  Nothing comes to her up the duct unless it's done at least two minutes before the damper is closed.
- He smells the cook's onions only if he's in the lounge or the lobby when they're put on.
- A helper with a saucer gives half to one without, who cleared up after them. It comes out of the
  helper's piece, and never the couple's.
- The first chapter that ends at or after the minute when she smells it reports the fourth-floor duct,
  even if it has no other news, and no other report names that duct. An earlier report may name a lower
  one. A lower duct is reported if an ordinary nose would notice the smell there at the chapter's end, and
  wouldn't have at the end of the chapter before.
- A room is reported once, in the first chapter of his way up in any minute of which an ordinary nose would
  notice the smell there, even if it has faded by the chapter's end. The porch, the elevator and her room are
  never reported.
- A chapter with no new room or duct has no report.
- `--out` replaces a file that's already there.
- A story is ASCII text, 72 columns wide. There's no sound.

## Rules of the picture
- Each chapter but The Saucers has a cutaway, at the first time that begins a paragraph in it.
- Every place but the street is shaded: none for no smell at all, faint for less than an ordinary nose would
  notice, plain for enough, and strong for at least ten times that. It's the ordinary nose of the story's
  reports. People have their own, so she finds out in a room that's only faint.
- The elevator is shaded as one place, from the bottom of its shaft to the top. Bedrooms that the
  simulation doesn't have aren't drawn.
- Everyone who found out has a line, the earliest first. Ties go by the name as printed, so "Mr. Voss" comes
  before "Mrs. Lim". The chart runs to his arrival, or to the last kindness or finding-out if that's later.
- Every mercy has a caption of its own, of up to five words.
- An objection is at the minute when the objector smelled it, and shares that mark and its hover text. An
  arrow shares the hover text of the kindness that it leads to.
- The pieces on the plate lie inside its rim, and none touches another.
- At 1,600 pixels wide, no text is under 12 pixels, overlaps other text or leaves the page. The page grows
  taller on a busy evening. It's clear in gray, and needs no script and no other file.
- On paper, "as large as fits" is inside the margins that the browser leaves. The picture doesn't choose the
  paper, and isn't turned to suit it.
- The picture is saved before the story, whole or not at all. If it can't be, no story is printed or saved.
  If the story then can't be saved, the picture stays.
- `--picture` may not name the file that the story is saved or printed to, by any spelling or link, whether or
  not it exists yet. A pipe or a device counts as a file, so `--picture /dev/stdout` needs an `--out`.
