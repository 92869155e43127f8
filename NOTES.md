# Notes

## Rules that must always hold
1. Nobody reacts, in the story or the picture, before the smell or a whisper has reached them. Nobody whispers
   what they don't know, and every cause comes before the kindness that it makes necessary.
2. The smell comes only from the fruit, and travels only by doors, stairs, the elevator and the ducts.
3. Every thank-you answers something that its receiver really did, and each helper she can guess gets one saucer.
4. The fruit always arrives, and at least two whole pieces are kept back for the couple.
5. She smells it while he's still four floors below.
6. His account alternates with what really happened, and he never finds out.
7. In one version of the program, the same seed and number of pieces always give the same story and picture.
   The story's last line, which a long seed may wrap onto two, is enough to tell it again word for word.
8. The reported climb of the smell only rises, and is never put below someone who has already smelled it.
9. The picture and the story tell the same evening. Every finding-out, kindness, cause, saucer and half is
   drawn once, with the right person and time, and nothing else is. The saucers and the pieces on the plate
   add up to the number that the story gives.
10. With `--pieces`, only the last chapter's two numbers, the last line, and the picture's heading and plate
    differ from the seed's own.
11. Exit 0 means that the whole story, and any picture asked for, are where they were sent.

## Rules of the evening
- The stapler, the other elevator and the drains aren't in every story. Each is the likeliest answer to its
  trouble.
- He never overhears a whisper, even in the place where he stands.
- The manager and the complaining guest object when they smell it. Once they've been put off, and nothing
  is keeping them busy, either may be the one who helps him at her door.
- A kindness that can cause trouble does so three times in four, and that may go on after he has arrived.
- He smells the cook's onions only if he's in the lounge or the lobby when they're put on.
- A sound carries any distance, and she may give a saucer for it.
- She can guess a deed that's done after his arrival from his account of its cause. Nothing comes to her up
  the duct unless it's done at least two minutes before the damper is closed.
- A half comes out of its giver's piece, and never the couple's.

## Rules of the story
- A story is ASCII text, 72 columns wide.
- Lines that are drawn apart needn't agree in small things. She lets him "get to the last button" of a
  cardigan that he laid in her lap (seed 1), a hotel guest goes home by tram (seed 0), and the pianist does
  another kindness between losing the stool and sitting down (seed 1010).
- A deed needn't name what it means in the set phrase "It's the drains", or if it always comes straight after
  its trouble, as the doorman's and the receptionist's later kindnesses do.
- A chapter has a report of the smell just when it has a new room or duct to name. The porch, the elevator and
  her room are never reported.
- A duct below the fourth floor is reported if an ordinary nose would notice the smell there at the chapter's
  end, and wouldn't have at the end of the chapter before.

## Rules of the picture
- A chapter's cutaway is at the first time that begins a paragraph in it.
- Every place but the street is shaded: none for no smell at all, faint for less than an ordinary nose would
  notice, plain for enough, and strong for at least ten times that. It's the ordinary nose of the story's
  reports. People have their own, so she finds out in a room that's only faint.
- The elevator is shaded as one place, from the bottom of its shaft to the top. Bedrooms that the
  simulation doesn't have aren't drawn.
- The chart's ties go by the name as printed, so "Mr. Voss" comes before "Mrs. Lim". It runs to his arrival,
  or to the last kindness or finding-out if that's later.
- A caption has up to five words.
- An objection is at the minute when the objector smelled it, and shares that mark and its hover text. An
  arrow shares the hover text of the kindness that it leads to.
- The picture is 1,600 pixels wide, and grows taller on a busy evening. It needs no script and no other file.
- The picture doesn't choose its paper, and isn't turned to suit it.

## Rules of the files
- `--out` replaces a file that's already there.
- `--picture` may not name the story's file even if that doesn't exist yet. A pipe or a device counts as a file,
  so `--picture /dev/stdout` needs an `--out`.
