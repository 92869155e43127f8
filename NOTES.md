# Notes

## Open questions about the spec
- How much is "enough kept back for two"? It's taken to be at least one whole piece each.
- What if she guesses more helpers than there are pieces to spare? She can't: he always buys a fruit
  with a piece for everyone in the cast, and two over.
- Are the stapler, the other elevator and the drains in every story? They're taken as examples, since
  each seed is to bring different mercies. Each is the likeliest answer to its trouble.
- How far does a sound carry? Any distance: from the fourth floor they hear a finger drawn down a piano
  string in the lounge (seed 55), and she may give a saucer for it. A limit would mean fewer saucers.
- Can he overhear a whisper? It's taken that he can't, even when the doorman telephones about the durian
  from the porch where they both stand (seed 8). Otherwise the teller would have to wait till he'd gone.
- Must lines that are drawn apart agree in small things? They needn't. She lets him "get to the last
  button" of a cardigan that he laid in her lap (seed 1), a hotel guest goes home by tram (seed 0), and the
  pianist does another kindness between losing the stool and sitting down (seed 1010). Otherwise the lines
  would have to be paired, and the furniture followed.
- May a fix change a seed's story? It's taken that it may, so rule 7 holds for one version of the program.

## Rules that must always hold
1. Nobody reacts before the smell or a whisper has reached them, and nobody whispers what they don't know.
2. The smell comes only from the fruit, and travels only by doors, stairs, the elevator and the ducts.
3. Every thank-you answers something that its receiver really did, and each helper she can guess gets one saucer.
4. The fruit always arrives, and at least two pieces are kept back for the couple.
5. She smells it while he's still four floors below.
6. His account alternates with what really happened, and he never finds out.
7. The same seed always writes the same story.
8. The reported climb never goes down or repeats itself.
9. The story never says that the smell has climbed only so far when someone higher up has already smelled it.

## Other rules
- Only staff whisper, and only to staff. Guests and the manager find out by their own noses.
- Someone who found out by a whisper is never said to smell the fruit as they help.
- Someone who is stuck, like the doorman on his screw, whispers only for help of their own, unless nobody
  else knows.
- The manager and the complaining guest object when they smell it. Once they've been put off, and nothing
  is keeping them busy, either may be the one who helps him at her door.
- A kindness that can cause trouble does so three times in four, and that may go on after he has arrived.
- She can guess a helper from his account, or from what she heard, saw or smelled in her room. If she can
  guess several of one person's kindnesses, her note is about the last.
- His account stops when he arrives, so she can't guess a later deed from it, except by way of its cause.
  Nothing comes to her up the duct unless it's done at least two minutes before the damper is closed.
- He smells the cook's onions only if he's in the lounge or the lobby when they're put on.
- A helper with a saucer gives half to one without, who cleared up after them. It comes out of the
  helper's piece, and never the couple's.
- The first chapter that ends at or after the minute when she smells it reports the fourth-floor duct,
  even if it has no other news, and no other report names that duct. An earlier report may name a lower
  one. Lower ducts and rooms are reported when an ordinary nose would notice the smell there.
- A chapter with no new room or duct has no report.
- `--out` replaces a file that's already there.
- A story is ASCII text, 72 columns wide. There are no pictures or sound.
