# Reviews

## 2027-01-08, of ee23ea7

### Bug: the browser's Back button brings back an older game, which then replaces the kept one

**Input.** All in one tab, in Chromium. It happened on both tries.

1. Play bowl 1 as far as its review. Mine scored 100.
2. Go to another site, and then open the game again by its address or a link.
3. Press "Back to bowl 1", and play on to the review of bowl 4. The bowls showed 100, 1, 1 and 0.
   Bowl 2 had 2,592 noodles, and I'd guessed 32.
4. Press the browser's Back button twice, which leads to the first visit.
5. Press "Next bowl", and reload.

**The right answer.** The tab's game still has four counted bowls and 102 points, and the welcome
offers "Back to bowl 4". README.md says that each tab keeps its game until its bill is shown, that a
counted bowl is never lost or changed by a reload, and that there's no second look or second guess.
Only "Start cooking" and "Take a lesson" are meant to end a kept game, and I pressed neither.

**What it did.** Step 4 showed the review of bowl 1, with one bowl and 100 points, and no warning.
After step 5, the welcome offered "Back to bowl 2", and bowls 2 to 4 were gone from the kept game.
Bowl 2 was served again with the same 2,592 noodles. I guessed 2,500, and its 1 point became 100.
Pressing Forward twice did still show the four bowls, but nothing tells a player so.

### For the owner to decide

README.md names each of these gaps, and I tried them.

- **Should the player be told when the game can't be kept?** I filled the tab's storage during bowl
  2, finished that bowl, and reloaded. Both bowls were gone, though the first had been kept, and
  nothing had warned me. The page does warn when it can't save the sound switch.
- **May a game be copied or edited?** A copy of the tab offers the same game, so a player could see
  a count in one and then guess it in the other. Editing a kept guess from 150 to 200 turned 23
  points into 31. Either could only flatter the player's own best score.

### What else I tried, with no bug found

I drove the built site in Chromium, and not on a real phone.

- 26 whole games and lessons on three screens, with the clock sped up, and 248 reloads in routines,
  questions, counts and reviews. About a quarter of the guesses were 5 or 10,000,000. Every count,
  stop, score, special, trouble and best game agreed with a model that I wrote from README.md.
- Kept text that was empty, cut short or deeply nested, or had a wrong count or a missing bowl. Each
  gave the plain welcome. With all storage blocked, a game played to its bill.
- A count of 9,565,938, which dropped no frames, a double click on "Back to bowl" on six screens,
  turning the screen during a routine, and the focus after the sound switch and after Escape.

One blemish: at 667×331, "Move by move" opens with its title and column headings scrolled out of
sight.
