# Reviews

## 2027-01-08, of ee23ea7

### Bug: the browser's Back button brings back an older game, which then replaces the kept one

**Input.** All in one tab, in Chromium. It happened on both tries.

1. Play bowl 1 as far as its review. Mine scored 100.
2. Go to another site, and then open the game again by its address or a link.
3. Press "Back to bowl 1", and play on to the review of bowl 4. The bowls showed 100, 1, 1 and 0.
   Bowl 2 had 2,592 noodles, and I'd guessed 32.
4. Press the browser's Back button twice, which leads to the first visit.
5. Press "Next bowl", and reload.

**The right answer.** The tab's game still has four counted bowls and 102 points, and the welcome
offers "Back to bowl 4". README.md says that each tab keeps its game until its bill is shown, that a
counted bowl is never lost or changed by a reload, and that there's no second look or second guess.
Only "Start cooking" and "Take a lesson" are meant to end a kept game, and I pressed neither.

**What it did.** Step 4 showed the review of bowl 1, with one bowl and 100 points, and no warning.
After step 5, the welcome offered "Back to bowl 2", and bowls 2 to 4 were gone from the kept game.
Bowl 2 was served again with the same 2,592 noodles. I guessed 2,500, and its 1 point became 100.
Pressing Forward twice did still show the four bowls, but nothing tells a player so.

### For the owner to decide

README.md names each of these gaps, and I tried them.

- **Should the player be told when the game can't be kept?** I filled the tab's storage during bowl
  2, finished that bowl, and reloaded. Both bowls were gone, though the first had been kept, and
  nothing had warned me. The page does warn when it can't save the sound switch.
- **May a game be copied or edited?** A copy of the tab offers the same game, so a player could see
  a count in one and then guess it in the other. Editing a kept guess from 150 to 200 turned 23
  points into 31. Either could only flatter the player's own best score.

### What else I tried, with no bug found

I drove the built site in Chromium, and not on a real phone.

- 26 whole games and lessons on three screens, with the clock sped up, and 248 reloads in routines,
  questions, counts and reviews. About a quarter of the guesses were 5 or 10,000,000. Every count,
  stop, score, special, trouble and best game agreed with a model that I wrote from README.md.
- Kept text that was empty, cut short or deeply nested, or had a wrong count or a missing bowl. Each
  gave the plain welcome. With all storage blocked, a game played to its bill.
- A count of 9,565,938, which dropped no frames, a double click on "Back to bowl" on six screens,
  turning the screen during a routine, and the focus after the sound switch and after Escape.

One blemish: at 667×331, "Move by move" opens with its title and column headings scrolled out of
sight.

## 2027-01-08, a second look, of 2527726

I found two small bugs, both in what's shown. Neither changes a count or a score. The code is the
same as at the review above, so its bug, which is worse, and its questions are still open.

### Bug: with the browser's text set larger, the bill's words run over each other

**Input.** Set Chromium's font size to 24 pixels ("Very large"), in a window of 768×900. Look at a
bill, and at the welcome after a reload during a game.

**The right answer.** The bill can be read, and "every button stays inside its panel's padding", as
README.md's rules say.

**What it did.** The list of moves was drawn over "On a typical bowl, your gut ran 4.6× behind the
noodles", and its last move was drawn on "Play again". On the welcome, "Take a lesson" ran through
the padding to the panel's edge. The buttons were wrong at each width that I tried from 721 to 800.
With 20-pixel text that was so only for the welcome at 721, and with 16-pixel text never.

### Bug: on a phone, one of the close-up's labels hides the end of another

**Input.** At 320×568, let a count of over 9,000,000 finish. That was 1 of 1,080 seventh bowls that
I had the game make up. I played that one from a kept game, and it makes 9,139,392. It starts with
4: thirds, toss, thirds, fold, toss, fold, toss, toss, fold, toss, thirds, thirds, fold, fold,
thirds, join, thirds, fold, fold, cut, thirds, toss, thirds, thirds, thirds, thirds, join, thirds.

**The right answer.** Each of the nine full sheaves reads "1,000,000". README.md says that no word
on a finished close-up on the smallest phone is under a label.

**What it did.** The top left label read "1,000,0" and a sliver, with the rest under its neighbor.
It was cut short at 375×667, 667×331 and 844×340 too. Counts from 900,001 to a million, which were
48 of the 1,080, lost about two pixels. This was in DejaVu Sans, which is the system's font here and
is wide. In Liberation Sans the label could be read, so a real phone may do better.

### For the owner to decide

- **Should the page support high-contrast mode?** With forced colors, the slider has no track and
  the bill has no bars. The thumb, the marks and the figures remain, and the game can be played.

### What else I tried, with no bug found

I drove the release build in Chromium, and not on a real phone. Nobody has yet listened to it.

- **The best score.** A tab that was frozen, or was left and brought back by the Back button, didn't
  overwrite a better score from another tab. A damaged score was replaced. With storage full, the
  bill had the right best game and the page warned of it. The copied result was right.
- **4,860 routines,** for every bowl and special. Each count agreed with my own arithmetic, and each
  special came up at least half as often again as usual.
- **The canvas's words,** for 180 bowls of games and lessons on four screens, with near and wild
  guesses. None on a graph overlapped another or left the canvas. I also tried close-ups of 48
  counts on two phones, one for each length and first digit.
- **Slips of the hand.** A held Enter didn't skip the count, and a double tap on "Close" didn't
  press "Next bowl" beneath it. A drag that strayed off the slider locked in the figure shown.
- **A slow or long session.** With the processor slowed six times, all 30 moves of a seventh bowl
  showed in order, for 467 to 533 ms each. The page's heap was about 4 MB after eight games and
  lessons, and barely grew in 40,000 frames at a review.
- **"Move by move"** scrolls by keyboard, and fits counts in the millions at 320 pixels wide. The
  final question doesn't give the count away to a screen reader.
