# Reviews

## 2027-01-08, at bda5b79

**No bug found.**

### For the owner to decide

README.md names both of these, so neither counts as a bug.

1. **Should the host shuffle early, to avoid a held-back question?** The ticket says that it never asks one "when it could have asked another". With the ticket's list R remembered, play a game of 8 with seed 5. Question 8 is "How many aces will there be?", which is held back, though two of the other nine are unasked and would suit a fresh deck. The host skips those two because they don't suit the 22 cards that are left. With R and seeds 0 to 199, that happened in 36 games of 8, and never in the first four questions. Shuffling would avoid all 36, but those decks would last for fewer than four questions.
2. **Is it all right that a phone's buzzers may be off the screen?** Seat four people in a window of 390 × 664. On "Which suit will be rarest?", the buzzers of seats 3 and 4 start below the bottom edge. At 360 × 640, on "How many hearts will there be?", all four do. Each question opens scrolled to the top, with the clock running half a second later. And a swipe to scroll is a buzz if it starts on a buzzer: one before any card, with no answer after it, cost Player 1 100 points.

### What was tried

All of it was in Chromium, on the site from `stet build`, except that the seeded games were in a scratch test.

- **The proved rules.** 36 games, of all three lengths, with none to four people pressing keys at random. They had 252 questions, and all 17 came up. A model written separately agreed with every count, percentage, unseen chart, right answer, stated skip, score, judgment and list of recent questions. No rival buzzed or doubted below its limit, and no held-back question was asked while another suited the deck.
- **What's remembered.** Storage that's full or blocked, over 20 deals and with trips to another tab. Two tabs at once, and a page brought back by Back after another had dealt. Nonsense saved as the recent questions, up to 3 MB. Names with emoji, Hebrew and an input method.
- **Play.** Esc again and again through both dialogs, keys in and just after a pause, Caps Lock, the number pad and a Russian key. Declining a reload and Back. Double clicks and taps on dealing and quitting. A six-second turn took 6.0 seconds.
- **The screens.** The table, pause, replay and final scores at sizes from 320 × 568 to 1280 × 720, with three doubts of one answer, a shared win and the final table sorted.

Not tried: other browsers, a real phone, and how the sounds sound. The browser's question before a reload stops the clock, and a headless browser can't show whether the cards are in view behind it.

### What's called proved

In a scratch copy, these three slips together still left all 211 claims proved. The committed code has none of them, and README.md now says that those parts are only tested.

- `Recent.has` says no whenever eight questions are remembered, so nothing is held back. The claims use that same function.
- Each card after the first starts with 1.9 seconds already gone. The claims fix a timer's length, but not where it starts.
- The wait before the first card depends on the right answer. The proof about hidden cards starts from two tables whose timers already agree.

A fourth slip passed all 220 tests, and no claim speaks of it: a game that has a rival doubt the first answer that's over its limit, and not the least likely. The committed page chose rightly in all 45 doubts by a rival that had several taken answers to pick from. README.md now names that gap, which a test should close.
