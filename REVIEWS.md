# Reviews

The bugs below have been fixed, and the owner has settled the questions. README.md says what holds now. The test of which answer a rival doubts is still missing.

## 2027-01-08, at bda5b79

**No bug found.**

### For the owner to decide

README.md names both of these, so neither counts as a bug.

1. **Should the host shuffle early, to avoid a held-back question?** The ticket says that it never asks one "when it could have asked another". With the ticket's list R remembered, play a game of 8 with seed 5. Question 8 is "How many aces will there be?", which is held back, though two of the other nine are unasked and would suit a fresh deck. The host skips those two because they don't suit the 22 cards that are left. With R and seeds 0 to 199, that happened in 36 games of 8, and never in the first four questions. Shuffling would avoid all 36, but those decks would last for fewer than four questions.
2. **Is it all right that a phone's buzzers may be off the screen?** Seat four people in a window of 390 × 664. On "Which suit will be rarest?", the buzzers of seats 3 and 4 start below the bottom edge. At 360 × 640, on "How many hearts will there be?", all four do. Each question opens scrolled to the top, with the clock running half a second later. And a swipe to scroll is a buzz if it starts on a buzzer: one before any card, with no answer after it, cost Player 1 100 points.

### What was tried

All of it was in Chromium, on the site from `stet build`, except that the seeded games were in a scratch test.

- **The proved rules.** 36 games, of all three lengths, with none to four people pressing keys at random. They had 252 questions, and all 17 came up. A model written separately agreed with every count, percentage, unseen chart, right answer, stated skip, score, judgment and list of recent questions. No rival buzzed or doubted below its limit, and no held-back question was asked while another suited the deck.
- **What's remembered.** Storage that's full or blocked, over 20 deals and with trips to another tab. Two tabs at once, and a page brought back by Back after another had dealt. Nonsense saved as the recent questions, up to 3 MB. Names with emoji, Hebrew and an input method.
- **Play.** Esc again and again through both dialogs, keys in and just after a pause, Caps Lock, the number pad and a Russian key. Declining a reload and Back. Double clicks and taps on dealing and quitting. A six-second turn took 6.0 seconds.
- **The screens.** The table, pause, replay and final scores at sizes from 320 × 568 to 1280 × 720, with three doubts of one answer, a shared win and the final table sorted.

Not tried: other browsers, a real phone, and how the sounds sound. The browser's question before a reload stops the clock, and a headless browser can't show whether the cards are in view behind it.

### What's called proved

In a scratch copy, these three slips together still left all 211 claims proved. The committed code has none of them, and README.md now says that those parts are only tested.

- `Recent.has` says no whenever eight questions are remembered, so nothing is held back. The claims use that same function.
- Each card after the first starts with 1.9 seconds already gone. The claims fix a timer's length, but not where it starts.
- The wait before the first card depends on the right answer. The proof about hidden cards starts from two tables whose timers already agree.

A fourth slip passed all 220 tests, and no claim speaks of it: a game that has a rival doubt the first answer that's over its limit, and not the least likely. The committed page chose rightly in all 45 doubts by a rival that had several taken answers to pick from. README.md now names that gap, which a test should close.

## 2027-01-08, second review, at dde6ebd

**Two small bugs, both in what the page draws.** Neither changes a score or a count.

### Bugs

1. **The podium shows a final score of −1200 as "−120".**
   - Input: in a window of 768 × 1024, play a game of 12 alone. As each question opens, press Q and give no answer.
   - Right answer: "−1200", since README.md says that the final standings have each seat with its score.
   - What it did: the last digit is cut off cleanly, so Player 1 came last with "−120", behind Hare with "−330". No other place on that screen gives the score.
   - At 320 × 568, −1100 and −1200 read as "−110" and "−120" too, and at 360 × 740 they don't fit either. They fit at 430 × 900 and 1280 × 720. It takes a score of −1000 or less, which eleven wrong answers before any card would give. The font was DejaVu Serif, which the style sheet names, and a narrower one may lose less.
2. **With high-contrast colors, a replay's bars show the opposite of each chance.**
   - Input: turn on forced colors, as a Windows contrast theme does. I used Chromium's emulation, both light and dark. Play any question, and click the tenth card in its replay.
   - Right answer: a full bar for the answer at 100%, and empty ones for those at 0%, as in ordinary colors.
   - What it did: "Even", at 100%, had no bar, and "Odd" and "A tie", at 0%, had full ones. In another replay, an answer at 32% had a bar of 68%. The figures beside them are right.
   - In that mode the answers' names also lose their colors, so nothing says which line of the graph is which. At the table, the bar that counts down to the next card can't be seen.

### For the owner to decide

1. **Should a replay's mark stay over the card at which its buzz was made?** Marks are moved sideways on purpose, to keep them apart, but nothing ties one to its card, and README.md doesn't mention it. Seat four people, and press Q 1 D X U G before any card, and then O 6 after card 1. Player 4's doubt is drawn over card 2 at 1280 × 720, and over card 3 at 390 × 844. It's common: with one person answering early and at random against three rivals, at 1280 × 720, 49 of 72 replays had a mark nearer to another card than to its own. The sentences beside the graph give the right card.
2. **Should a tap on an answer count for whoever has the turn?** README.md says that it does. On a shared tablet, Player 2 buzzed just after Player 1, and tapped an answer. It became Player 1's, with 100 of their points at stake and no way to take it back.
3. **Should the number pad work with Num Lock off?** README.md warns only of Shift. With Num Lock off, Player 1 buzzed and pressed the pad's 1. Nothing happened, and their time ran out with 100 at stake.

### What was tried

All of it was in headless Chromium, on the site from `stet build`. The long games ran on a simulated clock.

- **Games by mouse and touch.** 16 games of 12, with 393 buzzes and doubts, each in a different window from 568 × 320 to 3440 × 1440, including tablets and phones on their sides. A judge written separately agreed with every right answer and every person's score. Nothing ran off the side, no button was covered, and no answer or buzzer moved by more than 16 pixels during a question. Pointing at the graph chose the right card. The first review's buzzers below the bottom edge also turned up at 667 × 375 and 800 × 480.
- **Fingers and focus.** Three buzzers held at once, an answer tapped meanwhile, a finger resting on an answer, a swipe across one, and a broad tap on a disabled Doubt button. Keys after the focused button is disabled, Ctrl, Alt and Meta, and the other mouse buttons. Double clicks and taps on "Change seats".
- **The clock.** A pause 10 ms before a turn ends, and 1 ms before a replay. About 200 pauses in one turn still left it six seconds long. With the processor six times slower, a deal took at most 0.3 seconds, and a turn took 6.2.
- **What's remembered.** Saved seats that are nonsense, cut short, missing a field or have an extra one. Names with markup, control characters, half an emoji or only spaces, each through a reload.
- **A long sitting.** Ten games of 12 in one tab, with sound on. There was no error, and the heap went from 4 MB to 5.

Not tried: other browsers, a real phone, a screen reader, and how the sounds sound. As the issue asked, I didn't check again what README.md calls proved.
