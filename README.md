# Buzz Before You Know

This is a card quiz for one to four people at one keyboard, and a test of how early you dare to bet. The host asks about ten hidden cards, such as which suit will be most common. They turn over one by one, and the prize falls as the answer gets clearer. If you buzz early you may be wrong, and if you wait, someone else may take the answer. Rivals fill the empty seats. After each question, a replay graphs every answer's true chance at every card, so you can see whether you were wise or lucky.

## Play a first question

The game is a web page written in Stet. With Stet and Node 22.15 or later installed, run this in the project's folder:

    stet run --watch

1. Open the address that it prints. In the lobby you are Player 1, and your rivals are Hare, Fox and Owl.
2. Click **Deal the cards**. A question appears, with ten cards face down and a prize of 100.
3. Wait a second, and press **Q** to buzz. The host says "Player 1, pick your answer!"
4. Press **1** to take the first answer. Your desk shows "±100".
5. Watch the cards turn. After the tenth, your score is 100 if that answer is right, and −100 if it isn't.
6. The replay opens. Point at its graph to see the chances at any card, and then click **Next question**.

The shuffle is random, but these steps work for any first question. To bring in a friend, take a rival's seat in the lobby. Each seat has its own keys, and **Esc** pauses.

| Seat | Buzz | Doubt | First answer to fifth |
|-|-|-|-|
| 1 | **Q** | **W** | 1 2 3 4 5 |
| 2 | **Z** | **D** | X C V B N |
| 3 | **M** | **U** | G H J K L |
| 4 | **P** | **O** | 6 7 8 9 0 |

## The rules

Each rule is given once, as either proved or only tested. A **proved** rule holds in every game, apart from what's [taken on trust](#what-is-taken-on-trust). A rule that's **only tested** has been tried on examples. The proofs cover the game and not the page around it, so key presses, touch, passing the clock's time and the lobby's choices to a game, and all that the page draws are only tested.

### Buzzing

You have one buzz for each question. You can use it to take a free answer, or to doubt one that someone has taken.

Proved:

- The prize starts at 100, and each card takes 10 off it.
- A person's buzz gets the turn if a card is hidden, an answer is free and nobody is choosing. They then have six seconds to take any free answer. Someone who plays alone can take one without buzzing first.
- Whoever buzzes first keeps the turn until they pick or their time is up, and no card turns meanwhile.
- The right answer wins the prize that was showing at the buzz. A wrong answer, or none, loses as much.
- Only one player can have each answer. Picking a taken one does nothing, except in a turn to doubt.
- Nobody buzzes twice, buzzes after the last card or changes a pick, and a buzz of one kind never becomes the other.

### Doubting

To bet against a taken answer, press your seat's doubt key or button, even if you play alone, and then pick the answer.

Proved:

- A person's doubt gets a six-second turn just when doubts are allowed, they have their buzz, a card is hidden, an answer is taken and nobody is choosing. No answer has to be free.
- They can then doubt any taken answer, even one that others have doubted, and no free one.
- With doubts off, neither a person nor a rival ever doubts.
- A doubt wins half the prize that was showing if the answer is wrong. It loses as much if the answer is right, or if none is picked.
- A pick changes only the picker's buzz, and what a buzz pays depends on nobody else's. So a doubt costs the answer's holder nothing.

Only tested:

- "Allow doubts", in the lobby, starts on. With it off, nothing else in the lobby or the game mentions doubts.

### Rivals

| Rival | Nerve | Limit for a doubt |
|-|-|-|
| Hare | 45% | 60% |
| Fox | 55% | 70% |
| Owl | 65% | 80% |
| Tortoise | 80% | 95% |

Proved:

- A rival knows the exact odds. It buzzes for, and takes, only a free answer whose chance is above its nerve.
- If there's no such answer, it doubts a taken one whose chance of being wrong is above its limit, and no other. Given several, it picks the least likely, or the first listed of equals.
- No card turns while a rival with a buzz left has an answer to take or to doubt, and a rival never buzzes and then picks nothing.

Only tested:

- The nerves and limits are those in the table, and rivals take a set time to react and to choose. Each figure is tried from both sides.
- A game gives a rival all of the taken answers to pick its doubt from.

### Pace

Proved:

- Unless someone buzzes, a card turns just when its timer is up.
- No card's timer is shorter than the chosen pace while a person could still win. They could if they have their buzz left, and either a free answer is possible or they may doubt one that isn't certain. So if such an answer is taken during a hurried card, that card gets its full time back.
- The first card's timer has an extra 2.5 seconds to read the question, and 2.5 more just when the host names a skipped one.

Only tested:

- A card gets the whole of its timer, which is five seconds at the Gentle pace, three at Steady and two at Brisk.
- The cards do speed up once no person has anything left to win.

### Questions and chances

Proved:

- For each of the 17 questions and any ten cards, the words of exactly one answer are true, and that's the one that scores. A tie is offered wherever one is needed.
- Each answer's count, at every card, is what you'd get by dealing the unseen cards in every possible order. From a fresh deck that's 57,407,703,889,536,000 deals, so the page takes shortcuts, which change nothing.
- The counts add up to all of the possible deals, and none is negative. After the last card, the one deal that's left is the right answer's.
- A chance is written as the nearest whole percentage, except that only the impossible is "0%" and only the certain is "100%". The others at each end are "<1%" and ">99%".

### The deck

Used cards stay out for a while, so it pays to watch the chart of unseen cards.

Proved:

- Each hand comes from all 52 cards, or from just those that the hand before it left. So no card comes back before a shuffle.
- A deck lasts for four questions. The host shuffles sooner only if it would have to skip every unasked question, and never just to avoid a recent one.

Only tested:

- A shuffle mixes the cards.
- Beside the chart are the unseen totals of each kind that the question is about, and of "Others" if any of the 52 cards is of none of those kinds.

### Skipped questions

Proved:

- The host skips a question just when its favorite starts out above 50%, the point at which a blind buzz would pay. Any other question *suits* the deck.
- The host always has a question to ask. Fifteen suit a fresh deck, it can't run out in a game of up to that length, and the lobby offers none longer.
- Of the questions just skipped, the host names the first that it hasn't yet named in this game. So it names none twice, and a new game starts afresh.

Only tested:

- A game gets its list of skips from the host.
- "And 2 more like it" counts all of the others just skipped. If the host has named them all before, it speaks only of the deck.
- A skipped favorite that rounds to 50% is called "just over 50%".

### Recent questions

The host holds back the questions that you've just had, in any game.

Proved:

- The recent questions are the last eight different ones. When one is added, or added again, it becomes the newest, and the last seven of the others stay.
- A game holds back the same questions from its start to its end, and never opens with one.
- It asks one only if each of the others has been asked in that game, or doesn't suit the deck. With eight of the 17 held back, a game of 12 asks at least three of those.

Only tested:

- A question is added as soon as its cards are dealt, even if the game is then quit or the page is reloaded. One that the host skips isn't added, and nor is one whose replay you look at.
- A new game holds back those that the browser remembers as it begins. The other questions come in a random order.
- If none are remembered, or they can't be read, nothing is held back. If they can't be saved, the page says nothing, and keeps them until it's reloaded.
- The browser remembers the seats and options too, under a different key, so remembering questions never changes them. That's tried with two tabs, with nonsense saved and with the storage full.

### Scores and replays

Proved:

- A game's players, pace and length, and whether it allows doubts, stay as they were given.
- No question is asked twice, and the game ends only after the chosen number have been played to their last cards.
- A score is the sum of its questions' points, and a question that's over never changes.
- The final standings have each seat once, with its name and score, from highest to lowest. The winners are those whom nobody has beaten. Each score is split into judgment and luck, which add up to it.
- A replay judges a buzz by its chance of winning, which for a doubt is the chance that the answer was wrong. One that could go either way is "Well judged" or "Unlucky" just when that chance was above a half, and "Lucky!" or "Against the odds" just when it was below.

Only tested:

- A game has 4, 8 or 12 questions.
- Which of its two verdicts a buzz gets depends on whether it won. Of the buzzes at one card, a replay tells the doubts last.
- Judgment is what a player's buzzes were worth at their chances of winning. In the final table a doubt counts as a buzz, and as right if it won.
- Each buzz has a mark on its answer's line, over the card at which it was made. Marks that would cover each other go one above another, and a thin line joins each to its point. A doubt's mark is square and has a question mark, whether it won or lost. That's tried on random buzzes.
- Pointing at the graph, or moving the slider, shows the counts at any card.

### Keys and touch

Proved:

- When several people play, the game assigns keys to answers only from the row of whoever has the turn. So no seat's key picks an answer for another seat.
- In a person's turn to doubt, only the taken answers have keys.

Only tested:

- The rows are those in the table above, and a key does what it's assigned to. An answer key that's pressed out of turn does nothing, then or later.
- Someone who plays alone has 1 to 5 from any seat.
- A key that types no Latin letter or digit, under Shift or in another alphabet, goes by its place on a US keyboard.
- You can also click or tap, and that answers for whoever has the turn, whoever's hand it is.
- The lobby, the table and the pause show each person's keys. When several people play, the answers show keys only during a person's turn.

### Pausing and quitting

Only tested:

- Leaving the window during a question pauses it, as Esc does. Pauses are unlimited.
- As a question appears, and after a pause, the clock and the buzzers wait for half a second, so that a double click costs nothing. Someone who was choosing can answer by key at once.
- After a pause, the table stays covered until the clock runs again. With pauses at random moments, it's in view for just as long as the clock allows. A replay has no clock, so it comes back at once.
- "Quit this game", in the pause, asks first, and a double click on it never ends a game. Esc or "Keep playing" goes back to the pause, with the table still covered and the clock stopped.

### Nothing gives away a hidden card

Proved:

- Take two tables with the same question and the same time on the clock, which differ only in where the unseen cards lie. Until different cards turn up, they have the same odds and totals, and their cards turn at the same pace. Their rivals buzz and doubt at the same moments for the same answers. They accept the same buzzes, doubts and answers, and the same sounds are chosen.

Only tested:

- Nor does the host's choice of question, the wait before the first card or anything that the page draws depend on a hidden card, at any card or on any deck. The tests compare twin games, which start with the same cards, have different answers and allow doubts.
  - For the 15 questions that suit a fresh deck, the twins' words are compared every half second, up to the ninth card. Rivals doubt in these games.
  - For "How many hearts will there be?", their words, elements, classes and styles are compared at each card from none to nine, on decks of 52, 42, 32 and 22 cards. On the first two, there's a twin that parts ways at each card. Two other questions get that comparison on a fresh deck, one of them only at the fourth card. A person doubts in two of these games.

### Windows and colors

Only tested:

- In a window of at least 360 × 640, or 667 × 375 on its side, nobody has to scroll to buzz, doubt or answer. The question, the prize, the ten cards, the prompt, every answer and each person's buttons stay wholly in view, and those buttons and the answers are at least 40 pixels each way. That's tried with all 17 questions in four small windows, with the fullest tables in windows up to 2560 × 1080, and with some random games.
- In a small window, the cards shrink to fit, an answer shows its doubters by their portraits alone, and the chart of unseen cards goes below the seats, where it may need scrolling.
- Every score is shown whole. A long one shrinks to fit, and on a narrow desk it takes the portrait's place. That's tried with each length from −1200 to 1200, on the desks and the podium, in windows from 320 pixels wide.
- With high-contrast (forced) colors, a replay's bars still show its chances, each line has its own dashes, and each answer's name has a sample of its line. That's tried on one replay, in both themes.

## What is taken on trust

- What each question's words mean is written out in rules/meanings.stet, apart from the code that judges them. The proofs take that file on trust, so a new question needs an entry there, and a careful reading.
- The proofs rely on two things that are only tested. One is that 15 questions suit a fresh deck, which is counted as the page is built. The other is telling whether a question is among the recent ones.
- The proofs don't rule out a crash, such as an overflow, apart from the host's running out of questions. A test plays the longest game on the page to look for one.
- The tests check that sounds play without an error, and not how they sound.
- Stet's compiler and prover are trusted, and so is the browser. Stet's pages are experimental, and this one has been tried only in Chromium.

## Limits

- Games aren't saved. The browser asks before you reload or leave in the middle of one, but it's lost if a phone discards the tab. The final scores and replays go with any reload.
- The clock counts ticks, so it drifts on a slow machine, where six seconds may take nearer seven.
- In a window that's smaller than those above, the buzzers may need scrolling.
- A buzzer acts as it's pressed, so a swipe that starts on one is a buzz.
- The number pad needs Num Lock. Shift can silence it too, since its keys may then send End or an arrow, and not an answer.

## The code

    stet prove             # proves the claims
    stet test              # runs the tests, some of which need Chromium
    stet test --scripts    # also runs test/, which checks high-contrast colors
    stet release           # writes the site to site/dist

| In site/src | What it has |
|-|-|
| rules/ | The game, with no vars or views. Start with questions.stet, counting.stet and rounds.stet, and then read play.stet and games.stet |
| rules/meanings.stet, rules/proofs/ | What each question's words mean, and the longer proofs. These never run |
| session.stet, seeds.stet, preferences.stet | The game in progress, where its shuffles come from, and what's remembered |
| keys.stet, sound.stet | The keyboard and the sounds |
| views/ | The screens, with each one's styles beside it |
| helpers.tests, rules/helpers.tests | What the tests of the page share, and what those of the rules share |

A module's tests are beside it. Those that span the page are named for their subject, as window_sizes.tests is.

The page uses Stet's look, icons, dialog, tabs, shortcuts and data_table. It leaves out tooltips for the graph, since the counts beside it have to stay in view, and work by touch. A doubt's mark has a plain "?", since the icon's ring leaves it too small to read on a phone. The question before quitting is an AlertDialog and not `dialog.confirm`, since it has to ignore a held key, and keep "End the game" away from where Quit was.
