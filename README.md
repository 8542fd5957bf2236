# Buzz Before You Know

A card quiz for one to four people at one keyboard. The host asks about ten hidden cards, such as which suit will be most common. They turn over one by one, and the prize falls as the answer gets clearer. Four rivals with different nerves fill the empty seats, and after each question a replay graphs every answer's true chance at every card.

It's a web page written in Stet. Stet's pages are experimental, and this one has been tried only in Chromium.

    stet run --watch       # serves it, and prints the address (needs Node 22.15 or later)
    stet prove             # proves the claims
    stet test              # runs the tests, some of which need Chromium
    stet test --scripts    # also runs test/, which checks high-contrast colors
    stet release           # writes the site to site/dist

## How to play

Take your seats and deal. Buzz or doubt, and then press your answer's key within six seconds.

| Seat | Buzz | Doubt | First answer to fifth |
|-|-|-|-|
| 1 | **Q** | **W** | 1 2 3 4 5 |
| 2 | **Z** | **D** | X C V B N |
| 3 | **M** | **U** | G H J K L |
| 4 | **P** | **O** | 6 7 8 9 0 |

An answer key works only during its own seat's turn, and otherwise does nothing, then or later. Someone who plays alone has 1 to 5 from any seat, and needn't buzz first. You can also click or tap, and that answers for whoever has the turn, whoever's hand it is. The lobby, the table and the pause show each person's keys. When several people play, the answers show keys only during a person's turn.

**Esc** pauses, and so does leaving the window during a question. A key that types no Latin letter or digit, under Shift or in another alphabet, goes by its place on a US keyboard.

- A game has 4, 8 or 12 questions. A card turns every five seconds at the Gentle pace, three at Steady and two at Brisk, or sooner once no person has anything left to win.
- The prize starts at 100, and each card takes 10 off it.
- You have one buzz for each question. A right answer wins the prize that was showing when you buzzed. A wrong answer, or none, loses as much.
- Only one player can have each answer, so whoever waits may find it taken.
- As a question appears, and after a pause, the clock and the buzzers wait for half a second, so that a double click costs nothing.
- Pauses are unlimited, but the table stays covered until the clock runs again. Someone who was choosing can answer by key at once.
- "Quit this game", in the pause, asks first, and a double click on it never ends a game. Esc or "Keep playing" goes back to the pause, with the table still covered and the clock stopped.
- Used cards stay out for up to four questions, so it pays to watch the chart of unseen cards. Beside it are the unseen totals of each kind that the question is about, and of "Others" if any of the 52 cards is of none of those kinds.
- Rivals know the exact odds, but never the hidden cards. Each buzzes when an answer's chance passes its nerve: Hare 45%, Fox 55%, Owl 65% and Tortoise 80%.

In a replay, each buzz has a mark on its answer's line, over the card at which it was made. Marks that would cover each other go one above another, and a thin line joins each to the point where it belongs. Point at the graph or move the slider to see the counts at any card. With high-contrast (forced) colors, each line has its own dashes, and each answer's name has a sample of its line.

The final scores are split into judgment and luck. The browser remembers the seats and options.

### Recent questions

The host holds back the questions that you've just had.

- The browser remembers the last eight different questions that were asked, in any game. When another is asked, or one of them is asked again, it becomes the newest, and any beyond eight are forgotten, oldest first.
- A question counts as asked as soon as its cards are dealt, even if the game is then quit or the page is reloaded. One that the host skips doesn't count, and nor does looking at a replay.
- Every game holds back the questions that were remembered when it began, until it ends. The host prefers all of the others, which come in a random order.
- A held-back question is asked only when none of the others that are left suits the cards. The host doesn't shuffle early to avoid one, since a deck lasts for four questions while any waiting question suits it.
- There are 17 questions, so with eight held back, a game of 12 asks at least three of those.
- If no questions are remembered, or they can't be read, nothing is held back. If they can't be saved, the page says nothing, and keeps them until it's reloaded.

### Doubts

You can use your one buzz to bet against an answer that someone has taken.

- A doubt needs a hidden card, a taken answer and nobody choosing. It's allowed when every answer is taken.
- Press your seat's doubt key or button, even if you play alone, and then pick a taken answer. Only those show keys, and a free one can't be picked. At any other time, picking a taken answer does nothing.
- The stake is half the prize that was showing. You win it if the answer is wrong, and lose it if the answer is right or you pick none.
- Several players can doubt one answer. Its holder keeps it, and wins or loses as before.
- The cards don't speed up while a person could still win by a doubt, which they can if they have their buzz left and a taken answer isn't certain. If such an answer is taken during a hurried card, that card gets its full time back.
- A rival doubts once a taken answer's chance of being wrong is above its limit: Hare 60%, Fox 70%, Owl 80% and Tortoise 95%. It picks the least likely, or the first listed of equals. If a free answer is above its nerve, it takes that instead.
- A replay's verdict on a doubt, and its judgment in the final scores, go by the chance that the answer was wrong. It counts as a buzz, and as right if it won. Of the buzzes at one card, a replay tells the doubts last.
- In a replay's graph, a doubt's mark is square and has a question mark, whether it won or lost.
- "Allow doubts", in the lobby, starts on. With it off, nothing else in the lobby or the game mentions doubts. The totals show either way.

## Limits

- Games aren't saved. The browser asks before you reload or leave in the middle of one, but it's lost if a phone discards the tab. The final scores and replays go with any reload.
- The clock counts ticks, so it drifts on a slow machine, where six seconds may take nearer seven.
- The smallest window is 360 × 640, or 667 × 375 on its side. In one that's smaller, the buzzers may need scrolling.
- In a small window, the cards shrink to fit, an answer shows its doubters by their portraits alone, and the chart of unseen cards goes below the seats, where it may need scrolling.
- A buzzer acts as it's pressed, so a swipe that starts on one is a buzz.
- The number pad needs Num Lock. Shift can silence it too, since its keys may then send End or an arrow, and not an answer.

## The rules that it keeps

**Chances come from exact counts of the cards still unseen.** These are proved:

- Each answer's count, at every card, is what you'd get by dealing the unseen cards in every possible order. From a fresh deck that's 57,407,703,889,536,000 deals, so the page takes shortcuts, and the proof is that they change nothing.
- The counts add up to all of the possible deals, and none is negative. After the last card, the one deal that's left is the right answer's.
- A chance is written as the nearest whole percentage, except that only the impossible is "0%" and only the certain is "100%". The others at each end are "<1%" and ">99%".

**Every question has exactly one right answer, with a tie offered where it's needed.** It's proved that for each of the 17 questions and any ten cards, the words of exactly one answer are true, and that it's the one that scores. What the words mean is written out in rules/meanings.stet, apart from the code that judges them. The proof takes that file on trust, so a new question needs an entry there, and a careful reading.

**The host skips a question whose favorite starts out too likely.** Here that means above 50%, the point at which a blind buzz would pay. It's proved that such a question can't be dealt, and that no other is skipped. A skipped favorite that rounds to 50% is called "just over 50%".

**The host names a skipped question once in a game at most.** Of those just skipped, it names the first that it hasn't named yet, and "And 2 more like it" counts all of the others just skipped. If it has named them all, it speaks only of the deck. It's proved that a game picks that skip to name and never the same one twice, that a new game starts afresh, and that the first card's timer has an extra 2.5 seconds just when one is named. The host's words, and that a game gets its list of skips from the host, are only tested.

**The host always has a question to ask.** A question *suits* a deck if the host wouldn't skip it, and 15 suit a fresh deck. It's proved that the lobby offers no longer game than that, and that the host can't run out in a game of up to that length. The 15 is counted as the page is built. The proofs take it on trust, and a test checks it.

**The host never asks a question that's held back when it could have asked another about the same deck.** It doesn't shuffle early to avoid one. These are proved:

- A game asks a held-back question only if each of the others has already been asked in that game, or doesn't suit the deck.
- A game's list of held-back questions stays the same from its start to its end.
- No game opens with a held-back question.
- Adding a question to the recent ones makes it the newest, and keeps the last seven of the others.

Telling whether a question is on the list is only tested, and the proofs rely on it. Saving and reading the list, adding each question as it's dealt and giving the list to a new game are only tested too. So is the random order of the other questions, and that an empty list changes nothing in a game.

**Remembering questions never changes the seats and options that are remembered.** They're saved under different keys. That's only tested, with two tabs, with nonsense saved and with the storage full.

**A game keeps track of its cards, questions and scores.** These are proved for every game:

- Its players, pace and length, and whether it allows doubts, stay as they were given.
- No question is asked twice, and the game ends only after the chosen number have been played to their last cards.
- Each hand comes from all 52 cards, or from just those that the hand before it left. So no card comes back before a shuffle.
- A deck lasts for four questions, or fewer if no unasked question suits it, held back or not.
- A score is the sum of its questions' points, and a question that's over never changes.
- The final standings have each seat once, with its name and score, from highest to lowest. The winners are those whom nobody has beaten.

That a shuffle mixes the cards is only tested. So is how much of a score is judgment, though it's proved that judgment and luck add up to it.

**Buzzing early is a risk, and waiting lets someone else take the answer.** These are proved:

- The prize starts at 100, and falls by 10 with every card.
- A person's first buzz gets the turn if nobody is choosing, a card is hidden and an answer is free. They can then have any free answer, and someone who plays alone can have one without buzzing first.
- Whoever buzzes first keeps the turn until they answer or their time is up, and no card turns meanwhile. Unless someone buzzes, a card turns just when its time is up.
- Nobody buzzes twice, buzzes after the last card, changes an answer or takes one that's taken.
- The seat that took the right answer gains the prize at its buzz, and any other buzz for an answer loses its own.
- A rival buzzes for, and takes, only a free answer whose chance is above its nerve. It never buzzes and then gives no answer. No card turns while a rival with a buzz left has such an answer.

The four nerves, and how long each card and a rival's reaction and choice last, are only tested, on both sides of each limit.

**A doubt wins just when the doubted answer is wrong, and never changes what another player's buzz pays.** These are proved:

- A doubt wins half the prize at its card if it picked a wrong answer, and otherwise loses as much. What a buzz pays depends on nobody else's, and a pick changes only the picker's buzz.
- Nobody buzzes twice in a question, whether to take or to doubt, and a buzz of one kind never becomes the other.
- A person's doubt gets a six-second turn just when doubts are allowed, they have their buzz, a card is hidden, an answer is taken and nobody is choosing. They can then doubt any taken answer, and no other. With doubts off, there's never one.
- No card's timer is set shorter than the chosen pace while a person could still win, by a doubt or by a free answer.
- A rival doubts only a taken answer whose chance of being wrong is above its limit, and only if no free answer is above its nerve. No card turns while a rival with a buzz left has one to doubt.
- Given several answers to doubt, a rival picks the least likely, or the first listed of equals.

It's only tested that a card gets the whole of its timer, and that the cards do speed up once no person can win. So are the four limits, on both sides of each, the unseen totals, and a doubt's part in the final table. That a game gives a rival all of the taken answers to pick from is neither proved nor tested.

**When several people play, no seat's key ever picks an answer for another seat.** It's proved that the game assigns keys to answers only from the row of whoever has the turn, and none to a free answer in a turn to doubt. That the rows are the ones above, and that pressing a key does what it's assigned to, are only tested.

**After a pause, the cards come back into view only once the clock is running.** That's only tested, with pauses at random moments, after which the table has been in view for just as long as the clock allows. A replay has no clock, so it comes back at once.

**In a window of at least 360 × 640, or 667 × 375, nobody has to scroll to buzz, doubt or answer.** The question, the prize, the ten cards, the prompt, every answer and each person's buttons are wholly in view throughout a question, and those buttons and the answers are at least 40 pixels each way. That's only tested: all 17 questions in four small windows, the fullest tables in windows from the smallest to 2560 × 1080, and some random games.

**Every score, chance and buzz is drawn as what it is.** That's only tested, in Chromium: scores of each length from −1200 to 1200, on the desks and the podium, in windows from 320 pixels wide, the marks of random buzzes, and one replay's bars and lines in both high-contrast themes. A long score shrinks to fit, and on a narrow desk it takes the portrait's place.

**Nothing gives away a hidden card.** Take two tables with the same question and the same time on the clock, which differ only in where the unseen cards lie. It's proved that until different cards turn up, they have the same odds and totals, their rivals buzz and doubt at the same moments for the same answers, their cards turn at the same pace, and they accept the same buzzes, doubts and answers. The same sounds are chosen too.

That proof leaves out the host's choice of question, the wait before the first card and all that the page draws. None of those may depend on a hidden card either, at any card or on any deck. That's only tested, by comparing the pages of twin games, which start with the same cards and have different answers:

- For the 15 questions that suit a fresh deck, their words are compared every half second, up to the ninth card.
- For "How many hearts will there be?", their words, elements, classes and styles are compared at each card from none to nine, on decks of 52, 42, 32 and 22 cards. On the first two, there's a twin that parts ways at each card. Two other questions get that comparison on a fresh deck, one of them only at the fourth card.
- Doubts are on in all of these. Rivals doubt in the first comparison, and a person does in two games of the second.

**A replay judges a buzz by its odds.** It's proved that a buzz or a doubt that could go either way is "Well judged" or "Unlucky" just when its chance was above a half, and "Lucky!" or "Against the odds" just when it was below. Which of the two it gets is only tested.

**Where the proofs stop.** They cover the rules, and not the page around them.

- Key presses, touch, pausing, quitting, passing the clock's time and the lobby's choices to a game, what's remembered and all that the page draws are only tested.
- The tests check that sounds play without an error, and not how they sound.
- The proofs don't rule out a crash, such as an overflow, apart from the host's running out of questions. A test plays the longest game on the page to look for one.

## The code

| In site/src | What it has |
|-|-|
| rules/ | The game, with no vars or views. Start with questions.stet, counting.stet and rounds.stet |
| rules/meanings.stet, rules/proofs/ | What each question's words mean, and the lemmas. These never run |
| session.stet, seeds.stet, preferences.stet | The game in progress, where its shuffles come from, and what's remembered |
| keys.stet, sound.stet | The keyboard and the sounds |
| views/ | The screens, with each one's styles beside it |

The page uses Stet's look, icons, dialog, tabs, shortcuts and data_table. It leaves out tooltips for the graph, since the counts beside it have to stay in view, and work by touch. A doubt's mark has a plain "?", since the icon's ring leaves it too small to read on a phone. The question before quitting is an AlertDialog and not `dialog.confirm`, since it has to ignore a held key, and keep "End the game" away from where Quit was.
