# Buzz Before You Know

A card quiz for one to four people at one keyboard. The host asks about ten hidden cards, such as which suit will be most common. They turn over one by one, and the prize falls as the answer gets clearer. Four rivals with different nerves fill the empty seats, and after each question a replay graphs every answer's true chance at every card.

It's a web page written in Stet. Stet's pages are experimental, and this one has been tried only in Chromium.

    stet run --watch    # serves it, and prints the address (needs Node 22.15 or later)
    stet prove          # proves the claims
    stet test           # runs the tests, some of which need Chromium
    stet release        # writes the site to site/dist

## How to play

Take your seats and deal. Buzz with **Q**, **Z**, **M** or **P**, and then press your answer's number within six seconds. You can also click or tap, and someone who plays alone can pick an answer without buzzing first. **Esc** pauses.

- The prize starts at 100, and each card takes 10 off it.
- You have one buzz for each question. A right answer wins the prize that was showing when you buzzed. A wrong answer, or none, loses as much.
- Only one player can have each answer, so whoever waits may find it taken.
- Used cards stay out for up to four questions, so it pays to watch the chart of unseen cards.
- Rivals know the exact odds, but never the hidden cards. Each buzzes when an answer's chance passes its nerve: Hare 45%, Fox 55%, Owl 65% and Tortoise 80%.

In a replay, point at the graph or move the slider to see the counts at any card. The final scores are split into judgment and luck. The browser remembers the seats and options, but a reload ends the game.

## The rules that it keeps

**Chances come from exact counts of the cards still unseen.** It's proved that each answer's count, at every card, is what you'd get by dealing the unseen cards in every possible order. From a fresh deck that's 57,407,703,889,536,000 deals, so the page takes shortcuts, and the proof is that they change nothing. That the counts add up to all the deals, and how they're rounded to percentages, are only tested.

**Every question has exactly one right answer, with a tie offered where it's needed.** It's proved that for any ten cards, exactly one of a question's answers is true, and that it's the one that scores.

Both of those proofs take for granted what a question measures. Which cards are "face cards", how long "the longest run" is and the words on each answer are only tested, against hands worked out by hand.

**The host skips a question whose favorite starts out too likely.** Here that means above 50%, the point at which a blind buzz would pay. It's proved that such a question can't be dealt, and that no other is refused. That the host always finds one to ask, and repeats no question in a game and no card between shuffles, is only tested.

**Buzzing early is a risk, and waiting lets someone else take the answer.** These are proved:

- The prize falls with every card.
- Whoever buzzes first keeps the turn, and no card turns while they choose.
- Nobody buzzes twice, buzzes after the last card, changes an answer or shares one.
- The seat with the right answer gains the prize at its buzz, and any other buzz loses its own.

Everything else is only tested: that a fair buzz is accepted, the clocks, when rivals buzz, the totals, the keys and all that the page draws. The tests check that sounds play without an error, and not how they sound. The proofs are about calls that return, so they don't rule out a panic.

## The code

| In site/src | What it has |
|-|-|
| rules/ | The game, with no vars or views. Start with questions.stet, counting.stet and rounds.stet |
| session.stet, preferences.stet | The game in progress, and what's remembered |
| keys.stet, sound.stet | The keyboard and the sounds |
| views/ | The screens, with each one's styles beside it |

The page uses Stet's look, icons, dialog, tabs, shortcuts and data_table. It leaves out tooltips for the graph, since the counts beside it have to stay in view, and work by touch.
