# The Host's Little Habits

This is a door-picking game for the terminal. It's for practicing decisions under uncertainty: it
grades each choice by what you could have known, and not by whether you were lucky.

Six doors hide five goats and a prize of 100 coins. You mark a door, and the host opens three
others. Then you stay, switch if the host lets you, or take a small payment. Each host keeps one
secret habit from a list of seven, so what they open and offer is a clue. After six rounds you name
the habit, and a review shows what you could have inferred and what each choice was worth, with the
odds as exact fractions.

## Build and play
You need Stet, and a terminal of at least 80 columns by 24 rows.

    stet build
    tmp/main --seed 7

A seed gives the same hosts and prizes each time, and without one every sitting is a new game. To
play one show with this seed:
1. Press Space to leave the rules.
2. Press 3 to mark door 3, t to take the payment, and Space to go on.
3. In the other five rounds, mark door 3 and switch. The keys are 3 1, 3 4, 3 1, 3 4 and 3 1, with
   Space after each pair.
4. Press 5 to pick Nervous, and y to name that habit.

The summary then begins like this:

    Decisions  A        5 of 6 sound. You gave up 0.63 coins of worth.

    Luck       +45.60   Your choices were worth 294.40 coins. You won 340.

    Habit      Nervous  The host favors goats farthest from the prize.
                        You named Nervous: right, and a sound guess.
                        The host was never out of character.

| Key | What it does |
|-|-|
| 1 to 6 | Marks a door, switches to one, or opens that round in the review |
| s, t | Stays, or takes the payment |
| c | Opens the coach's page, before you choose or in the review. c, Space, Enter or Escape goes back |
| Space or Enter | Goes on |
| 1 to 7 | Picks a habit, after the last round |
| y | Names the picked habit as your one guess, and opens the review |
| Left, Right, n | Turn the review's pages, or bring on the next host |
| ?, q | Show the rules and each habit's odds, or quit |

A capital does the same as its small letter, and a key that's held with Alt does nothing.

**The grades.** A choice's worth is what it wins on average, given what you had seen. A choice is
sound if nothing on offer was worth more, close if it's within 5 coins of the best, and otherwise
costly. A show gets an A+ if every choice was sound and no round was coached. Otherwise its letter
goes by the worth that you gave up: A up to 10, B up to 30, C up to 60, and D beyond. Your guess is
sound if no habit was likelier.

**The coach** shows how often each habit would do just what the host did, the chances that follow,
and what each choice is worth. Each round in which you ask before choosing adds 10 to the total that
decides your letter, but takes no coins. In the review the coach is free.

**The flags.** A host doesn't always follow their habit. The review flags each round in which they
went against it, with "yes!" or "no!" in that round's row of the notebook, and its summary counts
them. Nothing is flagged before your guess, since that would give the habit away, or on the coach's
pages.

## What's proved
- The habit never changes, no prize moves, and the host never opens your door or the prize's. You're
  paid for what's behind your door, or else the payment that you took.
- A choice is accepted exactly when it's on offer, and the game never marks, chooses or guesses
  anything but what was asked for. Only confirming a guess opens the review, which is of the rounds
  that you played, the habit that you named and the one that the host had.
- The odds are exactly what Bayes' rule gives from the *count*, which is how often each habit would
  do just what you saw.
- The worths, the grades, the letter and the verdict on your guess are as described above. A grade
  doesn't depend on where that round's prize turned out to be, or on later rounds. The letter uses
  worths that are rounded to hundredths, which can change it at a limit.
- The review flags and counts just the rounds that were out of character, and a flag changes no
  odds, worth, grade, winnings or letter.
- The coach's advice for a round is the same during it and in the review, and marks a choice best
  exactly when it would be graded sound. Apart from its price, asking changes nothing.
- Two games that differ only in their secrets look the same, in every character and color. Played
  alike, they do so until the hosts answer a mark differently, or show different prizes after a
  choice or different habits after the guess.
- Working out a choice's odds, worth and grade never crashes. The other proofs don't rule out a
  crash, and they all rely on the claims of Stet's own libraries.

## What's only tested
- **The count,** on which every chance, worth and grade rests. It's compared with what each host
  does on all 300 rolls of their hidden dice, and with a separate model.
- **The draws:** that habits, prizes, payments and dice fall evenly, and that neither the payment,
  the host's name and looks nor the show before is a clue. A slight bias would pass these tests.
- **The keys:** which bytes are a key, what each key asks for, and that the game waits behind the
  rules, behind the coach's page and in a terminal that's too small.
- **The screens:** that they show the doors, numbers, grades and flags truly, that their words about
  the habits are true, and that they reach the terminal as they were drawn.
- **The rest:** your luck, the review's totals, that fractions are in lowest terms, and the command
  line.

`stet prove --thorough` checks the proofs, and `stet test --thorough --scripts` runs the tests.

## Limits on split keys
On a poor link, a key such as an arrow can arrive in parts. So Escape followed by [, O or o,
together or apart, begins a *split key*. What arrives in the next second, up to and including the
first letter or ~, is the rest of it and is ignored, though Ctrl-C still quits. The split key itself
is lost. A key that arrives whole holds nothing up. No rule can always tell this from typing, so it
has limits:
- What's delayed for longer than that second is read as typing.
- So is an Alt key that arrives in two parts, unless they're within 50 ms of each other.
- A split key's Escape may close the rules or the coach's page.
- A paste that never ends swallows later keys, Ctrl-C among them.

## The code
NOTES.md has the rules that must always hold, and the finer ones that this page leaves out. The code
is in src/.

| Files | What they hold |
|-|-|
| wall, habit, show | The rules of a show. Only show.stet holds any secrets |
| cast | The hosts' names, looks and patter |
| odds, grade, fraction, coins | The chances, and each choice's worth and grade |
| review, coach | What the review says, and the coach's advice and price |
| app, review_page | Where the player is, and what they can do there |
| main, keyboard, view | The command line, holding back split keys, and what each key does |
| paint, and those that end in _view | The screens. odds_view has what the review and the coach share |

Claims stand beside the code that they're about, and the longer proofs are in src/proofs/.

A module's tests are in the .tests file of the same name. Three subjects that span modules have
their own: guess.tests, flags.tests and secrets.tests. The tests share driver.tests to play the
game, screens.tests to read it, samples.tests for shows and rounds, and evenness.tests to judge
draws. model.tests is the model, which mustn't call the code that it checks. test/run.stet plays the
built program on a terminal.
