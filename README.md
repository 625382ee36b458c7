# The Host's Little Habits

A door-picking game for the terminal, which grades your decisions apart from your luck.

Six doors hide five goats and a prize of 100 coins. You mark a door, and the host opens three
others. Then you stay, switch if the host lets you, or take a small payment. Each host keeps one
secret habit from a list of seven, so what they open and offer is a clue. After six rounds you name
the habit, and a review shows what you could have inferred and what each choice was worth, with the
odds as exact fractions.

A host doesn't always follow their habit. The review flags each round in which they went against it,
with "yes!" or "no!" in that round's row of the notebook, and its summary counts them. Nothing is
flagged before your guess, since that would give the habit away, or on the coach's pages.

A coach shows how to read the clues: how often each habit would do just what the host did, the
chances that follow, and what each choice is worth. Each round in which you ask before choosing adds
10 to the total that decides your letter, and rules out an A+, but takes no coins. In the review the
coach is free, for any round or for the whole show.

    stet build
    tmp/main            # needs a terminal of at least 80 by 24
    tmp/main --seed 1   # the same hosts and prizes each time

| Key | What it does |
|-|-|
| 1 to 6 | Marks a door, switches to one, or opens that round in the review |
| s, t | Stays, or takes the payment |
| c | Opens the coach's page, before you choose or in the review. c, Space, Enter or Escape goes back |
| Space or Enter | Goes on |
| 1 to 7 | Picks a habit, after the last round |
| y | Names the picked habit as your one guess, and opens the review |
| Left, Right, n | Turn the review's pages, or bring on the next host |
| ?, q | Show the rules and each habit's odds, or quit |

A capital does the same as its small letter, and a key that's held with Alt does nothing.

On a poor link, a key such as an arrow can arrive in parts. So Escape followed by [, O or o,
together or apart, begins a *split key*. What arrives in the next second, up to and including the
first letter or ~, is the rest of it and is ignored, though Ctrl-C still quits. The split key itself
is lost. A key that arrives whole holds nothing up. No rule can always tell this from typing, so it
has limits:
- What's delayed for longer than that second is read as typing.
- So is an Alt key that arrives in two parts, unless they're within 50 ms of each other.
- A split key's Escape may close the rules or the coach's page.
- A paste that never ends swallows later keys, Ctrl-C among them.

## What's proved
The proofs are about actions, such as marking a door or confirming a guess, and about the numbers
that the game works out. Three things that they share are only tested:
- **The keys:** which bytes are a key, which action each key asks for, and that the game waits
  behind the rules, behind the coach's page and in a terminal that's too small.
- **The drawing:** that the screens show the doors, numbers, grades and flags truly.
- **The chances behind the odds:** that hosts, prizes and payments are drawn fairly, and how often
  each habit would do just what you saw. A host acts on one of 300 rolls of hidden dice each round,
  and the game counts the rolls that fit. Every chance, worth and grade rests on that count.

**The show**
- The habit never changes and no prize moves. Every round is hosted by that habit, and ends with the
  prize where it was dealt. No key or timer takes back a round, or swaps the show for another before
  its review.
- The host never opens your door or the prize's.
- On 2 rolls in 3, a host who favors some goats opens the ones that they like most. Tempter and
  Angel offer a switch on 4 rolls in 5 when their habit calls for it, and on 1 in 5 otherwise. The
  other hosts always offer one. That ties and the other openings fall evenly is only tested.
- A choice is accepted exactly when it's on offer. The game never marks, chooses or guesses anything
  but what you asked for.
- A round pays 100 coins if your door hides the prize, nothing if it doesn't, or the payment if you
  took that.
- With each host no habit is picked at first, and only you move the pick. Only confirming it spends
  your guess. That always opens the review, which judges the habit that you confirmed.

**The odds and the review**
- The odds of each door and each habit are exactly what Bayes' rule gives from the count of rolls. A
  door has no chance exactly when it's open. A habit has none exactly when it always offers a switch
  and a round had no offer.
- A door is worth its chance times 100 coins, and the payment is worth itself. A choice is sound
  exactly when nothing on offer is worth more, and costly exactly when something is worth over 5
  coins more. Its grade doesn't depend on where that round's prize turned out to be, or on later
  rounds.
- The review comes only after your guess, and names the habit that the host really had. Its grades,
  worths, odds and "best" marks are those of the rounds that you played.
- Each worth is rounded to the nearest hundredth, and that never puts your choice above the best.
- The letter is A+ exactly when every choice was sound and no round was coached. Otherwise it goes
  by the worth that you gave up, plus 10 for each coached round: A up to 10, B up to 30, C up to 60,
  and D beyond. That uses the rounded worths, so it can be off by up to 0.01 a round, which can
  change the letter at a limit.
- A guess is sound exactly when no habit was likelier.
- Working out a review's odds, worths and grades never crashes. Your luck and the totals of coins
  and worth are only tested.

**The flags**
- A round is out of character exactly when the host went against their habit:
  - Lefty, Righty, Lazy or Nervous opened a goat and left shut one that they like more, other than
    your door.
  - Tempter offered a switch when your mark was wrong, or withheld it when your mark was right. For
    Angel it's the other way around.
  - Fair never does.
- A host who followed their habit is never flagged.
- The review flags and counts just the rounds that were out of character, by the host's real habit,
  whatever you guessed.
- A flag changes no odds, worth, grade, winnings or letter.

**The coach**
- A round's advice uses just the earlier rounds and what the host has done in this one. It's the
  same during the round and in the review, whatever the prize, the habit and your choice turn out to
  be.
- Each cell of the table is that habit's count of rolls, out of 300. The chances and worths are the
  same as the review's, and a habit is called likeliest exactly when no other is likelier.
- Every choice on offer is listed, and is marked best exactly when it would be graded sound. Working
  out the table and the choices never crashes.
- The coach's page opens only when you ask, and only while the host waits or in the review.
- A round is coached exactly when you asked while the host waited. Each host starts with none, and
  the letter counts each coached round once.
- Apart from that price, asking changes nothing. You go on to the same hosts, prizes, winnings,
  worths, grades and guess.

**The secrets**
- The screen gives away neither the prize nor the habit early. Two games that differ only in their
  secrets look the same, in every character and color. Played alike, they go on looking the same
  until the hosts answer a mark differently, or show different prizes after a choice or different
  habits after the guess.
- Picking a habit tells you nothing about whether it's right.
- That the payment and the host's name and looks are no clue is only tested. So is sending the
  finished screen to the terminal.

Unless a rule says that something never crashes, its proof doesn't rule out a crash. The proofs rely
on the claims of Stet's own libraries.

## What's only tested
- The count of rolls behind the odds. For every habit, mark and prize, it's compared with what the
  host does on all 300 rolls, and with a separate model that uses big integers. The odds are also
  compared with how often doors really win over 1,500 shows.
- That each draw of a show is even, and says nothing about any other, and that neither the host's
  name and looks nor the show before is a clue. These are statistical tests, which a slight bias
  would pass.
- That fractions are in lowest terms, and the review's luck and its totals.
- That the screens tell the truth. On drawn shows, the doors and the notebook are compared with what
  was dealt, and the review's grades, amounts, odds, bars and colors with the model. What it says
  you gave up is also compared with the exact amounts, in shows where rounding matters. The words
  and numbers in the help and the legend are compared with what hosts really do.
- The keys. Every key that a round or the guess listens for is also typed into shows that differ
  only in their secrets, and the frames are compared, with their colors. Every capital is compared
  with its small letter on each kind of screen, including the one for a terminal that's too small.
- That Alt keys and split keys play nothing, and that keys work again after a split key's second.
  Every ASCII key is sent with Alt to each kind of screen, keys and a paste are split at any byte,
  and drawn runs of keys and pauses are compared with a model of the rule.
- That the coach's page tells the truth and fits. Its cells, chances, likeliest habits and worths
  are compared with the model, and so is what the summary says of coaching. Doing as the page's
  words say with its cells gives its chances and worths.
- That the flags, their legend and their count are drawn where they belong, and that the coach's
  pages have none. The summary and each round's page are compared with the model.
- That the guess's screen keeps the sixth round's doors open, and shows which habit is picked.
- That each sitting is a new game, unless you give a seed.

Other arithmetic is checked for overflow as the game runs.

## The code
The rules are in src/wall.stet, habit.stet and show.stet, and only the last holds any secrets. The
review is worked out in odds.stet, grade.stet and review.stet, and the coach's advice in coach.stet.
app.stet tracks where the player is, keyboard.stet holds back split keys, view.stet reads the keys,
and the files that end in _view.stet draw the screens. Claims stand beside the code that they're
about, and the longer proofs are in src/proofs/. src/model.tests is the model, which mustn't call
the code that it checks.
