# The Host's Little Habits

A door-picking game for the terminal, which grades your decisions apart from your luck.

Six doors hide five goats and a prize of 100 coins. You mark a door, and the host opens three
others. Then you stay, switch if the host lets you, or take a small payment. Each host keeps one
secret habit from a list of seven, so what they open and offer is a clue. After six rounds you name
the habit, and a review shows what you could have inferred and what each choice was worth, with the
odds as exact fractions.

    stet build
    tmp/main            # needs a terminal of at least 80 by 24
    tmp/main --seed 1   # the same hosts and prizes each time

| Key | What it does |
|-|-|
| 1 to 6 | Marks a door, switches to one, or opens that round in the review |
| s, t | Stays, or takes the payment |
| Space or Enter | Goes on |
| 1 to 7 | Names the habit, after the last round |
| Left, Right, n | Turn the review's pages, or bring on the next host |
| ?, q | Show the rules with all of their numbers, or quit |

## What's proved
- During a show, the habit never changes and no prize moves. Every round is hosted by that habit,
  and ends with the prize where it was dealt.
- The host never opens your door or the prize's.
- A round pays 100 coins if your door hides the prize, nothing if it doesn't, or else the payment.
- A choice is graded sound exactly when nothing on offer has a higher worth. Working out the worths
  is only tested.
- A choice's grade doesn't depend on where that round's prize turned out to be, or on later rounds.

## What's only tested
- That each habit behaves as the list says. The odds' count of what a host might do is compared with
  what the host really does, for every habit, mark, prize and roll of the dice.
- That the odds are right. They're compared with a separate model that uses big integers, and with
  how often doors really win over 1,500 shows. The code for them is given only what you saw.
- That habits and prizes are drawn evenly, the line between close and costly, the review's totals
  and letter, and all of the screens and keys, including that they give nothing away.

Arithmetic is checked for overflow as the game runs.

## The code
The rules are in src/wall.stet, habit.stet and show.stet, and only the last holds any secrets. The
review is worked out in odds.stet, grade.stet and review.stet. app.stet tracks where the player is,
view.stet reads the keys, and the files that end in _view.stet draw the screens.
