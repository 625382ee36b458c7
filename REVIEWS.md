# Reviews

## 2027-01-07, of 4d69533
No bug found.

### What I tried
All of it was on the built program, through a terminal.
- 1,500 shows, on seeds 0, 1 and 424242, with best, nearly best and random choices, and with and
  without the coach. I compared the numbers, grades, letters and flags on the review's and the
  coach's pages with a model of my own, in exact fractions. They all agreed. That took in every
  habit and letter, 32 misses of under 0.01, and two within 0.01 of the line between close and
  costly.
- The summaries in the ticket's cases, and shows that give up exactly 10, 30 and 60 coins.
- A search, in my model, for the widest fraction. It found 28 characters, and there's room for 31.
- Asking twice, changing the pick, a held key, keys that come just as the doors move, and 60,000
  random keys at once. Also capitals, a paste, function and control keys, and broken UTF-8.
- Resizing between 1 by 1 and 2000 by 1000 during a choice, with keys pressed while it was too
  small. Ctrl-Z and fg, Ctrl-C, signals, a hangup, no terminal, NO_COLOR, and extreme and bad seeds.

### For the owner to decide
Both are as NOTES.md and README.md say, so neither is a bug.
1. Rounding can change the letter, either way. With `--seed 30`, leave the rules, play 3 s, 3 4,
   3 1, 3 4, 3 t and 3 1, with Space after each, and guess. That gives up 59.9999 coins, which would
   be a C, but the summary says 60.01 and gives a D. With `--seed 81`, playing 3 5, 3 2, 3 6, 3 t,
   3 6 and 3 s gives up 30.006, which would be a C, and gets a B. Should the letter go by the exact
   total?
2. One stray key loses a show. q, which is just under 1 and 2, quits in the middle of one, and n
   drops the review for the next host. Neither asks first or can be undone, and a game that began
   without `--seed` never shows its seed, so it can't be played again. Should they ask?
