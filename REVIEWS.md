# Reviews

## 2027-01-07, of 4d69533
No bug found.

### What I tried
All of it was on the built program, through a terminal.
- 1,500 shows, on seeds 0, 1 and 424242, with best, nearly best and random choices, and with and
  without the coach. I compared the numbers, grades, letters and flags on the review's and the
  coach's pages with a model of my own, in exact fractions. They all agreed. That took in every
  habit and letter, 32 misses of under 0.01, and two within 0.01 of the line between close and
  costly.
- The summaries in the ticket's cases, and shows that give up exactly 10, 30 and 60 coins.
- A search, in my model, for the widest fraction. It found 28 characters, and there's room for 31.
- Asking twice, changing the pick, a held key, keys that come just as the doors move, and 60,000
  random keys at once. Also capitals, a paste, function and control keys, and broken UTF-8.
- Resizing between 1 by 1 and 2000 by 1000 during a choice, with keys pressed while it was too
  small. Ctrl-Z and fg, Ctrl-C, signals, a hangup, no terminal, NO_COLOR, and extreme and bad seeds.

### For the owner to decide
Both are as NOTES.md and README.md say, so neither is a bug.
1. Rounding can change the letter, either way. With `--seed 30`, leave the rules, play 3 s, 3 4,
   3 1, 3 4, 3 t and 3 1, with Space after each, and guess. That gives up 59.9999 coins, which would
   be a C, but the summary says 60.01 and gives a D. With `--seed 81`, playing 3 5, 3 2, 3 6, 3 t,
   3 6 and 3 s gives up 30.006, which would be a C, and gets a B. Should the letter go by the exact
   total?
2. One stray key loses a show. q, which is just under 1 and 2, quits in the middle of one, and n
   drops the review for the next host. Neither asks first or can be undone, and a game that began
   without `--seed` never shows its seed, so it can't be played again. Should they ask?

## 2027-01-07, of 08ae44b
No bug found. I looked where the review above didn't, and its two questions still stand.

### What I tried
I read the rules and the screens' code, and tried the rest on the built program, through a terminal.
- The build from before the flags (56e1637) beside this one, for 200 shows on seeds -20 to 79, with
  random marks, choices, coaching and guesses. Apart from the doors' pictures, which I left out, the
  text of 9,452 screens differed only in the flags, their legend and their count.
- The first show of 4,000 seeds in a row. Habits and prizes fell evenly, and neither the host's name
  nor the seed before was a clue. Staying won about as often as the review said that it would.
- One sitting of 700 hosts. No name came up twice, and memory stayed under 4 MB.
- Keys as rxvt, Konsole, the Linux console and the keypad send them, Alt keys, keys that arrive in
  two parts, mouse reports and a terminal's replies. A paste that never ends swallows later keys.
- A show in tmux that began in the background, with the rules and a resize over the coach's page.
  Also output held up for 40 seconds, SIGSTOP, pipes, closed streams, odd values of TERM and LANG,
  and a terminal that gives no size.

### For the owner to decide
1. A key that the game doesn't list can cost a choice, or the A+. With `--seed 1`, leave the rules
   and press 3. Alt-4, which switches tabs in many terminals, then switches to door 4 if it reaches
   the game, and Alt-t, Alt-c and Alt-q act as t, c and q. Right does nothing there, but if its last
   byte comes 80 ms late, as on a poor link, it's read as C, and the round is charged 10 for the
   coach. At 40 ms it's still harmless. Should Alt keys be ignored, and should the coach ask first?
2. Tempter "offers a switch mostly when you're right", yet 5 of their 9 offers come when you're
   wrong, since a mark is wrong 5 times in 6. I counted 517 of 971. The rules screen says what
   "mostly" means, and the odds follow that. But a player who takes the list at its word will think
   that Tempter's offer makes staying better than even, when it's 44%. Should the words change?
