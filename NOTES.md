# Notes

## Open questions about the spec
None.

## Rules that must always hold
1. The prize never moves during a round, and I'm paid for what's really behind my door.
2. A host keeps one habit throughout, and what the screens say of a habit is true of how that host
   behaves.
3. The host never opens my door or the prize's.
4. The odds are exact, and use only what I had seen when I chose.
5. A choice is sound if nothing on offer was worth more, whether it won or lost.
6. Nothing on the screen gives away the prize or the habit before its time.
7. No key that plays a round can spend my guess, and the review judges just the habit that I
   confirmed.
8. Picking a habit tells me nothing about whether it's right.
9. A capital does just what its small letter does.
10. The coach knows only what I had seen. A round's page is the same during the round and in the
    review, wherever the prize is and whatever the habit.
11. The coach's advice is what I'm graded by: a choice is marked best exactly when it would be
    graded sound.
12. Each round in which I asked before choosing costs me 10 toward the letter, once, and asking
    changes nothing else.
13. No round is flagged in which the host followed their habit, and the summary counts every round
    in which they didn't, whatever I guessed.
14. A flag changes no odds, worth, grade, winnings or letter.
15. A key held with Alt does nothing, on any screen.
16. No part of a split key, within README.md's limits, marks, chooses, picks, guesses, asks the
    coach, leaves the review or quits.
17. The game never stays deaf: a second after a split key began, every key works as usual.

## Other rules that a player would notice
- There are six doors, the host opens three, and a host stays for six rounds. The prize is 100
  coins, and the payment is 15 to 40.
- Tempter and Angel may withhold the switch, and then you can only stay or take the payment. The
  other five always offer one.
- Each host's habit is drawn afresh, so two hosts in a row can share one. No name comes up twice in
  one sitting.
- A host who favors some goats does so 2 times in 3, and settles ties at random. Otherwise they open
  any goats. "Usually" means an offer 4 times in 5 in that case, and 1 in 5 in the other.
- The payment is drawn each round, in steps of 5, and says nothing about the prize or the habit.
- Every door is opened after each round, even if you took the payment. So no choice buys more
  information than another, and each is graded by that round's worth alone.
- Marking a door isn't graded, and the review counts it neither as a decision nor as luck. Only the
  choice to stay, switch or take the payment is graded.
- Apart from the coach's page, no odds or grades are shown until the review.
- A choice that ties for best is sound. One within 5 coins of the best is close, and any other is
  costly.
- A show's letter is A+ if every choice was sound and no round was coached. Otherwise it goes by the
  worth given up, as the rounded total that the player sees, plus 10.00 for each coached round: A up
  to 10, B up to 30, C up to 60, and D beyond.
- While the host waits for a choice, c opens the coach's page, and that round is then coached,
  however often you look. The key line gives the price until then. Before a mark, after a choice, on
  the guess's screen, during the rules and in a terminal that's too small, c does nothing.
- The coach's page has the notebook, and a table of how often each habit would do just what the host
  did, in exact fractions: a column for each finished round, and one for each door that's still
  shut. It gives each habit's chance, how the cells lead to it, every habit that ties for likeliest,
  and each choice's worth, with "best" by all that tie exactly for best.
- There, c, Space, Enter or Escape goes back to just where you were, ? shows the rules and then the
  page again, q quits, and no other key does anything.
- The coach's price isn't paid in coins, and changes only the letter. The summary puts a * by each
  coached round and says what they add, or nothing if there were none. Each host starts with none.
- In the review the coach is free. On a round's page, c opens that round's page as it was before the
  choice. On the summary and the habit's page, it opens one for the whole show, with no choices.
- The guess has a screen of its own, headed "Name the habit", where the doors stay open as the sixth
  round ended. If they were still rolling up, they're fully open at once.
- There, 1 to 7 only pick a habit, which stands out in the list even without color. Another digit
  moves the pick, and the same one leaves it. Space, Enter, s and t do nothing.
- y names the picked habit and opens the review. With each host nothing is picked at first, and
  until something is, y does nothing and the key line doesn't offer it.
- The pick survives a look at the rules and a terminal that's too small, and y does nothing during
  either.
- A guess at the habit is sound if no habit was likelier. It wins no coins, and doesn't affect the
  letter.
- A finished round is out of character if the host went against their real habit. Lefty, Righty,
  Lazy and Nervous did if they opened a goat and left shut one that they like more, other than your
  marked door. Either side of a tie is in character, and so is an opening that fit by chance.
  Tempter did by offering a switch when your mark was wrong or withholding it when it was right, and
  Angel the other way around. Fair never does.
- On the summary and on its own page of the review, such a round's row has a ! straight after its
  yes or no. Just the screens that show a flag say "! out of character". Flags belong in the review
  alone: the notebook beside the doors has none, and nor has any of the coach's pages, the whole
  show's too.
- Under the guess, the summary says in how many rounds the host was out of character, or that they
  never were.
- Worths are shown rounded to hundredths of a coin, and totals and the letter use those amounts. A
  single choice's grade uses the exact fractions. So a miss can round to nothing: it's then shown as
  "under 0.01" (two together as "under 0.02", and so on), and still costs the A+. A costly miss that
  rounds to 5 coins is shown as "just over 5.00".
- A percentage is 0% or 100% only if it's exactly that.
- In a terminal smaller than 80 by 24, the game waits, and you can only quit.
- Key lines show small letters, though capitals work too, on every screen.
- Two Escapes that arrive together are Alt-Escape, and Escape together with Ctrl-C is Ctrl-Alt-C. So
  neither does anything.
- A split key begins when its [, O or o arrives, however long after the Escape that is. Another that
  begins within its second has a second of its own, and a whole key that comes then is lost.
- Pasted text is ignored, even if the terminal's marks around it are split.
- Nothing is saved. q, n and c act at once, and don't ask first.
- Tests are enough for what README.md lists as only tested.
