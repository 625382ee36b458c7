# Notes

## Open questions about the spec
None.

## Rules that must always hold
1. The prize never moves during a round, and I'm paid for what's really behind my door.
2. A host keeps one habit throughout, and what the screens say of a habit is true of how that host
   behaves.
3. The host never opens my door or the prize's.
4. The odds are exact, and use only what I had seen when I chose.
5. A choice is sound if nothing on offer was worth more, whether it won or lost. The coach marks a
   choice best exactly when it would be graded sound.
6. Nothing on the screen gives away the prize or the habit before its time, and picking a habit
   tells me nothing about whether it's right.
7. No key that plays a round can spend my guess, and the review judges just the habit that I
   confirmed.
8. The coach knows only what I had seen. A round's page is the same during the round and in the
   review, wherever the prize is and whatever the habit.
9. Each round in which I asked the coach before choosing costs me 10 toward that show's letter,
   once, however often I looked. Asking changes nothing else.
10. No round is flagged in which the host followed their habit, and the summary counts every round
    in which they didn't, whatever I guessed. A flag changes no odds, worth, grade, winnings or
    letter.
11. On every screen, a capital does just what its small letter does, and a key held with Alt does
    nothing.
12. Within README.md's limits, no part of a split key marks, chooses, picks, guesses, asks the
    coach, leaves the review or quits. Nor does it leave the game deaf: a second after it began,
    every key works as usual.

## Other rules that a player would notice
**The hosts**
- Each host's habit is drawn afresh, so two hosts in a row can share one. No name comes up twice in
  one sitting.
- A host who favors some goats does so 2 times in 3, and settles ties at random. Otherwise they open
  any goats.
- Tempter and Angel usually offer a switch in one case, which means 4 times in 5 then, and 1 in 5
  otherwise. With no offer you can only stay or take the payment. The other five always offer one.
- The payment is drawn each round, from 15 to 40 in steps of 5, and says nothing about the prize or
  the habit.

**The grades**
- Every door is opened after each round, even if you took the payment. So no choice buys more
  information than another, and each is graded by that round's worth alone. Marking a door counts
  neither as a decision nor as luck.
- Apart from the coach's page, no odds or grades are shown until the review.
- Worths are shown rounded to hundredths of a coin, and totals and the letter use those amounts. A
  single choice's grade uses the exact fractions. So a miss can round to nothing: it's then shown as
  "under 0.01" (two together as "under 0.02", and so on), and still costs the A+. A costly miss that
  rounds to 5 coins is shown as "just over 5.00".
- A percentage is 0% or 100% only if it's exactly that.

**The guess**
- It has a screen of its own, headed "Name the habit", where the doors are at once fully open, as
  the sixth round ended.
- With each host nothing is picked at first, and until something is, y does nothing and the key line
  doesn't offer it. The pick stands out even without color, and only another habit's digit moves it.
  Space, Enter, s and t do nothing.
- A guess wins no coins, and doesn't affect the letter.

**The coach**
- c asks only while the host waits for a choice, or in the review. There, a round's page opens the
  advice from before that choice, and the other two pages open one for the whole show, with no
  choices.
- The page has the notebook, and a table of exact fractions with a column for each finished round
  and each door that's still shut. It says how the cells lead to each habit's chance, names every
  habit that ties for likeliest, and puts "best" by every choice that ties exactly for best.
- Leaving it goes back to just where you were. ? shows the rules and then the page again, q quits,
  and no other key does anything.
- The key line gives the price until the round is coached. The summary puts a * by each coached
  round and says what they add, or nothing if there were none.

**The flags**
- Lefty, Righty, Lazy and Nervous are out of character if they opened a goat and left shut one that
  they like more, other than your marked door. Either side of a tie is in character, and so is an
  opening that fit by chance. Tempter is out of character by offering a switch when your mark was
  wrong or withholding it when it was right, and Angel the other way around. Fair never is.
- A flag shows only on the summary and on its round's page, and just the screens that show one say
  "! out of character". The count is under the guess, and says so if the host never was.

**The keys**
- Behind the rules the game waits, and keeps any pick. It does the same in a terminal smaller than
  80 by 24, where you can only quit.
- Key lines show small letters.
- Two Escapes that arrive together are Alt-Escape, and Escape together with Ctrl-C is Ctrl-Alt-C. So
  neither does anything.
- A split key begins when its [, O or o arrives, however long after the Escape that is. Another that
  begins within its second has a second of its own, and a whole key that comes then is lost.
- Pasted text is ignored, even if the terminal's marks around it are split.
- Nothing is saved. q, n and c act at once, and don't ask first.
