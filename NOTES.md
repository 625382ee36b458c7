# Notes

## Open questions about the spec
- The spec says that you may stay, switch or take a payment, and also that a host may offer a switch
  "mostly when you're right". So two habits sometimes offer no switch, and then you can only stay or
  take the payment. The other five always offer one.
- The spec gives no numbers. There are six doors, the host opens three, and a host stays for six
  rounds. The prize is 100 coins, and the payment is 15 to 40.
- Marking a door isn't graded. Only the choice to stay, switch or take the payment is.

## Rules that must always hold
1. The prize never moves during a round, and I'm paid for what's really behind my door.
2. A host keeps one habit throughout, and behaves just as the list says.
3. The host never opens my door or the prize's.
4. The odds are exact, and use only what I had seen when I chose.
5. A choice is sound if nothing on offer was worth more, whether it won or lost.
6. Nothing on the screen gives away the prize or the habit before its time.
