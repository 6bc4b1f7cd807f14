# Notes

## Open questions about the spec
- **Is the smallest gain worth having absolute or relative?** It's taken as absolute, in percentage
  points of the purchase rate: 0.5 means from 3.0% to 3.5%.
- **How sure must that gain be?** A variant is better only if its whole interval is above the gain.
  A team that only wants "sells more, by any amount" gives a gain of 0.
- **What's a small count?** Anything under 100, whether it was observed or expected. That's well
  above the textbook 5, where the approximation is still poor at the levels that a correction needs.
- **May a variant be called worse when the split fails?** No. That would name the control as the
  winner, so every variant is undecided.

## Rules that must always hold
1. No winner is named when the traffic split fails its check.
2. Small counts always get the exact test.
3. Correcting for several comparisons never makes a result look stronger.
4. Reported visitor totals equal the input exactly.
5. A page that didn't sell at a higher rate is never called better, and one that didn't sell at a
   lower rate is never called worse.
6. A verdict never says more than the interval beside it does.
