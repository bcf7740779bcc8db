# Notes

## Open questions about the spec
- **Does a returning taster carry on, or start again?** Here they start again at their first sample,
  with the same order and codes. The spec says that an abandoned session's scores *never* enter the
  results, and after a break the next sample wouldn't really follow the one before it. The cost is
  that a taster whose booth crashed has to taste everything again.
- **When has someone walked away?** Here it's when their booth's process ends, for any reason, or
  when they've given no score for the study's idle limit.
- **What if their order was refilled before they came back?** They still keep it, so that order is
  covered once too often until later arrivals even it out.

## Rules that must always hold
1. Over a full set of orders, every product is served equally often in each position, and equally
   often straight after each other product.
2. A new taster gets an order that completed and live sessions have covered least, even when several
   people arrive at the same moment.
3. Someone who walks away stops holding their order, and none of that session's scores reach the
   results.
4. A returning taster gets the same order and the same codes.
5. A booth never shows a product's name.
6. Once a taster has been told that their scores are saved, those scores are never lost, changed,
   counted twice or credited to the wrong product.
7. The leader's tables show the imbalance that's really in the completed sessions.
