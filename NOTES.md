# Notes

## Open questions about the spec
- **Does a returning taster carry on, or start again?** Here they start again at their first sample,
  with the same order and codes. The spec says that an abandoned session's scores *never* enter the
  results, and after a break the next sample wouldn't really follow the one before it. The cost is
  that a taster whose booth crashed has to taste everything again.
- **When has someone walked away?** Here it's when their booth's process ends, for any reason, or
  when they've given no score for the study's idle limit.
- **What if their order was refilled before they came back?** They still keep it, so that order is
  covered once too often until later arrivals even it out.
- **Should time that's lost to a failing disk count against a taster?** Here it does. With a limit of
  10 minutes, a score that's typed after 9 and can't be saved for 2 more ends the session. It could
  be accepted instead, as long as no other booth has freed the order.
- **May the leader edit the key?** Here an edited key is believed, so a typo can be mended, but
  swapping two names credits every score to the wrong product. The study could hold a salted hash of
  the names, and refuse any edit. Nothing can tie a study from before there were IDs to its key.
- **Is the CSV for a spreadsheet, or for a statistics program?** Here it's plain UTF-8, except that a
  cell which could run as a formula, such as the name `-10% sugar`, gets a `'` in front. A byte-order
  mark and more such quotes would keep Excel from garbling `Zoë` and reading `007` as `7`, but other
  programs would have to strip them.
- **Should IDs be checked against a list of the panel?** Here anything at the ID prompt starts a
  session, even `q`, a misspelling, or a score from someone who missed that their session had ended.

## Rules that must always hold
1. Over a full set of orders, every product is served equally often in each position, and equally
   often straight after each other product.
2. A new taster gets an order that completed and live sessions have covered least, even when several
   people arrive at the same moment.
3. Someone who walks away stops holding their order, and none of that session's scores reach the
   results.
4. A returning taster gets the same order and the same codes.
5. A booth never shows a product's name.
6. Once a taster has been told that their scores are saved, those scores are never lost, changed,
   counted twice or credited to the wrong product.
7. The leader's tables show the imbalance that's really in the completed sessions.

## Other rules
- Among equally covered orders, a new taster gets the one with the lowest number.
- A taster's ID ignores case, characters that don't show, the spaces around it and the width of its
  gaps. It can't look blank or have control characters. The results use the spelling from their first
  visit. Letters that only look alike, such as a Latin and a Cyrillic a, make two IDs.
- A taster can complete a study once, and can't start at a second booth while they're live at one.
- Each sample gets one whole-number score, from 1 to `--scale`, which is 9 unless it's given. A score
  can't be taken back. An answer that isn't a score is asked again, and doesn't restart the idle limit.
- On a terminal, only what's typed after a prompt appears can answer it, and what's left when a booth
  ends is dropped. Answers from a pipe or a file are all read, in turn.
- The idle limit is 10 minutes unless it's given, and at least a second. It's judged by the date, so a
  clock that jumps forward by that much abandons the live sessions. The leader's commands save nothing,
  so those sessions are live again if it's put back before any booth saves.
- An unfinished session's scores are never written to disk.
- Codes belong to an order, so tasters with the same order share them and trays can be made ahead. No
  code is used twice in a study, or is a number in a product's name. They have three digits, or more
  if a study needs more than there are.
- A study has at least two products, whose names don't look blank, and differ as two tasters' IDs
  would. `init` never replaces a study.
- A study and its key share a random ID, and the leader's commands refuse a key that has another. A
  study from before there were IDs takes any key that's as old and has the right number of names. A
  key that's edited by hand is believed, so the names in it have to stay in their order.
- A mean is given to the nearest hundredth, and a half goes up.
- The report counts each taster once, by their latest session. In the CSV, `attempt` is above 1 for
  someone who had abandoned a session, and so may have tasted some samples before.
- If a score can't be saved, the booth says so and keeps trying until the idle limit. Any other command,
  or a booth that's starting, gives up after waiting 30 seconds for the study's lock.
- A booth's failures leave out the folder's path, since it may be named after the products.
