# Notes

## Rules that must always hold
1. Over a full set of orders, every product is served equally often in each position, and equally
   often straight after each other product.
2. A new taster gets an order that completed and live sessions have covered least, even when several
   people arrive at the same moment.
3. Someone who walks away stops holding their order, and none of that session's scores reach the
   results.
4. A returning taster gets the same order and the same codes.
5. A booth never shows a product's name.
6. Once a taster has been told that their scores are saved, those scores are never lost, changed or
   counted twice.
7. The leader's tables show the imbalance that's really in the completed sessions.
8. Every score in the results is the one that its taster kept for that question and that sample, within
   that question's scale, and it counts for the code that their booth showed and for that code's
   product. A completed session has exactly one for each question and sample.
9. The ballot never changes under a live or completed session.
10. Neither a ballot nor a rename changes an order, a code or a count in the tables of imbalance. Nor
    does a rename change a question, a session or a score.
11. A rename that's cut short leaves the old name or the new one.
12. Two renames of different products at the same moment don't undo each other.
13. Scores and the letters `q`, `b` and `y`, typed alone at the ID prompt, never start a session without
    a `yes`.
14. A taster's sitting survives an outage that ends within the idle limit. The time in an outage counts
    against that limit, which runs from their last saved answer. A folder that comes back as a copy may
    end sittings, since a booth that has lost its lock looks like one that has crashed.

## Other rules
These are the ones that neither SPEC.md nor README.md gives.

### IDs and names
- IDs, names and questions are all compared in one way, which also ignores characters that don't show,
  the spaces around them and the width of their gaps. None can look blank, and an ID or a question can't
  have control characters.
- If an older study or an edited key has two that read the same, the exact spelling is found first, then
  one that differs only by the usual case and spacing, and then the first.
- IDs aren't checked against a list of the panel, so a misspelling starts a session. The results use the
  spelling from a taster's first visit.
- The ID prompt queries a whole number of any size, with or without a sign and in any script's digits.
  It queries known tasters too, and claims no order meanwhile. `yes` and `no` work in any case. Any other
  answer is taken as it would be at the ID prompt, so a blank line goes back there. At that prompt
  itself, `yes` and `no` are ordinary IDs.

### Studies and keys
- A study has at least two products, no two of whose names read the same. `init` never replaces a study.
- Codes belong to an order, so tasters with the same order share them and trays can be made ahead. They
  have three digits, or more if a study needs more than there are.
- A study from before there were IDs takes any key that's as old and has the right number of names.
- In a key that's edited by hand, the names have to stay in their order. They aren't checked against the
  ballot or the codes.

### Sessions
- A taster can complete a study once, and can't start at a second booth while they're live at one.
- A returning taster keeps their order even if it was refilled, and later arrivals even that out.
- Scores are whole numbers, and a wrong answer is asked again. With no ballot, a score can't be taken
  back.
- With a ballot, a kept sample is never reopened, so `b` is a wrong answer at a first question. Only the
  last sample's `y` completes the session. `q`, `b` and `y` work in either case.
- Neither `b` nor a wrong answer restarts the idle limit. It's judged by the date, so a clock that jumps
  forward by that much abandons the live sessions. They're live again if it's put back before a booth
  saves or a ballot is set.
- On a terminal, any typing that's left when a booth ends is dropped. Answers from a pipe or a file are
  all read, in turn.

### Ballots and renaming
- A question's name can't have a colon, and spaces around a name or a TOP are dropped. It names a product
  if it has that name with no letter or digit straight before or after, and an accent is part of its
  letter.
- A bad question exits 2 even if the tasting has begun, and a refusal changes nothing.
- A ballot can be replaced, but not removed. Setting one needs the key, and printing it doesn't.
- `rename` reports a missing or damaged study or key first. It then exits 2 if OLD isn't a product, or
  else if NEW is refused. A name that the booths would give away is refused even after the tasting.
- If a product is renamed as a ballot is being set, the later of the two is checked against the earlier.

### Results
- A mean is given to the nearest hundredth, and a half goes up.
- The report counts each taster once, by their latest session. In the CSV, `attempt` is above 1 for
  someone who had abandoned a session, and so may have tasted some samples before.
- The CSV is plain UTF-8 with no byte-order mark.
- The sheet, and the line that `rename` prints, have U+FFFD for any control character in a name.

### Failures
- A booth that can't save tries ten times a second. That goes for a failing disk too, and for a
  `study.json` that's missing or damaged in any way. It doesn't wait if it finds a different study.
- A booth that's starting, and the leader's commands, don't wait for a study that's missing or damaged.
  They give up after waiting 30 seconds in all for the study's locks.
- A booth whose session a restored backup doesn't have says so at its next save, even if its taster has
  since sat down at another, which carries on.
- A booth's failures leave out the folder's path, since it may be named after the products.
