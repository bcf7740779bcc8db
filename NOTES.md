# Notes

## Rules that must always hold
1. Over a full set of orders, every product is served equally often in each position, and equally
   often straight after each other product.
2. A new taster gets an order that completed and live sessions have covered least, even when several
   people arrive at the same moment.
3. Someone who walks away stops holding their order, and none of that session's scores reach the
   results.
4. A returning taster gets the same order and the same codes.
5. A booth never shows a product's name.
6. Once a taster has been told that their scores are saved, those scores are never lost, changed,
   counted twice or credited to the wrong product. No booth erases them, and each counts for the code
   that their booth showed.
7. The leader's tables show the imbalance that's really in the completed sessions.
8. Every score in the results is the one that its taster kept for that question and that sample,
   within that question's scale. A completed session has exactly one for each.
9. The ballot never changes under a live or completed session.
10. A ballot changes nobody's order or codes, and no count in the tables of imbalance.
11. Renaming changes no order, code, question, session or score.
12. A rename that's cut short leaves the old name or the new one, and two renames of different products
    at the same moment don't undo each other.
13. Scores and the letters `q`, `b` and `y`, typed alone at the ID prompt, never start a session without
    a `yes`.
14. A taster's sitting survives an outage that ends within the idle limit. The time in an outage counts
    against that limit, which runs from their last saved answer. A folder that comes back as a copy may
    end sittings, since a booth that has lost its lock looks like one that has crashed.

## Other rules
- Among equally covered orders, a new taster gets the one with the lowest number.
- A taster's ID ignores case, characters that don't show, the spaces around it and the width of its
  gaps. It can't look blank or have control characters. The results use the spelling from their first
  visit. Letters that only look alike, such as a Latin and a Cyrillic a, make two IDs.
- Wherever IDs, names and questions are compared, `I`, `i`, `İ` and `ı` are one letter. Other accents
  count. If an older study has two tasters or products that now read the same, it keeps both. The exact
  spelling is found first, then one that differs only by the usual case and spacing, and then the first.
- IDs aren't checked against a list of the panel, so a misspelling starts a session.
- The ID prompt queries a whole number of any size, with or without a sign and in any script's digits.
  It queries known tasters too, and claims no order meanwhile. `yes` and `no` work in any case. Any other
  answer is taken as it would be at the ID prompt, so a blank line goes back there. At that prompt
  itself, `yes` and `no` are ordinary IDs.
- Someone has walked away when their booth's process ends, for any reason, or when the idle limit
  passes. If they return, they start again at their first sample.
- A returning taster keeps their order even if it was refilled, and later arrivals even that out.
- A taster can complete a study once, and can't start at a second booth while they're live at one.
- If a backup of `study.json` is put back, a session that began after it has ended. Its booth says so
  at its next save and exits 1, even if its taster has since sat down at another, which carries on.
- With no ballot, each sample gets one whole-number score, from 1 to `--scale`, which is 9 unless it's
  given. That score can't be taken back.
- With a ballot, `b` drops the sample's latest score and asks for it again, and `y` keeps the sample.
  A kept sample is never reopened, so `b` is a wrong answer at a first question. Only the last sample's
  `y` completes the session. `q`, `b` and `y` work in either case.
- Each accepted score and each `y` restarts the idle limit. `b` doesn't, and nor does a wrong answer,
  which is asked again.
- A question's name can't look blank, have a colon or control characters, or repeat another. Nor can
  it contain a product's name with no letter or digit straight before or after. Names are compared as
  tasters' IDs are, and an accent is part of its letter. Spaces around a name or a TOP are dropped.
- A bad question exits 2 even if the tasting has begun, and a refusal changes nothing. If a taster
  arrives as a ballot is being set, either they get that ballot or it's refused.
- A ballot can be replaced, but not removed. Setting one needs the key, and printing it doesn't.
- On a terminal, only what's typed after a prompt appears can answer it, and what's left when a booth
  ends is dropped. Answers from a pipe or a file are all read, in turn.
- The idle limit is 10 minutes unless it's given, and at least a second. It's judged by the date, so a
  clock that jumps forward by that much abandons the live sessions. They're live again if it's put
  back before a booth saves or a ballot is set.
- An unfinished session's scores are never written to disk.
- Codes belong to an order, so tasters with the same order share them and trays can be made ahead. No
  code is used twice in a study, or is a number in a product's name. They have three digits, or more
  if a study needs more than there are.
- A study has at least two products, whose names don't look blank, and differ as two tasters' IDs
  would. `init` never replaces a study.
- A study and its key share a random ID, and a command that needs the key refuses one that has another.
  A study from before there were IDs takes any key that's as old and has the right number of names.
- A key that's edited by hand is believed. Its names have to stay in their order, and aren't checked
  against the ballot or the codes. If two of them read the same, `rename` picks as in an older study.
- `rename` finds OLD as products' names are compared, and keeps NEW as it's typed. The line that it
  prints has U+FFFD for any control character, as the sheet does.
- `rename` exits 2 if OLD isn't a product, or else if NEW looks blank, reads the same as another
  product, is named by a question or has a code as a number. Those last two don't apply to another
  spelling of the same name, which gives nothing more away. They do apply after the tasting. A missing
  or damaged study or key is reported before any of these.
- If a product is renamed as a ballot is being set, the later of the two is checked against the earlier.
- A mean is given to the nearest hundredth, and a half goes up.
- The report counts each taster once, by their latest session. In the CSV, `attempt` is above 1 for
  someone who had abandoned a session, and so may have tasted some samples before.
- The CSV is plain UTF-8 with no byte-order mark. A cell that could run as a formula, such as the name
  `-10% sugar`, gets a `'` in front.
- If a score can't be saved, the booth says so and tries ten times a second until the idle limit. That
  goes for a failing disk, a folder that's missing or empty, and a `study.json` that's missing or damaged.
- A different study in the folder ends the session at once. A booth that's starting, and the leader's
  commands, don't wait for a study that's missing or damaged.
- Any other command, or a booth that's starting, gives up after waiting 30 seconds in all for the study's
  locks. If `study.lock` is removed under a stalled command, whoever would save still waits for it.
- A booth's failures leave out the folder's path, since it may be named after the products.
