# Reviews

## 2027-01-07, of c40e78c

### Bugs, worst first

**1. A taster loses their sitting if the folder is out of reach for a moment.**

    tasting init m Oat Soy Rice
    (echo 7; echo 4; sleep 1; mv m away; echo 8; sleep 2; mv away m) | tasting booth m Ann

- Right: the booth says that it's still trying, and saves 7, 4, 8 when the folder is back. NOTES.md
  says "If a score can't be saved, the booth says so and keeps trying until the idle limit", and that
  was 10 minutes away. The booth does wait out another fault, such as a `study.lock` that won't open.
- Seen: it prints `Please call the panel leader: there's no study in that folder.` and exits 1. Ann is
  abandoned, and her three scores are gone, though she has tasted everything.
- The same happens with an empty folder in its place, which is how a share looks while it's being
  remounted. A real share wasn't tried. If `study.json` is emptied and then written back, as a slow copy
  over it would do, the booth gives up too, with `study.json is damaged`.

**2. A booth that's killed between two prompts leaves its terminal dead for the next taster.**

On a terminal, run `sh -c 'echo $$ > pid; exec tasting booth m Ann'; tasting booth m`. Type `4` and
Enter, and 20 ms later run `kill $(cat pid)` from elsewhere. Then type `Bob` and Enter at the next booth.

- Right: Bob is welcomed, as he is if the kill comes 300 ms later. README.md lets a booth end "for any
  reason", and run "in a loop all day".
- Seen, in 3 tries of 3: `Your taster ID: ` appears, but typing isn't shown, and Enter, Ctrl-C, Ctrl-D
  and `q` do nothing. It worked again after `stty sane` was run on it from elsewhere. SIGHUP, SIGINT and
  SIGKILL leave it dead too. No saved score is lost.
- The moment is short, unless a key is held down: with a space every 33 ms, a kill after 5 seconds did
  the same. The booth showed nothing all that time, even when its idle limit of 2 seconds passed.

**3. A Turkish name in another case is taken for another name.**

    tasting init t İncir Soy
    tasting ballot t 'incir tadı'
    tasting rename t incir Fig
    tasting init u Oat Soy
    for id in İpek ipek Işık IŞIK; do printf '1\n2\n' | tasting booth u $id; done

- Right: the question is refused, `incir` finds `İncir`, and `ipek` and `IŞIK` are told that they've
  already finished. NOTES.md says that IDs and names ignore case, with no exception, and that a taster
  can complete a study once.
- Seen: the question is set, so the booths show a product's name. The rename exits 2 with `no product
  has that name`. All four sessions are saved, so two people are counted twice.

### For the owner to decide
Each of these was seen. None breaks a written rule, but each could hurt a user.
- **A stray score becomes a taster, whose scores count.** With booths in a loop, Ann passes the idle
  limit and then types `7`, `4`, `5`. That completes a two-product study for a taster called `7`. From a
  file of IDs and scores it's worse: when a repeated `Ann` was refused, her `1`, `2`, `3` and Bob's `5`
  became a taster `1` with scores 2, 3, 5, and Bob got none. Should an ID that's a valid score be queried?
- **A question can still show a product's name.** These are all accepted: `豆乳の香り` for `豆乳`, since
  Japanese has no spaces; `Ben’s taste` for `Ben's`; `Oat-milk taste` for `Oat milk`; `Cafe note` for
  `Café`; and `Oat flavor` once Oat has been renamed to `Oat, plain`. Should the check be looser?
- **One person can be two tasters,** as `O'Brien` and `O’Brien`, `Ｐ１` and `P1`, or `007` and `7`.
- **`init` overwrites a key whose `study.json` is missing.** Move `study.json` to `round1.json` and run
  `init` for a second round, and the first round's names are gone without a warning. `scores` then
  refuses that study when it's put back. Should `init` refuse a folder that has a key?
- **The CSV can put its `'` inside a name.** `Milk,+vitamin D` becomes `Milk,'+vitamin D`, which no longer
  matches the sheet. NOTES.md only mentions a `'` in front.

### Tried, with nothing wrong
- 400 tasters at 40 booths with a ballot, with random kills, during about 250 renames that were also
  killed at random. Every confirmed score was there once, for its product and question. Returning
  tasters kept their codes, no rename was undone, and the key stayed private.
- 300 booths at once, and full rounds of 2 to 13 products, whose balance was recounted from the CSV.
- 301 products (2.4 s for a whole session), the largest scale, and very long and very short idle limits.
- Names and answers with line breaks, quotes, formulas, byte-order marks, CR LF and bytes that aren't text.
- A folder reached by a link that's changed in mid-session, a linked or edited key, one study inside
  another, lost session locks, closed or full streams, and the CSV piped into a booth.
- On a terminal: Ctrl-D, Ctrl-S, Ctrl-Z, arrow keys and backspace.

Not tried: booths under a second account, network disks, a real power cut and a changing clock.
