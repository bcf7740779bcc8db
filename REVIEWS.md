# Reviews

Each review is as it was written. Bugs 1, 3, 4, 5 and 7 have since been fixed, and a stray score is now
queried. Bugs 2 and 6 are open.

## 2027-01-07, of c40e78c

### Bugs, worst first

**1. A taster loses their sitting if the folder is out of reach for a moment.**

    tasting init m Oat Soy Rice
    (echo 7; echo 4; sleep 1; mv m away; echo 8; sleep 2; mv away m) | tasting booth m Ann

- Right: the booth says that it's still trying, and saves 7, 4, 8 when the folder is back. NOTES.md
  says "If a score can't be saved, the booth says so and keeps trying until the idle limit", and that
  was 10 minutes away. The booth does wait out another fault, such as a `study.lock` that won't open.
- Seen: it prints `Please call the panel leader: there's no study in that folder.` and exits 1. Ann is
  abandoned, and her three scores are gone, though she has tasted everything.
- The same happens with an empty folder in its place, which is how a share looks while it's being
  remounted. A real share wasn't tried. If `study.json` is emptied and then written back, as a slow copy
  over it would do, the booth gives up too, with `study.json is damaged`.

**2. A booth that's killed between two prompts leaves its terminal dead for the next taster.**

On a terminal, run `sh -c 'echo $$ > pid; exec tasting booth m Ann'; tasting booth m`. Type `4` and
Enter, and 20 ms later run `kill $(cat pid)` from elsewhere. Then type `Bob` and Enter at the next booth.

- Right: Bob is welcomed, as he is if the kill comes 300 ms later. README.md lets a booth end "for any
  reason", and run "in a loop all day".
- Seen, in 3 tries of 3: `Your taster ID: ` appears, but typing isn't shown, and Enter, Ctrl-C, Ctrl-D
  and `q` do nothing. It worked again after `stty sane` was run on it from elsewhere. SIGHUP, SIGINT and
  SIGKILL leave it dead too. No saved score is lost.
- The moment is short, unless a key is held down: with a space every 33 ms, a kill after 5 seconds did
  the same. The booth showed nothing all that time, even when its idle limit of 2 seconds passed.

**3. A Turkish name in another case is taken for another name.**

    tasting init t İncir Soy
    tasting ballot t 'incir tadı'
    tasting rename t incir Fig
    tasting init u Oat Soy
    for id in İpek ipek Işık IŞIK; do printf '1\n2\n' | tasting booth u $id; done

- Right: the question is refused, `incir` finds `İncir`, and `ipek` and `IŞIK` are told that they've
  already finished. NOTES.md says that IDs and names ignore case, with no exception, and that a taster
  can complete a study once.
- Seen: the question is set, so the booths show a product's name. The rename exits 2 with `no product
  has that name`. All four sessions are saved, so two people are counted twice.

### For the owner to decide
Each of these was seen. None breaks a written rule, but each could hurt a user.
- **A stray score becomes a taster, whose scores count.** With booths in a loop, Ann passes the idle
  limit and then types `7`, `4`, `5`. That completes a two-product study for a taster called `7`. From a
  file of IDs and scores it's worse: when a repeated `Ann` was refused, her `1`, `2`, `3` and Bob's `5`
  became a taster `1` with scores 2, 3, 5, and Bob got none. Should an ID that's a valid score be queried?
- **A question can still show a product's name.** These are all accepted: `豆乳の香り` for `豆乳`, since
  Japanese has no spaces; `Ben’s taste` for `Ben's`; `Oat-milk taste` for `Oat milk`; `Cafe note` for
  `Café`; and `Oat flavor` once Oat has been renamed to `Oat, plain`. Should the check be looser?
- **One person can be two tasters,** as `O'Brien` and `O’Brien`, `Ｐ１` and `P1`, or `007` and `7`.
- **`init` overwrites a key whose `study.json` is missing.** Move `study.json` to `round1.json` and run
  `init` for a second round, and the first round's names are gone without a warning. `scores` then
  refuses that study when it's put back. Should `init` refuse a folder that has a key?
- **The CSV can put its `'` inside a name.** `Milk,+vitamin D` becomes `Milk,'+vitamin D`, which no longer
  matches the sheet. NOTES.md only mentions a `'` in front.

### Tried, with nothing wrong
- 400 tasters at 40 booths with a ballot, with random kills, during about 250 renames that were also
  killed at random. Every confirmed score was there once, for its product and question. Returning
  tasters kept their codes, no rename was undone, and the key stayed private.
- 300 booths at once, and full rounds of 2 to 13 products, whose balance was recounted from the CSV.
- 301 products (2.4 s for a whole session), the largest scale, and very long and very short idle limits.
- Names and answers with line breaks, quotes, formulas, byte-order marks, CR LF and bytes that aren't text.
- A folder reached by a link that's changed in mid-session, a linked or edited key, one study inside
  another, lost session locks, closed or full streams, and the CSV piped into a booth.
- On a terminal: Ctrl-D, Ctrl-S, Ctrl-Z, arrow keys and backspace.

Not tried: booths under a second account, network disks, a real power cut and a changing clock.

## 2027-01-07, second review, of 96e65cc

The code is the same as above, so those bugs stand. This review looked elsewhere. Each of its bugs needs
someone to touch the study's files or to run as root.

### Bugs, worst first

**4. Removing a lock that looks stuck can erase scores that a taster was told were saved.**

A booth that's suspended during a save makes the leader's commands say `study.lock: it's busy`, which
invites removing that file. Here strace holds Ann's booth at that moment.

    tasting init f Oat Soy
    printf '7\n4\n' | strace -o /dev/null -e inject=renameat:delay_enter=3s:when=2 tasting booth f Ann &
    sleep 1; rm f/study.lock
    printf '1\n2\n' | tasting booth f Bob
    tasting scores f; wait; tasting scores f

- Right: Bob's scores stay, or he isn't told that they're saved. Rule 6 says that they're never lost.
- Seen, in 3 tries of 3: Bob gets `Your scores are saved`, and the first CSV has them. The second has
  only Ann's, and nothing warns of it. SIGSTOP and SIGCONT in place of strace did the same, 3 times of
  3, and the report no longer counted Bob at all.

**5. After a backup is put back, an open booth can credit its scores to the wrong products.**

Ann sits down just after the backup is made, and Bob leaves. Once the backup is put back, Ann's ID is
entered at a second booth, but she finishes at her first.

    tasting init r Oat Soy
    sleep 2 | tasting booth r Bob &
    sleep 0.5; cp r/study.json backup.json
    (echo 9; sleep 3; echo 1) | tasting booth r Ann &
    sleep 2; cp backup.json r/study.json
    sleep 2 | tasting booth r Ann
    tasting sheet r; tasting scores r

- Right: Soy 9 and Oat 1, since her first booth showed order 2's codes, or else that booth refuses the
  scores. Rule 6 says that they're never credited to the wrong product.
- Seen, in 3 tries of 3: `Your scores are saved`, and the CSV has Oat 9 and Soy 1, under order 1's codes.

**6. A rename that's run as root, as with `sudo`, takes the key away from the leader.**

As root, with 1234 standing for the leader's account:

    tasting init o Oatt Soy; chown -R 1234 o
    tasting rename o Oatt Oat; ls -ln o

- Right: the key is still 1234's, as `study.json` is when root runs a booth, or the rename is refused.
  TICKET.md says "Afterwards the key is still readable only by the leader's account."
- Seen: it exits 0, and `study-key.json` is root's, with mode 600. That shuts the leader out of `sheet`,
  `report`, `scores` and `rename`. The owner and mode were seen, but nothing was run as 1234.

**7. A booth shows the folder's path if one of the study's files is a link to somewhere outside it.**

    tasting init oat-vs-soy Oat Soy
    mv oat-vs-soy/study.json kept.json; ln -s ../kept.json oat-vs-soy/study.json
    tasting booth oat-vs-soy Ann

- Right: no path. NOTES.md says that a booth's failures leave it out, "since it may be named after the
  products".
- Seen: `Limits: denied a read of "oat-vs-soy/study.json", since a symbolic link leads it out of its
  folder`, with the link's target and advice about package.stet, before `Please call the panel leader`.
  A linked `study.lock` or `study-sessions` does the same.

### For the owner to decide
Each of these was seen. None breaks a written rule, but each could hurt a user.
- **The next taster sees the last one's scores.** A booth in a loop never clears the screen. Ann gave
  151 a 2 and left, so Bob got her order, and was asked to score 151 a few lines below her 2. Should a
  booth clear its terminal when it ends?
- **One suspended booth can stop all the others.** Enter and, at once, Ctrl-Z stopped Ann's booth during
  a save. Bob's booth showed nothing for 30 seconds and then, being past its idle limit of 10 seconds,
  lost his sitting. Ann's own idle limit doesn't free the lock, and no message says which booth has it.
  The moment is only a few milliseconds on a fast disk. Should the leader be told what to end (bug 4)?
- **Half of a score can be saved as the score.** With `--scale 100` and no ballot, Ann types `75` as a
  slow save ends. The `7` came before the prompt and is dropped, so 5 is saved and can't be taken back.
  Should the rest of a line be dropped with its start?
- **A garbled name is hard to correct.** The sheet shows `Caf�` for a Latin-1 `Café`, and `Ri�[Dce` for
  a name with an arrow key in it. `rename` finds neither by what the sheet shows, nor by what was meant.
  Should it, or should such names be refused?
- **Greek capitals drop their accents,** so the question `ΓΑΛΑ` is accepted for the product `Γάλα`, and
  `ΟΔΥΣΣΕΑΣ` and `Οδυσσέας` are two tasters. Yet `Weiss` is told that he's finished once `Weiß` has.
- **A pasted ID with an unseen direction mark (U+200F) is asked for again, with no reason given.** From
  a pipe, the first score then becomes the ID. Should it be ignored, like other unseen characters?

### Tried, with nothing wrong
- 2,348 runs of `booth`, `init`, `ballot`, `rename` and `scores`, each with one system call made to fail
  (EIO, ESTALE, EACCES, ENOSPC or ENOLCK). No confirmed score was lost, no file was damaged, no booth
  showed a name, and the key stayed private.
- 5,000 tasters with 12 products and 30 questions: 25 ms an answer, 0.1 s for the report and 0.7 s for
  the CSV. All 360 means matched a recount. Eight reports in a loop didn't keep a booth from saving.
- Studies made by the builds of 4b04fd0 and ae6f273, with old and new booths mixed and a rename meanwhile.
- A live session whose saved time was moved back or forward, as another machine's clock would leave it.
- Folders with odd names, `/./` and `..`, a working folder that's moved or removed, and a study or a
  link that's swapped while a booth waits for an ID. Names that look like options.
- On a terminal: hanging up, unusual `stty` settings, pasted lines and output through `tee`. Endless
  wrong answers from a pipe, and an endless line, both stop at the idle limit.

Not tried: running as a second account, network disks, a real power cut and changing the real clock.
