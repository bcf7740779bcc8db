# tasting

Gives tasters at independent booths balanced serving orders. Each booth is a process of its own, and
all that they share is a folder. The orders form a Williams design, which balances both positions and
immediate predecessors. A new taster gets the order that completed and live sessions have covered
least, so the gaps left by people who walk away are refilled.

## Running it

    stet build && cp tmp/main tasting

The panel leader sets up a study, and gives the kitchen its sheet of codes and products:

    ./tasting init milk Oat Soy Rice Almond --scale 9 --idle 10m
    ./tasting sheet milk

A booth runs one taster's session. It shows blind codes, and takes a score for each. If you leave out
the taster's ID it asks for one, so a booth can run in a loop all day.

    ./tasting booth milk Ann
    printf '7\n4\n8\n5\n' | ./tasting booth milk Bob

A whole number, `q`, `b` or `y` at the ID prompt may have been meant for a session that has ended, so
the booth checks. `yes` goes on with that ID, and `no` asks again. An ID on the command line is never
queried.

    Your taster ID: 7
    If 7 is your ID, type yes. If not, type your ID: Ann

At any time, the leader can get the mean scores with the tables of imbalance, or every score as CSV:

    ./tasting report milk
    ./tasting scores milk > scores.csv

The leader can correct a product's name before, during or after the tasting. The sheet, the report and
the CSV then use the new name, for earlier sessions too. Orders, codes and scores stay the same, and
live sessions carry on.

    ./tasting rename milk Soy 'Soy, unsweetened'

The new name can't look blank or read the same as another product's. **It's also refused if the booths
would give it away,** because a question on the ballot names it, or it has one of the study's codes as
a number, as `Batch 551` might. Put `--` before a name that looks like an option.

To ask several questions about each sample, the leader sets a ballot while no session is live or
completed. A question is `NAME` or `NAME:TOP`, and TOP defaults to the study's scale. Orders and codes
stay the same. With no question, the command prints the present ballot.

    ./tasting init cream Oat Soy Rice
    ./tasting ballot cream Aroma 'Mouth coating:5'

Each sample then goes like this, and `b` takes back its latest score:

    Sample 1 of 3: taste 551.
    Aroma, from 1 to 9: 7
    Mouth coating, from 1 to 5: 3
    You gave 7, 3. Type y to keep, or b to go back: y

The report then has a table of means for each question, and the CSV has a `question` column. Builds
from before there were ballots can't read a study that has one, so update every booth first.

Booths show the questions, so one that names a product, such as `OAT-like`, is refused. **Other hints,
such as `Oatiness`, aren't caught.**

In the report, **Short** is how many completed sessions an order is behind the most completed one.
**Gap** is the largest count in a table less the smallest, and is 0 when that table is balanced.

A session is live while its booth holds a file lock and the scores keep coming. It's abandoned when
the taster types `q`, the booth ends for any reason, or `--idle` passes without a score or a `y`. A
taster who comes back, at any booth, starts again with the same order and codes.

IDs, names and questions ignore case, and take `I`, `i`, `İ` and `ı` for one letter, so `Kır` and `Kir`
are one name. **Other accents still count:** `Işık` and `Isik` are two tasters, and so are `Οδυσσέας`
and `ΟΔΥΣΣΕΑΣ`. An older study that has both `İpek` and `ipek` keeps both, each found by its own spelling.

The exit code is 0 for success, 2 for bad arguments, and 1 for another failure or an unfinished
session.

The names are only in `study-key.json`, which only the leader's account can read. To keep tasters from
running `sheet` themselves, run the booths under another account, with a setgid folder of a common
group and `umask 002` for everyone. Booths on several machines need a disk with working `flock`, and
clocks that agree. Neither of those setups has been tested.

### If the folder is out of reach

A booth that's in a session says that it's still trying, and saves once the study is back, so long as
that's within the idle limit. That covers a folder that's moved away, an empty one in its place, and a
`study.json` that's cut short. A different study there ends the session. If you put back a backup of
`study.json`, the scores that were saved after it are gone, and the sessions that began after it end.

**A folder that comes back as a copy has lost its booths' locks,** and so may a share that's mounted
again. Each booth takes its own back when it next saves, but a save elsewhere before then abandons its
session.

### If the lock is busy

`it's busy` means that another command has stalled in its turn at the study, as a booth does if it's
suspended during a save. **Don't remove `study.lock`,** which won't let anyone else save. Find that
process by running `lslocks` on each machine, and let it go on (`fg`, or `kill -CONT PID`) or end it
(`kill -KILL PID`). The lock is then free, with nothing to clean up, and no saved score is lost. Booths
that are in a session keep trying meanwhile, until the idle limit.

**Across machines, removing `study.lock` can still erase saved scores.** On one machine, a second lock
on the folder itself prevents that, but a network disk may not show that lock to the other machines.
Older builds don't take it at all, so update every booth.

## How sure it is

**Proved**

Orders and codes
- For any number of products, no order serves one twice. A full set of orders has each product equally
  often in each position, and equally often straight after each other product.
- A new study's codes are all different, and none is a number in a product's name.
- A new taster gets the order with the fewest completed and live sessions. A tie goes to the lowest
  number.
- Someone whose ID reads the same as a known taster's is never taken for a new one.
- A booth is given its taster's codes. No command changes a taster's order or codes.

Sessions
- A live session is abandoned exactly when its booth isn't found or its idle limit has passed. Once
  that's saved, the session can't be revived, and its scores are refused.
- A booth only says that the scores are saved after it has saved a full set for that taster. With a
  ballot, it only saves scores straight after a `y`.
- A booth only saves scores while the study gives its taster the codes that the booth was given, even
  if a backup has been put back.
- No command changes a completed session.

Ballots and renaming
- The ballot never changes while a session is live or completed. Only then is a new one refused because
  the tasting has begun.
- When a ballot is set, no two of its questions read the same, and none names a product.
- A rename changes no order, code, question, session or score.
- A rename that succeeds has saved NEW, as it was typed, in OLD's place. The other names stay the same.
- A new name doesn't look blank, or read the same as another product's. Unless it's another spelling of
  the old name, no question names it and it has no code as a number. A name that passes those checks,
  and reads like no product's, is never refused as a bad one.

Results
- The results have each score of each completed session once, and nothing else. Each score has the
  right taster, attempt, order, code, product and previous product.
- Each sample has exactly one score for each question, within that question's scale.
- The report's counts of tasters, positions and predecessors are exact. So are **Fewest**, **Most** and
  **Short**.
- The report says "Balanced" exactly when every order has been completed equally often, and at least
  once. Then neither table has a gap.
- The names come from a key that has the study's ID. Studies from before there were IDs can't be told
  from each other.

**Where those proofs stop**
- **Comparing text is only tested.** That's deciding whether two IDs or names read the same or look
  blank, and finding a name in a question or a number in a name. It misses some: `O'Brien` and `O’Brien`
  count as two tasters, and REVIEWS.md has more.
- **Each proof follows one command,** from what it loads to what it saves. It's only tested that
  commands take turns, so that simultaneous arrivals see each other and no save undoes another, even if
  `study.lock` is removed. So is finding a running booth by its lock.
- **They don't promise that a command succeeds.** A booth that can't save may lose a taster's sitting,
  though it won't say that it was saved.
- **They stop at the numbers.** Printing them beside the right names is only tested, and so are the
  means, **Gap** and the kitchen's sheet.
- **They don't protect files that are changed by hand.** An edited key is believed. If `study.json` is
  moved away, `init` overwrites the key that's left.

**Enforced by the build:** only the leader's commands can call the functions that give or change the
names, and nothing that a booth calls reaches the one that loads the key. Files are only changed by the
functions that save the study, save the key, and make the folder and its locks.

**Only tested,** as well
- That saved scores survive kills, power cuts and a failing disk, and are counted once when booths
  save at the same moment.
- That what a booth shows has the right codes and no names, and that the names and an unfinished
  session's scores stay out of the shared files.
- That the saved scores are the ones that the taster typed and kept, each for its question and its
  sample. With a ballot, that's compared with a model over generated typing.
- The other rules for a question, such as its TOP.
- That a taster who arrives as a ballot is being set either gets it, or causes it to be refused.
- That a rename that's cut short leaves the old name or the new one, that it takes turns with other
  renames and with a ballot, and that the key stays private.
- That a sitting survives an outage at any point of a save, and leaves an empty folder empty.
- That a session that a restored backup doesn't have is ended. That goes by a random number, and about
  once in a billion times it could go on in place of its taster's new one, if both have the same codes.
- The booth's idle timer and which answers restart it, its retries, and the wait for the study's lock.
- That on a terminal, nothing typed before a prompt is taken as its answer.
- That a stray score or letter starts no session without a `yes`. The ID prompt is compared with a model.
- The whole report and the CSV, which are compared with a model over generated days at the booths.

**Checked at run time:** a study file that's read has to have a code for every cup and none twice, an
idle limit of at least a second, valid orders, and a full set of scores within their scales for each
completed session. One that fails those checks is reported as damaged, and never overwritten. Other
damage, such as a 7 that has become a 1, isn't noticed.
