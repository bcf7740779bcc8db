# tasting

This is a Linux command for running a blind tasting at several booths. People judge a sample
differently depending on what they tasted just before it, so the program gives each taster an order of
serving that evens this out. The booths show only codes, and the panel leader gets the scores and a
table of any imbalance that remains.

The orders form a **Williams design**. That's a set of orders in which every product comes equally
often in each position, and equally often straight after each other product. It has as many orders as
there are products, or twice as many if that number is odd. A new taster gets the order that completed
and live sessions have covered least, so a gap is refilled when someone walks away.

Each booth is a process of its own, and all that the booths share is a folder.

## One tasting, from start to finish

Build the program first.

    $ stet build && cp tmp/main tasting

The panel leader sets up a study of four products in the folder `milk`, and prints the sheet that tells
the kitchen what goes in each cup. **The codes are drawn at random, so yours will differ.** The rest
will be as shown.

    $ ./tasting init milk Oat Soy Rice Almond
    Created 4 serving orders. Aim for a multiple of 4 tasters.
    $ ./tasting sheet milk
    Order  Position  Code  Product
    1      1         859   Oat
    1      2         448   Soy
    1      3         356   Almond
    1      4         676   Rice
    2      1         850   Soy
    2      2         618   Rice
    2      3         213   Oat
    2      4         691   Almond
    3      1         839   Rice
    3      2         597   Almond
    3      3         998   Soy
    3      4         716   Oat
    4      1         114   Almond
    4      2         568   Oat
    4      3         107   Rice
    4      4         609   Soy

A booth runs one taster's session. Here Ann types 7, 4, 8 and 5.

    $ ./tasting booth milk Ann
    Welcome.
    Your samples, in order: 859 448 356 676
    Type q to leave.

    Sample 1 of 4: taste 859, and score it from 1 to 9: 7
    Sample 2 of 4: taste 448, and score it from 1 to 9: 4
    Sample 3 of 4: taste 356, and score it from 1 to 9: 8
    Sample 4 of 4: taste 676, and score it from 1 to 9: 5

    Your scores are saved. Thank you!

Three more tasters complete the set of orders. They could be at other booths at the same time, but here
their scores come from a pipe.

    $ printf '5\n6\n8\n7\n' | ./tasting booth milk Bob > /dev/null
    $ printf '6\n7\n3\n6\n' | ./tasting booth milk Cy > /dev/null
    $ printf '9\n8\n5\n4\n' | ./tasting booth milk Di > /dev/null

The leader can ask for the report at any time.

    $ ./tasting report milk
    Tasters: 4 completed, 0 live, 0 abandoned

    Scores from 1 to 9, in completed sessions
    Product  Scores  Mean
    Oat           4  7.25
    Soy           4  4.00
    Rice          4  5.50
    Almond        4  7.75

    Orders
    Order  Completed  Live  Abandoned  Short  Products
    1              1     0          0      0  Oat, Soy, Almond, Rice
    2              1     0          0      0  Soy, Rice, Oat, Almond
    3              1     0          0      0  Rice, Almond, Soy, Oat
    4              1     0          0      0  Almond, Oat, Rice, Soy

    Times served in each position
    Product  1  2  3  4
    Oat      1  1  1  1
    Soy      1  1  1  1
    Rice     1  1  1  1
    Almond   1  1  1  1

    Times served straight after each product
    Product  after Oat  after Soy  after Rice  after Almond
    Oat              -          1           1             1
    Soy              1          -           1             1
    Rice             1          1           -             1
    Almond           1          1           1             -

    Imbalance that remains
    Table         Fewest  Most  Gap
    Positions          1     1    0
    Predecessors       1     1    0

    Balanced: every order has been completed equally often.

**Short** is how many completed sessions an order is behind the most completed one. **Gap** is the
largest count in a table less the smallest, and is 0 when that table is balanced.

To get every score as CSV, run `./tasting scores milk > scores.csv`.

## Running the booths

Scores run from 1 to 9, and a taster may be idle for 10 minutes. To change those, give `init` options
such as `--scale 7 --idle 5m`.

A session is live while its booth is running and the scores keep coming. It's abandoned when the taster
types `q`, when the booth ends for any reason, or when the idle limit passes without a score or a `y`.
A taster who comes back, at any booth, starts again from the first sample with the same order and codes.

If you leave out the taster's ID, the booth asks for one, so it can run in a loop all day. A booth
leaves the last taster's scores on the screen, so this loop gives them five seconds to read its last
message and then clears it.

    while true; do stty sane; clear; ./tasting booth milk; sleep 5; done

A whole number, `q`, `b` or `y` at the ID prompt may have been meant for a session that has ended, so
the booth checks. Typing `yes` goes on with that ID, and `no` asks again. An ID on the command line is
never queried.

    Your taster ID: 7
    If 7 is your ID, type yes. If not, type your ID: Ann

The products' names are only in `study-key.json`, which only the leader's account can read. To keep
tasters from running `sheet` themselves, run the booths under another account, with a setgid folder of
a common group and `umask 002` for everyone. Booths on several machines need a disk with working
`flock`, and clocks that agree. Neither of those setups has been tested.

Every command exits with 0 for success, 2 for bad arguments, and 1 for another failure or an unfinished
session.

## Asking several questions

To ask several questions about each sample, the leader sets a ballot while no session is live or
completed. A question is `NAME` or `NAME:TOP`, where TOP is its highest score and defaults to the
study's scale. With no question, the command prints the present ballot.

    ./tasting init cream Oat Soy Rice
    ./tasting ballot cream Aroma 'Mouth coating:5'

Each sample then goes like this, and `b` takes back its latest score:

    Sample 1 of 3: taste 551.
    Aroma, from 1 to 9: 7
    Mouth coating, from 1 to 5: 3
    You gave 7, 3. Type y to keep, or b to go back: y

The report then has a table of means for each question, and the CSV has a `question` column. Builds
from before there were ballots can't read a study that has one, so update every booth first.

Booths show the questions, so one that names a product, such as `OAT-like`, is refused. **Other hints,
such as `Oatiness`, aren't caught.**

## Correcting a name

The leader can correct a product's name before, during or after the tasting. The sheet, the report and
the CSV then use the new name, for earlier sessions too, and live sessions carry on.

    ./tasting rename milk Soy 'Soy, unsweetened'

The new name can't look blank or read the same as another product's. **It's also refused if the booths
would give it away,** because a question on the ballot names it, or it has one of the study's codes as
a number, as `Batch 551` might. Put `--` before a name that looks like an option.

## How names are compared

IDs, names and questions ignore case, and take `I`, `i`, `İ` and `ı` for one letter, so `Kır` and `Kir`
are one name. **Other accents still count:** `Işık` and `Isik` are two tasters, and so are `Οδυσσέας`
and `ΟΔΥΣΣΕΑΣ`. An older study that has both `İpek` and `ipek` keeps both, each found by its own spelling.

## When something goes wrong

### If the folder is out of reach

A booth that's in a session says that it's still trying, and saves once the study is back, so long as
that's within the idle limit of its last saved answer. That covers a folder that's moved away, an
empty one in its place, and a `study.json` that's cut short. A different study there ends the session.
If you put back a backup of `study.json`, the scores that were saved after it are gone, and the
sessions that began after it end.

**A folder that comes back as a copy has lost its booths' locks,** and so may a share that's mounted
again. Each booth takes its own back when it next saves, but a save elsewhere before then abandons its
session.

### If the lock is busy

The message `it's busy` means that another command has stalled in its turn at the study, as a booth
does if it's suspended during a save. **Don't remove `study.lock`,** which won't let anyone else save.
Find that process by running `lslocks` on each machine, and let it go on (`fg`, or `kill -CONT PID`)
or end it (`kill -KILL PID`). The lock is then free, with nothing to clean up, and no saved score is
lost. Booths that are in a session keep trying meanwhile, until the idle limit.

**Across machines, removing `study.lock` can still erase saved scores.** On one machine, a second lock
on the folder itself prevents that, but a network disk may not show that lock to the other machines.
Older builds don't take it at all, so update every booth.

### Known limits

- A booth that's killed between two prompts may leave its terminal needing `stty sane`. The loop above
  runs that before each taster.
- On a terminal, a score that's half typed when its prompt appears loses its start, so `75` can be
  taken as `5`.
- If `rename` is run as root, the key becomes root's, and the leader can't read it until it's given back
  with `chown`.
- Characters that only look alike count as different, in IDs and in questions. So `O'Brien` and
  `O’Brien` are two tasters, and the question `Ben’s taste` is accepted for the product `Ben's`.
- A name isn't found within text that has no spaces, so the question `豆乳の香り` is accepted for the
  product `豆乳`.
- If the sheet shows a garbled name, such as `Caf�`, `rename` finds it only by its original bytes.
- An ID that has a direction mark (U+200F), as pasted text may, is asked for again with no reason given.
- The CSV puts a `'` before anything that a spreadsheet could run as a formula. That can be inside a
  name, after a comma, so `Milk,+vitamin D` becomes `Milk,'+vitamin D`.

## What is proved and what is only tested

The compiler checks a proof for every possible input, while a test only tries some.

### What is proved

**Orders and codes**
- For any number of products, no order serves one twice. A full set of orders has each product equally
  often in each position, and equally often straight after each other product.
- A new study's codes are all different, and none is a number in a product's name.
- A new taster gets the order with the fewest completed and live sessions. A tie goes to the lowest
  number.
- Someone whose ID reads the same as a known taster's is never taken for a new one.
- A booth is given its taster's codes. No command changes a taster's order or codes.

**Sessions**
- A live session is abandoned exactly when its booth isn't found or its idle limit has passed. Once
  that's saved, the session can't be revived, and its scores are refused.
- A booth only says that the scores are saved after it has saved a full set for that taster. With a
  ballot, it only saves scores straight after a `y`.
- A booth only saves scores while the study gives its taster the codes that the booth was given, even
  if a backup has been put back.
- No command changes a completed session.

**Ballots and renaming**
- The ballot never changes while a session is live or completed. Only then is a new one refused because
  the tasting has begun.
- When a ballot is set, no two of its questions read the same, and none names a product.
- A rename changes no order, code, question, session or score.
- A rename that succeeds has saved NEW, as it was typed, in OLD's place. The other names stay the same.
- A new name doesn't look blank, or read the same as another product's. Unless it's another spelling of
  the old name, no question names it and it has no code as a number. A name that passes those checks,
  and reads like no product's, is never refused as a bad one.

**Results**
- The results have each score of each completed session once, and nothing else. Each score has the
  right taster, attempt, order, code, product and previous product.
- Each sample has exactly one score for each question, within that question's scale.
- The report's counts of tasters, positions and predecessors are exact. So are **Fewest**, **Most** and
  **Short**.
- The report says "Balanced" exactly when every order has been completed equally often, and at least
  once. Then neither table has a gap.
- The names come from a key that has the study's ID. Studies from before there were IDs can't be told
  from each other.

### Where those proofs stop

- **Comparing text is only tested.** That's deciding whether two IDs or names read the same or look
  blank, and finding a name in a question or a number in a name. It misses some, as the known
  limits above say.
- **Each proof follows one command,** from what it loads to what it saves. It's only tested that
  commands take turns, so that simultaneous arrivals see each other and no save undoes another, even if
  `study.lock` is removed. So is finding a running booth by its lock.
- **They don't promise that a command succeeds.** A booth that can't save may lose a taster's sitting,
  though it won't say that it was saved.
- **They stop at the numbers.** Printing them beside the right names is only tested, and so are the
  means, **Gap** and the kitchen's sheet.
- **They don't protect files that are changed by hand.** An edited key is believed. If `study.json` is
  moved away, `init` overwrites the key that's left.

### What the build enforces

Only the leader's commands can call the functions that give or change the names, and nothing that a
booth calls reaches the one that loads the key. Files are only changed by the functions that save the
study, save the key, and make the folder and its locks.

### What else is only tested

- Saved scores survive kills, power cuts and a failing disk, and are counted once when booths save at
  the same moment.
- What a booth shows has the right codes and no names. Only the key has the names, and no file has an
  unfinished session's scores.
- The saved scores are the ones that the taster typed and kept, each for its question and its sample.
  With a ballot, that's compared with a model over generated typing.
- A question that breaks one of the other rules, such as the one for its TOP, is refused.
- A taster who arrives as a ballot is being set either gets it, or causes it to be refused.
- A rename that's cut short leaves the old name or the new one. It takes turns with other renames and
  with a ballot, and the key stays private.
- A sitting survives an outage at any point of a save, and an empty folder in the study's place stays
  empty.
- A session that a restored backup doesn't have is ended. That goes by a random number, and about once
  in a billion times it could go on in place of its taster's new one, if both have the same codes.
- The right answers restart a booth's idle timer. A booth retries a save until the idle limit, and a
  command gives up on a lock that's stuck.
- On a terminal, nothing that's typed before a prompt is taken as its answer.
- A stray score or letter starts no session without a `yes`. The ID prompt is compared with a model.
- The whole report and the CSV match a model, over generated days at the booths.

### What is checked at run time

A study file that's read has to have a code for every cup and none twice, an idle limit of at least a
second, valid orders, and a full set of scores within their scales for each completed session. One that
fails those checks is reported as damaged, and never overwritten. Other damage, such as a 7 that has
become a 1, isn't noticed.

## Finding your way in the code

`src/main.stet` has the command line, and the claims about everything that's saved. `src/leader.stet`
has the leader's commands, `src/booth/` has a taster's session, and `src/folder/` is the only code that
touches files. The other modules in `src/` hold the rules. NOTES.md lists the rules that must always
hold, and the smaller ones that this page leaves out.

A module's own tests are beside it. Those in `src/scenes/` run the whole program on a simulated machine,
with a file for each subject, and the scripts in `test/` run the built program. To check everything, run
`stet prove --thorough` and then `stet test --thorough --scripts`.
