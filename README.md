# tasting

Gives tasters at independent booths balanced serving orders. Each booth is a process of its own, and
all that they share is a folder. The orders form a Williams design, which balances both positions and
immediate predecessors. A new taster gets the order that completed and live sessions have covered
least, so the gaps left by people who walk away are refilled.

## Running it

    stet build && cp tmp/main tasting

The panel leader sets up a study, and gives the kitchen its sheet of codes and products:

    ./tasting init milk Oat Soy Rice Almond --scale 9 --idle 10m
    ./tasting sheet milk

A booth runs one taster's session. It shows blind codes, and takes a score for each. If you leave out
the taster's ID it asks for one, so a booth can run in a loop all day.

    ./tasting booth milk Ann
    printf '7\n4\n8\n5\n' | ./tasting booth milk Bob

At any time, the leader can get the mean scores with the tables of imbalance, or every score as CSV:

    ./tasting report milk
    ./tasting scores milk > scores.csv

The leader can correct a product's name before, during or after the tasting. The sheet, the report and
the CSV then use the new name, for earlier sessions too. Orders, codes and scores stay the same, and
live sessions carry on.

    ./tasting rename milk Soy 'Soy, unsweetened'

The new name can't look blank or read the same as another product's. **It's also refused if the booths
would give it away,** because a question on the ballot names it, or it has one of the study's codes as
a number, as `Batch 551` might. Put `--` before a name that looks like an option.

To ask several questions about each sample, the leader sets a ballot while no session is live or
completed. A question is `NAME` or `NAME:TOP`, and TOP defaults to the study's scale. Orders and codes
stay the same. With no question, the command prints the present ballot.

    ./tasting init cream Oat Soy Rice
    ./tasting ballot cream Aroma 'Mouth coating:5'

Each sample then goes like this, and `b` takes back its latest score:

    Sample 1 of 3: taste 551.
    Aroma, from 1 to 9: 7
    Mouth coating, from 1 to 5: 3
    You gave 7, 3. Type y to keep, or b to go back: y

The report then has a table of means for each question, and the CSV has a `question` column. Builds
from before there were ballots can't read a study that has one, so update every booth first.

Booths show the questions, so one that names a product, such as `OAT-like`, is refused. **Other hints,
such as `Oatiness`, aren't caught.**

In the report, **Short** is how many completed sessions an order is behind the most completed one.
**Gap** is the largest count in a table less the smallest, and is 0 when that table is balanced.

A session is live while its booth holds a file lock and the scores keep coming. It's abandoned when
the taster types `q`, the booth ends for any reason, or `--idle` passes without a score or a `y`. A
taster who comes back, at any booth, starts again with the same order and codes.

The exit code is 0 for success, 2 for bad arguments, and 1 for another failure or an unfinished
session.

The names are only in `study-key.json`, which only the leader's account can read. To keep tasters from
running `sheet` themselves, run the booths under another account, with a setgid folder of a common
group and `umask 002` for everyone. Booths on several machines need a disk with working `flock`, and
clocks that agree. Neither of those setups has been tested.

## How sure it is

**Proved,** with where each proof stops
- For any number of products, no order serves one twice, and a full set of orders has each product
  equally often in each position and straight after each other product.
- A new study's codes are all different, and none is a number that was found in a product's name.
  Finding those numbers is only tested.
- A new taster gets an order with the fewest completed and live sessions, and the lowest-numbered of
  those. That simultaneous arrivals see each other is only tested.
- No command saves a study that alters a taster's order or codes, or a completed session, from those
  of the study that it loaded. A booth is given the codes of the saved order of the taster it named.
- No command saves a study with another ballot than it loaded, if either has a live or completed
  session. The study refuses a ballot exactly when it has such a session.
- A ballot that's set has no two names that read the same, and none in which one of that study's
  products was found. Finding them, and the other rules for a question, are only tested.
- A rename never saves the study, so it changes no order, code, question, session or score. It only
  succeeds after saving a key with NEW, as it was typed, in the place of a name that reads as OLD.
- No command replaces a study's key with one that differs from the key that it loaded in more than one
  name. That name doesn't look blank, or read the same as another. Unless it's another spelling of
  the old one, it wasn't found in a question, and no number that was found in it is a code. A name
  that passes those checks and reads like no product's is never refused as a bad one. Finding names
  and numbers, and working out how a name reads, are only tested.
- Someone whose ID reads the same as a known taster's is never taken for a new one. Working out how
  an ID reads is only tested.
- The booth of every live session is looked for when a study is loaded. The session is abandoned
  exactly when its booth wasn't found or its idle limit has passed, by the clock as it's read after
  the wait for the study's lock. Once that has been saved, the session can't be revived, and scores
  sent for it are refused. That a booth holds its lock for as long as it runs is only tested.
- A booth only confirms that the scores are saved after it has saved a study that has a full set as
  that taster's. That they're the ones typed, and that a save lasts, are only tested.
- With a ballot, a booth only sends scores to the study when the last answer was `y`.
- The results have each score of each completed session once, and nothing else. Each has its taster,
  attempt and order, and the code, product and predecessor of its place in that order. Each sample
  has exactly one for each question, within that question's scale.
- The names come from a key that has the study's ID. Studies from before there were IDs can't be told
  from each other, and a key that's edited by hand is believed.
- The report's counts of tasters are exact, and so are its tables of what the completed sessions were
  served, whatever the ballot. Each gap's ends are its table's smallest and largest counts, and the
  shortfalls are the least that would level the orders.
- The verdict is "Balanced" exactly when every order has been completed equally often and at least
  once, and then neither table has a gap.

The proofs about the results and the report stop at the numbers. Printing them is only tested, and so
is the subtraction that gives a gap from its ends.

**Enforced by the build:** only the leader's commands can call the functions that give or change the
names, and nothing that a booth calls reaches the one that loads the key. Files are only changed by the
functions that save the study, save the key, and make the folder and its locks.

**Only tested,** as well
- That saved scores survive kills, power cuts and a failing disk, and are counted once when booths
  save at the same moment.
- That what a booth shows has the right codes and no names, and that the names and an unfinished
  session's scores stay out of the shared files.
- That a ballot's saved scores are the ones that were kept, each for its question and its sample. That's
  compared with a model over generated typing.
- That a taster who arrives as a ballot is being set either gets it, or causes it to be refused.
- That a rename that's cut short leaves the old name or the new one, that it takes turns with other
  renames and with a ballot, and that the key stays private.
- The booth's idle timer and which answers restart it, its retries, and the wait for the study's lock.
- That on a terminal, nothing typed before a prompt is taken as its answer.
- The means, and the text of the sheet, the report and the CSV. The report and the CSV are compared
  with a model over generated days at the booths.

**Checked at run time:** a study file that's read has to have a code for every cup and none twice, an
idle limit of at least a second, valid orders, and a full set of scores within their scales for each
completed session. A damaged one is reported, and never overwritten.
