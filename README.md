# tasting

Gives tasters at independent booths balanced serving orders. Each booth is a process of its own, and
all that they share is a folder. The orders form a Williams design, which balances both positions and
immediate predecessors. A new taster gets the order that completed and live sessions have covered
least, so the gaps left by people who walk away are refilled.

## Running it

    stet build && cp tmp/main tasting

The panel leader sets up a study, and gives the kitchen its sheet of codes and products:

    ./tasting init milk Oat Soy Rice Almond --scale 9 --idle 10m
    ./tasting sheet milk

A booth runs one taster's session. It shows blind codes, and takes a score for each. If you leave out
the taster's ID it asks for one, so a booth can run in a loop all day.

    ./tasting booth milk Ann
    printf '7\n4\n8\n5\n' | ./tasting booth milk Bob

At any time, the leader can get the mean scores with the tables of imbalance, or every score as CSV:

    ./tasting report milk
    ./tasting scores milk > scores.csv

In the report, **Short** is how many completed sessions an order is behind the most completed one.
**Gap** is the largest count in a table less the smallest, and is 0 when that table is balanced.

A session is live while its booth holds a file lock and the scores keep coming. It's abandoned when
the taster types `q`, the booth ends for any reason, or `--idle` passes without a score. A taster who
comes back, at any booth, starts again with the same order and codes.

The exit code is 0 for success, 2 for bad arguments, and 1 for another failure or an unfinished
session.

The names are only in `study-key.json`, which only the leader's account can read. To keep tasters from
running `sheet` themselves, run the booths under another account, with a setgid folder of a common
group and `umask 002` for everyone. Booths on several machines need a disk with working `flock`, and
clocks that agree. Neither of those setups has been tested.

## How sure it is

**Proved**
- For any number of products, no order serves one twice, and a full set of orders has each product
  equally often in each position and straight after each other product.
- A new taster gets an order with the fewest completed and live sessions.
- No change to a study alters a taster's order or codes, or a completed session.
- A live session is abandoned exactly when its booth was found to be gone or its idle limit has
  passed. It then can't be revived, and scores sent for it change nothing.
- Each score in the results is from a completed session, and has the code, product and predecessor of
  its place in that taster's order. The position and predecessor tables count those results exactly.

**Enforced by the build:** only the leader's commands can call the function that reads the names.

**Only tested**
- The locks: that simultaneous arrivals see each other, and that a booth which has ended is noticed.
- That saved scores survive kills, power cuts and a failing disk, and are counted once.
- That codes are all different, and that what a booth shows has the right codes and no names.
- The means, the gaps and shortfalls, and the text of the sheet, the report and the CSV.

**Checked at run time:** a study file that's read has to have valid orders, and a full set of scores
within the scale for each completed session. A damaged one is reported, and never overwritten.
