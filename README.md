# Timing Mat Result Reconciler

Turns the chip reads from a road race into split and net times. It corrects each mat's clock drift,
reduces each burst of reads to one crossing, and flags paces that no runner could manage.

    stet build
    cd example
    ../tmp/main --entries entries.csv --course course.csv --checks checks.csv \
      --fastest-pace 2:30 --gun "2027-01-03 09:00:00" start.csv road.csv finish.csv

```
bib  name               5k       8k      net  status     review
103  Cy Marsh      0:29:43        -  0:37:49  finished   too fast: 5k to finish, 5 km in 0:08:07
101  Ann Okafor    0:20:00  0:32:00  0:40:00  finished
102  Bo Lindqvist  0:24:20        -  0:48:51  finished
104  Di Tanaka     0:32:36        -        -  no finish
105  Ed Novak            -        -        -  no start   not read at start
106  Flo Reyes           -        -        -  not seen
```

The pace is minutes and seconds for a kilometer. Add `--csv` for a spreadsheet. Warnings, such as
for a log that seems to be missing, go to standard error. The exit code is 0 if there are results,
flagged or not, 1 for a bad file, 2 for a bad command line, and 3 if the output can't be written.

`--gun` is optional. It's the true time of the gun, or of the first gun in a race with waves, and
it sets aside the reads of warm-ups. Without it, a warm-up may still be taken for the start.

## The files
Each is CSV in UTF-8, with a row of headings. Rows and columns may come in any order. Files of one
kind may be joined end to end, byte-order marks and all, if each ends in a line break.

| File | Columns | |
|-|-|-|
| `--entries` | `bib,name,chip` | One row for each runner. |
| `--course` | `mat,km` | The mat at 0 km is the start, and the farthest is the finish. |
| `--checks` | `mat,mat_time,true_time` | At least one for each mat. Take one before the race and one after. |
| logs | `mat,chip,time` | The time is by the mat's own clock. A log may cover several mats. |

A time is written `2027-01-03 09:00:01.25`, with no time zone. Seconds and kilometers may have up
to six decimal places.

## How times are worked out
- **Drift.** A clock is taken to run steadily from each check to the next. Before the first and
  after the last, it runs at its average rate. With one check, only its offset is corrected.
  There's a warning for a drift of over 0.1%. A smaller jump in a clock passes for drift: with
  checks four hours apart, that's a jump of up to 14 s, which can move times by seconds.
- **The gun.** A read whose corrected time is more than 10 s before the gun is set aside, at every
  mat. It counts toward no crossing, time, status or flag, so a runner who only warmed up is "not
  seen". Nobody is timed from the gun. There's a warning if the start mat read entered runners, and
  all of those reads are set aside.
- **Crossings.** Reads less than 10 s apart are one burst. At the start its last read counts, as
  the runner leaves, and at any other mat its first.
- **The start.** If a runner crossed the start several times, the one that counts is the latest of
  those that are followed by the most mats. At each other mat it's the first crossing after that.
- **Review.** A runner is flagged for a stretch faster than the pace, for going on too fast from a
  later read at a mat (10 s or more after the crossing that counts), for mats out of order, for no
  start read, for crossing a mat only before starting, and for setting off more than once. A flag
  changes no time.

## What's proved, and what's tested
**Proved, for every race and every list of parsed reads.** These are claims about `reconcile` in
src/races.stet. Its rules are spelled out in src/rules.stet, and what a runner can count on is in
src/promises.stet. After the first two points, a "read" is one that isn't set aside.
- If the gun is given, no read from more than 10 s before it changes a runner's times or flags.
- If none of a runner's reads is that early, their times and flags are the same with the gun as
  without it.
- A runner's crossings of a mat come from their own reads at that mat, corrected by that mat's
  clock. Each burst gives one, and the start and the crossings that count are those described above.
- A split or net time is the exact time from that start, rounded up to a second. An exact second
  stays put, and there's no time without both crossings.
- If all of a runner's start reads come before their other reads, their time at each mat that read
  them runs from their last read at the start to their first read there.
- If the crossings that count at any two mats are too close for this course's distances and the
  pace, a stretch between them is flagged, however many mats were missed. Nobody is called too fast
  unless two of their own reads beat the pace. Each other flag is given just when its reason holds.
- A runner is flagged if they beat the pace by 10 s or more from any of their reads at a mat past
  the start, to a later time of theirs at a mat farther on. It doesn't matter how long they waited.
- The order and repeats of the reads change no time and no flag.

**Proved of the clocks.**
- Drift is corrected exactly as described above: between the checks, outside them, and with only
  one. At a check the corrected time is the true time, and correction never swaps two reads.
- If a clock runs at a steady rate and has two or more exact checks, every read gets its true time.
- A mat's checks are refused just if it has none, or no running clock could give some two of them.

**Proved of the input and the output.**
- Bibs, chips, mat names and distances are unique, and the mats are in order from the one at 0 km.
- Once a log's row is split into cells, it gives one read, for the runner with that chip and the mat
  with that name. It gives none only if the chip isn't entered, or the row is refused.
- The rows that go to the table or the CSV list each entrant once, finishers first and from the
  fastest, with their own bib, name, splits and every flag. The command prints just that report.

**Where the proofs stop.** They're about calls that return, and about the reads that exist:
- Without `--gun`, if the start mat reads a warm-up and misses the real start, the time runs from
  the warm-up, and may not be flagged. With it, that can still happen to a runner in a later wave
  who warms up after the first gun.
- A lap that returns to the start before reaching another mat looks like a warm-up. It's left out
  of the time, and isn't flagged.
- A mat has one distance. If a course passes a mat twice, most runners are flagged. If they pass
  over the finish mat as they set off, that's their finish, and it's flagged.
- A wait only shows if the mat reads it. Up to 10 s on a mat, and any time spent out of its range,
  count toward the next stretch.
- A clock whose rate changes between two checks is only corrected approximately.

**Only tested:** splitting the files into cells and finding their columns, that joined files give
the same rows as they do apart, reading times, distances, the pace and the gun, that each row of the
entry list and the course gives its runner or mat, giving each mat its own rows of checks, that
every row of every log reaches `reconcile`, the wording of statuses and flags, the order of a
runner's flags, the table's layout and the CSV's quoting, the warnings and the exit codes.
test/model.py compares the built program's table, CSV and warnings about mats and the gun with a
model in exact fractions, on 400 random races of up to 300 km, and on 100 of them again with a gun.
test/marathon.sh runs it on 60,000 runners and 2.4 million reads, which takes it about a second and
about 160 MB. From one joined log with byte-order marks and quoted cells, it takes about 320 MB.

**Checked at run time:** overflow and indexes, wherever the compiler couldn't rule out a fault.
