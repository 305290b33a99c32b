# Timing Mat Result Reconciler

This command is for the timer of a road race. Each runner wears a chip, and mats along the course
log a *read* whenever they detect one. The program turns those logs into results. It corrects each
mat's clock, counts a runner who lingers on a mat only once, and flags paces that no runner could
manage.

## Timing a race
Build the program, and run it on the race in example/:

    stet build
    cd example
    ../tmp/main --entries entries.csv --course course.csv --checks checks.csv \
      --fastest-pace 2:30 --gun "2027-01-03 09:00:00" start.csv road.csv finish.csv

```
bib  name               5k       8k      net  status     review
103  Cy Marsh      0:29:43        -  0:37:49  finished   too fast: 5k to finish, 5 km in 0:08:07
101  Ann Okafor    0:20:00  0:32:00  0:40:00  finished
102  Bo Lindqvist  0:24:20        -  0:48:51  finished
104  Di Tanaka     0:32:36        -        -  no finish
105  Ed Novak            -        -        -  no start   not read at start
106  Flo Reyes           -        -        -  not seen
```

The *net time* runs from the runner's own start to their finish, and a *split* runs from their start
to a mat along the way. Both are rounded up to a whole second. The last column holds *flags*, which
are reasons to review a result. A flag changes no time.

Finishers come first, flagged or not, by their exact net times rounded up to a microsecond. Ties at
that, and everyone who didn't finish, keep the order of the entry list. No places are given.

| Option | What it does |
|-|-|
| `--fastest-pace` | Gives the fastest believable time for a kilometer, in minutes and seconds. |
| `--gun` | Gives the true time of the gun, or of the first gun in a race with waves, so that warm-ups are left out. It's required if the course passes its start mat again. |
| `--csv` | Prints CSV for a spreadsheet. A cell that could run as a formula gets a ' in front. |
| `--legs` | Shows the time from each mat to the next, in place of the splits. |

The exit code is 0 if there are results, flagged or not, 1 for a bad file, 2 for a bad command line,
and 3 if the output can't be written.

### On race day
- Check every mat's clock before the race and again after it. A *clock check* is a note of the time
  that the mat showed, and of the true time at that moment.
- Note the true time of the gun.
- List a mat in the course each time that the runners pass over it.
- Put a second mat on each lap, well away from the line. On an out and back, put a mat at the turn.
- If the course passes its start mat again, keep later waves off that mat until they go.
- Read the flags, the warnings and the [limits](#limits) before you publish.

### The files
Each file is CSV in UTF-8, with a row of headings. Rows and columns may come in any order, and extra
columns are ignored.

| File | Columns | What it holds |
|-|-|-|
| `--entries` | `bib,name,chip` | Each row is a runner, with a bib and a chip of their own. |
| `--course` | `mat,km` | Each row is a *point*, a place where the runners pass a mat, at a distance of its own. The one at 0 km is the start, and the farthest is the finish. |
| `--checks` | `mat,mat_time,true_time` | Each row is a clock check. Every mat needs at least one. |
| The logs | `mat,chip,time` | Each row is a read, by the mat's own clock. A log may cover several mats. |

A time is written `2027-01-03 09:00:01.25`. Seconds and kilometers may have up to six decimal
places.

You can give the logs in any order, and giving one twice changes nothing. Files of one kind may be
joined end to end, with their headings and byte-order marks, if each ends in a line break.

### Flags
A *crossing* is one pass of a runner over a mat, however many reads it gave. A *stretch* is the part
of the course between two points. A mat is *repeated* if the course lists it more than once, and
then its points have names like `line@2.5`. Only a course with such a mat gives the last four flags.

| Flag | What it means |
|-|-|
| `not read at start` | The runner was read, but has no start, and so no times. |
| `set off more than once` | They went from the start to another mat, came back, and did so again. |
| `crossed 5k only before starting` | They crossed that mat, but never after their start. |
| `too fast: 5k to finish, …` | They covered that stretch faster than the fastest believable pace. |
| `out of order: …` | They reached a farther point no later than a nearer one. |
| `too fast from a later read at 5k` | That mat read them again, 10 s or more after the crossing that counts, and they went on from there too fast. |
| `no read between a@2 and a@8` | Two points of one mat count, and none of those between them does. They may have turned early. |
| `extra crossing of line` | A repeated mat's crossing after the start counts for no point. Something else may have been taken for a lap. |
| `last timed at line@7.5` | The farthest point that counts is at the finish mat, but isn't the finish. They stopped, or a read was missed. |
| `no time at line@7.5` | A finisher has no time at a point of a repeated mat, outside any stretch with "no read between". Their time is a lap short, or a read was missed. Only the first such point is named. |

### Warnings
Warnings go to standard error, after the results. There's one for each of these:
- A log's last row has no line break after it, so the log may be cut short.
- Some chips aren't on the entry list. Their reads are ignored.
- The start mat read entered runners, but only more than 10 s before the gun.
- A mat timed nobody, has only one clock check, or has crossings outside its checks.
- A mat's clock *drifts*, or runs fast or slow, by over 0.1% between two checks.

## How times are worked out
1. **The clocks are corrected.** A clock is taken to run steadily from each check to the next.
   Before the first and after the last, it runs at its average rate. With one check, only its offset
   is corrected. Two checks are refused if, between them, the clock stopped, went backward, or ran
   at under half or over double the true speed.
2. **Early reads are set aside.** If the gun is given, a read from more than 10 s before it counts
   for nothing, at any mat. So a runner who only warmed up is "not seen". Nobody is timed from the
   gun.
3. **Reads become crossings.** Reads that are less than 10 s apart are one *burst*, which gives one
   crossing. For the start its last read counts, as the runner leaves, and otherwise its first.
4. **The start is chosen.** If a runner crossed the start several times, the *usual start* is the
   latest of those that are followed by the most mats. At each other mat, the first crossing after
   the start counts.
5. **A cool-down is passed over.** A finish is *believable* if no stretch is too fast or out of
   order. If the usual start gives no such finish, it may be that of a jog after the race. Then the
   start is the latest earlier one that gives a believable finish before the runner's next crossing
   of the start. All times and flags go by that earlier race, and the runner has "set off more than
   once". If there's no earlier race, the usual start stands.

### Laps, out and back, and one line for start and finish
The race in example-laps/ is two laps of 2.5 km, so its course lists each mat more than once:

```
mat,km
line,0
far,1.25
line,2.5
far,3.75
line,5
```

To time it, go on from the first example:

    cd ../example-laps
    ../tmp/main --entries entries.csv --course course.csv --checks checks.csv \
      --fastest-pace 2:30 --gun "2027-01-10 09:00:00" line.csv far.csv

```
bib  name         far@1.25  line@2.5  far@3.75      net  status     review
201  Gus Adeyemi   0:05:00   0:10:00   0:15:20  0:20:30  finished
202  Hana Sato     0:06:00         -   0:18:00  0:24:00  finished   no read between far@1.25 and far@3.75
203  Ivo Petrov    0:06:30   0:13:00   0:19:35  0:26:10  finished   extra crossing of line
204  Jo Brandt     0:07:20   0:15:00         -        -  no finish  last timed at line@2.5
205  Kit Moreau          -         -         -        -  no start   not read at line@0
```

A repeated mat still has one clock, but the other rules change in these ways:
- **Bursts are longer.** At a repeated mat, reads less than a *gap* apart are one burst, so that
  milling about earns no lap. The gap is half the time that the pace allows between the mat's two
  closest points, or 10 s if that's more. Here it's 3:07.5. A point's later reads are only those of
  its own burst.
- **Crossings are matched to points.** Those after the start are taken in order of time. Each counts
  for its mat's first point beyond the farthest so far, and at one instant the nearer point goes
  first. If there's no such point, a repeated mat's crossing is extra. A mat that's listed once
  still takes its first crossing, out of order. With no start, all the crossings are taken this way.
- **At a repeated start mat, the start is the first crossing.** But if more points would count with
  no start, the mat missed the runner, and they're "no start". Nobody has "set off more than once"
  on such a course, and the rule for cool-downs isn't needed.

### Legs
A *leg* is the stretch from one point to the next. `--legs` shows a column for each, with a heading
like `5k to 8k`, in place of the splits. Nothing else changes.

A leg runs between the exact crossings that count at its two points, and is then rounded up. So it
may be a second more than the difference of two splits, and the legs may add up to more than the net
time, by less than a second each. One that's too fast still shows its time. A leg is blank if either
crossing is missing, if the runner reached the far point no later than the near one, or if they have
no start.

## Limits
The program can only go by the reads that it's given. In these cases a result may be wrong.

### Clocks and the gun
- A clock whose rate changes between two checks is only corrected approximately. A jump of up to
  0.1% passes for drift. With checks four hours apart, that's up to 14 s, which can move times by
  seconds.
- If a clock restarts and is put right before its next check, the gun can set aside the reads in
  between, with no warning. Nor is a read with the next day's date flagged.
- Times have no zone, so keep to one clock if daylight saving begins or ends during the race.
- A gun that's typed late sets aside the real starts, and can leave the whole field a lap short. At
  a repeated start mat the later laps are still read, so there's no warning about the gun.

### Warm-ups and cool-downs
- Without `--gun`, if the start mat reads a warm-up and misses the real start, the time runs from
  the warm-up, and may not be flagged. With it, that can still happen to a runner in a later wave
  who warms up after the first gun.
- At a repeated start mat, a warm-up that the gun doesn't set aside is taken for the start, unless
  it's in the same burst as the real one.
- A cool-down that passes the start and every mat that the race did is taken for the race if it has
  a believable finish of its own, or if the race had none. And a warm-up over the whole course, if
  the gun doesn't set it aside, may be taken in place of a race with no believable finish. All are
  flagged "set off more than once".
- An earlier race has to end before the next crossing of the start, so the course must list every
  pass over the start mat. If that mat is listed once and reads a runner during the race, as when it
  lies just before the finish, a cool-down can still replace the race, with the same flag.

### Stray reads and waiting
- If the start mat is listed once, a lap that returns to it before reaching another mat looks like a
  warm-up. It's left out of the time, and isn't flagged.
- At a mat that's listed once, a stray read after the start and before the real crossing is taken
  for it. At the finish that shortens the time, and is flagged only if it beats the pace. So if
  runners pass over such a finish mat as they set off, that's their finish, and it's flagged.
- A wait only shows if the mat reads it. Up to 10 s on a mat, and any time spent out of its range,
  count toward the next stretch.

### Laps
A read doesn't say which lap it's from, so missed and stray reads can leave the lap in doubt. A time
can then be a lap short, or a runner can be wrongly called too fast.
- With one mat on a lap, a missed read moves each later time at that mat to the point before its
  own. If that mat is also the finish, the runner has no finish. If it's the start that was missed,
  the end of their first lap is taken for it. With a second mat that's passed once on each lap, the
  other times stay in place, and a missed start usually shows as "no start".
- On an out and back with no mat at the turn, if a mat misses a runner on the way out, their read on
  the way back counts for the nearer point. With `a` at 4 and 6 km, their time at 6 km is shown
  under `a@4`, and a finisher is flagged "no time at a@6". The same goes for a lap that passes a mat
  twice with no other mat in between.
- If every mat misses a runner for a whole lap, that lap is lost, however many mats there are.
- If the finish has a mat of its own, a runner who leaves out a lap, or whose first lap is lost to a
  missed start, still finishes. Their time is a lap short. They're flagged, but so is an honest
  runner whom a repeated mat missed, and the point that's named may not be the one that was missed.
- A stray crossing, a gap or more from the mat's other reads, is taken for a lap, and the runner
  finishes a lap early. Their real finish is then flagged as extra. A second mat doesn't prevent
  that, but shows where it happened, with "no read between".
- A stray read less than a gap before a real crossing is taken for that crossing, and may not be
  flagged. At the finish it shortens the time, by up to 26:15 on a lap of 21 km at a pace of 2:30.
- A missed read and a stray one can cancel out. If the line is the only mat, and it misses a
  runner's start or a lap but reads them again well after they finish, their time is wrong and may
  not be flagged. With a second mat, a cool-down lap can do the same.
- A lap that's quicker than the gap looks like a wait at the mat, and isn't counted. It gets no
  time, so it may not be flagged as too fast. A finisher is flagged for the missing time.
- Anyone who's read at a repeated start mat less than a gap after leaving it is timed from that
  later read. If another mat read them in between, they may be "no start" instead.

### Files
- A log's last row counts even with no line break after it, as typed logs often end that way. So
  check it when you're warned: a chip `123` that's cut to `12` gives the read to another runner, and
  a time can lose its fraction. A log that's cut between two rows gets no warning, and nor does one
  that has had another joined on after the cut.
- A cell that's just `"`, as a ditto mark, opens a quoted cell. If another closes it, the rows in
  between are lost.
- A row that holds all of the headings' words is taken for the headings of a joined file. There are
  two exceptions, if it has as many cells as the headings above it:
  - In a course, checks or a log, it's an ordinary row if it has a well-formed distance, or
    well-formed times, in the proper columns.
  - In an entry list, it's refused if its extra columns hold `bib`, `name` and `chip`, since it
    could be a runner or headings. But if it's just the headings above in another order, it's
    headings.
- So a row can be mistaken for headings, and it and the rows below it lost or misread. That takes
  extra columns that hold those words, along with a malformed time or distance, a wrong number of
  cells, or a runner whose bib, name or chip is itself one of the words.
- A joined log may have a time among its headings, which falls in the time column of a log above
  that's just as wide. That row is still headings if `mat`, `chip` or `time` falls in the mat or
  chip column, and the cell in the mat column names no mat. Otherwise it's taken for a read.

## What's proved, and what's only tested
What's *proved* holds for every input on which the code returns an answer. The proofs are about the
reads that exist, and not about what a runner really did, so they remove none of the limits above.

**The clocks** are proved to be corrected, and their checks refused, just as described above. Other
checks are accepted, even with a wrong time in them. Correction never swaps two reads. It gives the
true time at each check, and at every read of a steady clock with two or more exact checks.

**The times and flags** are proved to keep these rules, once the files have been read:
- The order and repeats of the reads change nothing, and nor do reads that the gun sets aside. The
  gun has no other effect. The rest of this list is about the reads that are left.
- A runner's crossings come from their own reads, one for each burst, and their start is the one
  described above. Each point takes its mat's next unused crossing, unless the mat is repeated and
  they were already past the point. So no crossing counts twice, and a mat's times are in order.
- Each split, leg and net time is the exact time between the crossings that count, rounded up once.
- A runner who's read just once at every point, in order, at a believable pace and at least 10 s
  apart, gets every one of those times and no flag.
- One who crosses every point in order, at a believable pace and with no stray crossing on the way,
  gets a believable finish, whatever is read afterward. At a repeated start mat, their start has to
  be their first crossing.
- If a runner's times at any two points beat the pace, a stretch between them is flagged, however
  many points were missed. Nobody is called too fast unless two of their own reads beat the pace.
- Waiting on a mat past the start hides no shortcut. A runner is flagged if they beat the pace by
  10 s or more, from any read there to a later time of theirs farther on. At a repeated mat, this
  covers only the reads in the burst that counts.
- Each other flag is given just when its reason holds. Anyone who's timed from an earlier start than
  the usual one is flagged, and so is a finisher with no time at a point of a repeated mat.

**The input** is proved to have unique bibs, chips and distances, with the points in order and the
right gap for each mat. Once a log's cells have been picked out, each row gives one read for the
right runner and mat, unless its chip isn't entered or it's refused.

**The report's rows** are proved to list each entrant once, with their own bib, name, times and
flags, and the command prints no other results. Just those with a net time are "finished". Nobody is
ahead of a finisher who was a microsecond or more faster, and asking for legs changes nobody's net
time, status, flags or place in the list.

**The rest is only tested:**
- Reading the files is tested, from splitting cells and telling rows from headings to parsing times
  and distances, and passing on every runner, point, check and read.
- So are the options and the exit codes.
- So is the fact that matching crossings point by point equals taking them in order of time.
- So are the other three statuses, the words, figures and order of the flags, the points' names, the
  table's layout, the CSV's quoting and the warnings.

Overflow and indexes are checked as the program runs, where the compiler couldn't rule out a fault.

## For programmers
Run `stet prove --thorough` and `stet test --thorough --scripts` to check a change. NOTES.md has the
rules that must always hold, and the finer ones that this page leaves out.

Start reading at `reconcile` in src/races.stet. src/rules.stet says exactly what a result has to be,
and src/promises/ proves what a runner can count on. The command's tests are in src/command_tests/.

In test/, road_races.py, crowded_races.py and laps.py compare the built program with a slow model,
model.py, on 820 random races. marathon.sh times 60,000 runners, and all_day.sh times 500 runners
over 500 laps. Each has some 2.5 million reads, and takes a second or two and about 160 MB, or 320
MB from one joined log with byte-order marks and quoted cells.
