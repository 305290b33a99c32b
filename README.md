# Timing Mat Result Reconciler

Turns the chip reads from a road race into split and net times. It corrects each mat's clock drift,
reduces each burst of reads to one crossing, and flags paces that no runner could manage.

    stet build
    cd example
    ../tmp/main --entries entries.csv --course course.csv --checks checks.csv \
      --fastest-pace 2:30 --gun "2027-01-03 09:00:00" start.csv road.csv finish.csv

```
bib  name               5k       8k      net  status     review
103  Cy Marsh      0:29:43        -  0:37:49  finished   too fast: 5k to finish, 5 km in 0:08:07
101  Ann Okafor    0:20:00  0:32:00  0:40:00  finished
102  Bo Lindqvist  0:24:20        -  0:48:51  finished
104  Di Tanaka     0:32:36        -        -  no finish
105  Ed Novak            -        -        -  no start   not read at start
106  Flo Reyes           -        -        -  not seen
```

Finishers are listed by their exact net times, rounded up to a microsecond, so two who show the same
time are still in the order that they ran. Only ties at that keep the order of the entry list.

The pace is minutes and seconds for a kilometer. Add `--csv` for a spreadsheet. Warnings, such as
for a log that seems to be missing, go to standard error. The exit code is 0 if there are results,
flagged or not, 1 for a bad file, 2 for a bad command line, and 3 if the output can't be written.

`--gun` is the true time of the gun, or of the first gun in a race with waves, and it sets aside the
reads of warm-ups. It's required if the course passes its start mat again. Otherwise it's optional,
but without it a warm-up may be taken for the start.

## How long each leg took
A *leg* is the stretch from one point of the course to the next. Add `--legs` to show a column for
each leg in place of the splits, in the table or with `--csv`. Net times, statuses, flags, warnings
and the order of the list stay the same.

```
bib  name          start to 5k  5k to 8k  8k to finish      net  status     review
103  Cy Marsh          0:29:43         -             -  0:37:49  finished   too fast: 5k to finish, 5 km in 0:08:07
101  Ann Okafor        0:20:00   0:12:00       0:08:00  0:40:00  finished
102  Bo Lindqvist      0:24:20         -             -  0:48:51  finished
104  Di Tanaka         0:32:36         -             -        -  no finish
105  Ed Novak                -         -             -        -  no start   not read at start
106  Flo Reyes               -         -             -        -  not seen
```

- A leg runs between the crossings that count for the splits at its two points. One that's too fast
  still shows its time, and is flagged.
- It has no time if either point has no crossing that counts, if the runner reached the far point no
  later than the near one, or if they have no start. So a missed mat blanks the leg on each side.
- Each leg is worked out from the exact crossings, and then rounded up. So it may be a second more
  than you'd get by taking one split from the next, and the legs may add up to more than the net
  time, by less than a second for each.
- On a course with laps, a heading looks like `far@1.25 to line@2.5`. A lap with a second mat on it
  is two legs.

## The files
Each is CSV in UTF-8, with a row of headings. Rows and columns may come in any order. Files of one
kind may be joined end to end, byte-order marks and all, if each ends in a line break.

| File | Columns | |
|-|-|-|
| `--entries` | `bib,name,chip` | One row for each runner. |
| `--course` | `mat,km` | Each row is a point, at a distance of its own. The one at 0 km is the start, and the farthest is the finish. |
| `--checks` | `mat,mat_time,true_time` | At least one for each mat. Take one before the race and one after. |
| logs | `mat,chip,time` | The time is by the mat's own clock. A log may cover several mats. |

A time is written `2027-01-03 09:00:01.25`, with no time zone. Seconds and kilometers may have up
to six decimal places.

There's a warning for each log whose last row has no line break after it, since it may be cut short.
The row still counts, as typed logs often end that way. So check it: a chip `123` that's cut to `12`
gives the read to another runner, and a time can lose its fraction. A log that's cut between two
rows gets no warning, and nor does one that has had another joined on after the cut.

Extra columns are ignored. A row that holds all of the headings' words is taken for the headings of
a joined file, with two exceptions if it has as many cells as the headings above it:
- In a course, checks or a log, it's an ordinary row if it has a well-formed distance, or
  well-formed times, in the proper columns. NOTES.md has an exception, for a joined log that has a
  time among its headings.
- In an entry list, it's refused if its extra columns hold `bib`, `name` and `chip`, since it could
  be a runner or headings. But if it's just the headings above in another order, it's headings.

So a row can still be mistaken for headings, and it and the rows below it lost or misread. That
takes extra columns that hold those words, along with a malformed time or distance, a wrong number
of cells, or a runner whose bib, name or chip is itself one of the words.

## How times are worked out
- **Drift.** A clock is taken to run steadily from each check to the next. Before the first and
  after the last, it runs at its average rate. With one check, only its offset is corrected.
  There's a warning for a drift of over 0.1%. A smaller jump in a clock passes for drift: with
  checks four hours apart, that's a jump of up to 14 s, which can move times by seconds.
- **The gun.** A read whose corrected time is more than 10 s before the gun is set aside, at every
  mat. It counts toward no crossing, time, status or flag, so a runner who only warmed up is "not
  seen". Nobody is timed from the gun. There's a warning if the start mat read entered runners, and
  all of those reads are set aside.
- **Crossings.** Reads less than 10 s apart are one burst. For the start its last read counts, as
  the runner leaves, and otherwise its first.
- **The start.** If a runner crossed the start several times, the usual one is the latest of those
  that are followed by the most mats. At each other mat, the first crossing after the start counts.
- **Cool-downs.** The usual start may give no finish, or a stretch that's too fast or out of order.
  Then the start is the latest earlier crossing from which the runner finishes with no such stretch,
  and before their next crossing of the start. If there's none, the usual one stands. All times and
  flags go by the start that's taken, and a runner who's timed from an earlier one has always "set
  off more than once".
- **Review.** A runner is flagged for a stretch faster than the pace, for going on too fast from a
  later read at a mat (10 s or more after the crossing that counts), for points out of order, for no
  start read, for crossing a mat only before starting, and for setting off more than once. A flag
  changes no time.

## Laps, out and back, and one line for start and finish
List a mat at each distance where the runners pass it. Such a mat is *repeated*, and its points have
names like `line@2.5`. It still has one clock. This race is two laps of 2.5 km:

```
mat,km
line,0
far,1.25
line,2.5
far,3.75
line,5
```

    cd example-laps
    ../tmp/main --entries entries.csv --course course.csv --checks checks.csv \
      --fastest-pace 2:30 --gun "2027-01-10 09:00:00" line.csv far.csv

```
bib  name         far@1.25  line@2.5  far@3.75      net  status     review
201  Gus Adeyemi   0:05:00   0:10:00   0:15:20  0:20:30  finished
202  Hana Sato     0:06:00         -   0:18:00  0:24:00  finished   no read between far@1.25 and far@3.75
203  Ivo Petrov    0:06:30   0:13:00   0:19:35  0:26:10  finished   extra crossing of line
204  Jo Brandt     0:07:20   0:15:00         -        -  no finish  last timed at line@2.5
205  Kit Moreau          -         -         -        -  no start   not read at line@0
```

The rules above change in these ways:
- **Crossings.** At a repeated mat, reads less than a gap apart are one burst, so that milling about
  earns no lap. The gap is half the time that the pace allows between the mat's two closest points,
  or 10 s if that's more. Here it's 3:07.5.
- **Points.** The crossings after the start are taken in order of time. Each counts for its mat's
  first point beyond the farthest so far, and at one instant the nearer point goes first. If there's
  no such point, a repeated mat's crossing is extra. A mat that's listed once still takes its first
  crossing, out of order. With no start, all the crossings are taken this way.
- **The start.** If the start mat is repeated, the start is the runner's first crossing of it. But
  if more points would count with no start, the mat missed them, and they're "no start". Nobody has
  "set off more than once" on such a course, and the rule for cool-downs isn't needed.
- **Review.** At a repeated mat, a point's later reads are only those of its own burst. Four more
  flags follow the others:

| Flag | When | What it may mean |
|-|-|-|
| `no read between a@2 and a@8` | Two points of one mat count, and none of those between them does. | They turned early. |
| `extra crossing of line` | A repeated mat's crossing after the start counts for no point. | Something else was taken for a lap. |
| `last timed at line@7.5` | The farthest point that counts is at the finish mat, but isn't the finish. | They stopped, or a read was missed. |
| `no time at line@7.5` | A finisher has no time at a point of a repeated mat, outside any stretch with "no read between". Only the first such point is named. | Their time is a lap short, or they ran it all and a read was missed. |

**Put a second mat on each lap,** well away from the line. A read doesn't say which lap it's from,
so missed and stray reads can leave the lap in doubt, and then the rules stand as they are:
- With one mat on a lap, a missed read moves each later time at that mat to the point before its
  own. If that mat is also the finish, the runner has no finish. If it's the start that was missed,
  the end of their first lap is taken for it. With a second mat that's passed once on each lap, the
  other times stay in place, and a missed start usually shows as "no start".
- **On an out and back, put a mat at the turn.** Without one, if a mat misses a runner on the way
  out, their read on the way back counts for the nearer point. With `a` at 4 and 6 km, their time at
  6 km is shown under `a@4`, and a finisher is flagged "no time at a@6". The same goes for a lap
  that passes a mat twice with no other mat in between.
- If every mat misses a runner for a whole lap, that lap is lost, however many mats there are.
- If the finish has a mat of its own, a runner who leaves out a lap, or whose first lap is lost to a
  missed start, still finishes. Their time is a lap short. They're flagged, but so is an honest
  runner whom a repeated mat missed, and the point that's named may not be the one that was missed.
- A stray crossing, a gap or more from the mat's other reads, is taken for a lap, and the runner
  finishes a lap early. Their real finish is then flagged as extra. A second mat doesn't prevent
  that, but shows where it happened, with "no read between".
- A stray read less than a gap before a real crossing is taken for that crossing, and may not be
  flagged. At the finish it shortens the time, by up to 26:15 on a lap of 21 km at a pace of 2:30.
- A missed read and a stray one can cancel out. If the line is the only mat, and it misses a
  runner's start or a lap but reads them again well after they finish, their time is wrong and may
  not be flagged. With a second mat, a cool-down lap can do the same.
- At a repeated start mat, a warm-up that the gun doesn't set aside is taken for the start, unless
  it's in the same burst as the real one. Keep later waves off that mat until they go.
- A gun that's typed late sets aside the real starts, and can leave the whole field a lap short. At
  a repeated start mat the later laps are still read, so there's no warning about the gun.
- A lap that's quicker than the gap joins the burst before it, and isn't counted. Anyone who's read
  at a repeated start mat less than a gap after leaving it is timed from that later read. If
  another mat read them in between, they may be "no start" instead.

## What's proved, and what's tested
**Proved, for every race and every list of parsed reads.** These are claims about `reconcile` in
src/races.stet. Its rules are spelled out in src/rules.stet, and what a runner can count on is in
src/promises.stet, src/lap_promises.stet, src/leg_promises.stet, src/clean_runs.stet and
src/cool_downs.stet. After the first two items, a "read" is one that isn't set aside.
- If the gun is given, no read from more than 10 s before it changes a runner's times or flags.
- If none of a runner's reads is that early, their times and flags are the same with the gun as
  without it.
- A runner's crossings of a mat come from their own reads at that mat, corrected by that mat's
  clock. Each burst gives one, and the start is the one described above.
- Going along the course, each point takes its mat's next unused crossing after the start. A
  repeated mat's point is skipped if the runner was already past it: they have an earlier unused
  crossing, of a mat with a point farther on. It's only tested that this is the same as taking the
  crossings in order of time.
- No crossing counts at two points, and at one mat earlier crossings count for nearer points. Each
  crossing of a repeated mat after the start counts, or else the runner is flagged.
- A finisher with no flag has a time at every point of every repeated mat.
- A runner who's read just once at every point, in order, at a believable pace and at least 10 s
  apart, gets every one of those times and no flag.
- A runner who crosses every point in order, at a believable pace and with no stray crossing on the
  way, gets a finish with no stretch that's too fast or out of order, whatever is read afterward.
  At a repeated start mat, their start has to be their first crossing.
- Anyone who's timed from an earlier start than the usual one is flagged.
- On a course that lists each mat once, each mat's first crossing after the start counts, and nobody
  gets one of the four flags for laps.
- A split or net time is the exact time from that start, rounded up to a second. An exact second
  stays put, and there's no time without both crossings.
- A leg's time is the exact time between the crossings that count at its two points, rounded up to a
  second. It equals the difference of the two splits, or is a second more. It's blank when a split
  is missing or the far point wasn't reached later than the near one, and never otherwise.
- A runner who leaves the start for good before any other mat reads them is timed from their last
  read at the start to their first read at each mat. This is for mats that are listed once, the
  start included.
- If a runner's times at any two points beat the pace, a stretch between them is flagged, however
  many points were missed. Nobody is called too fast unless two of their own reads, at the mats of
  two points, beat the pace for that stretch.
- Waiting on a mat past the start hides no shortcut. A runner is flagged if they beat the pace by
  10 s or more from any read there to a later time of theirs at a point farther on. At a repeated
  mat, this covers only the reads in the burst that counts.
- Each other flag is given when its reason holds, and never otherwise.
- The order and repeats of the reads change no time and no flag.

**Proved of the clocks.**
- Drift is corrected exactly as described above: between the checks, outside them, and with only
  one. At a check the corrected time is the true time, and correction never swaps two reads.
- If a clock runs at a steady rate and has two or more exact checks, every read gets its true time.
- A mat's checks are refused if it has none, or if between two of them its clock stopped, went
  backward, or ran at under half or over double the true speed. Any others are accepted, even if a
  time in one is wrong.

**Proved of the input and the output.**
- Bibs, chips and distances are unique, and the points are in order from the one at 0 km. The points
  that share a name are one mat, and its gap comes from the two that are closest.
- Once a row's mat, chip and time have been picked out of a log, they give one read, for the runner
  with that chip and the mat with that name, unless the chip isn't entered or the row is refused.
- The rows that go to the table or the CSV list each entrant once, finishers first and from the
  fastest, with their own bib, name, splits or legs, net time and every flag. Those with a net time,
  and no others, are "finished". The command prints that report and nothing else, with legs in place
  of splits when `--legs` is given.
- Nobody is listed ahead of a finisher who was a microsecond or more faster, or whose net time shows
  as less. This one is in src/order_promises.stet.
- Given the same race and reads, the rows with legs and those with splits have the same runners in
  the same order, with the same net time, status and flags.

**Where the proofs stop.** They're about calls that return, and about the reads that exist:
- Without `--gun`, if the start mat reads a warm-up and misses the real start, the time runs from
  the warm-up, and may not be flagged. With it, that can still happen to a runner in a later wave
  who warms up after the first gun.
- List every pass over a mat. If the start mat is listed once, a lap that returns to it before
  reaching another mat looks like a warm-up. It's left out of the time, and isn't flagged. If the
  finish mat is listed once and runners pass over it as they set off, that's their finish, and it's
  flagged.
- At a mat that's listed once, a stray read after the start and before the real crossing is taken
  for it. At the finish that shortens the time, and is flagged only if it beats the pace.
- A cool-down that passes the start and every mat that the race did is still taken for the race if
  it has a believable finish of its own. So it is if the race had none, or if the start mat read the
  runner during the race. And a warm-up over the whole course, if the gun doesn't set it aside, may
  be taken in place of a race with no believable finish. All are flagged "set off more than once".
- Nothing proves that a crossing is counted for the lap that the runner was really on, if reads are
  missing or stray. So a time can be a lap short, or a runner wrongly called too fast. Those limits
  are listed under laps, above.
- A lap that's quicker than the gap looks like a wait at the mat. It gets no time, so it may not be
  flagged as too fast, though it's impossibly fast. A finisher is flagged for the missing time.
- A wait only shows if the mat reads it. Up to 10 s on a mat, and any time spent out of its range,
  count toward the next stretch.
- A clock whose rate changes between two checks is only corrected approximately. If one restarts and
  is put right before its next check, the gun can set aside the reads in between, with no warning.
  Nor is a read with the next day's date flagged.
- A cell that's just `"`, as a ditto mark, opens a quoted cell. If another closes it, the rows in
  between are lost.

**Only tested:** splitting the files into cells, telling rows from headings and finding their
columns, that joined files give the same rows as they do apart, reading times, distances, the pace
and the gun, that each row of the entry list and the course gives its runner or point, giving each
mat its own rows of checks, that every row of every log reaches `reconcile`, the choice among "no
finish", "no start" and "not seen", the words and figures printed in a flag, points' names, the
order of a runner's flags, the table's layout and the CSV's quoting, the warnings, that a repeated
start mat needs `--gun`, that `--legs` has no effect on how the files are read, and the exit codes.

test/model.py compares the built program's table, CSV and warnings about mats and the gun with a
model in exact fractions, on 400 random races of up to 300 km, and on 100 of them again with a gun.
test/laps.py does so on 360 races with laps, out and back, or mats in a random order, and on 60
with cool-downs. Both compare each race with and without `--legs`.
test/marathon.sh runs it on 60,000 runners and 2.4 million reads, which takes it about a second and
about 160 MB. From one joined log with byte-order marks and quoted cells, it takes about 320 MB.
test/all_day.sh runs 500 runners over 500 laps with two mats and 2.5 million reads, which takes
about a second and 140 MB. Both large races take about the same with `--legs`.

**Checked at run time:** overflow and indexes, wherever the compiler couldn't rule out a fault.
