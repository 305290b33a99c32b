# Timing Mat Result Reconciler

Turns the chip reads from a road race into split and net times. It corrects each mat's clock drift,
reduces each burst of reads to one crossing, and flags paces that no runner could manage.

    stet build
    cd example
    ../tmp/main --entries entries.csv --course course.csv --checks checks.csv \
      --fastest-pace 2:30 start.csv road.csv finish.csv

```
bib  name               5k       8k      net  status     review
103  Cy Marsh      0:29:43        -  0:37:49  finished   too fast: 5k to finish, 5 km in 0:08:07
101  Ann Okafor    0:20:00  0:32:00  0:40:00  finished
102  Bo Lindqvist  0:24:20        -  0:48:51  finished
104  Di Tanaka     0:32:36        -        -  no finish
105  Ed Novak            -        -        -  no start   not read at start
106  Flo Reyes           -        -        -  not seen
```

The pace is minutes and seconds for a kilometer. Add `--csv` for a spreadsheet. Warnings, such as
for a log that seems to be missing, go to standard error. The exit code is 0 if there are results,
flagged or not, 1 for a bad file, 2 for a bad command line, and 3 if the output can't be written.

## The files
Each is CSV in UTF-8, with a row of headings. Rows and columns may come in any order.

| File | Columns | |
|-|-|-|
| `--entries` | `bib,name,chip` | One row for each runner. |
| `--course` | `mat,km` | The mat at 0 km is the start, and the farthest is the finish. |
| `--checks` | `mat,mat_time,true_time` | At least one for each mat. Take one before the race and one after. |
| logs | `mat,chip,time` | The time is by the mat's own clock. A log may cover several mats. |

A time is written `2027-01-03 09:00:01.25`, with no time zone. Seconds and kilometers may have up
to six decimal places.

## How times are worked out
- **Drift.** A clock is taken to run steadily from each check to the next. Before the first and
  after the last, it runs at its average rate. With one check, only its offset is corrected.
- **Crossings.** Reads less than 10 s apart are one burst. At the start its last read counts, as
  the runner leaves, and at any other mat its first.
- **The start.** If a runner crossed the start several times, the one that counts is the latest of
  those that are followed by the most mats. At each other mat it's the first crossing after that.
- **Review.** A runner is flagged for a stretch faster than the pace, for going on too fast after
  crossing a mat again, for mats out of order, for no start read, for crossing a mat only before
  starting, and for setting off more than once. A flag changes no time.

## What's proved, and what's tested
Proved, for every input:
- A split or net time is the exact time from the runner's chosen start crossing, rounded up to a
  second. An exact second stays put, and there's no time without both crossings.
- At a clock check, the corrected time is the true time. Between two checks it's exactly in
  proportion, and correction never swaps two reads.
- Given a chip's reads at a mat in order of time, each burst becomes exactly one of its own reads.
- If a runner's chosen crossings of any two mats are too close for the pace, a stretch between them
  is flagged, however many mats were missed. No other stretch is called too fast.
- Once the logs are parsed, the order and repeats of their reads change no time and no flag.

Only tested: reading the files, passing the right reads, clocks and distances to those steps, drift
outside the checks, which end of a burst and which start count, the other flags, the warnings and
the printed results. The built program is compared with a model in exact fractions on random races.
It's also run on a marathon of 60,000 runners and 2.4 million reads, which takes it under a second
and about 160 MB.

Overflow and indexes are checked at run time wherever the compiler couldn't rule out a fault.
