# Notes

## Open questions
- Should a joined log's headings be read as a row, if one of them is a time that falls in the time
  column of the log above? The ticket on extra columns says so, but rule 9 says not, and outranks
  it. So they're headings if `mat`, `chip` or `time` falls in the mat or chip column, and the cell
  in the mat column names no mat. Otherwise nothing tells them from a read, and they're taken for
  one.
- Should an earlier race count if a start mat that's listed once read the runner during it, as when
  it lies just before the finish? The rule for cool-downs asks for a finish before the next crossing
  of the start, so it doesn't. Rule 16 then needs the course to list that pass over the start mat.
  Without it, a cool-down can still replace the race, though it's flagged.

The owner has settled these:
- Nobody is timed from the gun. A runner with no start read has no times, and is flagged. If they
  walk home over the start mat, "no finish" with its flags will do.
- Where missed or stray reads leave a lap in doubt, the rules stand, with the limits that README.md
  gives.
- The warning for drift is at 0.1%. A smaller jump in a clock passes for drift.
- The allowance for passing over a mat is 10 s.
- A mat may have any name, even that of another column.

## Rules that must always hold
Each row of the course is a point, and a mat that's listed at several is repeated. A leg is the
stretch from one point to the next.

1. My time is rounded once, up to a whole second, after the clocks are corrected and my start is
   subtracted, or for a leg, my crossing of its near point. It's never faster than I ran, and an
   exact second stays put.
2. A mat's fast or slow clock doesn't change my time. At a clock check the corrected time is the
   true time, and correction never swaps two reads.
3. However long I linger on a mat, that's one crossing, at a moment when the mat really read me.
4. My splits and net time run from my own start crossing. If a mat missed me, no time is made up.
5. Nobody covers a stretch impossibly fast without being flagged, even across a missed point or
   after waiting at one. The exception is a lap that's quicker than its mat's gap, which looks like
   waiting. A stretch at the fastest believable pace, or slower, isn't called too fast.
6. Loading a log twice, or the logs in another order, never changes a result.
7. If the gun is given, nothing that I did more than 10 s before it changes my times, my status or
   my flags. The rules above are about the reads that are left.
8. If none of my reads is set aside, my result is the same with the gun as without it, on any course
   that can be timed without it.
9. Logs that each end in a line break give the same results joined as they do apart.
10. No crossing of mine counts at two points, and at any one mat my earlier crossings count for
    nearer points than my later ones.
11. If I'm read just once at every point, in order, at a believable pace and at least 10 s apart, I
    get every one of those times and no flag.
12. The rules for repeated mats change no answer on a course that lists each mat once.
13. My time for a leg runs between the crossings that count for my splits at its two points. I have
    none if either is missing, if I reached the far one no later than the near one, or if I have no
    start.
14. Asking for legs changes nobody's net time, status, flags or place in the list.
15. If I finish with no flag, I have a time at every point of every repeated mat.
16. If I'm read at every point, in order and at a believable pace, no cool-down leaves me without a
    believable finish.
17. Nobody is listed ahead of me who ran a microsecond or more slower.

## Other rules
- Finishers are listed whether they're flagged or not, and then everyone else in the order of the
  entry list. No places are given.
- A missed point of a mat that's listed once isn't flagged by itself, unless the points that count
  on either side of it are at one mat.
- The pace is judged on exact times. A flag shows the stretch's time rounded up, like any other.
- A runner with no start read still has their pace checked, between the points that count.
- A mat that's listed once and crossed out of order still counts as a point, when a repeated start
  mat's first crossing is weighed against having no start.
- The start mat is never "crossed only before starting".
- Flags and warnings that name a mat are in the order of each mat's first point.
- A crossing at the very instant of the runner's start counts as before it.
- An earlier race has to end before the last read of the runner's next burst at the start, and not
  at that very instant.
- A malformed row, or a mat that isn't on the course, stops the run with its file and line.
- Bibs, chips and distances must each be unique. Mats and chips match exactly, apart from spaces
  around them. Headings may be in any case.
- Extra columns and blank rows are ignored. Files can be joined, since each row of headings gives
  the columns of the rows below it. A byte-order mark that begins a row is ignored in any kind of
  file, and one in the middle of a cell is kept.
- When a row of an entry list is compared with the headings above it, case and spaces around a cell
  are ignored in the extra columns too.
- Two checks of a mat are refused if, between them, its clock stopped, went backward, or ran at
  under half or over double the true speed. A check that's listed twice counts once.
- If the start mat is repeated, a missing `--gun` is reported once the entry list and the course
  have been read, ahead of any fault in the checks or the logs.
- An option with a value is refused if it's given twice, so several files of checks or entries have
  to be joined. Repeating `--csv` or `--legs` changes nothing.
- Reads of chips that aren't entered are ignored, with a warning that names the first ten.
- The warnings for logs that may be cut short come first, once for each name, in order of name. A
  row of headings counts as a last row, and a blank one doesn't. Other files get no such warning.
  Like all warnings, it's left out if the run is refused.
- There's a warning for a mat that timed nobody, has only one check, has crossings outside its
  checks, or drifts over 0.1% between two checks. These go by the crossings that count, at all of
  the mat's points together.
- There's a warning that names the gun if the start mat read entered runners, and all of those reads
  are set aside. A mat whose reads are all set aside also counts as having timed nobody.
- However early a row was read, it's still refused if it's malformed, and warned of if its chip
  isn't entered.
- Times have no zone, so keep to one clock if daylight saving begins or ends during the race.
- In CSV output, a cell that a spreadsheet could run as a formula gets a ' in front.
