# Notes
README.md explains the terms that are used here.

## Rules that must always hold
1. My splits and net time run from my own start crossing. If a mat missed me, no time is made up.
2. My time for a leg runs between the crossings that count for my splits at its two points. I have
   none if either is missing, if I reached the far one no later than the near one, or if I have no
   start. Asking for legs changes nobody's net time, status, flags or place in the list.
3. Each of my times is rounded once, up to a whole second, after the clocks are corrected and one
   crossing is subtracted from the other. It's never faster than I ran, and an exact second stays
   put.
4. A mat's fast or slow clock doesn't change my time. At a clock check the corrected time is the
   true time, and correction never swaps two reads.
5. However long I linger on a mat, that's one crossing, at a moment when the mat really read me. No
   crossing counts at two points, and at any one mat my earlier crossings count for nearer points
   than my later ones.
6. Nobody covers a stretch impossibly fast without being flagged, even across a missed point or
   after waiting at one. The exception is a lap that's quicker than its mat's gap, which looks like
   waiting. A stretch at the fastest believable pace, or slower, isn't called too fast.
7. Loading a log twice, or the logs in another order, never changes a result. Nor does joining logs
   that each end in a line break.
8. If the gun is given, nothing that I did more than 10 s before it changes my times, my status or
   my flags. If I wasn't read that early, the gun doesn't change them either. The other rules are
   about the reads that aren't set aside.
9. If I'm read just once at every point, in order, at a believable pace and at least 10 s apart, I
   get every one of those times and no flag.
10. If I finish with no flag, I have a time at every point of every repeated mat.
11. If the course lists every pass over the start mat, and I'm read at every point, in order and at
    a believable pace, no cool-down leaves me without a believable finish.
12. Nobody is listed ahead of me who ran a microsecond or more slower.

## Other rules
### Times and flags
- The pace is judged on exact times, even for a runner with no start read. A flag shows the
  stretch's time rounded up, like any other.
- A missed point of a mat that's listed once isn't flagged by itself, unless the points that count
  on either side of it are at one mat.
- A mat that's listed once and crossed out of order still counts as a point, when a repeated start
  mat's first crossing is weighed against having no start.
- A crossing at the very instant of the runner's start counts as before it. The start mat itself is
  never "crossed only before starting".
- An earlier race has to end before the last read of the runner's next burst at the start, and not
  at that very instant.
- Flags and warnings that name a mat are in the order of each mat's first point.

### Files and options
- A malformed row, or a mat that isn't on the course, stops the run with its file and line, even if
  the gun would set that row aside.
- Mats and chips match exactly, apart from spaces around them. A mat may have any name, even that of
  another column.
- Case and spaces around a cell are ignored in headings. That goes for the extra columns too, when a
  row of an entry list is compared with the headings above it.
- Blank rows are ignored. So is a byte-order mark that begins a row, but one in the middle of a cell
  is kept.
- A clock check that's listed twice counts once.
- If the start mat is repeated, a missing `--gun` is reported once the entry list and the course
  have been read, ahead of any fault in the checks or the logs.
- An option with a value is refused if it's given twice, so several files of checks or entries have
  to be joined. Repeating `--csv` or `--legs` changes nothing.

### Warnings
- A run that's refused gives no warnings.
- The warnings for logs that may be cut short come first, once for each name, in order of name.
  Other files get none. A last row with nothing but commas and spaces gets none either, but a row of
  headings does, and so does one of quoted empty cells, such as `"",""`.
- The warning for chips that aren't entered names the first ten, and counts those that were only
  read before the gun.
- Whether a mat timed nobody, or has crossings outside its checks, goes by the crossings that count,
  at all of its points together. So a mat whose reads are all set aside has timed nobody.
