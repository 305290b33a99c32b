# Reviews

## 2027-01-06, at 7843687
**No bug found.** Every answer follows the owner's rules. Some of those rules can hurt a runner, and
are listed below.

### What I tried, on the built program
- Known answers: 200 random races with drifting clocks, lingering, a missed read and a second mat on
  each lap, past midnight into a leap day, with each log loaded twice. Every split and leg was exact.
- Edges: a microsecond either side of the pace, the gun's 10 s and a whole second; two mats at one
  instant; the years 0 and 9999; the largest distance and pace; checks at under half speed.
- Files: odd times and numbers, stray quotes, byte-order marks, CR and CRLF, other encodings, names
  with control characters or formulas, files that are empty, cut short or joined, a slow pipe, and a
  full disk.
- Size: 100 runners over 2,500 laps, 60,000 runners in 5,000 logs, a chip left on a mat for 800,000
  reads, and 200,000 checks. None took over 2 s.

### For the owner to decide
Worst first. The pace is 2:30, the gun is at 9:00 and the clocks are right. A course is written as
`mat,km` rows, and all the reads are one runner's.

1. **If the finish has a mat of its own, a missed start gives a time that's a lap short, with no
   flag.** Course `line,0 line,2.5 line,5 line,7.5 finish,10`. The runner leaves at 9:00 unread, and
   is read at line 9:15, 9:30 and 9:45, and finish 10:00. They ran 1:00:00, and get `0:45:00
   finished`. One opening loop does it too: `line,0 line,2 far,6 finish,10`, with line 9:08, far 9:24
   and finish 9:40, gives 0:32:00 for a run of 0:40:00. You let the rules stand with the limits in
   README.md, but it said that such a runner "has no finish". That's only so if the line is the
   finish. Should a finisher who has no time at a point of a repeated mat be flagged?
2. **On such a course a runner can leave out a lap with no flag, even with a second mat.** Course
   `line,0 far,2.5 line,5 far,7.5 finish,10`, with line 9:00, far 9:20 and finish 9:40. One lap of
   the two gives `0:40:00 finished`, and only two blank splits show it. The same flag would catch it.
3. **The most impossible laps aren't flagged.** Course `start,0 lap,2 lap,4 finish,5`, with start
   9:00, lap 9:10 and 9:12:30, and finish 9:20, is flagged for 2 km in 0:02:30. Make that 9:12:00,
   which is quicker still, and there's no flag, since it's taken for waiting. README.md names this
   gap, but SPEC.md and rule 5 in NOTES.md make no exception for it.
4. **A cool-down can replace a whole race.** Course `start,0 line,2.5 line,5 line,7.5 line,10`, with
   start 9:00 and line 9:10, 9:20, 9:30 and 9:40, gives 0:40:00. Add start 9:55 and line 9:56, and
   it's `no finish`, since the start is chosen by mats and not points. With just a start and a finish
   mat, the same jog gives 0:01:00. Both are flagged, but the real time is shown nowhere.
5. **A missed start and a cool-down lap cancel out, even with a second mat.** On example-laps'
   course, far 9:05, 9:15 and 9:27, with line 9:10, 9:20 and 9:34, gives `0:24:00 finished` and no
   flag, for a run of 0:20:00. README.md gave this limit only for a course with one mat.
6. **A runner who was read at the start can be told that they weren't.** Course `line,0 far,5
   line,10`, with line 9:00, far 9:06 and line 9:12, as by bicycle. The two reads at the line are one
   burst, so it says `no start` and `not read at line@0; out of order`, and nothing about the pace.
7. **These gaps are as README.md says, and give no flag or warning.**
   - A later wave's runner who warms up over the start at 9:02, is missed at 9:10 and finishes at
     9:50 gets 0:48:00.
   - If the start mat is listed once, start 9:00, start 9:20 and finish 9:50 gives 0:30:00.
   - On `line,0 far,10.5 line,21`, a second read at the line at 9:25 becomes the start, which takes
     25 minutes off.
   - On `line,0 line,2.5 line,5`, a missed start and then 9:10, 9:20 and a stray 9:27 gives 0:17:00.
   - If the finish clock jumps 14 s before a 9:40 finish, with checks at 7:00 and 11:00, 0:40:00
     becomes 0:40:05.
8. **A log that's cut short can give a read to another runner.** With the columns `time,mat,chip`, a
   last row for chip 123 that's cut to `12` becomes chip 12's finish. Likewise, if a log with an extra
   last column lacks its last line break, and one with only headings is joined on, its last read is
   dropped. Neither is reported as a fault in the file.
