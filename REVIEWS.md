# Reviews

## 2027-01-06, at 7843687
**No bug found.** Every answer follows the owner's rules. Some of those rules can hurt a runner, and
are listed below.

### What I tried, on the built program
- Known answers: 200 random races with drifting clocks, lingering, a missed read and a second mat on
  each lap, past midnight into a leap day, with each log loaded twice. Every split and leg was exact.
- Edges: a microsecond either side of the pace, the gun's 10 s and a whole second; two mats at one
  instant; the years 0 and 9999; the largest distance and pace; checks at under half speed.
- Files: odd times and numbers, stray quotes, byte-order marks, CR and CRLF, other encodings, names
  with control characters or formulas, files that are empty, cut short or joined, a slow pipe, and a
  full disk.
- Size: 100 runners over 2,500 laps, 60,000 runners in 5,000 logs, a chip left on a mat for 800,000
  reads, and 200,000 checks. None took over 2 s.

### For the owner to decide
Worst first. The pace is 2:30, the gun is at 9:00 and the clocks are right. A course is written as
`mat,km` rows, and all the reads are one runner's.

1. **If the finish has a mat of its own, a missed start gives a time that's a lap short, with no
   flag.** Course `line,0 line,2.5 line,5 line,7.5 finish,10`. The runner leaves at 9:00 unread, and
   is read at line 9:15, 9:30 and 9:45, and finish 10:00. They ran 1:00:00, and get `0:45:00
   finished`. One opening loop does it too: `line,0 line,2 far,6 finish,10`, with line 9:08, far 9:24
   and finish 9:40, gives 0:32:00 for a run of 0:40:00. You let the rules stand with the limits in
   README.md, but it said that such a runner "has no finish". That's only so if the line is the
   finish. Should a finisher who has no time at a point of a repeated mat be flagged?
2. **On such a course a runner can leave out a lap with no flag, even with a second mat.** Course
   `line,0 far,2.5 line,5 far,7.5 finish,10`, with line 9:00, far 9:20 and finish 9:40. One lap of
   the two gives `0:40:00 finished`, and only two blank splits show it. The same flag would catch it.
3. **The most impossible laps aren't flagged.** Course `start,0 lap,2 lap,4 finish,5`, with start
   9:00, lap 9:10 and 9:12:30, and finish 9:20, is flagged for 2 km in 0:02:30. Make that 9:12:00,
   which is quicker still, and there's no flag, since it's taken for waiting. README.md names this
   gap, but SPEC.md and rule 5 in NOTES.md make no exception for it.
4. **A cool-down can replace a whole race.** Course `start,0 line,2.5 line,5 line,7.5 line,10`, with
   start 9:00 and line 9:10, 9:20, 9:30 and 9:40, gives 0:40:00. Add start 9:55 and line 9:56, and
   it's `no finish`, since the start is chosen by mats and not points. With just a start and a finish
   mat, the same jog gives 0:01:00. Both are flagged, but the real time is shown nowhere.
5. **A missed start and a cool-down lap cancel out, even with a second mat.** On example-laps'
   course, far 9:05, 9:15 and 9:27, with line 9:10, 9:20 and 9:34, gives `0:24:00 finished` and no
   flag, for a run of 0:20:00. README.md gave this limit only for a course with one mat.
6. **A runner who was read at the start can be told that they weren't.** Course `line,0 far,5
   line,10`, with line 9:00, far 9:06 and line 9:12, as by bicycle. The two reads at the line are one
   burst, so it says `no start` and `not read at line@0; out of order`, and nothing about the pace.
7. **These gaps are as README.md says, and give no flag or warning.**
   - A later wave's runner who warms up over the start at 9:02, is missed at 9:10 and finishes at
     9:50 gets 0:48:00.
   - If the start mat is listed once, start 9:00, start 9:20 and finish 9:50 gives 0:30:00.
   - On `line,0 far,10.5 line,21`, a second read at the line at 9:25 becomes the start, which takes
     25 minutes off.
   - On `line,0 line,2.5 line,5`, a missed start and then 9:10, 9:20 and a stray 9:27 gives 0:17:00.
   - If the finish clock jumps 14 s before a 9:40 finish, with checks at 7:00 and 11:00, 0:40:00
     becomes 0:40:05.
8. **A log that's cut short can give a read to another runner.** With the columns `time,mat,chip`, a
   last row for chip 123 that's cut to `12` becomes chip 12's finish. Likewise, if a log with an extra
   last column lacks its last line break, and one with only headings is joined on, its last read is
   dropped. Neither is reported as a fault in the file.

## 2027-01-06, second review, at ddfa835
**One bug found,** in reading files. It takes unusual extra columns. I found none in the timing.

### What I tried, on the built program
- Every course of two to six points on up to three mats (184), with every set of up to six reads at
  five chosen moments, and a different drift at each mat. That's 1.26 million runners, with many
  ties. Every split, leg, status and flag matched a model that takes crossings in order of time.
- Files: 1,059 random sets of logs, joined and apart; a log cut at every byte and loaded beside the
  whole one; a log replaced while it's read; links, pipes, and the output fed back in; ordinary cells
  that look like headings; closed output streams; misused options.
- The timer's slips: a gun that's early or late, a clock that restarts, and a read on the wrong day.
- Size: 1,000 mats, 2,000 laps with a pause on each, 3,000 absent runners on 2,500 points, a million
  unknown chips, and 500,000 joined logs. None took over 2 s.

### The bug
**A row is taken for headings if its extra columns happen to hold the headings' words.** NOTES.md
says that extra columns are ignored, so each file below should give what it does without them. The
other files are those in example/, and the pace is 2:30.

With this entry list, Ann, Bo and Cy should all finish, in 0:40:00, 0:48:51 and 0:37:49:

    bib,name,chip,timing,worn,print
    101,Ann Okafor,A1,chip,shoe,name
    102,Bo Lindqvist,B2,chip,bib,name
    103,Cy Marsh,C3,chip,shoe,name

Bo and Cy are left out, and a runner with the bib `shoe` and the name `name` is listed as "not
seen". The exit code is 0, and the only warning says that B2 and C3 are among the chips that aren't
on the entry list.

This course should give the example's results. It's refused with exit code 1, and "the course needs
a start mat at 0 km, and a finish mat beyond it":

    mat,km,kind,unit
    start,0,mat,km
    5k,5,mat,km
    8k,8,mat,km
    finish,10,mat,km

### For the owner to decide
These follow the rules, and are in addition to the first review's. They're written the same way,
worst first. None gives a flag or a warning.

1. **A gun that's typed late can make the whole field a lap short.** Course `line,0 line,2.5 line,5
   line,7.5 finish,10`, with line 9:00, 9:15, 9:30 and 9:45, and finish 10:00. With the gun given as
   9:01, 1:00:00 becomes `0:45:00 finished`. "Is --gun mistyped?" is asked only if every read at the
   start mat is set aside, and on a repeated start mat the laps are still there. Should it be asked
   when most runners have a read there set aside?
2. **A stray read shortly before the finish becomes the finish.** Course `line,0 far,10.5 line,21`,
   with line 9:00, far 10:00, a stray read at the line at 10:40, and the real finish at 11:00, gives
   1:40:00 for a run of 2:00:00. README.md says that the real finish is flagged as extra, but only if
   it's a gap later, which here is 26:15. At a finish mat that's listed once, a second crossing isn't
   flagged however much later it is.
3. **On an out and back with no mat at the turn, a missed read gives a wrong split.** Course
   `start,0 a,4 a,6 finish,10`, with start 9:00, a missed at 9:20 and read at 9:30, and finish 9:50,
   shows 0:30:00 at 4 km. The same happens within a lap that passes its second mat twice, though
   README.md says that with a second mat "the other times stay in place".
4. **The gun hides a clock that restarted.** If the finish mat logs a runner at `2000-01-01 00:01:00`
   and is put right before its last check, that read is set aside, and they're just "no finish".
   Without `--gun` they're flagged. A read typed with the next day's date gives `24:45:00 finished`.
5. **The winner can be listed second.** Exact times of 39:59.95 and 39:59.05 both show as 0:40:00,
   and keep the order of the entry list, as NOTES.md says. Nothing shows who was faster.
6. **Ditto marks lose a row.** If two rows of a hand-typed log each have just `"` in a last column of
   notes, CSV makes the second row part of the first one's note. That read is lost.
7. **A log that's cut within a time can take a second off.** If a last row's `09:41:40.9` is cut to
   `09:41:40`, then 0:41:41 becomes 0:41:40, even when the whole log is loaded too.
