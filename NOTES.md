# Notes

## Open questions
- **Is a mat ever meant to be crossed twice,** as on a course with laps, or with one mat for both
  the start and the finish? SPEC.md gives each mat a distance, so a mat has just one here.
- **Should a runner with no start read get a time from the gun?** SPEC.md has no gun time, and
  measures from the runner's own start. So that runner gets no times, and is flagged for review.

## Rules that must always hold
1. My time is rounded once, up to a whole second, after the clocks are corrected and my start is
   subtracted. It's never faster than I ran, and an exact second stays put.
2. A mat's fast or slow clock doesn't change my time. At a clock check the corrected time is the
   true time, and correction never swaps two reads.
3. However long I linger on a mat, that's one crossing, at a moment when the mat really read me.
4. My splits and net time run from my own start crossing. If a mat missed me, no time is made up.
5. Nobody covers a stretch impossibly fast without being flagged, even across a missed mat. A
   stretch at the fastest believable pace, or slower, isn't called too fast.
6. Loading a log twice, or the logs in another order, never changes a result.
