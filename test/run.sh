#!/bin/sh
# Runs the built program, $PROGRAM, on a race that passes midnight. It starts in an empty folder.
set -eu

printf 'bib,name,chip\n1,Ann,A\n' > entries
printf 'mat,km\nstart,0\nfinish,5\n' > course
cat > checks <<END
mat,mat_time,true_time
start,2026-12-31 23:00:00,2026-12-31 23:00:00
start,2027-01-01 01:00:00,2027-01-01 01:00:00
finish,2026-12-31 23:00:00,2026-12-31 23:00:00
finish,2027-01-01 01:00:03.6,2027-01-01 01:00:00
END
printf 'mat,chip,time\nstart,A,2026-12-31 23:50:00\nfinish,A,2027-01-01 00:10:02.1\n' > log

reconcile() {
  "$PROGRAM" --entries entries --course course --checks checks --fastest-pace 2:30 "$@"
}

reconcile log > out
diff - out <<END
bib  name      net  status    review
  1  Ann   0:20:00  finished
END

code=0
reconcile log missing > out 2> err || code=$?
test "$code" = 1
test ! -s out
grep -q 'missing: no such file or folder' err

# Results that couldn't be written mustn't look like a success.
code=0
reconcile log > /dev/full 2> err || code=$?
test "$code" = 3
grep -q 'the output is incomplete' err
