#!/bin/sh
# Times a big-city marathon: 60,000 runners, 10 mats and 2.4 million reads. Each mat's clock is off
# by its own amount and gains at its own rate, and each true time is known, so the test is exact.
set -eu

awk '
  function stamp(micros, seconds) {
    seconds = int(micros / 1e6)
    return sprintf("2027-01-03 %02d:%02d:%02d.%06d", seconds / 3600, seconds / 60 % 60, seconds % 60,
      micros - seconds * 1e6)
  }
  function shown(mat, tenths) { return stamp(tenths * (100000 + mat) - mat * 3e6) }
  function elapsed(tenths, seconds) {
    seconds = int((tenths + 9) / 10)
    return sprintf("%d:%02d:%02d", seconds / 3600, seconds / 60 % 60, seconds % 60)
  }
  BEGIN {
    print "bib,name,chip" > "entries"
    print "mat,km" > "course"
    print "mat,mat_time,true_time" > "checks"
    print "mat,chip,time" > "log"
    for (mat = 0; mat < 10; mat++) {
      print "m" mat "," (mat == 9 ? 42.195 : 5 * mat) > "course"
      for (hour = 7; hour <= 19; hour += 4) {
        print "m" mat "," shown(mat, hour * 36000) "," stamp(hour * 3600e6) > "checks"
      }
    }
    for (bib = 1; bib <= 60000; bib++) {
      print bib ",Runner,c" bib > "entries"
      start = 9 * 36000 + bib % 9973
      leg = 9000 + bib * 7919 % 20011
      row = legs = bib ",Runner"
      for (mat = 0; mat < 10; mat++) {
        for (n = 0; n < 4; n++) {
          print "m" mat ",c" bib "," shown(mat, start + mat * leg + (mat ? n : -n)) > "log"
        }
        if (mat) row = row "," elapsed(mat * leg)
        if (mat) legs = legs "," elapsed(leg)
      }
      print row ",finished," > "expected"
      print legs "," elapsed(9 * leg) ",finished," > "expected_legs"
    }
  }'

"$PROGRAM" --entries entries --course course --checks checks --fastest-pace 2:30 --csv log > out
tail -n +2 out | sort -n | cmp - expected

"$PROGRAM" --entries entries --course course --checks checks --fastest-pace 2:30 --csv --legs log > out
tail -n +2 out | sort -n | cmp - expected_legs

# The same race with its gun. The log is joined from many files, which have byte-order marks and
# quoted cells, and two mats have read each runner's warm-up too. Runner 1's real start is lost.
awk -F, '
  NR == 1 { next }
  NR % 1000 == 2 { printf "\357\273\277\"mat\",\"chip\",\"time\"\r\n" }
  $1 == "m9" { printf "m0,%s,2027-01-03 08:30:00\r\nm1,%s,2027-01-03 08:50:00\r\n", $2, $2 }
  $1 != "m0" || $2 != "c1" { printf "\"%s\",\"%s\",\"%s\"\r\n", $1, $2, $3 }' log > joined

"$PROGRAM" --entries entries --course course --checks checks --fastest-pace 2:30 --csv \
  --gun "2027-01-03 09:00:00" joined > out
tail -n +2 out | sort -n > sorted
sed '1s/.*/1,Runner,,,,,,,,,,no start,not read at m0/' expected | cmp - sorted
