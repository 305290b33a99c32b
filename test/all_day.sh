#!/bin/sh
# Times a day's race: 500 runners and 500 laps of 400 m, with a mat at the line and one across the
# track. Runners linger at both, so every point has later reads to judge. That's 2.5 million reads.
set -eu

awk '
  function stamp(second) {
    return sprintf("2027-01-%02d %02d:%02d:%02d", 3 + int(second / 86400), second / 3600 % 24,
      second / 60 % 60, second % 60)
  }
  function elapsed(seconds) {
    return sprintf("%d:%02d:%02d", seconds / 3600, seconds / 60 % 60, seconds % 60)
  }
  BEGIN {
    name[0] = "line"; name[1] = "far"
    print "bib,name,chip" > "entries"
    print "mat,km" > "course"
    print "mat,mat_time,true_time" > "checks"
    print "mat,chip,time" > "log"
    for (point = 0; point <= 1000; point++) print name[point % 2] "," point / 5 > "course"
    for (mat = 0; mat < 2; mat++) {
      for (hour = 8; hour <= 48; hour += 40) {
        print name[mat] "," stamp(hour * 3600 + 7 * mat) "," stamp(hour * 3600) > "checks"
      }
    }
    for (bib = 1; bib <= 500; bib++) {
      print bib ",Runner,c" bib > "entries"
      time = start = 9 * 3600 + 30 + bib % 60
      printf "%d,Runner", bib > "expected"
      printf "%d,Runner", bib > "expected_legs"
      for (point = 0; point <= 1000; point++) {
        mat = point % 2
        for (n = 0; n <= 24; n += 6) {
          print name[mat] ",c" bib "," stamp(time + 7 * mat + (point ? n : -n)) > "log"
        }
        if (point) printf ",%s", elapsed(time - start) > "expected"
        if (point) printf ",%s", elapsed(time - previous) > "expected_legs"
        previous = time
        time += 60 + (bib * 7 + point * 13) % 50
      }
      print ",finished," > "expected"
      print "," elapsed(previous - start) ",finished," > "expected_legs"
    }
  }'

timeout 60 "$PROGRAM" --entries entries --course course --checks checks --fastest-pace 2:30 --csv \
  --gun "2027-01-03 09:00:00" log > out
tail -n +2 out | sort -n | cmp - expected

timeout 60 "$PROGRAM" --entries entries --course course --checks checks --fastest-pace 2:30 --csv \
  --gun "2027-01-03 09:00:00" --legs log > out
tail -n +2 out | sort -n | cmp - expected_legs
