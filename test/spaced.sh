#!/bin/sh
# Hours come in a few at a time, and that mustn't make a run slow.
set -e

# Each run takes under a second of processor time, and is killed after this many.
ulimit -t 10

awk 'BEGIN {
  for (s = 0; s < 5; s++) print "employer s" s
  for (i = 1; i <= 50000; i++) print "log s" i % 5, "p" i % 3001, 8 "\nwait 1"
}' > scenario.txt
"$PROGRAM" run scenario.txt > report.txt
grep -q '^p1  *136  *136  *136  *136  *136  *136$' report.txt

# Nor may anything else that goes on meanwhile. `before` comes first, `midway` after half of the
# entries and `after` last, each with commas between its lines. The audit has to pass too.
play() {
  for sites in 3 6; do
    for gap in 1 7; do
      echo "$sites sites, waits of $gap, with: $1 ... $2 ... $3"
      awk -v sites=$sites -v gap=$gap -v before="$1" -v midway="$2" -v after="$3" '
        function steps(text) { gsub(",", "\n", text); print text }
        BEGIN {
          for (s = 0; s < sites; s++) print "employer s" s
          steps(before)
          for (i = 0; i < 30000; i++) {
            if (i == 15000) steps(midway)
            print "log s" i % sites, "p" i % 10007, 8
            if (i % 4 == 0) print "correct s" i % sites, "p" i % 10007, 1
            if (i > 15000 && i % sites == 0) print "correct s1 p" (i - 15000) % 10007, 1, "for s0"
            print "wait", gap
          }
          steps(after)
        }
      ' | "$PROGRAM" run - > report.txt
    done
  done
}

play "" "" ""
play "loss 40, repeat 40, delay 1 60" "" ""
play "delay 1000000 1000000" "" ""
play "delay 1 20000" "" ""
play "record s0, record s1" "replay s0" "replay s0, replay s1"
play "record s0, split s0" "replay s0, split s1" "replay s0"
play "crash s2" "restart s2, crash s1" ""
play "record s0" "retire s0 to s1" "replay s0"
play "split s0 s2" "retire s0 to s1 closing in 1000000, retire s2" ""
