#!/bin/sh
# Hours come in a few at a time, and that mustn't make a run slow.
set -e

# Each run takes well under a second of processor time, and is killed after this many.
ulimit -t 10

awk 'BEGIN {
  for (s = 0; s < 5; s++) print "employer s" s
  for (i = 1; i <= 50000; i++) print "log s" i % 5, "p" i % 3001, 8 "\nwait 1"
}' > scenario.txt
"$PROGRAM" run scenario.txt > report.txt
grep -q '^p1  *136  *136  *136  *136  *136  *136$' report.txt
