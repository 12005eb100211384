#!/bin/sh
# Runs the built program on a large scenario, and checks its totals against awk's.
set -e

for flag in "" --successors; do
  "$PROGRAM" generate --seed 5 --sites 30 --apprentices 3000 --entries 200000 $flag > scenario.txt
  "$PROGRAM" run scenario.txt --seed 5 > report.txt
  grep -q 'shuts down' report.txt

  # What's due is every entry in the scenario, less those that the report says were refused. Each
  # apprentice has a row after each of the two audits, where all sites that remain must show that.
  awk '
    function signed(word, hours) { return word == "log" ? hours : word == "correct" ? -hours : 0 }
    FILENAME == "scenario.txt" { due[$3] += signed($1, $4); next }
    /: refused/ { due[$5] -= signed($3, $6 + 0) }
    /^apprentice/ {
      rows++
      for (i = 2; i <= NF; i++) if ($i != "-" && $i != due[$1]) { print "wrong: " $0; exit 1 }
    }
    END { if (rows != 6000) { print "there are " rows " rows"; exit 1 } }
  ' scenario.txt report.txt

  "$PROGRAM" stress --runs 2000 $flag
  "$PROGRAM" stress --runs 5000 --sites 2 --entries 20 $flag
  "$PROGRAM" stress --runs 2 --sites 200 $flag
done

# The largest numbers that a scenario can have.
"$PROGRAM" run - > extremes.txt <<END
employer acme
college tech
delay 4294967295 4294967295
log acme ana 4294967295
log acme ana 4294967295
wait 20
settle
wait 4294967295
END
grep -q '^ana  *8589934590  *8589934590  *8589934590$' extremes.txt

# Many sites wait for the latest closing time that there can be, while others leave around them.
"$PROGRAM" generate --seed 1 --sites 100 --entries 2000 --successors |
  awk '$1 == "retire" && ++n % 2 { $0 = $0 " closing in 4294967295" } { print }' > closings.txt
"$PROGRAM" run closings.txt > closed.txt
accepted=$(grep -c 'closing in 4294967295$' closed.txt)
test "$(grep -c '^tick 429496.*its closing time has come$' closed.txt)" = "$accepted"
