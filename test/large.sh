#!/bin/sh
# Charts far more than any real run: 20 performances of 20,000 lines, with 4,000 descriptions.
set -e

for night in $(seq 1 20); do
  awk -v night="$night" 'BEGIN {
    print "line,start,end,speaker,text"
    for (i = 0; i < 20000; i++) {
      if (night > 1 && i % 997 == night) continue
      printf "L%d,%.2f,%.2f,CHORUS,And so the long day wears on toward its close\n", i, now, now + 2
      now += 2 + (i % 7 == 0 ? 5 : i % 3 * 0.4) + (i * night) % 5 / 10
    }
  }' > "night$night.csv"
done

awk 'BEGIN {
  print "cue,earliest,text"
  for (i = 4; i < 19999; i += 5) printf "L%d,L%d,She crosses to the window and waits.\n", i, i - 3
  print "L0,,Dawn."
}' > drafts.csv

"$PROGRAM" night*.csv --rate 150 --descriptions drafts.csv --out chart > report
grep -q '^4,000 descriptions at 150 words a minute' report

# The chart and the report agree on every verdict.
for verdict in SAFE UNSURE CUT; do
  reported=$(grep -c "^L[0-9]*: $verdict" report)
  charted=$(cat chart/page-*.svg | grep -c ">$verdict")
  [ "$reported" -gt 0 ]
  [ "$reported" = "$charted" ]
done

# The script has each description once. All that it drops is in the brackets.
sed 's/ to the window/[ to the window]/' drafts.csv > phrased.csv
"$PROGRAM" night*.csv --rate 150 --descriptions phrased.csv --script > script
grep -q '^4,000 descriptions: ' script
[ "$(grep -cE '^(  SAY|  IF QUIET|LEFT OUT)' script)" = 4000 ]
[ "$(grep -cE ': She crosses(\[ to the window\])? and waits\.$' script)" = 3999 ]

# One description may have any number of phrases to drop.
printf 'line,start,end\na,0,1\nb,4,5\n' > short.csv
awk 'BEGIN { printf "cue,text\na,She waits"; for (i = 0; i < 100000; i++) printf " [on]"; print "." }' \
  > endless.csv
"$PROGRAM" short.csv --rate 60 --descriptions endless.csv --script > script
grep -qxF '  SAY: She waits [on].' script

# With a short form of its own in each description, the script is the one that she'd get by hand.
awk 'BEGIN { print "short,full"; for (i = 0; i < 100000; i++) printf "n%d,the cook\n", i }' > names.csv
awk '{ sub(/She/, "@N" NR); print }' phrased.csv > shorthand.csv
sed 's/She/the cook/' phrased.csv > by_hand.csv
"$PROGRAM" night*.csv --rate 150 --descriptions shorthand.csv --names names.csv --script > script
"$PROGRAM" night*.csv --rate 150 --descriptions by_hand.csv --script | cmp - script

# One description may have any number of short forms.
awk 'BEGIN { printf "cue,text\na,Enter"; for (i = 0; i < 100000; i++) printf " [@N%d]", i; print "." }' \
  > crowd.csv
"$PROGRAM" short.csv --rate 60 --descriptions crowd.csv --names names.csv --script > script
grep -qxF '  SAY: Enter [the cook].' script

# Two nights have every other line, and a third has them all, so half of the first guess is wrong.
awk 'BEGIN {
  print "line,start,end" > "even.csv"; print "line,start,end" > "odd.csv"; print "line,start,end"
  for (i = 0; i < 100000; i++) {
    row = sprintf("L%d,%d,%d", i, i * 3, i * 3 + 1)
    print row
    if (i % 2 == 0) print row > "even.csv"
    if (i % 2 == 1 || i == 0) print row > "odd.csv"
  }
}' > whole.csv
printf 'cue,earliest,text\nL99997,L99996,Dusk.\nL99996,L99995,Noon.\nL2,L1,Dawn.\n' > few.csv
"$PROGRAM" even.csv odd.csv whole.csv --rate 60 --descriptions few.csv > report
[ "$(grep '^L' report | cut -d: -f1 | tr '\n' ' ')" = 'L2 L99996 L99997 ' ]

# One description may have any number of Hebrew words and direction marks, and a verse any number of lines.
mark=$(printf '\342\200\217')
awk -v word="תום$mark " 'BEGIN { printf "cue,text\na,"; for (i = 0; i < 100000; i++) printf "%s", word }' \
  > hebrew.csv
awk 'BEGIN {
  printf "line,start,end,text\na,0,1,\""
  for (i = 0; i < 100000; i++) print "Come, Tom, come home,"
  print "1912\"\nb,4,5,"
}' > verse.csv
"$PROGRAM" verse.csv --rate 60 --descriptions hebrew.csv --out chart > report
grep -q '^a: CUT 99,997 WORDS' report
[ "$(grep "direction='rtl'" chart/page-001.svg | grep -oF "$mark" | wc -l)" -eq 100000 ]
