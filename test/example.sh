#!/bin/sh
# Runs the built program, $PROGRAM, on the play in example/.
set -e

example=$(dirname "$0")/../example
"$PROGRAM" "$example/preview.csv" "$example/opening.csv" "$example/matinee.csv" \
  "$example/saturday.csv" --rate 160 --descriptions "$example/descriptions.csv" > report

grep -qxF '  Move it earlier, to the pause after L22, which holds 13 words.' report
grep -qxF '31 of 35 pauses came in all 4 performances.' report
grep -qxF '11 descriptions at 160 words a minute: 5 safe, 5 too long, 1 unsure.' report

"$PROGRAM" "$example/preview.csv" "$example/opening.csv" "$example/matinee.csv" \
  "$example/saturday.csv" --rate 160 --descriptions "$example/descriptions.csv" --script > script

grep -qxF "After L11 (MARA): There hasn't been a boat since Tuesday." script
grep -qxF '  SAY (from L9): While her back is turned, Tom slips an envelope into his coat.' script
grep -qxF '11 descriptions: 8 to say, 1 if quiet, 2 left out.' script
