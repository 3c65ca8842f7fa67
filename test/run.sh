#!/bin/sh
# Tests the output and exit codes of the built program, $PROGRAM. It runs in an empty folder.
set -eu

printf 'owner,weight\nAna,12\nBen,12\nCy,7.5\n' > class.csv
"$PROGRAM" --file class.csv > from-file
"$PROGRAM" Ana:12 Ben:12 Cy:7.5 > from-arguments
cmp from-file from-arguments

code=0
"$PROGRAM" Ana:heavy 2> errors || code=$?
test "$code" = 2
grep -q 'suitcase 1: the weight' errors

"$PROGRAM" --help | grep -q usage
