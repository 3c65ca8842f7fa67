#!/bin/sh
# Races far more luggage than a class would watch, in an order that's the worst for insertion sort.
set -eu

count=500
awk -v count=$count 'BEGIN { for (i = count; i > 0; i--) print "Owner " i "," int((i + 1) / 2) }' > luggage.csv
"$PROGRAM" --file luggage.csv > report

grep -Eq 'Selection sort +124750 +500 +kept in order' report
grep -Eq 'Insertion sort .* kept in order' report
grep -Eq 'Merge sort .* kept in order' report
test "$(grep -c '<g class="suitcase"' race/race.svg)" = $((5 * count))
test "$(grep -c '<g class="suitcase"' race/heap-example.svg)" = 2
test "$(tail -n 1 race/race.svg)" = '</svg>'

"$PROGRAM" --file luggage.csv --luck -m selection > report

grep -Eq 'Selection sort +124750 +500 +kept by luck' report
grep -Fq 'before  #1 Owner 500 (250 kg), #2 Owner 499 (250 kg), #499 Owner 2 (1 kg)' report
test "$(grep -c '<g class="suitcase"' race/selection-example.svg)" = 3
