#!/bin/sh
# Draws a kit far larger than any that's sold: 2,000 screens, which share a dialog and a tab bar.
set -eu

awk 'BEGIN {
  print "tabs Main\n First -> S0\n Second -> S1000\ndialog Offline\n Close -> close" > "shared.kit"
  for (i = 0; i < 2000; i++) {
    print "screen S" i "\n tabs Main\n Back -> back\n Retry -> show Offline"
    if (i < 1999) print " Next -> " (i % 2 ? "open" : "replace") " S" i + 1
    print " Jump -> open S" (i * 7 + 3) % 2000
  }
}' > screens.kit
cat screens.kit shared.kit > large.kit

"$PROGRAM" large.kit -o large.svg 2> warnings
test "$(grep -c '<g class="screen"' large.svg)" = 2000
test "$(grep -c '<g class="dialog"' large.svg)" = 1
tail -n 1 large.svg | grep -q '</svg>'

# There is one arrow for each tab, and one in the legend.
test "$(grep -c '<g class="arrow tab"' large.svg)" = 3

"$PROGRAM" large.kit --routes > routes 2> warnings
test "$(grep 'Offline: Close' routes | tr '|' '\n' | wc -l)" -eq 2000

# The last journey has the shared dialog too, and its Close still lists every screen.
grep -v '^ ' routes > rows
last=$(tail -n 1 rows | cut -d: -f1)
"$PROGRAM" large.kit --journey "$last" -o last.svg 2> warnings
test "$(grep -c '<g class="screen"' last.svg)" -eq "$(tail -n 1 rows | tr ',' '\n' | wc -l)"
test "$(grep '<g class="dialog"' last.svg | grep -o '>to S' | wc -l)" -eq 2000

# The error for an unknown journey lists them all, however many there are.
awk 'BEGIN {
  for (i = 0; i < 2000; i++)
    print "screen S" i "\n journey One of many journeys, number " i "\n Go -> replace S" (i + 1) % 2000
}' > many.kit
code=0
"$PROGRAM" many.kit --journey Nowhere 2> error || code=$?
test "$code" = 2
test "$(grep -o "number [0-9]*'" error | wc -l)" -eq 2000
