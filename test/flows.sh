#!/bin/sh
# Kits with hundreds of screens and dozens of buttons that finish a flow take seconds at most.
set -eu

run() {
  timeout 30 "$PROGRAM" "$1" -o sheet.svg 2> warnings
  timeout 30 "$PROGRAM" "$1" --routes > routes 2> warnings
}

# A menu lets each of 300 screens lie beneath every other. Each flow can only be finished after the
# one before it.
awk 'BEGIN {
  for (i = 0; i < 300; i++) print "screen S" i "\n Menu -> show Menu"
  print "dialog Menu\n Begin -> open F0"
  for (i = 0; i < 300; i++) print " To " i " -> open S" i
  for (i = 0; i < 40; i++) {
    print "screen F" i "\n Finish -> replace F" i + 1 " from S" i + 1
    print " Close -> leave S" i + 100 "\n Up -> back to S" i + 200
  }
  print "screen F40\n Back -> back"
}' > menu.kit

run menu.kit
test "$(grep 'F40: Back' routes | tr '|' '\n' | wc -l)" -eq 300
test "$(grep -c ': Close -> S0 | S1 | .* | S299 | (S1.. not in history)$' routes)" = 40
test "$(grep -c 'not in history' warnings)" = 120

# Each flow goes through the one before it twice, so End is more than a trillion presses away.
awk 'BEGIN {
  for (i = 40; i > 0; i--) {
    print "screen A" i "\n Once -> open A" i - 1 "\nscreen B" i "\n Twice -> open A" i - 1
    print "screen Z" i - 1 "\n Half -> replace B" i " from A" i "\n Done -> replace Z" i " from B" i
  }
  print "screen A0\n Go -> replace Z0\nscreen Z40\n Last -> open End\nscreen End\n Close -> leave A0"
}' > nested.kit

run nested.kit
test "$(grep -c 'Not reachable' routes)" = 0
grep -q "'Close' can be pressed with 'A0' not in history, after pressing: … > Half > … > Done > Last$" warnings
