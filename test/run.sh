#!/bin/sh
# Runs the built program, $PROGRAM, in an empty folder.
set -eu

printf 'screen Home\n Cart -> open Cart\nscreen Cart\n Back -> back\n' > home.kit
"$PROGRAM" home.kit --routes | grep -q 'Cart: Back -> Home'
