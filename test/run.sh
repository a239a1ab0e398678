#!/bin/sh
# Runs the built program, $PROGRAM, in an empty folder.
set -eu

printf 'screen Home\n' > home.kit
"$PROGRAM" home.kit | grep -q '1 screen'
