#!/bin/sh
# A very long name takes a moment, and not minutes.
set -eu

awk 'BEGIN { printf "screen A"; for (i = 0; i < 100000; i++) printf "\342\200\213" }' > long.kit
timeout 30 "$PROGRAM" long.kit -o long.svg
