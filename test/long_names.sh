#!/bin/sh
# Very long names take a moment and not minutes, wherever they are and whatever they're made of.
set -eu

# A letter, words, a Chinese character, an accent, a soft hyphen, a zero-width space, and words that
# no-break spaces join.
for piece in 'x' ' x' ' from' '\346\227\205' '\314\201' '\302\255' '\342\200\213' '\302\240tabs'; do
  name="A$(yes "$(printf "$piece")" | head -n 100000 | tr -d '\n')"
  cat > long.kit <<END
kit $name
about $name
tabs $name
  $name -> $name
screen $name
  journey $name
  tabs $name
  $name -> open $name
  $name -> back
  $name -> leave $name
  $name -> replace $name from $name
END
  timeout 30 "$PROGRAM" long.kit -o long.svg 2> warnings ||
    { printf 'exit %s for %s\n' $? "$piece"; exit 1; }
done
