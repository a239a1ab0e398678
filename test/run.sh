#!/bin/sh
# Runs the built program, $PROGRAM, in an empty folder, on the example in README.md.
set -eu

cp "$(dirname "$0")/../examples/shop.kit" .

cat > expected <<'END'
Home: Home, Checkout
  Checkout: Back -> Home
  Confirm: Cancel -> Checkout
After the sale: Orders, Receipt
  Receipt: Back -> Orders | Home
END

"$PROGRAM" shop.kit --routes > routes
diff expected routes

"$PROGRAM" shop.kit -o shop.svg 2> warnings
test ! -s warnings
"$PROGRAM" - < shop.kit | cmp - shop.svg
grep -q '>to Home</text>' shop.svg

code=0
"$PROGRAM" shop.kit -o missing/shop.svg 2> error || code=$?
test "$code" = 3
