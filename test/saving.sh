#!/bin/sh
# Tries --out on real links, redirections and pipes.
set -eu

printf 'screen Home\n' > shop.kit
ln -s shop.kit soft.kit
ln shop.kit hard.kit

printf 'screen Second\n' > second.kit
printf 'screen Second\n' > second.txt
ln -s second.kit to_kit.svg
ln -s second.txt to_text.kit

ln -s loop loop
mkdir folder folder.kit
unusable="loop loop/x folder folder.kit missing/x missing/x.kit shop.kit/x second.kit/ second.kit/.
  $(printf '%0300d' 0)"

expect_exit() {
  code=0
  sh -c "$2" > printed 2> error || code=$?
  test "$code" = "$1" || { echo "exit $code, and not $1: $2"; exit 1; }
}

for command in \
  '"$PROGRAM" shop.kit' \
  '"$PROGRAM" soft.kit --routes' \
  '< shop.kit "$PROGRAM" /dev/stdin' \
  '< shop.kit "$PROGRAM" -' \
  'cat shop.kit | "$PROGRAM" - --routes' \
  'cat shop.kit | "$PROGRAM" /dev/stdin'
do
  # However the kit gets in, and whatever --out calls it, it's still there afterward.
  for out in shop.kit ./shop.kit soft.kit hard.kit; do
    expect_exit 2 "$command -o $out"
    test "$(cat $out)" = 'screen Home'
  done

  # So is another kit, whichever end of a link has a kit's name.
  for out in second.kit folder/../second.kit to_kit.svg to_text.kit; do
    expect_exit 2 "$command -o $out"
    test "$(cat $out)" = 'screen Second'
  done

  # Any other file is replaced, even one of the kit's size.
  printf 'screen Away\n' > other
  for out in other /dev/null /dev/stderr /dev/stdout; do expect_exit 0 "$command -o $out"; done
  cmp other printed

  for out in $unusable; do expect_exit 3 "$command -o $out"; done
done

for input in $unusable; do expect_exit 2 "\"\$PROGRAM\" $input -o other"; done

# A caller may collect the output in a file that has no name.
expect_exit 0 'exec > gone; rm gone; "$PROGRAM" shop.kit -o /dev/stdout'
