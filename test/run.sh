#!/bin/sh
# Runs the built program, $PROGRAM, in an empty folder.
set -eu
examples=$(dirname "$0")/../examples

# Checks a PPM's header, and that it has three bytes for each pixel.
expect_ppm() {
  printf 'P6\n%s %s\n255\n' "$2" "$3" > header
  head -n 3 "$1" | diff header -
  test "$(wc -c < "$1")" -eq $(($(wc -c < header) + 3 * $2 * $3))
}

for recipe in "$examples"/*.txt; do
  rm -f cloth.ppm steps.svg
  "$PROGRAM" "$recipe" --size 300
  test -s cloth.ppm
  tail -n 1 steps.svg | grep -qx '</svg>'
done

# The first cloth in README.md.
"$PROGRAM" "$examples/windows.txt" 2> summary
echo '600 x 600 mm of cloth folds to 120 x 120 mm, in 25 facets.' | diff - summary
expect_ppm cloth.ppm 1200 1200
test "$(grep -c 'class="title"' steps.svg)" -eq 5

# A recipe always makes the same picture, and nothing else gets into a pipe with it.
"$PROGRAM" "$examples/snowflake.txt" 2> summary
echo '693 x 600 mm of cloth folds to 115.5 x 100 mm, in 78 facets.' | diff - summary
expect_ppm cloth.ppm 1200 1039
"$PROGRAM" "$examples/snowflake.txt" --cloth /dev/stdout | cmp cloth.ppm -

# Far more layers than real cloth would take.
printf 'cloth 2000 1000\npleat 32 from left\npleat 32 from top\ndip 1h\n' > thick
"$PROGRAM" thick --size 2000 --facets > facets
expect_ppm cloth.ppm 2000 1000
test "$(wc -l < facets)" -eq 1025

# Every pixel's square is the whole cloth. Adding each one up afresh would take minutes.
printf 'cloth 10 10\ndip 10m\n' > scrap
for size in 600 2000; do
  "$PROGRAM" scrap --size "$size" --bleed 20 2> summary
  expect_ppm cloth.ppm "$size" "$size"
  grep -q 'in 1 facet' summary
done

# Twenty dips, each in a new bundle.
echo 'cloth 600 400' > twenty
for pleats in $(seq 2 21); do
  [ "$pleats" -eq 2 ] || echo open
  printf 'pleat %s from left\nblock both circle 50%%,50%% 12\ndip 5s\n' "$pleats"
done >> twenty
"$PROGRAM" twenty --size 600 2> summary
expect_ppm cloth.ppm 600 400
tail -n 1 summary | grep -qx 'dip 20: 600 x 400 mm of cloth folds to 28.6 x 400 mm, in 21 facets.'
grep -q '>99. dip 20 of 20, for 5s<' steps.svg
