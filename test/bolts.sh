#!/bin/bash
# Times the built program, $PROGRAM, on bolts with thousands of facets, against one that's left flat.
# It counts processor time, which the scripts that run beside this one hardly change.
set -eu
status=0

# Dips the cloth that some lines of a recipe fold, at a size. Sets `took` to the milliseconds used.
dip() {
  printf '%b\ndip 2m\n' "$1" > recipe
  rm -f cloth.ppm steps.svg
  local TIMEFORMAT=%3U
  { time "$PROGRAM" recipe --size "$2" --facets > facets 2> summary; } 2> seconds
  took=$((10#$(tr -cd 0-9 < seconds)))
}

dip 'cloth 12000 360' 12000
flat=$took

# Expects a dip to take at most so many times as long as the flat bolt did.
expect_within() {
  dip "$2" "$3"
  [ "$took" -le $(($1 * flat)) ] ||
    { echo "'$2' took $took ms at --size $3, and the flat bolt $flat ms"; status=1; }
}

# Expects the last dip's cloth, facets and tints to have a checksum, so that speed changes no byte.
expect_sum() {
  sum=$(grep "class='opened'" steps.svg | cat cloth.ppm facets - | cksum)
  [ "${sum% *}" = "$1" ] || { echo "the checksum is $sum for: $(cat recipe)"; status=1; }
}

pleated='cloth 12000 360\npleat 8 from top'
expect_within 1 "$pleated\ntriangles 60 from left" 1200
expect_sum 1742279700
expect_within 8 "$pleated\ntriangles 60 from left" 12000
expect_sum 3164362078
expect_within 8 "$pleated\npleat 266 from left" 12000
expect_sum 4146904703

# Every way to fold a bolt down to a small bundle, lying either way, and with or without a block.
for lie in '12000 360:top:right:' '360 12000:left:top:block both circle 50%,50% 9'; do
  IFS=: read -r cloth side end block <<< "$lie"
  for folds in \
    "pleat 8 from $side\ntriangles 45 from $end" \
    "fold over 0,0 onto 40,40\nfold under $side\npleat 4 from $side\npleat 266 from $end" \
    "fold over $side\nfold over $side\nfold under $side\ntriangles 60 from $end" \
    "pleat 266 from $end\npleat 8 from $side" \
    "pleat 8 from $side\npleat 133 from $end\nfold over 0,0 onto 70%,60%" \
    "pleat 8 from $side$(printf "\nfold over $end%.0s" $(seq 9))"
  do
    expect_within 1 "cloth $cloth\n$folds\n$block" 1200
  done
done

exit $status
