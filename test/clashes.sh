#!/bin/sh
# Gives the built program, $PROGRAM, one file for two jobs. A fake machine can't redirect streams.
set -eu
status=0

# Expects a command to exit with 2, and to leave every file as it was.
expect_refused() {
  rm -rf case && mkdir case && cd case
  printf 'cloth 200 100\nfold over left\ndip 10m\n' > recipe
  echo 'an earlier picture' | tee cloth.ppm > steps.svg
  cksum ./* > ../before
  code=0
  sh -c "\"\$PROGRAM\" --size 8 $1" > ../printed 2> ../message || code=$?
  if [ $code -ne 2 ] || [ -s ../printed ] || ! cksum ./* | cmp -s ../before -; then
    echo "not refused cleanly (exit code $code): $1"
    status=1
  fi
  cd ..
}

expect_refused '- --cloth recipe < recipe'
expect_refused 'recipe --cloth steps.svg'
expect_refused 'recipe --steps /dev/stdout --facets'

exit $status
