#!/bin/sh
# Gives the built program, $PROGRAM, one file for two jobs. A fake machine can't redirect streams.
set -eu
status=0

# Runs the program in a new folder, where `file` holds a recipe and has two other names.
try() {
  rm -rf case && mkdir case && cd case
  printf 'cloth 200 100\nfold over left\ndip 10m\n' | tee recipe > file
  echo 'an earlier picture' | tee cloth.ppm > steps.svg
  ln file hard && ln -s file soft
  cksum ./* > ../before
  { sh -c "\"\$PROGRAM\" --size 8 $1" 2> ../message && echo 0 > ../code || echo $? > ../code; } |
    cat > ../printed
  cksum ./* > ../after
  cd ..
}

complain() {
  echo "$1, but exited with $(cat code): $(cat message)"
  status=1
}

# Expects a command to exit with 2, print nothing, and leave every file as it was.
expect_refused() {
  try "$1"
  [ "$(cat code)" -eq 2 ] && [ ! -s printed ] && cmp -s before after ||
    complain "'$1' should be refused and change nothing"
}

expect_accepted() {
  try "$1"
  [ "$(cat code)" -eq 0 ] || complain "'$1' should run"
}

# Every pair of jobs, by every name for the file.
for name in file ./file hard soft; do
  for output in "--cloth $name" "--steps $name" "--facets >> $name"; do
    expect_refused "file $output"
    expect_refused "- $output < file"
    expect_accepted "recipe $output"
    expect_accepted "- $output < recipe"
  done

  expect_refused "recipe --cloth file --steps $name"
  expect_refused "recipe --cloth file --facets >> $name"
  expect_refused "recipe --steps file --facets >> $name"
done

# The pictures' usual names.
expect_refused 'recipe --cloth steps.svg'
expect_refused 'recipe --steps cloth.ppm'

# A pipe can carry one thing.
expect_refused 'recipe --cloth /dev/stdout --steps /dev/stdout'
for picture in --cloth --steps; do
  expect_refused "recipe $picture /dev/stdout --facets"
  expect_accepted "recipe $picture /dev/stdout"
  expect_accepted "recipe $picture /dev/null --facets > /dev/null"
done

exit $status
