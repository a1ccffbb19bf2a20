#!/bin/sh
# Checks which outputs the built program, $PROGRAM, accepts and refuses, and that a refused run changes
# no file. These cases aren't in src/main.tests, since a fake machine can't redirect streams.
set -eu
status=0

# Lists every name, even a hidden one, and what each file holds.
list_files() {
  ls -AiR
  for listed in ./*; do [ ! -f "$listed" ] || cksum "$listed"; done
}

# Runs the program in a new folder, where `file` holds a recipe and has two other names. `new` is
# free, though links lead to it.
try() {
  rm -rf case && mkdir case && cd case
  printf 'cloth 200 100\nfold over left\ndip 10m\n' | tee recipe > file
  echo 'an earlier picture' | tee cloth.ppm > steps.svg
  ln file hard && ln -s file soft
  mkdir folder && ln -s . here && ln -s new to_new && ln -s missing/new astray && ln -s loop loop
  list_files > ../before
  { sh -c "\"\$PROGRAM\" --size 8 $1" 2> ../message && echo 0 > ../code || echo $? > ../code; } |
    cat > ../printed
  list_files > ../after
  cd ..
}

complain() {
  echo "$1, but exited with $(cat code): $(cat message)"
  status=1
}

# Expects a command to exit with 2, print nothing, and leave every file as it was.
expect_refused() {
  try "$1"
  [ "$(cat code)" -eq 2 ] && [ ! -s printed ] && cmp -s before after ||
    complain "'$1' should be refused and change nothing"
}

expect_accepted() {
  try "$1"
  [ "$(cat code)" -eq 0 ] || complain "'$1' should run"
}

# Every pair of jobs, by every name for the file.
for name in file ./file hard soft; do
  for output in "--cloth $name" "--steps $name" "--facets >> $name"; do
    expect_refused "file $output"
    expect_refused "- $output < file"
    expect_accepted "recipe $output"
    expect_accepted "- $output < recipe"
  done

  expect_refused "recipe --cloth file --steps $name"
  expect_refused "recipe --cloth file --facets >> $name"
  expect_refused "recipe --steps file --facets >> $name"
done

# A file that isn't there yet, by every pair of its names.
for name in new here/new folder/../new to_new; do
  for other in new ./new '"$PWD/new"' here/to_new; do
    expect_refused "recipe --facets --cloth $name --steps $other"
  done

  expect_accepted "recipe --cloth $name --steps folder/new"
done

# Every kind of output that can't be used, beside every kind that can.
for bad in missing/new file/new astray loop folder new/ "$(printf %0300d 0)" \
  /proc/version /proc/new /dev/fd/99
do
  for good in file soft new to_new /dev/stdout '/dev/null --facets'; do
    expect_refused "recipe --cloth $good --steps $bad"
    expect_refused "recipe --cloth $bad --steps $good"
  done
done

# Standard output may be closed, or open only to read.
for stream in '>&-' '1< /dev/null'; do
  expect_refused "recipe --facets $stream"
  expect_refused "recipe --steps /dev/stdout $stream"
done

# The pictures' usual names.
expect_refused 'recipe --cloth steps.svg'
expect_refused 'recipe --steps cloth.ppm'

# A pipe can carry one thing.
expect_refused 'recipe --cloth /dev/stdout --steps /dev/stdout'
for picture in --cloth --steps; do
  expect_refused "recipe $picture /dev/stdout --facets"
  expect_accepted "recipe $picture /dev/stdout"
  expect_accepted "recipe $picture /dev/null --facets > /dev/null"
done

# Checking a named pipe mustn't end it for a reader, or wait for one who reads the pipes in turn.
mkfifo cloth_pipe steps_pipe
timeout 20 cat cloth_pipe steps_pipe > piped &
timeout 20 "$PROGRAM" case/recipe --cloth cloth_pipe --steps steps_pipe 2> message
wait $!
"$PROGRAM" case/recipe 2> message
cat cloth.ppm steps.svg | cmp - piped

exit $status
