#!/bin/sh
# Runs the built program, $PROGRAM, in an empty folder.
set -eu

printf 'cloth 200 100\nfold over left\ndip 5m\n' > half
"$PROGRAM" half > out
echo '200 x 100 mm of cloth folds to 100 x 100 mm, in 2 facets.' | diff - out
