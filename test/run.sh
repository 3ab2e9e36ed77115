#!/bin/sh
# Runs examples/crash.txt with the built program, $PROGRAM, in an empty folder.
set -eu
project=$(dirname "$0")/..

"$PROGRAM" --help | grep -q usage
"$PROGRAM" init db
"$PROGRAM" list db > jobs
test ! -s jobs

"$PROGRAM" run db "$project/examples/crash.txt" > out
diff "$project/examples/crash.out" out

"$PROGRAM" list db > jobs
printf 'job 7 ada done 42s\njob 105 bob queued 0s\n' | diff - jobs
