#!/bin/sh
# Runs the built program, $PROGRAM, on what a simulated disk can't show: pipes, links and modes.
set -eu

printf 'permanent hall\nrecord show\nrecord label\nhall shares show\nshow owns label\n' > original
"$PROGRAM" plan original show > plan

mkfifo pipe
cat original > pipe &
"$PROGRAM" plan pipe show | cmp - plan

# The file keeps its mode, a link stays a link, and nothing is left beside them.
mkdir folder
ln -s graph folder/link
for name in graph link; do
  cp original folder/graph
  chmod 640 folder/graph
  cat plan > pipe &
  "$PROGRAM" apply folder/$name pipe
  test "$(cat folder/graph)" = "permanent hall"
  test -n "$(find folder/graph -perm 640)"
  test -L folder/link
  test "$(ls -A folder | xargs)" = "graph link"
done

# Nor is anything left by a plan that turns out to be stale.
{ cat original; printf 'hall protects label\n'; } > folder/graph
status=0
"$PROGRAM" apply folder/graph plan 2> /dev/null || status=$?
test $status = 1
test "$(ls -A folder | xargs)" = "graph link"
