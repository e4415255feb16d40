#!/bin/sh
# Tests the built program, $PROGRAM, with real files, processes and signals. It runs in an empty folder.
set -eu

pids=
trap 'kill $pids 2> /dev/null || true' EXIT

# wait_for FILE TEXT: waits up to twenty seconds for the text to be in the file.
wait_for() {
  for _ in $(seq 200); do
    if grep -qsF -- "$2" "$1"; then return; fi
    sleep 0.1
  done
  echo "expected '$2' in $1, but got:"
  cat "$1"
  exit 1
}

# expect_exit PID CODE
expect_exit() {
  code=0
  wait "$1" || code=$?
  test "$code" = "$2" || { echo "expected exit code $2, but got $code"; exit 1; }
}

mkdir modules
echo --- > modules/world.module
"$PROGRAM" watch modules --compiler cat --listen "127.0.0.1:$PORT" > log 2>&1 &
swapper=$!
pids="$pids $swapper"
wait_for log 'build: compiled world'

# Many editors save by renaming a new file into place.
printf 'import world\n---\n' > modules/.draft
mv modules/.draft modules/player.module
wait_for log 'build: compiled player'

mkfifo modules/pipe.module
wait_for log 'build: pipe failed'

mv modules elsewhere
wait_for log 'no such file or folder'
expect_exit $swapper 1
