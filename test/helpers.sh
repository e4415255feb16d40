# Helpers for the scripts beside this file. A script lists what it starts in $pids.
pids=
trap 'kill $pids 2> /dev/null || true' EXIT

# wait_for FILE TEXT: waits up to twenty seconds for the text to be in the file.
wait_for() {
  for _ in $(seq 200); do
    if grep -qsF -- "$2" "$1"; then return; fi
    sleep 0.1
  done
  echo "expected '$2' in $1, but got:"
  cat "$1"
  exit 1
}

# expect_exit PID CODE
expect_exit() {
  code=0
  wait "$1" || code=$?
  test "$code" = "$2" || { echo "expected exit code $2, but got $code"; exit 1; }
}
