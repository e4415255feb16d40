# Helpers for the scripts beside this file. What's listed in $pids is stopped at the end.
pids=
trap 'kill $pids 2> /dev/null || true' EXIT

# wait_for FILE TEXT: waits up to twenty seconds for the text to be in the file.
wait_for() {
  for _ in $(seq 200); do
    if grep -qsF -- "$2" "$1"; then return; fi
    sleep 0.1
  done
  echo "expected '$2' in $1, but got:"
  tail -n +1 "$1" errors
  exit 1
}

# expect_exit PID CODE
expect_exit() {
  code=0
  wait "$1" || code=$?
  test "$code" = "$2" || { echo "expected exit code $2, but got $code"; exit 1; }
}

# use_compiler: makes ./compile from standard input.
use_compiler() {
  cat > compile
  chmod +x compile
}

# save NAME SCRIPT: writes a module that declares nothing.
save() {
  mkdir -p modules
  printf -- '---\n%s' "$2" > "modules/$1.module"
}

# start_swapper FOLDER COMPILER OPTION...: sets $swapper. It prints to a new ./log and ./errors.
start_swapper() {
  folder=$1 compiler=$2
  shift 2
  rm -f log errors
  "$PROGRAM" watch "$folder" --compiler "$compiler" --listen "127.0.0.1:$PORT" "$@" > log 2> errors &
  swapper=$!
  pids="$pids $swapper"
  wait_for log 'listening on'
}

# start_game: sets $game. It reads what's written to descriptor 3, and prints to ./game.
start_game() {
  mkfifo keys
  "$PROGRAM" play ann --connect "127.0.0.1:$PORT" < keys > game &
  game=$!
  pids="$pids $game"
  exec 3> keys
}
