#!/bin/sh
# A compiler that's stuck repeating itself, on either stream, is stopped long before its time limit.
set -eu
. "$(dirname "$0")/helpers.sh"

# It stops at 300 MB, so that a swapper which keeps it all can't take the machine's memory.
use_compiler <<'END'
#!/bin/sh
flood() { yes 'error: unexpected token' | head -c 300000000; exec sleep 60; }
case $1 in
  *errors*) flood >&2 ;;
  *output*) flood ;;
  *) cat "$1" ;;
esac
END

for name in errors fine output; do save $name ''; done
start_swapper modules ./compile --jobs 1
wait_for log 'build: output failed'
grep -q 'build: compiled fine' log
grep -A1 'build: errors failed' log | grep -q 'error: unexpected token'
test "$(wc -c < log)" -lt 200000
