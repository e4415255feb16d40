#!/bin/sh
# Compilers that log beside their inputs, as fast as they can, hold up no edit and no session.
set -eu
. "$(dirname "$0")/helpers.sh"

use_compiler <<'END'
#!/bin/sh
if grep -q stuck "$1"; then
  echo $$ >> stuck
  while :; do echo x; done > "$1.log"
fi
sed 1d "$1"
END

for name in a b c music; do save $name v1; done
start_swapper modules ./compile --compile-timeout 12s
start_game
wait_for game 'music runs "v1"'

for name in a b c; do save $name stuck; done
sleep 1.5
save music v2
wait_for game 'music runs "v2"'

echo leave >&3
wait_for log 'session ann: disconnected'
save music v3
echo return >&3
wait_for game 'music runs "v3"'

if grep 'timed out' log; then exit 1; fi
test "$(wc -l < stuck)" = 3
for pid in $(cat stuck); do kill -0 "$pid"; done
