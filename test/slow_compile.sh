#!/bin/sh
# A real compiler that hangs is left running by other modules' saves, and stopped by its own.
set -eu
. "$(dirname "$0")/helpers.sh"

use_compiler <<'END'
#!/bin/sh
if grep -q hang "$1"; then echo $$ >> hung; exec sleep 60; fi
sed 1d "$1"
END

save boss hang
save music v1
start_swapper modules ./compile
start_game
wait_for game 'music runs "v1"'
wait_for log 'session ann: boss left alone, because boss is still compiling'
save music v2
wait_for game 'music runs "v2"'
test "$(wc -l < hung)" = 1
kill -0 "$(cat hung)"

save boss v2
wait_for game 'boss runs "v2"'
for _ in $(seq 200); do
  kill -0 "$(cat hung)" 2> /dev/null || exit 0
  sleep 0.1
done
echo 'the compiler that hung is still running'
exit 1
